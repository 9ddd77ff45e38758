import tasks
import server/scenarios { kill, move_clock, start }
import ./board { Board, TurnView }
import ./school {
  Class, GameJson, TeamJson, enroll, expect_refusal, log_in, rejection, signed_in, try_to_start,
  with_server,
}

with scenarios

test "a game is played to its end, and survives a crash" {
  with_server(() => {
    class = Class(signed_in("head"), rounds: 2)
    for _ in 0..2 {
      expect class.play_toward_target(0).text_at("turn.team") == "Blue"
      kill()
      start([])
      expect class.pass(1).status() == 200
    }

    end = class.board(1)
    expect end.status == :over and end.teams[0].score == 2 and end.turn is none
    expect end.winners == ["Red"]
    expect class.teacher.get("/games").text_at("items.0.status") == "over"
    expect class.pass(0).text_at("error") == "game_over"
    expect class.teacher.delete(class.game).status() == 204
    expect class.teacher.get(class.game).status() == 404
  })
}

test "a team that lets its day pass loses that turn" {
  with_server(() => {
    class = Class(signed_in("head"))
    move_clock(25h)
    expect class.play_toward_target(0).text_at("error") == "not_your_turn"
    expect class.play_toward_target(1).int_at("turn.number") == 3
  })
}

test "a team sees only its own secrets, a teacher sees all, and other pupils see no game" {
  with_server(() => {
    class = Class(signed_in("head"))
    for team in 0..2 {
      for at, seen in class.board(team).teams {
        expect (seen.hand is not none) == (at == team) and (seen.target is not none) == (at == team)
      }

      expect class.teacher.get(class.game).int_at("teams.{team}.hand.size") == 5
      expect class.pupils[team].client.get("/games").int_at("items.size") == 1
    }

    outsider = enroll(class.teacher, "cy", :pupil)
    expect outsider.client.get(class.game).status() == 404
    expect outsider.client.get("{class.game}/moves").status() == 404
    expect outsider.pass(class).status() == 404
    expect outsider.client.get("/games").int_at("items.size") == 0
  })
}

test "only its own team and teachers see a move that waits, or that was sent back" {
  with_server(() => {
    class = Class.with_whole_hands(signed_in("head"))
    (red, blue) = (class.pupils[0].client, class.pupils[1].client)
    expect class.play(0, "eat").text_at("awaiting.spelling") == "ninala"
    expect class.teacher.get(class.game).text_at("awaiting.spelling") == "ninala"
    rival = class.board(1)
    expect rival.status == :awaiting_teacher and rival.turn?.team == "Red"
    expect rival.awaiting is none and not blue.get(class.game).contains("deadline")

    _ = class.record("I,now,none,eat", rejection)
    for to_move in ["Red", "Blue", "Red"] {
      for client in [red, class.teacher] {
        expect client.get(class.game).text_at("sent_back.verb") == "I,now,none,eat"
      }

      expect class.board(1).sent_back is none and class.board(1).turn?.team == to_move
      passed = class.pass(if to_move == "Red" { 0 } else { 1 })
      expect passed.status() == 200 and passed.contains("sent_back") == (to_move == "Red")
    }

    // Blue's move is hidden from Red in turn, and takes the place of Red's once it's sent back.
    expect class.play(1, "we", "Is it right?").text_at("awaiting.spelling") == "tunaona"
    expect class.board(0).awaiting is none and class.board(0).sent_back?.verb == "I,now,none,eat"
    _ = class.record("we,now,none,see", rejection)
    expect class.board(0).sent_back is none and class.board(1).sent_back?.verb == "we,now,none,see"
  })
}

test "a game needs distinct teams of pupils, and a first verb that isn't in doubt" {
  with_server(() => {
    class = Class(signed_in("head"))
    (ann, bo) = (class.pupils[0].id, class.pupils[1].id)
    colleague = enroll(class.teacher, "tom", :teacher).id
    good = GameJson(school.add_swahili(class.teacher), class.pupils)
    for (name, pupil) in [("red", bo), ("Blue", ann), ("Blue", colleague), ("Blue", "nobody")] {
      teams = [good.teams[0], TeamJson { name, pupils: [pupil] }]
      expect try_to_start(class.teacher, GameJson { ..good, teams }).text_at("error") == "bad_teams"
    }

    for (verb, code) in [("I,now,you", "not_a_verb"), ("I,now,you,eat", "doubtful_form")] {
      expect try_to_start(class.teacher, GameJson { ..good, verb }).text_at("error") == code
    }
  })
}

test "a rejection that cuts off a target replaces it at once" {
  with_server(() => {
    class = Class(signed_in("head"))
    lost = class.wanted_parts(0)
    expect class.record(class.verb_with(lost), `{"verdict":"rejected"}`).status() == 200
    replacement = class.wanted_parts(0)
    expect replacement.size == 2 and class.verb_with(replacement) != class.verb_with(lost)
  })
}

test "when a team sends two moves at once, only one is played" {
  with_server(() => {
    class = Class(signed_in("head"))
    parts = class.wanted_parts(0)
    statuses =
      simulate(only: [], () => tasks.map_index(2, i => class.play(0, parts[i].part).status()))

    expect statuses.has(200) and statuses.has(409)
    for i in 0..2 {
      expect class.board(0).word.pieces.has(parts[i]) == (statuses[i] == 200)
    }
  })
}

test "the history comes in pages, and shows a later correction" {
  with_server(() => {
    class = Class(signed_in("head"))
    bo = class.pupils[1].client
    first_verb = class.play_toward_target(0).text_at("word.verb")
    _ = class.pass(1)
    second_word = class.play_toward_target(0).json_at("word")
    _ = class.record(first_verb, `{"verdict":"spelled","spelling":"sahihi"}`)

    page = bo.get("{class.game}/moves?limit=1")
    expect page.int_at("items.size") == 1 and page.text_at("items.0.word.spelling") == "sahihi"
    rest = bo.get("{class.game}/moves?limit=1&from={page.text_at("next")}")
    expect rest.int_at("items.0.turn") == 3 and rest.json_at("items.0.word") == second_word
    expect rest.json_at("items.0.awards.0") == `{"team":"Red","points":2}`
    expect not rest.contains("next")
    expect bo.get("{class.game}/moves?from=-1").status() == 400
  })
}

test "a paused game takes no moves, and uses no time" {
  with_server(() => {
    class = Class(signed_in("head"))
    expect class.pupils[0].client.post("{class.game}/pause", "").status() == 403
    move_clock(20h)
    paused = class.teacher.post("{class.game}/pause", "")
    move_clock(72h)
    expect class.play_toward_target(0).text_at("error") == "paused"
    resumed = class.teacher.post("{class.game}/resume", "")
    expect resumed.int_at("turn.seconds_left") == paused.int_at("turn.seconds_left")
    expect class.play_toward_target(0).int_at("turn.number") == 2
  })
}

test "a pass that's repeated days later gets its first reply, and spends no other turn" {
  with_server(() => {
    class = Class.with_whole_hands(signed_in("head"))
    ann = class.pupils[0].with_key("k")
    first = ann.pass(class)
    move_clock(25h)
    expect ann.pass(class).body == first.body
    expect class.board(0).turn is some(TurnView { team: "Red", number: 3, .. })

    kill()
    move_clock(24h * 12)
    start([])
    expect log_in("ann").with_key("k").pass(class).body == first.body
    expect class.board(0).turn is some(TurnView { team: "Red", number: 15, .. })
  })
}

test "for 14 days, a repeated move or pass changes nothing and gets its first reply" {
  (part, question): (Text?, Text?) = each((none, none), ("past", none), ("past", "Is it right?"))
  with_server(() => {
    class = Class.with_whole_hands(signed_in("head"))
    ann = class.pupils[0].with_key("k")
    first = ann.play_or_pass(class, part, question)
    expect first.status() == 200

    // This comes on each team's turns, and last a minute before the 14 days are up.
    for day in 1..=14 {
      move_clock(if day == 1 { 24h - 1m } else { 24h })
      if day % 5 == 0 {
        kill()
        start([])
      }

      before = class.board(0)
      expect ann.play_or_pass(class, part, question).body == first.body
      after = class.board(0)
      expect Board { ..after, turn: before.turn } == before
      expect after.turn?.number == before.turn?.number
        and after.turn?.deadline == before.turn?.deadline
    }
  })
}

test "a move that was refused is tried anew under the same key, and then played only once" {
  with_server(() => {
    class = Class.of_three(signed_in("head"), hand_size: 12)
    bo = class.pupils[1].with_key("k")
    expect_refusal(bo.play(class, "past"), 409, "not_your_turn")
    _ = class.pass(0)
    played = bo.play(class, "past")
    expect played.text_at("word.spelling") == "niliona"
    expect bo.play(class, "past").body == played.body
    expect class.teacher.get("{class.game}/moves").int_at("items.size") == 1
  })
}

test "a pass that's repeated after 15 days is a new pass" {
  with_server(() => {
    class = Class.of_three(signed_in("head"), hand_size: 12)
    _ = class.pupils[0].with_key("k").pass(class)
    move_clock(24h * 15 + 1h)
    ann = log_in("ann").with_key("k")
    expect ann.board(class).turn is some(TurnView { team: "Red", number: 17, .. })
    expect ann.pass(class).status() == 200
    expect ann.board(class).turn is some(TurnView { team: "Blue", number: 18, .. })
  })
}
