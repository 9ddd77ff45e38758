// Teachers change who is in a team while its game goes on.
import json
import tasks
import server/scenarios { kill, move_clock, start }
import ./board { Board }
import ./school {
  Class, Person, GameJson, add_swahili, enroll, expect_refusal, signed_in, with_server,
}

with scenarios

// Ann is Red, Bo is Blue, and Cy is in no game.
fn with_class(scene: fn(Class, Person)) {
  with_server(() => {
    class = Class.with_whole_hands(signed_in("head"))
    scene(class, enroll(class.teacher, "cy", :pupil))
  })
}

// Starts another game in a language of its own, with these ids in Red.
fn Class.with_red(self, red: [Text], rounds: Int = 10) -> Class {
  var setup = GameJson { ..@setup, language: add_swahili(@teacher), rounds }
  setup.teams[0].pupils = red
  Class.start(@teacher, @pupils, setup)
}

fn Class.rosters(self) -> List<List<Text>> { @teachers_board().teams.map(team => team.pupils) }

fn Person.games(self) -> List<Text> {
  list = @client.get("/games")
  List.filled_by(list.int_at("items.size"), i => "/games/{list.text_at("items.{i}.id")}")
}

test "a pupil who joins a team has its hand and target, and can play its current turn" {
  with_class((class, cy) => {
    expect cy.client.get(class.game).status() == 404
    move_clock(5h)
    before = class.board(0)
    after = json.decode<Board>(class.put_pupil(cy.id, "Red").body)
    expect after.teams[0].pupils == [class.pupils[0].id, cy.id]
    expect after.turn?.number == 1 and after.turn?.deadline == before.turn?.deadline
    expect cy.games() == [class.game]

    red = cy.board(class).teams[0]
    expect red.hand == before.teams[0].hand and red.target == before.teams[0].target
    played = cy.play(class, "past")
    expect played.text_at("word.spelling") == "niliona" and played.text_at("turn.team") == "Blue"
  })
}

test "a pupil who's put in a team twice is listed once, and still is after a restart" {
  with_class((class, cy) => {
    for _ in 0..2 { expect class.put_pupil(cy.id, "Blue").status() == 200 }
    expect class.rosters()[1] == [class.pupils[1].id, cy.id]
    kill()
    start([])
    expect class.rosters()[1] == [class.pupils[1].id, cy.id]
    expect_refusal(cy.play(class, "past"), 409, "not_your_turn")
  })
}

test "a pupil who changes teams gets the new one's secrets and turns, and loses the old one's" {
  with_class((class, cy) => {
    (ann, bo) = (class.pupils[0], class.pupils[1])
    _ = class.put_pupil(cy.id, "Red")
    _ = class.play(0, "eat")
    _ = class.record("I,now,none,eat", school.rejection)
    (red, blue) = (ann.board(class), bo.board(class))
    expect red.sent_back is not none

    expect class.put_pupil(ann.id, "Blue").status() == 200
    expect class.rosters() == [[cy.id], [bo.id, ann.id]]
    (stayed, moved) = (cy.board(class), ann.board(class))
    expect stayed.teams[0] == class.teachers_board().teams[0] and stayed.sent_back == red.sent_back
    expect stayed.teams[0].target?.points == red.teams[0].target?.points
    expect moved.teams[1].hand == blue.teams[1].hand and moved.sent_back is none
    expect moved.teams[0].hand is none and moved.teams[0].target is none

    expect_refusal(ann.play(class, "past"), 409, "not_your_turn")
    expect cy.play(class, "past").status() == 200
    expect ann.play(class, "we").text_at("word.spelling") == "tuliona"
  })
}

test "a team that a pupil leaves is dealt afresh, and nothing else changes" {
  set_time_limit(120s)
  is_moved = each(true, false)
  with_server(() => {
    class = Class.of_three(signed_in("head"))
    cy = class.pupils[2].id
    var same_targets = 0, same_hands = 0
    for _ in 0..30 {
      _ = class.put_pupil(cy, "Red")
      before = class.teachers_board()
      _ = if is_moved { class.put_pupil(cy, "Blue") } else { class.take_out(cy) }
      after = class.teachers_board()
      (red, blue) = (after.teams[0], after.teams[1])
      expect red.hand?.size == 5 and red.target?.points == 2 and class.wanted_parts(0).size == 2
      expect blue.hand == before.teams[1].hand and blue.target == before.teams[1].target
      expect red.score == 0 and blue.score == 0
      expect after.turn?.number == 1 and after.turn?.deadline == before.turn?.deadline
      if red.target == before.teams[0].target { same_targets += 1 }
      if red.hand == before.teams[0].hand { same_hands += 1 }
    }

    // No target has better odds than 1 in 36.
    expect same_targets < 10 and same_hands < 10

    teams = class.teachers_board().teams
    kill()
    start([])
    expect class.teachers_board().teams == teams
  })
}

test "nothing is dealt when a pupil joins a team or stays in one, or a change is refused" {
  with_server(() => {
    class = Class.of_three(signed_in("head"))
    (ann, bo, before) = (class.pupils[0].id, class.pupils[1].id, class.deals())
    expect class.put_pupil(enroll(class.teacher, "di", :pupil).id, "Red").status() == 200
    expect class.put_pupil(ann, "Red").status() == 200
    expect_refusal(class.put_pupil(ann, "Green"), 400, "bad_teams")
    expect_refusal(class.put_pupil(bo, "Red"), 409, "last_pupil")
    expect_refusal(class.take_out(bo), 409, "last_pupil")
    expect class.deals() == before
  })
}

test "a team that's halfway to its target still is after a pupil leaves it in a pause" {
  set_time_limit(120s)
  with_server(() => {
    var class = Class.of_three(signed_in("head"))
    class.restart_until_red_wants(["we", "past"])
    _ = class.play(0, "past")
    paused = class.teacher.post("{class.game}/pause", "")
    move_clock(5h)
    expect class.take_out(class.pupils[2].id).status() == 204

    board = class.board(0)
    expect board.teams[0].target?.meanings.size == 1 and class.wanted_parts(0).size == 1
    expect board.teams[0].target?.points == 2
    expect board.status == :paused
      and board.turn?.seconds_left == paused.int_at("turn.seconds_left")

    deals = class.deals()
    expect class.put_pupil(class.pupils[2].id, "Blue").status() == 200
    expect class.deals() == deals
  })
}

test "a team with no turn left is dealt nothing when a pupil leaves it" {
  with_server(() => {
    class = Class.of_three(signed_in("head"), rounds: 1, hand_size: 12)
    _ = class.pass(0)
    before = class.teachers_board()
    expect before.teams[0].target is not none

    expect class.take_out(class.pupils[2].id).status() == 204
    after = class.teachers_board()
    expect after.teams[0].hand?.size == 0 and after.teams[0].target is none
    expect after.teams[1] == before.teams[1] and after.turn?.deadline == before.turn?.deadline

    _ = class.pass(1)
    expect class.teachers_board().winners == ["Red", "Blue"]
    for action in ["pause", "resume"] {
      expect_refusal(class.teacher.post("{class.game}/{action}", ""), 409, "game_over")
    }
  })
}

test "only a teacher changes a team, and only by its exact name and a pupil's id" {
  with_class((class, cy) => {
    (ann, before) = (class.pupils[0], class.rosters())
    for name in ["Green", "red", "Red ", "", "R".repeat(201)] {
      expect_refusal(class.put_pupil(cy.id, name), 400, "bad_teams")
    }

    for id in [enroll(class.teacher, "tom", :teacher).id, "nobody"] {
      expect_refusal(class.put_pupil(id, "Red"), 400, "bad_teams")
    }

    expect_refusal(class.put_pupil(ann.id, "Green"), 400, "bad_teams")
    expect_refusal(class.put_pupil(ann.id, "Blue"), 409, "last_pupil")
    expect ann.client.put("{class.game}/pupils/{cy.id}", `{"team":"Red"}`).status() == 403
    expect ann.client.delete("{class.game}/pupils/{ann.id}").status() == 403
    unknown = Class { ..class, game: "/games/unknown" }
    expect unknown.put_pupil(cy.id, "Red").status() == 404
    expect unknown.take_out(ann.id).status() == 404
    expect class.rosters() == before
  })
}

test "a team takes no more than 100 pupils" {
  set_time_limit(120s)
  with_class((first, cy) => {
    red = List.filled_by(
      100,
      i => school.try_to_enroll(first.teacher, "p{i}", :pupil).text_at("id"),
    )
    class = first.with_red(red)
    expect_refusal(class.put_pupil(cy.id, "Red"), 409, "team_full")
    expect class.put_pupil(red[0], "Red").status() == 200
    expect class.rosters()[0] == red

    bo = class.pupils[1].id
    expect_refusal(class.put_pupil(bo, "Red"), 409, "last_pupil")
    _ = class.put_pupil(cy.id, "Blue")
    expect_refusal(class.put_pupil(bo, "Red"), 409, "team_full")
    expect class.rosters() == [red, [bo, cy.id]]

    _ = class.put_pupil(red[0], "Blue")
    expect class.put_pupil(bo, "Red").text_at("teams.0.pupils.99") == bo
  })
}

test "a pupil who's taken out is a stranger to that game alone, until they're put back" {
  with_class((first, cy) => {
    red = [first.pupils[0].id, cy.id]
    (class, second) = (first.with_red(red), first.with_red(red))
    _ = cy.play(class, "past")
    expect class.take_out(cy.id).status() == 204
    expect cy.client.get(class.game).status() == 404
    expect cy.client.get("{class.game}/moves").status() == 404
    expect cy.pass(class).status() == 404
    expect cy.games() == [second.game] and second.rosters()[0] == red
    expect class.board(0).word.spelling == "niliona"
    expect class.teacher.get("{class.game}/moves").text_at("items.0.team") == "Red"
    expect class.take_out(cy.id).status() == 404

    expect class.put_pupil(cy.id, "Blue").status() == 200
    expect cy.play(class, "we").status() == 200
  })
}

test "a removed account can be taken out but not put in, and a team keeps its last pupil" {
  with_class((first, cy) => {
    ann = first.pupils[0].id
    class = first.with_red([ann, cy.id])
    expect class.teacher.delete("/people/{cy.id}").status() == 204
    expect_refusal(class.put_pupil(cy.id, "Red"), 400, "bad_teams")
    expect class.take_out(cy.id).status() == 204
    expect class.rosters()[0] == [ann]
    expect_refusal(class.put_pupil(cy.id, "Red"), 400, "bad_teams")
    expect_refusal(class.take_out(ann), 409, "last_pupil")
    expect class.play(0, "past").status() == 200
  })
}

test "a removed account can be a team's last pupil" {
  with_server(() => {
    class = Class.of_three(signed_in("head"), hand_size: 12)
    (ann, cy) = (class.pupils[0].id, class.pupils[2].id)
    expect class.teacher.delete("/people/{cy}").status() == 204
    expect class.take_out(ann).status() == 204
    expect class.rosters()[0] == [cy] and class.teachers_board().status == :playing
    expect_refusal(class.take_out(cy), 409, "last_pupil")
    expect class.put_pupil(ann, "Red").status() == 200
    expect class.take_out(cy).status() == 204
  })
}

test "teams can change while a game is paused, but not while a move waits" {
  with_class((class, cy) => {
    move_clock(5h)
    paused = class.teacher.post("{class.game}/pause", "")
    move_clock(72h)
    changed = class.put_pupil(cy.id, "Blue")
    expect changed.text_at("status") == "paused"
    expect changed.int_at("turn.seconds_left") == paused.int_at("turn.seconds_left")

    _ = class.teacher.post("{class.game}/resume", "")
    expect class.play(0, "eat").text_at("status") == "awaiting_teacher"
    for id in [cy.id, class.pupils[0].id, "nobody"] {
      expect_refusal(class.take_out(id), 409, "awaiting_teacher")
      expect_refusal(class.put_pupil(id, "Blue"), 409, "awaiting_teacher")
    }

    _ = class.record("I,now,none,eat", school.spelled_as("ninakula"))
    expect class.take_out(cy.id).status() == 204
    expect class.board(0).turn?.team == "Blue"
  })
}

test "teams can't change once a game is over, whether it was played out or ran out of time" {
  is_played_out = each(true, false)
  with_class((first, cy) => {
    ann = first.pupils[0].id
    class = first.with_red([ann], rounds: 1)
    if is_played_out {
      for pupil in class.pupils { _ = pupil.pass(class) }
    } else {
      move_clock(49h)
    }

    for id in [cy.id, ann, "nobody"] {
      expect_refusal(class.put_pupil(id, "Red"), 409, "game_over")
      expect_refusal(class.take_out(id), 409, "game_over")
    }
  })
}

test "when a team's two pupils leave at once, one stays" {
  with_class((class, cy) => {
    (ann, bo) = (class.pupils[0].id, class.pupils[1].id)
    _ = class.put_pupil(cy.id, "Red")
    (taken, moved) = simulate(
      only: [],
      () => tasks.all(() => class.take_out(ann), () => class.put_pupil(cy.id, "Blue")),
    )

    if taken.status() == 204 {
      expect_refusal(moved, 409, "last_pupil")
      expect class.rosters() == [[cy.id], [bo]]
    } else {
      expect_refusal(taken, 409, "last_pupil")
      expect class.rosters() == [[ann], [bo, cy.id]]
    }
  })
}

test "when a pupil moves as they're taken out, the move is either kept or refused" {
  with_class((class, cy) => {
    _ = class.put_pupil(cy.id, "Red")
    (played, taken) =
      simulate(only: [], () => tasks.all(() => cy.play(class, "past"), () => class.take_out(cy.id)))

    expect taken.status() == 204 and class.rosters()[0] == [class.pupils[0].id]
    is_kept = class.board(0).word.spelling == "niliona"
    expect played.status() == if is_kept { 200 } else { 404 }
  })
}

test "a repeated move or pass doesn't show a team's secrets to a pupil who has left it" {
  part: Text? = each("eat", none)
  with_class((first, cy) => {
    red = [first.pupils[0].id, cy.id]
    (class, second) = (first.with_red(red), first.with_red(red))
    (here, there) = (cy.with_key("1"), cy.with_key("2"))
    (reply, other_reply) = (here.play_or_pass(class, part), there.play_or_pass(second, part))
    _ = class.record("I,now,none,eat", school.rejection)
    turn = class.board(0).turn?.number

    _ = class.put_pupil(enroll(class.teacher, "di", :pupil).id, "Red")
    expect here.play_or_pass(class, part).body == reply.body

    _ = class.put_pupil(cy.id, "Blue")
    repeat = json.decode<Board>(here.play_or_pass(class, part).body)
    expect repeat.teams == cy.board(class).teams and repeat.teams[0].hand is none
    expect repeat.awaiting is none and repeat.sent_back is none and repeat.turn?.number == turn

    _ = class.take_out(cy.id)
    expect here.play_or_pass(class, part).status() == 404
    expect there.play_or_pass(second, part).body == other_reply.body
    _ = class.teacher.delete(second.game)
    expect there.play_or_pass(second, part).body == other_reply.body
  })
}
