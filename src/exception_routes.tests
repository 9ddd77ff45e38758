// Teachers record exceptions, which is also how they decide the moves that wait for them.
import server/scenarios { move_clock, power_loss, start }
import ./school {
  Class, GameJson, add_swahili, enroll, enroll_pupils, rejection, signed_in, spelled_as,
  with_server,
}

with scenarios

test "an exception outranks the generated form until it's withdrawn, in its own language only" {
  with_server(() => {
    head = signed_in("head")
    (language, other) = ("/languages/{add_swahili(head)}", "/languages/{add_swahili(head)}")
    spelled = `{"verdict":"spelled","spelling":"tulimuona","note":"As we say it here."}`
    expect head.put("{language}/exceptions/see,her,past,we", spelled).status() == 200
    power_loss()
    start([])

    form = head.get("{language}/forms/we,past,her,see")
    expect form.text_at("spelling") == "tulimuona" and form.text_at("status") == "exception"
    expect form.text_at("note") == "As we say it here." and not form.contains("tulimwona")
    expect head.get("{language}/exceptions").text_at("items.0.verb") == "we,past,her,see"
    expect head.get("{other}/forms/we,past,her,see").text_at("spelling") == "tulimwona"
    expect head.get("{other}/exceptions").int_at("items.size") == 0

    expect head.delete("{language}/exceptions/we,past,her,see").status() == 204
    expect head.delete("{language}/exceptions/we,past,her,see").status() == 404
    expect head.get("{language}/forms/we,past,her,see").text_at("spelling") == "tulimwona"
  })
}

test "a rejected verb has no spelling" {
  with_server(() => {
    head = signed_in("head")
    path = "/languages/{add_swahili(head)}/exceptions/I,now,me,see"
    form = head.put(path, `{"verdict":"rejected"}`)
    expect form.text_at("status") == "rejected" and not form.contains("ninaniona")
  })
}

test "an exception takes a teacher, a whole verb and a spelling" {
  with_server(() => {
    head = signed_in("head")
    (path, ann) = ("/languages/{add_swahili(head)}/exceptions", enroll(head, "ann", :pupil).client)
    expect ann.put("{path}/I,now,me,see", `{"verdict":"rejected"}`).status() == 403
    expect head.put("{path}/I,now,see", `{"verdict":"rejected"}`).text_at("error") == "not_a_verb"
    expect head.put("{path}/I,now,me,see", `{"verdict":"spelled","spelling":" "}`).status() == 400
  })
}

test "a doubtful form goes to a teacher, whose one decision settles it in every game" {
  with_server(() => {
    head = signed_in("head")
    (language, pupils) = (add_swahili(head), enroll_pupils(head, ["ann", "bo"]))

    // A hand of 12 has every part that isn't in the verb.
    setup = GameJson { ..GameJson(language, pupils), hand_size: 12 }
    classes = List.filled_by(3, _ => Class.start(head, pupils, setup))
    ann = pupils[0].client
    for class in classes[..2] {
      board = class.play(0, "eat")
      expect board.text_at("status") == "awaiting_teacher" and not board.contains("deadline")
      expect board.text_at("word.spelling") == "ninakuona"
      expect board.text_at("awaiting.status") == "doubtful"
    }

    doubts = head.get("/doubts")
    expect doubts.int_at("items.size") == 2 and ann.get("/doubts").status() == 403
    path = "/languages/{language}/exceptions/{doubts.text_at("items.0.form.verb")}"
    expect head.put(path, `{"verdict":"spelled","spelling":"nakula"}`).status() == 200
    expect head.get("/doubts").int_at("items.size") == 0

    expect classes[2].play(0, "eat").text_at("status") == "playing"
    for class in classes {
      board = ann.get(class.game)
      expect board.text_at("word.spelling") == "nakula" and board.text_at("turn.team") == "Blue"
    }
  })
}

test "a team whose form is rejected after a week and a power loss has lost nothing" {
  with_server(() => {
    class = Class(signed_in("head"))
    move_clock(20h)
    (ann, before, part) = (class.pupils[0].client, class.board(0), class.wanted_parts(0)[0])
    held = class.play(0, part.part, "Is it right?")
    move_clock(24h * 7)
    power_loss()
    start([])

    expect class.teacher.get("/doubts").text_at("items.0.question") == "Is it right?"
    expect ann.get(class.game).json_at("turn") == held.json_at("turn")
    decision = `{"verdict":"rejected","note":"Nobody says that."}`
    expect class.record(class.verb_with([part]), decision).status() == 200

    after = class.board(0)
    expect after.teams == before.teams and after.word == before.word
    expect after.sent_back?.note == "Nobody says that."
    move_clock(24h - 1m)
    expect class.play_toward_target(0).text_at("error") == "rejected_form"
    expect class.play(0, class.wanted_parts(0)[1].part).status() == 200
    expect class.board(0).sent_back is none
  })
}

test "a scoring move that's accepted a week later wins its points, and the next team has its day" {
  with_server(() => {
    class = Class(signed_in("head"))
    _ = class.play_toward_target(0)
    _ = class.pass(1)
    held = class.play_toward_target(0, "Is it right?")
    expect held.int_at("teams.0.score") == 0

    move_clock(24h * 7)
    _ = class.record(held.text_at("awaiting.verb"), `{"verdict":"spelled","spelling":"sawa"}`)
    board = class.pupils[1].client.get(class.game)
    expect board.int_at("teams.0.score") == 2 and board.int_at("turn.number") == 4
    expect board.int_at("turn.seconds_left") >= (24h - 1s).seconds()
  })
}

test "a form is no longer shown as sent back once a teacher has spelled it" {
  with_server(() => {
    class = Class.with_whole_hands(signed_in("head"))
    _ = class.play(0, "eat")
    _ = class.record("I,now,none,eat", rejection)
    _ = class.record("I,now,none,eat", spelled_as("ninakula"))
    for client in [class.teacher, class.pupils[0].client, class.pupils[1].client] {
      board = client.get(class.game)
      expect not board.contains("sent_back")
      expect board.text_at("word.spelling") == "ninaona" and board.text_at("turn.team") == "Red"
    }

    played = class.play(0, "eat")
    expect played.text_at("word.spelling") == "ninakula" and played.text_at("status") == "playing"
  })
}

test "a move that was sent back is shown whenever its form is rejected, until the verb changes" {
  with_server(() => {
    class = Class.of_three(signed_in("head"), hand_size: 12)
    _ = class.play(0, "eat")
    _ = class.record("I,now,none,eat", rejection)
    expect class.board(0).sent_back?.verb == "I,now,none,eat"
    _ = class.withdraw("I,now,none,eat")
    expect class.board(0).sent_back is none

    _ = class.decide("eat", rejection)
    again = class.board(0).sent_back
    expect again?.verb == "I,now,none,eat" and again?.family == "eat"
    expect class.board(1).sent_back is none

    expect class.play(0, "past").status() == 200
    expect class.board(0).sent_back is none and class.teachers_board().sent_back is none
  })
}
