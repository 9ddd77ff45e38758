// A game in which no move is open waits for a teacher.
import json
import server/scenarios { kill, move_clock, start }
import ./grammar { Grammar }
import ./samples { swahili }
import ./school {
  Class, GameJson, enroll_pupils, has_whole_day, rejection, signed_in, spelled_as, with_server,
}

with scenarios

test "when teachers reject every move, the game waits until they open one" {
  with_server(() => {
    class = Class.of_three(signed_in("head"), "I,now,her,like")
    move_clock(5h)
    _ = class.decide("her,them,me,you", rejection)
    teams = class.teachers_board().teams
    _ = class.decide("like,help,eat", rejection)
    stuck = class.teachers_board()
    expect stuck.status == :awaiting_teacher and stuck.awaiting is none
    expect stuck.turn?.deadline is none and stuck.teams == teams
    expect class.teacher.get("/games").text_at("items.0.status") == "awaiting_teacher"

    for refused in [
      class.pass(0),
      class.play(0, class.wanted_parts(0)[0].part),
      class.take_out(class.pupils[2].id),
      class.put_pupil(class.pupils[2].id, "Blue"),
    ] {
      expect refused.status() == 409 and refused.text_at("error") == "awaiting_teacher"
    }

    doubts = class.teacher.get("/doubts")
    expect doubts.int_at("items.size") == 1 and doubts.json_at("items.0.no_move_open") == "true"
    expect doubts.json_at("items.0.form") == class.teacher.get(class.game).json_at("word")

    move_clock(72h)
    kill()
    start([])
    expect class.teachers_board() == stuck

    _ = class.withdraw_family("like,help,eat")
    opened = class.teachers_board()
    expect has_whole_day(opened, "Red") and opened.turn?.number == 1 and opened.teams == teams
    expect class.teacher.get("/doubts").int_at("items.size") == 0
  })
}

test "a target keeps its worth when every move is briefly rejected" {
  set_time_limit(120s)
  with_server(() => {
    var class = Class.of_three(signed_in("head"), rounds: 2)
    class.restart_until_red_wants(["past", "eat"])
    _ = class.play(0, "past")
    _ = class.pass(1)
    expect class.play(0, "eat").text_at("status") == "awaiting_teacher"
    for family in ["I,past", "none,see"] { _ = class.decide(family, rejection) }
    for family in ["I,past", "none,see"] { _ = class.withdraw_family(family) }

    board = class.board(0)
    expect has_whole_day(board, "Red") and board.turn?.number == 3
    expect class.wanted_parts(0).size == 1 and board.teams[0].target?.points == 2
  })
}

test "a game that starts with no move open is dealt once there is one" {
  with_server(() => {
    first = Class.with_whole_hands(signed_in("head"))
    _ = first.record("I,now,none,see", spelled_as("ninaona"))
    _ = first.decide("now,past,future", rejection)
    class = first.another_game()
    move_clock(24h * 25)
    expect class.board(0).status == :awaiting_teacher and class.board(0).teams[0].target is none

    _ = class.record("we,now,none,see", spelled_as("tunaona"))
    expect has_whole_day(class.board(0), "Red") and class.wanted_parts(0)[0].part == "we"
  })
}

test "a game with no move open goes on once a withdrawal or a revision opens one" {
  is_withdrawn = each(true, false)
  with_server(() => {
    head = signed_in("head")
    var grammar = swahili()
    grammar.slots.remove_range(0, 3)
    wider = Grammar { ..grammar, revision: 1, rules: [] }
    grammar.slots[0].parts.truncate(2)
    id = head.post("/languages", json.encode(Grammar { ..grammar, rules: [] })).text_at("id")
    pupils = enroll_pupils(head, ["ann", "bo"])
    game = Class.start(head, pupils, GameJson { ..GameJson(id, pupils), verb: "see" }).game

    teams = head.get(game).json_at("teams")
    expect head.put("/languages/{id}/exceptions/like", `{"verdict":"rejected"}`).status() == 200
    expect head.get(game).text_at("status") == "awaiting_teacher"
    expect head.get(game).json_at("teams") == teams
    if is_withdrawn {
      expect head.delete("/languages/{id}/exceptions/like").status() == 204
    } else {
      expect head.put("/languages/{id}", json.encode(wider)).status() == 200
    }

    expect head.get(game).text_at("status") == "playing"
    expect head.get(game).contains(`"part":"help"`) == not is_withdrawn
    for team in 0..2 {
      expect head.get(game).int_at("teams.{team}.target.points") == 1
    }
  })
}

test "a move to a word that leads nowhere scores, and the game waits unless it's over" {
  is_last_turn = each(false, true)
  with_server(() => {
    class = Class.of_three(signed_in("head"), rounds: 1)
    _ = class.record("we,now,none,see", spelled_as("tunaona"))
    _ = class.decide("now,past,future", rejection)
    if is_last_turn { move_clock(24h) }
    played = class.play(if is_last_turn { 1 } else { 0 }, "we")
    expect played.int_at("teams.1.score") == 1
    expect played.text_at("status") == if is_last_turn { "over" } else { "awaiting_teacher" }
    expect class.teacher.get("/doubts").int_at("items.size") == if is_last_turn { 0 } else { 1 }
  })
}

test "a game that's paused before or during the wait is still paused after it, with a whole day" {
  is_paused_first = each(true, false)
  with_server(() => {
    class = Class.with_whole_hands(signed_in("head"))
    move_clock(5h)
    if is_paused_first { _ = class.teacher.post("{class.game}/pause", "") }
    _ = class.decide("now,past,future", rejection)
    expect class.teacher.post("{class.game}/pause", "").text_at("status") == "awaiting_teacher"
    _ = class.withdraw_family("now,past,future")
    expect class.board(0).status == :paused and class.board(0).turn?.seconds_left == 24h.seconds()
  })
}

test "a doubtful word with no move open is listed once, and only then has `no_move_open`" {
  with_server(() => {
    class = Class.with_whole_hands(signed_in("head"))
    class.doubt_only("see")
    for family in ["she,we,they", "past,future", "me,you,her,them", "like,help,eat"] {
      expect not class.teacher.get("/doubts").contains("no_move_open")
      _ = class.decide(family, rejection)
    }

    doubts = class.teacher.get("/doubts")
    expect doubts.int_at("items.size") == 1 and doubts.json_at("items.0.no_move_open") == "true"
    expect doubts.text_at("items.0.form.status") == "doubtful"
  })
}
