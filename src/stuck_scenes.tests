// A game in which no move is open waits for a teacher.
import server/scenarios { kill, move_clock, start }
import ./school { Class, has_whole_day, rejection, signed_in, with_server }

with scenarios

test "when teachers reject every move, the game waits until they open one" {
  with_server(() => {
    class = Class.of_three(signed_in("head"), "I,now,her,like")
    move_clock(5h)
    _ = class.decide("her,them,me,you", rejection)
    teams = class.teachers_board().teams
    _ = class.decide("like,help,eat", rejection)
    stuck = class.teachers_board()
    expect stuck.status == :awaiting_teacher and stuck.awaiting is none
    expect stuck.turn?.deadline is none and stuck.teams == teams
    expect class.teacher.get("/games").text_at("items.0.status") == "awaiting_teacher"

    for refused in [
      class.pupils[0].client.post("{class.game}/pass", ""),
      class.play(0, class.wanted_parts(0)[0].part),
      class.take_out(class.pupils[2].id),
      class.put_pupil(class.pupils[2].id, "Blue"),
    ] {
      expect refused.status() == 409 and refused.text_at("error") == "awaiting_teacher"
    }

    doubts = class.teacher.get("/doubts")
    expect doubts.int_at("items.size") == 1 and doubts.json_at("items.0.no_move_open") == "true"
    expect doubts.json_at("items.0.form") == class.teacher.get(class.game).json_at("word")

    move_clock(72h)
    kill()
    start([])
    expect class.teachers_board() == stuck

    _ = class.withdraw_family("like,help,eat")
    opened = class.teachers_board()
    expect has_whole_day(opened, "Red") and opened.turn?.number == 1 and opened.teams == teams
    expect class.teacher.get("/doubts").int_at("items.size") == 0
  })
}

test "a target keeps its worth when every move is briefly rejected" {
  set_time_limit(120s)
  with_server(() => {
    var class = Class.of_three(signed_in("head"), "I,now,none,see", rounds: 2)
    class.restart_until_red_wants(["past", "eat"])
    _ = class.play(0, "past")
    _ = class.pupils[1].client.post("{class.game}/pass", "")
    expect class.play(0, "eat").text_at("status") == "awaiting_teacher"
    for family in ["I,past", "none,see"] { _ = class.decide(family, rejection) }
    for family in ["I,past", "none,see"] { _ = class.withdraw_family(family) }

    board = class.board(0)
    expect has_whole_day(board, "Red") and board.turn?.number == 3
    expect class.wanted_parts(0).size == 1 and board.teams[0].target?.points == 2
  })
}
