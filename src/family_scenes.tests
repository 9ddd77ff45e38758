// What a family does to the forms and the games of its language.
import json
import server/scenarios { kill, move_clock, start }
import ./board { TeamView }
import ./language { Form }
import ./samples { every_verb, swahili }
import ./school {
  Class, GameJson, has_whole_day, rejection, shaped_as, signed_in, spelled_as, try_to_start,
  with_server,
}

with scenarios

test "a rejected family's verbs are rejected, unless they have their own exception" {
  with_server(() => {
    class = Class.with_whole_hands(signed_in("head"))
    reply = class.decide("me,I", `{"verdict":"rejected","note":"Use ji."}`)
    expect reply.text_at("family") == "I,me"
    form = class.form("I,past,me,like")
    expect form.status == :rejected and form.spelling is none
    expect form.family == "I,me" and form.note == "Use ji."
    expect class.form("she,now,me,see").spelling == "ananiona"

    before = class.board(0)
    setup = GameJson { ..class.setup, verb: "I,now,me,see" }
    expect try_to_start(class.teacher, setup).text_at("error") == "rejected_form"
    expect class.play(0, "me").text_at("error") == "rejected_form"
    after = class.board(0)
    expect after.teams == before.teams and after.turn?.deadline == before.turn?.deadline

    _ = class.record("I,now,me,see", spelled_as("ninajiona"))
    played = class.play(0, "me")
    expect played.text_at("word.spelling") == "ninajiona" and not played.contains("family")
    expect class.form("I,past,me,see").status == :rejected

    _ = class.withdraw("I,now,me,see")
    expect class.board(1).word.status == :rejected and class.board(1).word.family == "I,me"
    expect class.teacher.get("{class.game}/moves").text_at("items.0.word.family") == "I,me"
    _ = class.withdraw_family("I,me")
    expect class.board(1).word.spelling == "ninaniona"
  })
}

fn wants_subject_and_tense(team: TeamView) -> Bool {
  target = team.target else return false
  meanings = target.meanings.map(wanted => wanted.meaning)
  target.points == 2
    and meanings.size == 2
    and meanings.any(meaning => meaning is "he or she" | "we" | "they")
    and meanings.any(meaning => meaning is "past" | "future")
}

test "a target that needs a rejected family is replaced and never dealt, and the others are kept" {
  set_time_limit(120s)
  with_server(() => {
    class = Class.with_whole_hands(signed_in("head"))
    begun = List.filled_by(15, _ => class.another_game())
    before = begun.flat_map(game => game.teachers_board().teams)
    for family in ["me,you,her,them", "like,help,eat"] { _ = class.decide(family, rejection) }

    after = begun.flat_map(game => game.teachers_board().teams)
    expect after.all(wants_subject_and_tense)
    expect 0 < before.count(wants_subject_and_tense) < before.size
    for at, team in before {
      if wants_subject_and_tense(team) { expect after[at] == team }
    }

    for _ in 0..50 {
      expect class.another_game().teachers_board().teams.all(wants_subject_and_tense)
    }
  })
}

fn Class.doubts(self) -> List<Text> {
  page = @teacher.get("/doubts")
  List.filled_by(page.int_at("items.size"), i => page.text_at("items.{i}.form.spelling"))
}

fn expect_eat_to_be_settled(class: Class) {
  alone = class.form("we,past,none,eat")
  expect alone.spelling == "tulikula" and alone.status == :generated and alone.family is none
  expect json.encode(alone.pieces[3])
    .ends_with(`"spelling":"kula","meaning":"eat","family":"eat,none","note":"Keeps its ku."}`)

  with_object = class.form("we,past,her,eat")
  expect with_object.spelling == "tulimla" and with_object.pieces[3].family == "eat"
  verbs = every_verb(swahili())
  expect verbs.size == 240 and verbs.all(ids => class.form(ids.join(",")).status == :generated)
  in_hand = (class.board(0).teams[0].hand else []).first_where(piece => piece.part == "eat")
  expect in_hand?.spelling == "la" and in_hand?.family is none
}

test "two shapes settle all the verbs of a doubtful root, whichever is recorded first" {
  set_time_limit(120s)
  var verdicts = [
    ("eat", shaped_as("eat", "la")),
    ("none,eat", `{"verdict":"shaped","shapes":{"eat":"kula"},"note":"Keeps its ku."}`),
  ]

  if each(false, true) { verdicts.reverse() }
  with_server(() => {
    class = Class.with_whole_hands(signed_in("head"))
    for (family, verdict) in verdicts { _ = class.decide(family, verdict) }
    expect_eat_to_be_settled(class)
    kill()
    start([])
    expect_eat_to_be_settled(class)
  })
}

test "a shape is joined by the rules, and clears no other part's doubt" {
  with_server(() => {
    class = Class.with_whole_hands(signed_in("head"))
    _ = class.decide("they,like", shaped_as("like", "ota"))
    expect class.form("they,now,her,like") is Form { spelling: some("wanamwota"), joins: [_], .. }
    expect class.form("I,now,her,like").spelling == "ninampenda"

    _ = class.decide("future,her", shaped_as("her", ""))
    expect class.form("I,future,her,see") is Form { spelling: some("nitaona"), joins: [], .. }
    unsure = class.form("I,future,her,eat")
    expect unsure.spelling == "nitala" and unsure.status == :doubtful
  })
}

test "shapes that tie and disagree go to a teacher, and a rejection outranks any shape" {
  with_server(() => {
    class = Class.with_whole_hands(signed_in("head"))
    _ = class.decide("I,we,now", shaped_as("now", "me"))
    _ = class.decide("now,see", shaped_as("now", "ka"))
    expect class.form("I,now,none,like").spelling == "nimependa"
    expect class.form("they,now,none,see").spelling == "wakaona"
    expect class.board(0).word.spelling == "ninaona" and class.doubts() == ["ninaona"]
    expect class.teacher.get(class.game).json_at("word.doubts") == `[{"shapes_disagree":"now"}]`

    _ = class.decide("I,now,see", shaped_as("now", "ki"))
    expect class.board(0).word.spelling == "nikiona" and class.doubts().is_empty()
    _ = class.decide("I", rejection)
    expect class.board(0).word.status == :rejected
  })
}

test "a family plays or sends back the moves that wait on it, in every game" {
  with_server(() => {
    first = Class.with_whole_hands(signed_in("head"))
    (second, third) = (first.another_game(), first.another_game())
    move_clock(5h)
    _ = first.play(0, "eat")
    _ = second.play(0, "eat", "Is it right?")
    _ = third.play(0, "her")
    _ = third.play(1, "eat")
    move_clock(72h)

    _ = first.decide("none,eat", shaped_as("eat", "kula"))
    expect first.board(1).word.spelling == "ninakula" and has_whole_day(first.board(1), "Blue")
    expect first.doubts() == ["ninakula", "ninamla"]

    scores = [second, third].map(game => game.board(0).teams.map(team => team.score))
    _ = first.decide("eat", rejection)
    for mover, game in [second, third] {
      board = game.board(mover)
      expect has_whole_day(board, board.teams[mover].name)
      expect board.teams.map(team => team.score) == scores[mover]
      expect board.sent_back?.family == "eat" and game.teachers_board().sent_back == board.sent_back
      expect game.board(1 - mover).sent_back is none
    }

    expect first.board(0).word.status == :rejected and first.doubts().is_empty()
  })
}

test "withdrawing one of two shapes that disagree plays the move that waited on them" {
  with_server(() => {
    class = Class.with_whole_hands(signed_in("head"))
    _ = class.decide("we,now", shaped_as("now", "me"))
    _ = class.decide("we,now,past", shaped_as("now", "ka"))
    expect class.play(0, "we").text_at("status") == "awaiting_teacher"
    _ = class.withdraw_family("we,now")
    expect class.board(0).word.spelling == "tukaona" and has_whole_day(class.board(0), "Blue")
  })
}
