// What a family does to the forms and the games of its language.
import json
import server/scenarios
import ./board { Board, TeamView }
import ./school {
  Class, game_json, rejection, signed_in, spelled_as, start_with_whole_hands, with_server,
}

with scenarios

fn Class.another_game(self) -> Class {
  Class { ..self, game: start_with_whole_hands(@teacher, @board(0).language, @pupils) }
}

fn Class.teachers_board(self) -> Board { json.decode<Board>(@teacher.get(@game).body) }

test "a rejected family's verbs are rejected, unless they have their own exception" {
  with_server(() => {
    class = Class.with_whole_hands(signed_in("head"))
    reply = class.decide("me,I", `{"verdict":"rejected","note":"Use ji."}`)
    expect reply.text_at("family") == "I,me"
    form = class.form("I,past,me,like")
    expect form.status == :rejected and form.spelling is none
    expect form.family == "I,me" and form.note == "Use ji."
    expect class.form("she,now,me,see").spelling == "ananiona"

    before = class.board(0)
    setup = game_json(before.language, class.pupils, 10).replace("you,see", "me,see")
    expect class.teacher.post("/games", setup).text_at("error") == "rejected_form"
    expect class.play(0, "me").text_at("error") == "rejected_form"
    after = class.board(0)
    expect after.teams == before.teams and after.turn?.deadline == before.turn?.deadline

    _ = class.record("I,now,me,see", spelled_as("ninajiona"))
    played = class.play(0, "me")
    expect played.text_at("word.spelling") == "ninajiona" and not played.contains("family")
    expect class.form("I,past,me,see").status == :rejected

    _ = class.withdraw("I,now,me,see")
    expect class.board(1).word.status == :rejected and class.board(1).word.family == "I,me"
    expect class.teacher.get("{class.game}/moves").text_at("items.0.word.family") == "I,me"
    _ = class.withdraw_family("I,me")
    expect class.board(1).word.spelling == "ninaniona"
  })
}

fn wants_subject_and_tense(team: TeamView) -> Bool {
  target = team.target else return false
  meanings = target.meanings.map(wanted => wanted.meaning)
  target.points == 2
    and meanings.size == 2
    and meanings.any(meaning => meaning is "he or she" | "we" | "they")
    and meanings.any(meaning => meaning is "past" | "future")
}

test "a target that needs a rejected family is replaced and never dealt, and the others are kept" {
  set_time_limit(120s)
  with_server(() => {
    class = Class.with_whole_hands(signed_in("head"))
    begun = List.filled_by(15, _ => class.another_game())
    before = begun.flat_map(game => game.teachers_board().teams)
    for family in ["me,you,her,them", "like,help,eat"] { _ = class.decide(family, rejection) }

    after = begun.flat_map(game => game.teachers_board().teams)
    expect after.all(wants_subject_and_tense)
    expect 0 < before.count(wants_subject_and_tense) < before.size
    for at, team in before {
      if wants_subject_and_tense(team) { expect after[at] == team }
    }

    for _ in 0..50 {
      expect class.another_game().teachers_board().teams.all(wants_subject_and_tense)
    }
  })
}
