// Tests of the whole server: what survives a fault, and who may call each route.
import json
import tasks
import server/access_test { Customer }
import server/request_search
import server/scenarios
import ./school {
  Class, GameJson, TeamJson, try_to_start, enroll, log_in, signed_in, try_to_enroll, with_server,
}

with scenarios

const acceptance = `{"verdict":"spelled","spelling":"sawa"}`

// Has the first team ask about its next move, and returns the verb that's then waiting.
fn hold_a_move(class: Class) -> Text {
  class.play_toward_target(0, "Is it right?").text_at("awaiting.verb")
}

test "whatever fails, an acknowledged move is kept, and a retry doesn't play it twice" {
  set_time_limit(120s)
  with_server(() => {
    class = Class(signed_in("head"))
    (ann, part) = (class.pupils[0].with_key("first"), class.wanted_parts(0)[0].part)
    history = "{class.game}/moves"
    reply = simulate(() => ann.play(class, part))
    if reply.end is :status(200) { expect ann.client.get(history).int_at("items.size") == 1 }
    expect ann.play(class, part).status() == 200
    expect ann.client.get(history).int_at("items.size") == 1
  })
}

test "whatever fails, a decision and the move that it releases are saved together" {
  set_time_limit(120s)
  with_server(() => {
    class = Class(signed_in("head"))
    verb = hold_a_move(class)
    reply = simulate(() => class.record(verb, acceptance))
    is_recorded = class.teacher.get("{class.language}/exceptions").int_at("items.size") == 1
    if reply.end is :status(200) { expect is_recorded }
    board = class.board(0)
    expect (board.word.spelling == "sawa") == is_recorded
      and (board.awaiting is none) == is_recorded
  })
}

test "whatever fails, a pupil who changes teams is in just one, and an acknowledged change is kept" {
  set_time_limit(120s)
  with_server(() => {
    class = Class(signed_in("head"))
    (ann, bo, cy) = (class.pupils[0].id, class.pupils[1].id, enroll(class.teacher, "cy", :pupil).id)
    _ = class.put_pupil(cy, "Red")
    reply = simulate(() => class.put_pupil(cy, "Blue"))
    rosters = class.board(0).teams.map(team => team.pupils)
    if rosters != [[ann], [bo, cy]] {
      expect rosters == [[ann, cy], [bo]] and reply.end is not :status(200)
    }
  })
}

test "when a team plays a form as a teacher decides it, the game is never left waiting" {
  with_server(() => {
    class = Class(signed_in("head"))
    piece = class.wanted_parts(0)[0]
    verb = class.verb_with([piece])
    _ = simulate(
      only: [],
      () => tasks.all(() => class.play(0, piece.part, "?"), () => class.record(verb, acceptance)),
    )

    expect class.board(0).status == :playing and class.board(0).word.spelling == "sawa"
  })
}

// Each class's accounts are made before the access test starts to watch. It has the pupils try the
// first POST /people that it sees, so they have to exist by then.
fn with_accounts(scene: fn()) {
  with_server(() => {
    head = signed_in("head")
    for name in access_test.names {
      expect try_to_enroll(head, "{name}-teacher", :teacher).status() == 201
      for pupil in ["red", "blue"] {
        expect try_to_enroll(head, "{name}-{pupil}", :pupil).status() == 201
      }
    }

    scene()
  })
}

// Starts a second game, which has a third team with two pupils, and a hand size of its own.
fn start_larger_game(class: Class, name: Str) {
  pair = ["one", "two"].map(pupil => enroll(class.teacher, "{name}-{pupil}", :pupil).id)
  teams = class.pupils.map(pupil => TeamJson { name: pupil.client.name, pupils: [pupil.id] })
  setup = GameJson {
    ..class.setup,
    name: "{name}'s larger game",
    teams: [TeamJson { name: "{name}-pair", pupils: pair }] + teams,
    rounds: 2,
    hand_size: 12,
  }

  expect try_to_start(class.teacher, setup).status() == 201
}

// The pupils of one game are kept apart from those of another. Teachers may see them all.
fn set_up_class(name: Str) -> Customer {
  teacher = signed_in("{name}-teacher")
  class = Class.of(teacher, ["red", "blue"].map(pupil => log_in("{name}-{pupil}")))
  grammar = teacher.get(class.language).body
  revised = grammar.replace(`"left_part":"her"`, `"left_part":"her","right_part":"see"`)
  expect teacher.put(class.language, revised).status() == 200
  _ = class.record(hold_a_move(class), acceptance)
  _ = class.pass(1)

  start_larger_game(class, name)

  // The test takes a part that's been played for one class's id, so these are of the first verb.
  shaped = `{"verdict":"shaped","shapes":{"you":"kw","see":"ona"},"note":"Before a vowel."}`
  expect class.decide("you,see", shaped).status() == 200
  _ = class.record("I,now,you,see", acceptance)
  expect class.withdraw("I,now,you,see").status() == 204

  // A new password ends its owner's sessions, so these are shown on someone who isn't playing.
  spare = enroll(teacher, "{name}-spare", :pupil)
  change =
    json.object().put("old_password", "{name}-spare password").put("password", "a fresh secret")
  _ = spare.client.put("/me/password", change.finish())
  _ = teacher.put("/people/{spare.id}/password", `{"password":"another secret"}`)
  expect class.put_pupil(spare.id, "Red").status() == 200
  expect class.take_out(spare.id).status() == 204
  expect try_to_enroll(signed_in("head"), "{name}-colleague", :teacher).status() == 201
  Customer {
    people: class.pupils.map(pupil => pupil.client),
    staff: [teacher],
    staff_only: [
      "/people/*",
      "/doubts",
      "POST PUT DELETE /languages/*",
      "POST /games",
      "DELETE /games/:id",
      "/games/:id/pause",
      "/games/:id/resume",
      "/games/:id/pupils/:pupil",
    ],
  }
}

test "each route keeps classes apart, and pupils out of the teachers' routes" {
  set_time_limit(5m)

  // A part's id is from a public grammar, and any class may be dealt that part.
  access_test.run(with_accounts, set_up_class, [
    :shared("GET /languages/*"),
    :shared_input("POST /games/:id/moves", "part"),
  ])
}

test "no sequence of requests breaks a rule" (seed: request_search.Seed) {
  set_time_limit(480s)
  request_search.run(with_accounts, seed, set_up_class)
}
