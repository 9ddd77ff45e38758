// Tests of the whole server: what survives a fault, and who may call each route.
import json
import tasks
import server/access_test { Customer }
import server/request_search
import server/scenarios
import ./school { Class, enroll, move_json, signed_in, with_server }

with scenarios

const acceptance = `{"verdict":"spelled","spelling":"sawa"}`

// Has the first team ask about its next move, and returns the verb that's then waiting.
fn hold_a_move(class: Class) -> Text {
  move = move_json(class.wanted_parts(0)[0]).replace("}", `,"question":"Is it right?"}`)
  class.pupils[0].client.post("{class.game}/moves", move).text_at("awaiting.verb")
}

test "whatever fails, an acknowledged move is kept, and a retry doesn't play it twice" {
  set_time_limit(120s)
  with_server(() => {
    class = Class(signed_in("head"))
    ann = class.pupils[0].client.with_header("idempotency-key", "first")
    (path, move) = ("{class.game}/moves", move_json(class.wanted_parts(0)[0]))
    reply = simulate(() => ann.post(path, move))
    if reply.end is :status(200) { expect ann.get(path).int_at("items.size") == 1 }
    expect ann.post(path, move).status() == 200
    expect ann.get(path).int_at("items.size") == 1
  })
}

test "whatever fails, a decision and the move that it releases are saved together" {
  set_time_limit(120s)
  with_server(() => {
    class = Class(signed_in("head"))
    verb = hold_a_move(class)
    reply = simulate(() => class.record(verb, acceptance))
    is_recorded = class.teacher.get("{class.language}/exceptions").int_at("items.size") == 1
    if reply.end is :status(200) { expect is_recorded }
    board = class.board(0)
    expect (board.word.spelling == "sawa") == is_recorded
      and (board.awaiting is none) == is_recorded
  })
}

test "when a team plays a form as a teacher decides it, the game is never left waiting" {
  with_server(() => {
    class = Class(signed_in("head"))
    part = class.wanted_parts(0)[0]
    (verb, move) = (class.verb_with([part]), move_json(part).replace("}", `,"question":"?"}`))
    _ = simulate(
      only: [],
      () => tasks.all(
        () => class.pupils[0].client.post("{class.game}/moves", move),
        () => class.record(verb, acceptance),
      ),
    )

    expect class.board(0).status == :playing and class.board(0).word.spelling == "sawa"
  })
}

// The pupils of one game are kept apart from those of another. Teachers may see them all.
fn set_up_class(name: Str) -> Customer {
  teacher = enroll(signed_in("head"), "{name}-teacher", :teacher).client
  class = Class(teacher, names: ["{name}-red", "{name}-blue"])
  _ = teacher.put(class.language, teacher.get(class.language).body)
  _ = class.record(hold_a_move(class), acceptance)
  _ = class.pupils[1].client.post("{class.game}/pass", "")

  // A new password ends its owner's sessions, so these are shown on someone who isn't playing.
  spare = enroll(teacher, "{name}-spare", :pupil)
  change =
    json.object().put("old_password", "{name}-spare password").put("password", "a fresh secret")
  _ = spare.client.put("/me/password", change.finish())
  _ = teacher.put("/people/{spare.id}/password", `{"password":"another secret"}`)
  Customer {
    people: class.pupils.map(pupil => pupil.client),
    staff: [teacher],
    staff_only: [
      "/people/*",
      "/doubts",
      "POST PUT DELETE /languages/*",
      "POST /games",
      "DELETE /games/:id",
      "/games/:id/pause",
      "/games/:id/resume",
    ],
  }
}

test "each route keeps classes apart, and pupils out of the teachers' routes" {
  set_time_limit(5m)
  access_test.run(with_server, set_up_class, [:shared("GET /languages/*")])
}

test "no sequence of requests breaks a rule" (seed: request_search.Seed) {
  set_time_limit(120s)
  request_search.run(with_server, seed, set_up_class)
}
