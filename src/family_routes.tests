import server/scenarios { Reply, anonymous, power_loss, start, stored_rows }
import ./grammar { Part, Slot }
import ./samples { spelled }
import ./school {
  Class, GameJson, add_swahili, enroll, read_one_by_one, rejection, shaped_as, signed_in,
  with_server,
}

with scenarios

// Its language has no game and no exception.
fn empty_class() -> Class {
  teacher = signed_in("head")
  setup = GameJson { language: add_swahili(teacher), teams: [] }
  Class { teacher, pupils: [], setup, language: "/languages/{setup.language}", game: "" }
}

fn listed(class: Class) -> Reply { class.teacher.get("{class.language}/families") }

test "a family has one name however its ids are ordered, and its latest verdict is saved" {
  with_server(() => {
    class = empty_class()
    expect class.decide("me,I", `{"verdict":"rejected","note":"Use ji."}`).body
      == `{"verdict":"rejected","family":"I,me","note":"Use ji."}`
    shaped = `{"verdict":"shaped","family":"I,me","shapes":{"me":"ji"},"note":""}`
    expect class.decide("I,me", shaped_as("me", "ji")).body == shaped
    power_loss()
    start([])

    expect listed(class).json_at("items") == "[{shaped}]"
    expect class.withdraw_family("me,I").status() == 204
    expect class.withdraw_family("me,I").status() == 404
    expect listed(class).int_at("items.size") == 0
  })
}

test "a family takes a teacher, different parts of the language, and shapes for those alone" {
  with_server(() => {
    class = empty_class()
    for parts in ["I,I", "I,nobody", "I,", "I,I,me"] {
      expect class.decide(parts, rejection).status() == 400
      expect class.withdraw_family(parts).status() == 400
    }

    for verdict in [
      `{"verdict":"shaped","shapes":{}}`,
      `{"verdict":"shaped"}`,
      `{"verdict":"shaped","shapes":{"me":"ji","see":"ota"}}`,
      `{"verdict":"rejected","shapes":{"me":"ji"}}`,
      `{"verdict":"spelled","spelling":"ji"}`,
      shaped_as("see", "ota"),
      shaped_as("me", "a".repeat(201)),
    ] {
      expect class.decide("I,me", verdict).status() == 400
    }

    ann = enroll(class.teacher, "ann", :pupil).client
    expect ann.put("{class.language}/families/I,me", rejection).status() == 403
    expect ann.delete("{class.language}/families/I,me").status() == 403
    expect class.teacher.put("/languages/missing/families/I,me", rejection).status() == 404
    expect listed(class).int_at("items.size") == 0
  })
}

test "a family names up to 50 parts" {
  with_server(() => {
    (class, ids) = (empty_class(), List.filled_by(51, i => "root{i}"))
    _ = class.revise(
      grammar => for id in ids {
        grammar.slots[3].parts.push(Part { id, spelling: spelled("a"), meaning: id })
      }
    )

    expect class.decide(ids.join(","), rejection).status() == 400
    expect class.decide(ids[..50].join(","), rejection).status() == 200
  })
}

test "anyone signed in pages through one language's families, in byte order" {
  with_server(() => {
    (class, other) = (empty_class(), empty_class())
    for parts in ["we", "none,eat", "me,I", "eat", "I"] { _ = class.decide(parts, rejection) }
    _ = other.decide("past", rejection)
    (ann, path) = (enroll(class.teacher, "ann", :pupil).client, "{class.language}/families")
    expect read_one_by_one(ann, path, "family") == ["I", "I,me", "eat", "eat,none", "we"]
    expect anonymous().get(path).status() == 401
  })
}

test "families are deleted with their language" {
  with_server(() => {
    (class, other) = (empty_class(), empty_class())
    for each_class in [class, other] { _ = each_class.decide("I,me", rejection) }
    expect class.teacher.delete(class.language).status() == 204
    expect listed(class).status() == 404 and listed(other).int_at("items.size") == 1
    expect stored_rows("families").size == 1
  })
}

test "a family blocks a revision only if that removes or moves a part that it names" {
  with_server(() => {
    class = empty_class()
    _ = class.decide("I,me", shaped_as("me", "ji"))
    without_me = class.revise(grammar => grammar.slots[2].parts.remove_range(1, 2))
    expect without_me.status() == 409 and without_me.text_at("error") == "in_use"
    moved = class.revise(grammar => grammar.slots[0].parts.push(grammar.slots[2].parts.remove(1)))
    expect moved.status() == 409 and moved.text_at("error") == "in_use"

    mood = Slot {
      name: "mood",
      parts: [Part { id: "plain", spelling: spelled(""), meaning: "is" }],
    }

    expect class.revise(grammar => grammar.slots.push(mood)).status() == 200
    expect class.revise(grammar => grammar.slots[2].name = "object").status() == 200
    expect class.revise(grammar => grammar.slots[2].parts.remove_range(2, 3)).status() == 200
    expect class.revise(grammar => grammar.slots.remove_range(1, 2)).status() == 200

    _ = class.withdraw_family("I,me")
    expect class.revise(grammar => grammar.slots[1].parts.remove_range(1, 2)).status() == 200
  })
}
