import server/scenarios { anonymous }
import ./grammar { Part, Slot }
import ./samples { spelled, swahili_json }
import ./school { Class, add_swahili, enroll, expect_refusal, signed_in, with_server }

test "a grammar is saved only if it's valid, and comes from staff" with scenarios {
  with_server(() => {
    head = signed_in("head")
    expect head.post("/languages", swahili_json()).status() == 201
    expect anonymous().post("/languages", swahili_json()).status() == 401

    refused = head.post("/languages", swahili_json().replace(`"id": "we"`, `"id": "I"`))
    expect refused.status() == 400 and refused.text_at("field") == "slots[0].parts[2].id"
  })
}

test "a pupil looks up a form, with its pieces, joins and doubts" with scenarios {
  with_server(() => {
    head = signed_in("head")
    (id, ann) = (add_swahili(head), enroll(head, "ann", :pupil).client)
    expect ann.get("/languages").text_at("items.0.id") == id
    expect ann.get("/languages/{id}").text_at("slots.1.name") == "when"

    form = ann.get("/languages/{id}/forms/we,past,her,see")
    expect form.text_at("spelling") == "tulimwona" and form.text_at("status") == "generated"
    expect form.json_at("pieces.2")
      == `{"slot":"upon whom","part":"her","spelling":"m","meaning":"him or her"}`
    expect form.text_at("joins.0.note") == "The object m becomes mw before a vowel."

    doubtful = ann.get("/languages/{id}/forms/we,past,none,eat")
    expect doubtful.text_at("status") == "doubtful"
    expect doubtful.json_at("doubts") == `[{"doubtful_part":"eat"}]`
  })
}

test "a rule that names an empty part changes the forms that have that part" with scenarios {
  with_server(() => {
    head = signed_in("head")
    rule = `{"left_part": "none", "left": "", "right": "o", "becomes": "kwo", "is_doubtful": true}`
    grammar = swahili_json().replace(`"rules": [`, "\"rules\": [{rule},")
    forms = "/languages/{head.post("/languages", grammar).text_at("id")}/forms"

    form = head.get("{forms}/we,past,none,see")
    expect form.text_at("spelling") == "tulikwona" and form.text_at("status") == "doubtful"
    expect form.json_at("joins.0.at") == `{"left_part":"none","right_part":"see"}`
    expect head.get("{forms}/we,past,them,see").text_at("spelling") == "tuliwaona"
  })
}

test "a revision shows in a running game, and leaves its exceptions in force" with scenarios {
  with_server(() => {
    class = Class(signed_in("head"))
    _ = class.record("we,past,her,see", `{"verdict":"spelled","spelling":"tulimuona"}`)
    var grammar = json.decode<Grammar>(class.teacher.get(class.language).body)
    grammar.slots.swap(0, 1)
    expect class.teacher.put(class.language, json.encode(grammar)).int_at("revision") == 2
    expect class.board(0).word.spelling == "nanikuona"
    expect class.teacher.get("{class.language}/forms/we,past,her,see").text_at("spelling")
      == "tulimuona"
    expect class.teacher.put(class.language, json.encode(grammar)).text_at("error")
      == "stale_revision"
  })
}

test "a part or a language can't be removed while a game or an exception needs it" with scenarios {
  with_server(() => {
    class = Class(signed_in("head"))
    (teacher, in_hand) = (class.teacher, class.wanted_parts(0)[0])
    verb = class.verb_with([in_hand])
    without = teacher.get(class.language).body
      .replace("\"id\":\"{in_hand.part}\"", `"id":"other"`)
      .replace(`"left_part":"her"`, `"left_part":"you"`)
    expect teacher.put(class.language, without).text_at("error") == "in_use"
    expect teacher.delete(class.language).text_at("error") == "in_use"

    _ = teacher.delete(class.game)
    _ = class.record(verb, `{"verdict":"rejected"}`)
    expect teacher.put(class.language, without).text_at("error") == "in_use"
    _ = teacher.delete("{class.language}/exceptions/{verb}")
    expect teacher.put(class.language, without).status() == 200
    expect teacher.delete(class.language).status() == 204
    expect teacher.get(class.language).status() == 404
  })
}

test "during a game a revision can add a part, but can't add or rename a slot" with scenarios {
  with_server(() => {
    class = Class.of_three(signed_in("head"), hand_size: 12)
    deals = class.deals()
    hear = Part { id: "hear", spelling: spelled("sikia"), meaning: "hear" }
    expect_refusal(class.revise(grammar => grammar.slots[1].name = "tense"), 409, "in_use")
    sense = Slot { name: "sense", parts: [hear] }
    expect_refusal(class.revise(grammar => grammar.slots.push(sense)), 409, "in_use")

    expect class.revise(grammar => grammar.slots[3].parts.push(hear)).int_at("revision") == 2
    expect class.form("I,now,none,hear").spelling == "ninasikia"
    expect class.deals() == deals
    expect_refusal(class.play(0, "hear"), 409, "not_in_hand")
  })
}

test "a revision plays a waiting move once it clears the doubt, unless the team asked"
    with scenarios {
  (question, is_played): (Text?, Bool) = each((none, true), (" ", true), ("Is it right?", false))
  with_server(() => {
    class = Class.with_whole_hands(signed_in("head"))
    _ = class.play(0, "eat", question)
    expect class.revise(grammar => grammar.name = "Kiswahili").status() == 200
    expect class.board(0).status == :awaiting_teacher

    expect class.revise(grammar => grammar.slots[3].parts[3].is_doubtful = false).status() == 200
    (board, doubts) = (class.board(0), class.teacher.get("/doubts").int_at("items.size"))
    if is_played {
      expect board.word.spelling == "ninala" and board.turn?.team == "Blue" and doubts == 0
    } else {
      expect board.word.spelling == "ninaona" and board.status == :awaiting_teacher and doubts == 1
    }
  })
}
