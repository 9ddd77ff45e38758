import server/scenarios { anonymous }
import ./samples { swahili_json }
import ./school { add_swahili, enroll, signed_in, with_server }

test "a grammar is saved only if it's valid, and comes from staff" with scenarios {
  with_server(() => {
    head = signed_in("head")
    expect head.post("/languages", swahili_json()).status() == 201
    expect anonymous().post("/languages", swahili_json()).status() == 401

    refused = head.post("/languages", swahili_json().replace(`"id": "we"`, `"id": "I"`))
    expect refused.status() == 400 and refused.text_at("field") == "slots[0].parts[2].id"
  })
}

test "a pupil looks up a form, with its pieces, joins and doubts" with scenarios {
  with_server(() => {
    head = signed_in("head")
    (id, ann) = (add_swahili(head), enroll(head, "ann", :pupil).client)
    expect ann.get("/languages").text_at("items.0.id") == id
    expect ann.get("/languages/{id}").text_at("slots.1.name") == "when"

    form = ann.get("/languages/{id}/forms/we,past,her,see")
    expect form.text_at("spelling") == "tulimwona" and form.text_at("status") == "generated"
    expect form.json_at("pieces.2")
      == `{"slot":"upon whom","part":"her","spelling":"m","meaning":"him or her"}`
    expect form.text_at("joins.0.note") == "The object m becomes mw before a vowel."

    doubtful = ann.get("/languages/{id}/forms/we,past,none,eat")
    expect doubtful.text_at("status") == "doubtful"
    expect doubtful.json_at("doubts") == `[{"doubtful_part":"eat"}]`
  })
}
