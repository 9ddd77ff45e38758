import server/scenarios { power_loss, start }
import ./school { add_swahili, enroll, signed_in, with_server }

with scenarios

test "an exception outranks the generated form until it's withdrawn, in its own language only" {
  with_server(() => {
    head = signed_in("head")
    (language, other) = ("/languages/{add_swahili(head)}", "/languages/{add_swahili(head)}")
    spelled = `{"verdict":"spelled","spelling":"tulimuona","note":"As we say it here."}`
    expect head.put("{language}/exceptions/see,her,past,we", spelled).status() == 200
    power_loss()
    start([])

    form = head.get("{language}/forms/we,past,her,see")
    expect form.text_at("spelling") == "tulimuona" and form.text_at("status") == "exception"
    expect form.text_at("note") == "As we say it here." and not form.contains("tulimwona")
    expect head.get("{language}/exceptions").text_at("items.0.verb") == "we,past,her,see"
    expect head.get("{other}/forms/we,past,her,see").text_at("spelling") == "tulimwona"
    expect head.get("{other}/exceptions").int_at("items.size") == 0

    expect head.delete("{language}/exceptions/we,past,her,see").status() == 204
    expect head.delete("{language}/exceptions/we,past,her,see").status() == 404
    expect head.get("{language}/forms/we,past,her,see").text_at("spelling") == "tulimwona"
  })
}

test "a rejected verb has no spelling" {
  with_server(() => {
    head = signed_in("head")
    path = "/languages/{add_swahili(head)}/exceptions/I,now,me,see"
    form = head.put(path, `{"verdict":"rejected"}`)
    expect form.text_at("status") == "rejected" and not form.contains("ninaniona")
  })
}

test "an exception takes a teacher, a whole verb and a spelling" {
  with_server(() => {
    head = signed_in("head")
    (path, ann) = ("/languages/{add_swahili(head)}/exceptions", enroll(head, "ann", :pupil).client)
    expect ann.put("{path}/I,now,me,see", `{"verdict":"rejected"}`).status() == 403
    expect head.put("{path}/I,now,see", `{"verdict":"rejected"}`).text_at("error") == "not_a_verb"
    expect head.put("{path}/I,now,me,see", `{"verdict":"spelled","spelling":" "}`).status() == 400
  })
}
