import server/scenarios { anonymous }
import ./samples { swahili_json }
import ./school { signed_in, with_server }

test "a grammar is saved only if it's valid, and comes from staff" with scenarios {
  with_server(() => {
    head = signed_in("head")
    expect head.post("/languages", swahili_json()).status() == 201
    expect anonymous().post("/languages", swahili_json()).status() == 401

    refused = head.post("/languages", swahili_json().replace(`"id": "we"`, `"id": "I"`))
    expect refused.status() == 400 and refused.text_at("field") == "slots[0].parts[2].id"
  })
}
