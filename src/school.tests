// Helpers for the tests that run the real server on a simulated network, disk and clock.
import json
import server/scenarios { Reply, TestClient, anonymous, as_user }
import ./main
import ./roles { Role }
import ./samples { swahili_json }

pub fn with_server(scene: fn()) {
  scenarios.run(main.main, settings: ["ADMIN_NAME=head", "ADMIN_PASSWORD=head password"], scene)
}

pub fn signed_in(name: Str) -> TestClient {
  as_user(name)
    .with_login(anonymous().post("/login", "name={name}&password={name}+password", :form))
}

pub data Person { id: Text, client: TestClient }

pub fn try_to_enroll(staff: TestClient, name: Str, role: Role) -> Reply {
  body = json.object().put("name", name).put("password", "{name} password").put("role", role.name)
  staff.post("/people", body.finish())
}

pub fn enroll(staff: TestClient, name: Str, role: Role) -> Person {
  id = try_to_enroll(staff, name, role).text_at("id")
  Person { id, client: signed_in(name) }
}

// Returns the new language's id.
pub fn add_swahili(teacher: TestClient) -> Text {
  teacher.post("/languages", swahili_json()).text_at("id")
}
