// Helpers for the tests that run the real server on a simulated network, disk and clock.
import server/scenarios { TestClient, anonymous, as_user }
import ./main
import ./samples { swahili_json }

pub fn with_server(scene: fn()) {
  scenarios.run(main.main, settings: ["ADMIN_NAME=head", "ADMIN_PASSWORD=head password"], scene)
}

pub fn log_in(name: Str) -> TestClient {
  as_user(name)
    .with_login(anonymous().post("/login", "name={name}&password={name}+password", :form))
}

// Returns the new language's id.
pub fn add_swahili(teacher: TestClient) -> Text {
  teacher.post("/languages", swahili_json()).text_at("id")
}
