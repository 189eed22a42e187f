// Steps that the scenario tests share. They run the real server on a simulated network, disk and
// clock.
import json
import server/scenarios { TestClient, anonymous, as_user }
import ./main

pub fn with_server(scene: fn()) {
  scenarios.run(main.main, settings: ["ADMIN_NAME=root", "ADMIN_PASSWORD=root password"], scene)
}

pub fn sign_up(name: Str) -> TestClient {
  as_user(name).with_login(anonymous().post("/join", "name={name}&password={name}+password", :form))
}

pub fn log_in(name: Str) -> TestClient {
  as_user(name)
    .with_login(anonymous().post("/login", "name={name}&password={name}+password", :form))
}

// Returns the new target's id.
pub fn register_target(engineer: TestClient) -> Text {
  body = json.object().put("name", engineer.name).put("origin", "https://staging.example").finish()
  engineer.post("/targets", body).text_at("id")
}

pub fn approved_target(engineer: TestClient) -> Text {
  id = register_target(engineer)
  expect log_in("root").post("/targets/{id}/approve", "").status() == 200
  id
}
