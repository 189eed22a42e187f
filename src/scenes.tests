// Steps that the scenario tests share. They run the real server on a simulated network, disk and
// clock.
import json
import server/scenarios { Reply, TestClient, anonymous, as_user }
import ./main

pub fn with_server(scene: fn()) {
  scenarios.run(main.main, settings: ["ADMIN_NAME=root", "ADMIN_PASSWORD=root password"], scene)
}

pub fn sign_up(name: Str) -> TestClient {
  as_user(name).with_login(anonymous().post("/join", "name={name}&password={name}+password", :form))
}

pub fn log_in(name: Str) -> TestClient {
  as_user(name)
    .with_login(anonymous().post("/login", "name={name}&password={name}+password", :form))
}

// Returns the new target's id.
pub fn register_target(engineer: TestClient) -> Text {
  body = json.object().put("name", engineer.name).put("origin", "https://staging.example").finish()
  engineer.post("/targets", body).text_at("id")
}

pub fn approved_target(engineer: TestClient) -> Text {
  id = register_target(engineer)
  expect log_in("root").post("/targets/{id}/approve", "").status() == 200
  id
}

// A plan with one action, "browse". Its intervals last 5 s, and a poll's instructions 20 s.
pub fn plateau(rate: Int, seconds: Int) -> Text {
  """
    \{"actions": [\{"name": "browse", "path": "/"}],
     "stages": [\{"type": "plateau", "rate": {rate}, "seconds": {seconds}, "mix": \{"browse": 1}}]}
    """
}

pub fn define_test(engineer: TestClient, target: Str, plan: Str) -> Reply {
  engineer.post(
    "/tests",
    "\{\"name\": \"{engineer.name}\", \"target\": \"{target}\", \"plan\": {plan}}",
  )
}
