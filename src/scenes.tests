// Steps that the scenario tests share. They run the real server on a simulated network, disk and
// clock.
import json
import server/scenarios { Reply, TestClient, anonymous, as_user, checkpoint, wait }
import ./main
import ./report { Report }
import ./sample_plans { PlanDraft }
import ./verdict { Mark }

pub fn with_server(scene: fn()) {
  scenarios.run(main.main, settings: ["ADMIN_NAME=root", "ADMIN_PASSWORD=root password"], scene)
}

pub fn server_time() -> Moment { Moment.from_ms(checkpoint().at) }

pub fn wait_until(moment: Moment) { wait(moment - server_time()) }

pub fn moment_in(reply: Reply, field: Str) -> Moment { json.decode<Moment>(reply.json_at(field)) }

pub fn sign_up(name: Str) -> TestClient {
  as_user(name).with_login(anonymous().post("/join", "name={name}&password={name}+password", :form))
}

pub fn log_in(name: Str) -> TestClient {
  as_user(name)
    .with_login(anonymous().post("/login", "name={name}&password={name}+password", :form))
}

pub const usual_origin: Str = "https://staging.example"

// Returns the new target's id.
pub fn register_target(engineer: TestClient, origin: Str = usual_origin) -> Text {
  body = json.object().put("name", engineer.name).put("origin", origin).finish()
  engineer.post("/targets", body).text_at("id")
}

pub fn approved_target(engineer: TestClient, origin: Str = usual_origin) -> Text {
  id = register_target(engineer, origin)
  expect log_in("root").post("/targets/{id}/approve", "").status() == 200
  id
}

pub fn definition(name: Str, target: Str, plan: PlanDraft) -> Text {
  json.object().put("name", name).put("target", target).put("plan", plan).finish()
}

pub fn define_test(engineer: TestClient, target: Str, plan: PlanDraft) -> Reply {
  engineer.post("/tests", definition(engineer.name, target, plan))
}

// A test as its engineer knows it. `enroller` holds its enrollment key.
pub data Handle { engineer: TestClient, path: Text, target: Text, enroller: TestClient }

pub fn with_key(name: Str, key: Str) -> TestClient {
  as_user(name).with_header("authorization", "Bearer {key}")
}

pub fn new_test(engineer: TestClient, plan: PlanDraft, origin: Str = usual_origin) -> Handle {
  new_test_on(engineer, approved_target(engineer, origin), plan)
}

pub fn new_test_on(engineer: TestClient, target: Str, plan: PlanDraft) -> Handle {
  defined = define_test(engineer, target, plan)
  enroller = with_key("{engineer.name}-enroller", defined.text_at("enrollment_key"))
  Handle { engineer, path: "/tests/{defined.text_at("id")}", target, enroller }
}

pub fn Handle.try_to_start(self) -> Reply { @engineer.post("{@path}/start", "") }
pub fn Handle.try_to_stop(self) -> Reply { @engineer.post("{@path}/stop", "") }

pub fn Handle.start(self) { expect @try_to_start().status() == 200 }
pub fn Handle.stop(self) { expect @try_to_stop().status() == 200 }

pub fn Handle.phase(self) -> Text { @engineer.get(@path).text_at("phase") }

pub fn Handle.starts_at(self) -> Moment { moment_in(@engineer.get(@path), "starts_at") }
pub fn Handle.ends_at(self) -> Moment { moment_in(@engineer.get(@path), "ends_at") }

pub fn Handle.report_reply(self) -> Reply { @engineer.get("{@path}/report") }
pub fn Handle.report(self) -> Report { json.decode<Report>(@report_reply().body) }

// The first and last interval of each of the report's periods, and its marks.
pub fn Handle.periods(self) -> List<(Int, Int, List<Mark>)> {
  @report().periods.map(it => (it.first_interval, it.last_interval, it.marks))
}

fn Handle.generator_name(self) -> Text { "{@engineer.name}-generator" }

pub fn Handle.try_to_enroll(self, capacity: Int) -> Reply {
  body = json.object().put("name", @generator_name()).put("capacity", capacity).finish()
  @enroller.post("/generators", body)
}

pub fn add_generator(handle: Handle, capacity: Int) -> TestClient {
  with_key(handle.generator_name(), handle.try_to_enroll(capacity).text_at("key"))
}

pub fn Handle.dismiss(self, number: Int) -> Reply {
  @engineer.post("{@path}/generators/{number}/dismiss", "")
}

// Each generator's condition, as the list shows it.
pub fn Handle.conditions(self) -> List<Text> {
  listed = @engineer.get("{@path}/generators")
  List.filled_by(listed.int_at("generators.size"), i => listed.text_at("generators.{i}.condition"))
}

// Starts a test of Ann's, with a generator of each capacity standing by.
pub fn start_test(plan: PlanDraft, capacities: [Int]) -> (Handle, List<TestClient>) {
  handle = new_test(sign_up("ann"), plan)
  crew = capacities.map(capacity => add_generator(handle, capacity))
  for generator in crew {
    expect generator.post("/poll", "").text_at("phase") == "waiting"
  }

  handle.start()
  (handle, crew)
}
