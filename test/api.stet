// The bodies that the scripts send and read, and the calls that more than one of them makes.
import json { Json }
import web
import ./built { admin_name, admin_password, client }

// As many actions as a plan may have.
pub const action_names: List<Text> = List.filled_by(20, i => "action-{i}")

pub data Action { name: Text, path: Text }
pub data Objective { metric: Text, at_most: Int }
pub data AbortRule { error_percent: Int, intervals: Int }

// A plateau, with an even mix of every action.
pub data Stage {
  kind: Text = "plateau",
  rate: Int,
  seconds: Int,
  mix: Map<Text, Int> = Map.of(action_names, name => (name, 1)),
  objectives: List<Objective> = [],
}

pub Stage is Json { kind as "type" }

pub data Plan is Json {
  actions: List<Action> = action_names.map(name => Action { name, path: "/{name}" }),
  stages: List<Stage>,
  interval_seconds: Int = 1,
  lease_intervals: Int? = none,
  abort: AbortRule? = none,
}

pub data ActionResult { sent: Int, errors: Int = 0, response_times: List<(Int, Int)> }
pub data Result is Json { interval: Int, rate: Int, actions: Map<Text, ActionResult> }

pub data Statistics { sent: Int }
pub data Summary { total: Statistics }
pub data Judged { measured: Int? }
pub data StageReport { trusted: Summary, objectives: List<Judged> }

pub data Report is Json {
  aborted: Bool,
  outcome: Text?,
  trusted: Summary,
  overall: Summary,
  stages: List<StageReport>,
}

pub data Login is Json { name: Text, password: Text = "another password" }
pub data Defined is Json { id: Text, enrollment_key: Text }
pub data Enrolled is Json { number: Int, key: Text }
data Session is Json { token: Text }
data Target is Json { id: Text }

pub fn sign_up(login: Login) -> web.Client {
  client(client(none).post_json<Session>("/join", json.encode(login)).token)
}

pub fn log_in(login: Login) -> web.Client {
  client(client(none).post_json<Session>("/login", json.encode(login)).token)
}

pub fn log_in_as_root() -> web.Client {
  log_in(Login { name: admin_name, password: admin_password })
}

// Posts to a route that reads no body, such as a start or a stop.
pub fn command(caller: web.Client, path: Url) { _ = caller.post(path, :json(`{}`)) }

// Returns the new target's id.
pub fn register_target(engineer: web.Client, origin: Str, name: Str = "shop") -> Text {
  body = json.object().put("name", name).put("origin", origin)
  engineer.post_json<Target>("/targets", body.finish()).id
}

pub const usual_origin: Str = "https://staging.example"

pub fn approved_target(
  engineer: web.Client,
  admin: web.Client,
  origin: Str = usual_origin,
) -> Text {
  id = register_target(engineer, origin)
  command(admin, "/targets/{id}/approve")
  id
}

pub fn define_test(engineer: web.Client, target: Str, plan: Plan) -> Defined {
  body = json.object().put("name", "sale").put("target", target).put("plan", plan)
  engineer.post_json<Defined>("/tests", body.finish())
}

pub fn enroll(enrollment_key: Str, capacity: Int) -> Enrolled {
  body = json.object().put("name", "west").put("capacity", capacity)
  client(enrollment_key).post_json<Enrolled>("/generators", body.finish())
}

pub fn post_result(generator: web.Client, body: Result) {
  _ = generator.post("/results", :json(json.encode(body)))
}

pub fn read_report(engineer: web.Client, id: Str) -> Report {
  engineer.get_json<Report>("/tests/{id}/report")
}
