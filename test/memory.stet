// One engineer stores more results than would fit in the server's memory. Another's generator is
// still served, and the server can still start, report on every test and delete it.
import exec
import json { Json }
import tasks
import web
import ./built { Defined, Enrolled, Session, Target, client, log_in_as_root, start }

const test_count = 200
const interval_count = 10
const action_names: List<Text> = List.filled_by(20, i => "action-{i}")

data Action is Json { name: Text, path: Text }
data Stage { kind: Text, rate: Int, seconds: Int, mix: Map<Text, Int> }
Stage is Json { kind as "type" }
data ActionResult is Json { sent: Int, response_times: List<(Int, Int)> }
data Statistics { sent: Int }
data Summary { total: Statistics }
data Report is Json { overall: Summary }

data Running { engineer: web.Client, id: Text, generator: web.Client }

// Signs up an engineer, and starts that many tests of theirs, each against its own origin.
fn start_tests(name: Str, count: Size) -> List<Running> {
  login = json.object().put("name", name).put("password", "another password").finish()
  engineer = client(client(none).post_json<Session>("/join", login).token)
  root = log_in_as_root()

  mix = Map.of(action_names, action => (action, 1))
  plan = json.object()
    .put("actions", action_names.map(action => Action { name: action, path: "/" }))
    .put("stages", [Stage { kind: "plateau", rate: 20, seconds: 3_600, mix }])
    .put("interval_seconds", 1)

  // An engineer with no approved target can't have more than 10 waiting.
  tasks.map_index(count, max_tasks: 10, i => {
    wanted = json.object().put("name", "shop").put("origin", "https://{name}-{i}.example").finish()
    target = engineer.post_json<Target>("/targets", wanted)
    _ = root.post("/targets/{target.id}/approve", :json(`{}`))
    body = json.object().put("name", name).put("target", target.id).object("plan", plan).finish()
    defined = engineer.post_json<Defined>("/tests", body)
    _ = engineer.post("/tests/{defined.id}/start", :json(`{}`))
    enroller = client(defined.enrollment_key)
    enrolled = enroller.post_json<Enrolled>("/generators", `{"name":"west","capacity":20}`)
    Running { engineer, id: defined.id, generator: client(enrolled.key) }
  })
}

fn main() {
  var server = start(memory: "128M")
  bystanders = start_tests("bo", 1)
  runs = start_tests("ann", test_count)
  _ = tasks.sleep(Duration.from_seconds(interval_count + 3))

  // A response that took an hour makes its action's histogram as long as one can be.
  actions =
    Map.of(action_names, name => (name, ActionResult { sent: 1, response_times: [(3_600_000, 1)] }))
  for interval in 0..interval_count {
    body = json.object().put("interval", interval).put("rate", 0).put("actions", actions).finish()
    for run in runs {
      _ = run.generator.post("/poll", :json(`{}`))
      _ = run.generator.post("/results", :json(body))
    }

    _ = bystanders[0].generator.post("/poll", :json(`{}`))
  }

  _ = exec.stop(server, :kill, 0s)
  server = start(memory: "128M")
  for Running { engineer, id, .. } in runs {
    sent = engineer.get_json<Report>("/tests/{id}/report").overall.total.sent
    if sent != interval_count * action_names.size { panic("results were lost") }
    _ = engineer.post("/tests/{id}/stop", :json(`{}`))
  }

  _ = tasks.sleep(4s)  // The generators' instructions expire.
  for Running { engineer, id, .. } in runs {
    _ = engineer.request("/tests/{id}", web.Request { method: "DELETE" })
  }

  _ = exec.stop(server, :kill, 0s)
}
