// One engineer stores more results than would fit in the server's memory. Another's generator is
// still served, and the server can still start, report on every test and delete it.
import exec
import tasks
import web
import ./api { ActionResult, Login, Plan, Result, Stage, action_names, command }
import ./built { client, start }

const test_count = 200
const interval_count = 10
const plan = Plan { stages: [Stage { rate: 20, seconds: 3_600 }] }

data Running { engineer: web.Client, id: Text, generator: web.Client }

// Signs up an engineer, and starts that many tests of theirs, each against its own origin.
fn start_tests(name: Str, count: Size) -> List<Running> {
  engineer = api.sign_up(Login { name })
  root = api.log_in_as_root()

  // An engineer with no approved target can't have more than 10 waiting.
  tasks.map_index(count, max_tasks: 10, i => {
    target = api.approved_target(engineer, root, "https://{name}-{i}.example")
    defined = api.define_test(engineer, target, plan)
    command(engineer, "/tests/{defined.id}/start")
    enrolled = api.enroll(defined.enrollment_key, capacity: 20)
    Running { engineer, id: defined.id, generator: client(enrolled.key) }
  })
}

fn main() {
  var server = start(memory: "128M")
  bystanders = start_tests("bo", 1)
  runs = start_tests("ann", test_count)
  _ = tasks.sleep(Duration.from_seconds(interval_count + 3))

  // A response that took an hour makes its action's histogram as long as one can be.
  actions =
    Map.of(action_names, name => (name, ActionResult { sent: 1, response_times: [(3_600_000, 1)] }))
  for interval in 0..interval_count {
    body = Result { interval, rate: 0, actions: copy actions }
    for run in runs {
      command(run.generator, "/poll")
      api.post_result(run.generator, body)
    }

    command(bystanders[0].generator, "/poll")
  }

  _ = exec.stop(server, :kill, 0s)
  server = start(memory: "128M")
  for Running { engineer, id, .. } in runs {
    sent = api.read_report(engineer, id).overall.total.sent
    if sent != interval_count * action_names.size { panic("results were lost") }
    command(engineer, "/tests/{id}/stop")
  }

  _ = tasks.sleep(4s)  // The generators' instructions expire.
  for Running { engineer, id, .. } in runs {
    _ = engineer.request("/tests/{id}", web.Request { method: "DELETE" })
  }

  _ = exec.stop(server, :kill, 0s)
}
