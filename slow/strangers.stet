// Strangers take every account that's left, and store all that they may. In 512 MiB, an engineer
// with an approved target can still set up a test.
import exec
import json
import tasks
import web
import /test/api { Login, Plan, Stage }
import /test/built { client, start }

const batch_size = 500
const anns_login = Login { name: "ann" }

fn login_of(number: Int) -> Login { Login { name: "{number}".pad_end(64, 'x') } }

fn join_and_fill(number: Int) {
  stranger = api.sign_up(login_of(number))
  for i in 0..10 {
    origin = "https://{number}-{i}".pad_end(300, 'x')
    _ = api.register_target(stranger, origin, name: "x".repeat(80))
  }
}

fn main() {
  var server = start(memory: "512M")
  target = api.approved_target(api.sign_up(anns_login), api.log_in_as_root())

  for first in 2..10_000 by batch_size {
    // One address may sign up 600 times an hour, and a restart forgets how often it has.
    _ = exec.stop(server, :kill, 0s)
    server = start(memory: "512M")
    _ = tasks.map_index(
      min(batch_size, 10_000 - first),
      max_tasks: 4,
      i => join_and_fill(first + i),
    )
  }

  one_too_many = json.encode(login_of(10_000))
  refusal = client(none).send("/join", web.Request { method: "POST", body: :json(one_too_many) })
  if refusal.status() != 507 { panic("the sign-up wasn't refused") }

  ann = api.log_in(anns_login)
  _ = api.register_target(ann, api.usual_origin)
  defined = api.define_test(ann, target, Plan { stages: [Stage { rate: 1, seconds: 5 }] })
  _ = api.enroll(defined.enrollment_key, capacity: 1)
  _ = exec.stop(server, :kill, 0s)
}
