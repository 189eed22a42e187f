// Strangers take every account that's left, and store all that they may. In 512 MiB, an engineer
// with an approved target can still set up a test.
import exec
import json
import tasks
import web
import /test/built { Defined, Enrolled, Session, Target, client, log_in_as_root, start }

const batch_size = 500
const anns_login: Str = `{"name":"ann","password":"another password"}`

const plan: Str = `
  {"actions": [{"name": "browse", "path": "/"}],
   "stages": [{"type": "plateau", "rate": 1, "seconds": 5, "mix": {"browse": 1}}]}
  `

fn login_of(number: Int) -> Text {
  json.object()
    .put("name", "{number}".pad_end(64, 'x'))
    .put("password", "another password")
    .finish()
}

fn join_and_fill(number: Int) {
  stranger = client(client(none).post_json<Session>("/join", login_of(number)).token)
  for i in 0..10 {
    origin = "https://{number}-{i}".pad_end(300, 'x')
    body = json.object().put("name", "x".repeat(80)).put("origin", origin).finish()
    _ = stranger.post_json<Target>("/targets", body)
  }
}

fn main() {
  var server = start(memory: "512M")
  shop = `{"name":"shop","origin":"https://staging.example"}`
  target = client(client(none).post_json<Session>("/join", anns_login).token).post_json<Target>(
    "/targets",
    shop,
  )
  _ = log_in_as_root().post("/targets/{target.id}/approve", :json(`{}`))

  for first in 2..10_000 by batch_size {
    // One address may sign up 600 times an hour, and a restart forgets how often it has.
    _ = exec.stop(server, :kill, 0s)
    server = start(memory: "512M")
    _ = tasks.map_index(
      min(batch_size, 10_000 - first),
      max_tasks: 4,
      i => join_and_fill(first + i),
    )
  }

  refusal =
    client(none).send("/join", web.Request { method: "POST", body: :json(login_of(10_000)) })
  if refusal.status() != 507 { panic("the sign-up wasn't refused") }

  ann = client(client(none).post_json<Session>("/login", anns_login).token)
  _ = ann.post_json<Target>("/targets", shop)
  sale = json.object()
    .put("name", "sale")
    .put("target", target.id)
    .put("plan", json.decode<json.Tree>(plan))
  defined = ann.post_json<Defined>("/tests", sale.finish())
  _ = client(defined.enrollment_key).post_json<Enrolled>(
    "/generators",
    `{"name":"west","capacity":1}`,
  )
  _ = exec.stop(server, :kill, 0s)
}
