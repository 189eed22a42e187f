// Starts and calls the built server, for the scripts here. PROGRAM is its path, and URL is its
// address.
import exec
import json { Json }
import settings
import web

pub data Session is Json { token: Text }
pub data Target is Json { id: Text }
pub data Defined is Json { id: Text, enrollment_key: Text }
pub data Enrolled is Json { number: Int, key: Text }

// Starts the server with that much memory, and waits until it says that it's ready.
pub fn start(memory: Str = "2G") -> exec.Child {
  program = settings.program("PROGRAM") else panic("PROGRAM isn't set")
  options = exec.Start {
    output: :pipe,
    env: [
      exec.Variable { name: "ADMIN_NAME", value: "root" },
      exec.Variable { name: "ADMIN_PASSWORD", value: "a long password" },
      exec.Variable { name: "STET_MEMORY", value: memory },
    ],
    overrides: exec.any_environment(),
  }

  :started(server) = exec.start(program, options) else panic("the server didn't start")
  if Exec.stream(server, :output)?.next() is none { panic("the server didn't start") }
  server
}

pub fn client(key: Str?) -> web.Client {
  url = settings.url("URL") else panic("URL isn't set")
  web.Client { site: web.site(url), auth: key.map(text => web.bearer_from_secret(copy text, url)) }
}

pub fn log_in_as_root() -> web.Client {
  login = client(none).post_json<Session>("/login", `{"name":"root","password":"a long password"}`)
  client(login.token)
}
