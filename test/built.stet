// Starts and calls the built server, for the scripts here. PROGRAM is its path, and URL is its
// address.
import exec
import settings
import web

pub const admin_name: Str = "root"
pub const admin_password: Str = "a long password"

// Starts the server with that much memory, and waits until it says that it's ready.
pub fn start(memory: Str = "2G") -> exec.Child {
  program = settings.program("PROGRAM") else panic("PROGRAM isn't set")
  options = exec.Start {
    output: :pipe,
    env: [
      exec.Variable { name: "ADMIN_NAME", value: admin_name },
      exec.Variable { name: "ADMIN_PASSWORD", value: admin_password },
      exec.Variable { name: "STET_MEMORY", value: memory },
    ],
    overrides: exec.any_environment(),
  }

  :started(server) = exec.start(program, options) else panic("the server didn't start")
  if Exec.stream(server, :output)?.next() is none { panic("the server didn't start") }
  server
}

pub fn client(key: Str?) -> web.Client {
  url = settings.url("URL") else panic("URL isn't set")
  web.Client { site: web.site(url), auth: key.map(text => web.bearer_from_secret(copy text, url)) }
}
