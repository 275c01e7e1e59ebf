// Checks the built server on real sockets and files. It's run in an empty folder, with the
// program's path in PROGRAM, a free port in PORT, and its address in URL.
import exec
import json { Json }
import settings
import web

data Login is Json { name: Text, password: Text }
data Joined is Json { token: Text }
data NewSession is Json { title: Text, text: Text }
data Session is Json { id: Text }

const rules: [u8] = embed "../rules/sample.json"

// Starts the server, and waits until it says that it's ready.
fn start() -> exec.Child {
  program = settings.program("PROGRAM") else panic("PROGRAM isn't set")
  admin: List<exec.EnvVar> = [
    exec.EnvVar { name: "ADMIN_NAME", value: "chief" },
    exec.EnvVar { name: "ADMIN_PASSWORD", value: "a long password" },
  ]

  options = exec.Start {
    output: :pipe,
    error: :inherit,
    settings: admin,
    overrides: exec.any_environment(),
  }

  :started(server) = exec.start(program, options) else panic("the server didn't start")
  if Exec.stream(server, :output)?.next() is none { panic("the server didn't start") }
  server
}

fn main() {
  url = settings.url("URL") else panic("URL isn't set")
  var api = web.Client { site: web.site(url) }, server = start()
  login = Login { name: "chief", password: "a long password" }
  token = api.post_json<Joined>("/login", json.encode(login)).token
  api.auth = web.bearer_from_secret(copy token, url)
  _ = api.request("/rules/1", web.Request {
    method: "PUT",
    body: :bytes("application/json", rules),
  })

  _ = api.post_json<Session>("/sessions", json.encode(NewSession { title: "Decree", text: "ел" }))

  if exec.stop(server, :term, 10s) is not :exited(0) { panic("the server didn't stop cleanly") }
}
