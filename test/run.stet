// A check of the built server, for what a simulation can't show: real sockets and files.
//
// It runs in an empty folder, with the program's path in PROGRAM, a free port in PORT, and its
// address in URL.
import exec
import json { Json }
import settings
import unix
import web

data Login is Json { name: Text, password: Text }
data Session is Json { id: Text, token: Text }
data Shop is Json { id: Text }

const lab_login = Login { name: "lab", password: "the lab's password" }
const shop_login = Login { name: "ann", password: "a long password" }

// Starts the server, and waits until it says that it's ready.
fn start() -> exec.Child {
  program = settings.program("PROGRAM") else panic("PROGRAM isn't set")
  options = exec.Start {
    output: :pipe,
    error: :inherit,
    settings: [
      exec.EnvVar { name: "LAB_NAME", value: "lab" },
      exec.EnvVar { name: "LAB_PASSWORD", value: "the lab's password" },
    ],
    overrides: exec.any_environment(),
  }

  :started(server) = exec.start(program, options) else panic("the server didn't start")
  if Exec.stream(server, :output)?.next() is none { panic("the server didn't start") }
  server
}

fn log_in(login: Login) -> web.Client {
  url = settings.url("URL") else panic("URL isn't set")
  var api = web.Client { site: web.site(url) }
  token = api.post_json<Session>("/login", json.encode(login)).token
  api.auth = web.bearer_from_secret(copy token, url)
  api
}

fn main() {
  var server = start()
  _ = log_in(lab_login).post_json<Shop>("/shops", json.encode(shop_login))

  // The shop's account is really on the disk.
  _ = exec.stop(server, :kill, 0s)
  server = start()
  _ = log_in(shop_login)

  // On Windows, :term is a kill.
  stopped = exec.stop(server, :term, 10s)
  if stopped is not :exited(0) and Process.system() is not :windows {
    panic("the server didn't stop cleanly")
  }
}
