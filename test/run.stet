// Runs the built server, with real sockets and files.
import exec
import json { Json }
import settings
import web

data Login is Json { name: Text, password: Text }

const new_game = `{"title":"Bells","drawing":["A-B-C-D-1"],"legend":[`
  + `{"mark":"A","name":"A","kind":"house"},{"mark":"B","name":"B","kind":"house"},`
  + `{"mark":"C","name":"C","kind":"house"},{"mark":"D","name":"D","kind":"house"},`
  + `{"mark":"1","name":"1","kind":"belfry"}]}`

// Starts the server, and waits until it says that it's ready.
fn start() -> exec.Child {
  program = settings.program("PROGRAM") else panic("PROGRAM isn't set")
  options = exec.Start { output: :pipe, error: :inherit, overrides: exec.any_environment() }
  :started(server) = exec.start(program, options) else panic("the server didn't start")
  if Exec.stream(server, :output)?.next() is none { panic("the server didn't start") }
  server
}

fn main() {
  url = settings.url("URL") else panic("URL isn't set")
  var api = web.Client { site: web.site(url) }
  server = start()
  login = Login { name: "ann", password: "a long password" }
  joined = api.post_json<json.Tree>("/join", json.encode(login))
  api.auth = web.bearer_from_secret(copy joined.at("token").text(), url)
  _ = api.post_json<json.Tree>("/games", new_game)
  if exec.stop(server, :term, 10s) is not :exited(0) { panic("the server didn't stop cleanly") }
}
