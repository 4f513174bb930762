// Logs in to accounts that earlier releases saved, under names that are no longer allowed. A scene
// can't test this, since it doesn't use real password hashes.
import exec
import io
import json
import settings
import web

const second_release_data = embed "../fixtures/second_release/data/"
const fifth_release_data = embed "../fixtures/fifth_release/data/"

fn log_in_to_each(saved: [(Str, [u8])], names: [Str]) {
  io.make_folders("data")
  for (name, contents) in saved { io.save("data/{name}", contents) }

  program = settings.program("PROGRAM") else panic("PROGRAM isn't set")
  options = exec.Start { output: :pipe, overrides: exec.any_environment() }
  :started(server) = exec.start(program, options) else panic("the server didn't start")
  if Exec.stream(server, :output)?.next() is none { panic("the server didn't start") }

  client = web.Client { site: web.site(settings.url("URL") else panic("URL isn't set")) }
  for name in names {
    login = json.object().put("name", name).put("password", "{name} password").finish()
    if client.post_json<json.Tree>("/login", login).at("name").text() != name {
      panic("a member was logged in as another")
    }
  }

  if exec.stop(server, :term, 10s) is not :exited(0) { panic("the server didn't stop cleanly") }
  for name in io.list_names("data") { io.remove("data/{name}") }
}

fn main() {
  log_in_to_each(second_release_data, ["ann", "\u{430}nn"])  // with a Cyrillic a
  log_in_to_each(fifth_release_data, ["Kim", "\u{212a}im"])  // with a Kelvin sign
}
