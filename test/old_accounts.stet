// Logs in to accounts that earlier releases saved, under names that are no longer allowed. A scene
// can't test this, since it doesn't use real password hashes.
import io
import json
import ./served

const second_release_data = embed "../fixtures/second_release/data/"
const fifth_release_data = embed "../fixtures/fifth_release/data/"

fn log_in_to_each(saved: [(Str, [u8])], names: [Str]) {
  io.make_folders("data")
  for (name, contents) in saved { io.save("data/{name}", contents) }

  server = served.start()
  client = served.anonymous()
  for name in names {
    login = json.object().put("name", name).put("password", "{name} password").finish()
    if client.post_json<json.Tree>("/login", login).at("name").text() != name {
      panic("a member was logged in as another")
    }
  }

  served.stop(server)
  for name in io.list_names("data") { io.remove("data/{name}") }
}

fn main() {
  log_in_to_each(second_release_data, ["ann", "\u{430}nn"])  // with a Cyrillic a
  log_in_to_each(fifth_release_data, ["Kim", "\u{212a}im"])  // with a Kelvin sign
}
