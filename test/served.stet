// What the scripts share: the built server, its clients, and the largest game that it allows.
import exec
import json { Json }
import settings
import web

pub const player_count = 25
pub const night_count = 30
pub const longest_route = 121
pub const marks = "ABCDEFGHIJKLMNOPQRSTUVWXYZabcdefghijklmnopqrstuvwxyz0123456789"

fn url() -> Url { settings.url("URL") else panic("URL isn't set") }

// Starts the server with the memory that README.md advises, and waits until it says that it's
// ready.
pub fn start() -> exec.Child {
  program = settings.program("PROGRAM") else panic("PROGRAM isn't set")
  options = exec.Start {
    output: :pipe,
    overrides: exec.any_environment(),
    settings: [exec.EnvVar { name: "STET_MEMORY", value: "256M" }],
  }

  :started(server) = exec.start(program, options) else panic("the server didn't start")
  if Exec.stream(server, :output)?.next() is none { panic("the server didn't start") }
  server
}

// Ends the server as a crash would, and starts it again.
pub fn kill_and_restart(take server: exec.Child) -> exec.Child {
  _ = exec.stop(server, :kill, 0s)
  start()
}

pub fn stop(take server: exec.Child) {
  if exec.stop(server, :term, 10s) is not :exited(0) { panic("the server didn't stop cleanly") }
}

pub fn mark(place: Size) -> Text { marks[place..place + 1] }

// Sixty places are packed six to a row, so that everyone sees and hears as much as they can. The
// other two are at the ends of the longest lanes, which begin at A's row and column.
fn drawing() -> List<Text> {
  var rows = List<Text>()
  for row in 0..10 {
    if row > 0 { rows.push("| | | | | |") }
    rows.push(List.filled_by(6, column => mark(row * 6 + column)).join("-"))
  }

  rows[0].add("-".repeat(68) + mark(60))
  rows.grow_to(79, "|")
  (rows + [mark(61)]).map(row => row.pad_end(80))
}

pub data Label is Json { mark: Text, name: Text, kind: Text, lamp: Bool }

// The body that hosts the largest game. Its names and title are of characters that JSON has to
// escape, which makes the longest reply.
pub fn largest_game() -> Text {
  legend = List.filled_by(marks.size, place => Label {
    mark: mark(place),
    name: "{place}".pad_start(80, '\\'),
    kind: if place < player_count { "house" } else { "belfry" },
    lamp: true,
  })

  json.object()
    .put("title", "\u{1}".repeat(200))
    .put("drawing", drawing())
    .put("legend", legend)
    .object("options", json.object().put("minutes_to_dawn", 240).put("nights", night_count))
    .finish()
}

pub fn anonymous() -> web.Client { web.Client { site: web.site(url()) } }

pub fn sign_up(name: Str) -> web.Client {
  var client = anonymous()
  login = json.object().put("name", name).put("password", "a long password").finish()
  token = client.post_json<json.Tree>("/join", login).at("token").text()
  client.auth = web.bearer_from_secret(copy token, url())
  client
}

pub fn send(client: web.Client, method: Str, path: Url, body: Str = "\{}") {
  _ = client.request(path, web.Request {
    method,
    body: :bytes("application/json", copy body.bytes),
  })
}
