// What a few members can send to fill the server's memory, and what the others still have to
// manage.
import json
import web
import ./served { Label, mark, send, sign_up }

// A game whose reply is just under 2,000 bytes. The store keeps those even when memory is short.
pub fn small_game() -> Text {
  legend = List.filled_by(5, place => Label {
    mark: mark(place),
    name: place.zero_pad(80),
    kind: if place < 4 { "house" } else { "belfry" },
    lamp: false,
  })

  drawing = ["A-B-C-D-E".pad_end(80)] + List.filled(10, " ".repeat(80))
  json.object().put("title", "t").put("drawing", drawing).put("legend", legend).finish()
}

pub fn send_with_key(
  client: web.Client,
  key: Str,
  method: Str,
  path: Url,
  body: Str,
) -> web.Response {
  request = web.Request {
    method,
    headers: [("idempotency-key", key)],
    body: :bytes("application/json", copy body.bytes),
  }

  :response(response) = client.send(path, request) else panic("the server didn't answer")
  response
}

// Tries to host a game again and again, with a new key each time, and calls each one off.
pub fn host_and_call_off(host: web.Client, game: Str, tries: Int) {
  for i in 0..tries {
    reply = send_with_key(host, "game-{i}", "POST", "/games", game)
    if reply.status == 201 {
      send(host, "DELETE", "/games/{reply.json().at("id").text()}")
    }
  }
}

// The first of these four hosts a game, which they play until its first day. Returns its id.
pub fn play_until_dawn(players: [web.Client]) -> Text {
  id = players[0].post_json<json.Tree>("/games", small_game()).at("id").text()
  for player in players { send(player, "POST", "/games/{id}/players") }
  send(players[0], "POST", "/games/{id}/deal", `{"mischief_makers":1}`)
  for seat, player in players {
    walk = json.object().put("route", [mark(seat)]).put("errand", "stroll").finish()
    send(player, "PUT", "/games/{id}/nights/1/walk", walk)
  }

  id
}

// Four people sign up, host, finish a night, tell stories, give alibis and vote. Any refusal fails.
pub fn check_that_others_can_play(name: Str) {
  players = List.filled_by(4, seat => sign_up("{name}{seat}"))
  id = play_until_dawn(players)
  for player in players {
    send(player, "POST", "/games/{id}/days/1/stories", `{"text":"I took the air."}`)
    send(player, "PUT", "/games/{id}/days/1/alibi/sleep")
    send(player, "PUT", "/games/{id}/days/1/vote", json.object().put("banish", "{name}0").finish())
  }

  // The store stops keeping long replies once half of its memory is used.
  first = send_with_key(players[1], "k", "POST", "/games", served.largest_game())
  repeat = send_with_key(players[1], "k", "POST", "/games", served.largest_game())
  if first.status != 201 or repeat.body != first.body { panic("a repeat lost its first reply") }
}
