// Twenty members have the server keep all that it lets them in one day, and the others have to be
// able to go on. This takes minutes, so the gate leaves it out. README.md says how to run it.
import exec
import json
import settings
import tasks
import web
import ../test/floods { check_that_others_can_play, host_and_call_off }
import ../test/served { longest_route, mark, new_game, night_count, send, sign_up, start }

// Goes back and forth between a seat's house and the place below it.
fn longest_walk(seat: Size) -> Text {
  route = List.filled_by(longest_route, step => mark(seat + step % 2 * 6))
  json.object().put("route", route).put("errand", "stroll").finish()
}

// Everyone walks and gives an alibi each time. The host tells a tenth of a day's stories.
fn play_longest_game(host: web.Client, members: [web.Client]) {
  id = host.post_json<json.Tree>("/games", new_game()).at("id").text()
  walks = List.filled_by(members.size, seat => longest_walk(seat))
  story = json.object().put("text", "s".repeat(500)).finish()
  for member in members { send(member, "POST", "/games/{id}/players") }
  send(host, "POST", "/games/{id}/deal", `{"mischief_makers":1}`)
  for night in 1..=night_count {
    for seat, walk in walks {
      send(members[seat], "PUT", "/games/{id}/nights/{night}/walk", walk)
    }

    for seat, walk in walks {
      send(members[seat], "PUT", "/games/{id}/days/{night}/alibi/walk", walk)
    }

    if night <= 20 {
      send(host, "POST", "/games/{id}/days/{night}/stories", story)
    }

    for member in members { send(member, "PUT", "/games/{id}/days/{night}/abstain") }
  }
}

fn main() {
  url = settings.url("URL") else panic("URL isn't set")
  var server = start()
  members = List.filled_by(20, i => sign_up(url, "member{i}"))

  // The keys come first, while there's room to keep the longest replies.
  _ = tasks.map_index(members.size, i => {
    host_and_call_off(members[i], if i < 12 { new_game() } else { floods.small_game() }, 2_000)
  })

  _ = tasks.map_index(members.size, i => {
    for _ in 0..10 { play_longest_game(members[i], members) }
  })

  check_that_others_can_play(url, "flo")
  _ = exec.stop(server, :kill, 0s)
  server = start()
  check_that_others_can_play(url, "gus")
  if exec.stop(server, :term, 10s) is not :exited(0) { panic("the server didn't stop cleanly") }
}
