// Twenty members have the server keep all that it lets them in one day, and the others have to be
// able to go on. This takes minutes, so the gate leaves it out. README.md says how to run it.
import json
import tasks
import web
import ../test/floods { check_that_others_can_play, host_and_call_off }
import ../test/served { largest_game, longest_route, mark, night_count, send, sign_up }

// Goes back and forth between a seat's house and the place below it.
fn longest_walk(seat: Size) -> Text {
  route = List.filled_by(longest_route, step => mark(seat + step % 2 * 6))
  json.object().put("route", route).put("errand", "stroll").finish()
}

// Everyone walks and gives an alibi each time. The host tells a tenth of a day's stories.
fn play_longest_game(host: web.Client, members: [web.Client]) {
  id = host.post_json<json.Tree>("/games", largest_game()).at("id").text()
  walks = List.filled_by(members.size, seat => longest_walk(seat))
  story = json.object().put("text", "s".repeat(500)).finish()
  for member in members { send(member, "POST", "/games/{id}/players") }
  send(host, "POST", "/games/{id}/deal", `{"mischief_makers":1}`)
  for night in 1..=night_count {
    for seat, walk in walks {
      send(members[seat], "PUT", "/games/{id}/nights/{night}/walk", walk)
    }

    for seat, walk in walks {
      send(members[seat], "PUT", "/games/{id}/days/{night}/alibi/walk", walk)
    }

    if night <= 20 {
      send(host, "POST", "/games/{id}/days/{night}/stories", story)
    }

    for member in members { send(member, "PUT", "/games/{id}/days/{night}/abstain") }
  }
}

fn main() {
  var server = served.start()
  members = List.filled_by(20, i => sign_up("member{i}"))

  // The keys come first, while there's room to keep the longest replies.
  _ = tasks.map_index(members.size, i => {
    host_and_call_off(members[i], if i < 12 { largest_game() } else { floods.small_game() }, 2_000)
  })

  _ = tasks.map_index(members.size, i => {
    for _ in 0..10 { play_longest_game(members[i], members) }
  })

  check_that_others_can_play("flo")
  server = served.kill_and_restart(server)
  check_that_others_can_play("gus")
  served.stop(server)
}
