// Plays the largest game that the limits allow through the built server, and then kills it.
import json { Json }
import random
import web
import ./served {
  largest_game, longest_route, mark, marks, night_count, player_count, send, sign_up,
}

data Place is Json { mark: Text, lanes_to: List<Text> }

// Wanders among the houses.
fn crowded_route(places: [Place], seat: Size, edit rng: random.Rng) -> List<Text> {
  var route: List<Text> = [mark(seat)]
  while route.size < longest_route {
    here =
      places.first_where(place => place.mark == route[route.size - 1]) else panic("no such place")
    houses = here.lanes_to.filter(next => marks[..player_count].contains(next))
    route.push(rng.choice(houses) else panic("each house is next to another"))
  }

  route
}

// Goes to the top right of the packed places, and then up and down the long lane from there.
fn farthest_route(seat: Size) -> List<Text> {
  var route: List<Text> = [mark(seat)], place = seat
  while route.size < longest_route {
    place = if place == 60 {
      5
    } else if place >= 6 {
      place - 6
    } else if place < 5 {
      place + 1
    } else {
      60
    }

    route.push(mark(place))
  }

  route
}

// Everyone has given a true alibi.
fn check_notebook(reader: web.Client, id: Str, night: Int) {
  began = Clock.monotonic()
  notebook = reader.get_json<json.Tree>("/games/{id}/nights/{night}/notebook")
  took = Clock.monotonic() - began
  Console.print("night {night}: a notebook in {took}")
  if took >= 1s { panic("a notebook is too slow") }
  for noted in notebook.at("sightings").items() {
    if noted.at("unexplained").bool() { panic("a sighting is unexplained") }
  }

  for player in notebook.at("players").items() {
    if player.at("verdict").text() != "possible" { panic("a true alibi is doubted") }
  }
}

fn main() {
  var server = served.start(), rng = random.new(1)
  players = List.filled_by(player_count, seat => sign_up("player{seat}"))
  host = players[0]
  created = host.post_json<json.Tree>("/games", largest_game())
  (id, places) = (created.at("id").text(), created.at("places").decode<List<Place>>())
  for player in players { send(player, "POST", "/games/{id}/players") }
  send(host, "POST", "/games/{id}/deal", `{"mischief_makers":1,"lookouts":24}`)

  for night in 1..=night_count {
    plans = List.filled_by(player_count, seat => {
      route = if night == 2 { farthest_route(seat) } else { crowded_route(places, seat, edit rng) }
      json.object().put("route", route).put("errand", "stroll").put("lantern", true).finish()
    })

    for seat, plan in plans {
      send(players[seat], "PUT", "/games/{id}/nights/{night}/walk", plan)
    }

    for seat, plan in plans {
      send(players[seat], "PUT", "/games/{id}/days/{night}/alibi/walk", plan)
    }

    story = json.object().put("text", "s".repeat(8_000)).finish()
    send(players[night % player_count], "POST", "/games/{id}/days/{night}/stories", story)
    for player in players { send(player, "PUT", "/games/{id}/days/{night}/abstain") }
  }

  reports = [1, 2].map(night => {
    began = Clock.monotonic()
    report = host.get_json<json.Tree>("/games/{id}/nights/{night}/report")
    Console.print(
      "night {night}: {report.at("sightings").items().count()} sightings in {Clock.monotonic() - began}"
    )
    report
  })

  for night in [1, 2] { check_notebook(host, id, night) }
  alibis = host.get_json<json.Tree>("/games/{id}/days/{night_count}/alibis")
  if alibis.at("alibis").items().count() != player_count { panic("an alibi isn't listed") }

  // The game is really on the disk.
  server = served.kill_and_restart(server)
  if host.get_json<json.Tree>("/games/{id}").at("winner").text() != "village" {
    panic("the ending is lost")
  }

  if host.get_json<json.Tree>("/games/{id}/nights/1/report") != reports[0] {
    panic("a report has changed")
  }

  if host.get_json<json.Tree>("/games/{id}/days/{night_count}/alibis") != alibis {
    panic("an alibi has changed")
  }

  served.stop(server)
}
