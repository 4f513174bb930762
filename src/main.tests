// These tests run the real server on a simulated network, disk and clock.
import json
import tasks
import server/scenarios { TestClient, anonymous, as_user }
import ./samples

fn with_server(scenario: fn()) { scenarios.run(main, scenario) }

fn sign_up(name: Str) -> TestClient {
  as_user(name).with_login(anonymous().post("/join", "name={name}&password={name}+password", :form))
}

fn new_game() -> Text {
  json.object()
    .put("title", "Bells")
    .put("drawing", samples.rows)
    .put("legend", samples.legend())
    .finish()
}

test "only a member can host a game, and a retry doesn't make a second one" with scenarios {
  with_server(() => {
    body = new_game()
    expect anonymous().post("/games", body).status() == 401

    ann = sign_up("ann").with_header("idempotency-key", "k")
    created = ann.post("/games", body)
    expect created.status() == 201
    expect ann.post("/games", body).text_at("id") == created.text_at("id")
  })
}

test "any member can see the village that a host drew" with scenarios {
  with_server(() => {
    (ann, bo) = (sign_up("ann"), sign_up("bo"))
    shown = bo.get("/games/{ann.post("/games", new_game()).text_at("id")}")
    expect shown.text_at("drawing.0") == "A---B-------1"
    expect shown.json_at("places.0.lanes_to") == `["B","C"]`
    expect bo.get("/games/unknown").status() == 404

    refused = ann.post("/games", new_game().replace("A---B", "A-- B"))
    expect refused.status() == 400 and refused.text_at("error") == "bad_village"
    expect refused.text_at("message").starts_with("row 1, column 3")
  })
}

// Returns the path of a new game.
fn host_game(host: TestClient) -> Text { "/games/{host.post("/games", new_game()).text_at("id")}" }

test "a member's list has the games that they host or play in" with scenarios {
  with_server(() => {
    (ann, bo) = (sign_up("ann"), sign_up("bo"))
    (first, second) = (host_game(ann), host_game(ann))
    expect bo.get("/games").int_at("games.size") == 0

    for player in [ann, bo] { expect player.post("{first}/players", "").status() == 204 }
    expect bo.post("{first}/players", "").text_at("error") == "already_seated"
    expect bo.get(first).text_at("players.1.name") == "bo"
    expect bo.get("/games").int_at("games.size") == 1

    page = ann.get("/games?limit=1")
    expect second.ends_with(page.text_at("games.0.id"))
    expect first.ends_with(ann.get("/games?from={page.text_at("next")}").text_at("games.0.id"))

    expect bo.delete("{first}/players/ann").status() == 403
    expect ann.delete("{first}/players/bo").status() == 204
    expect bo.get("/games").int_at("games.size") == 0
  })
}

test "when two members race for the last house, only one gets it" with scenarios {
  with_server(() => {
    clients = (samples.names + ["gus"]).map(name => sign_up(name))
    path = host_game(clients[0])
    for client in clients[..5] { expect client.post("{path}/players", "").status() == 204 }
    statuses = simulate(only: [], () => {
      tasks.map_index(2, i => clients[5 + i].post("{path}/players", "").status())
    })

    expect statuses.sorted() == [204, 409]
    expect clients[0].get(path).int_at("players.size") == 6
  })
}

// A game of five on its first night. `all` has the players in seat order.
data Party { path: Text, host: TestClient, all: List<TestClient> }

fn start_party() -> Party {
  host = sign_up("host")
  path = host_game(host)
  all = samples.names[..5].map(name => sign_up(name))
  for player in all { expect player.post("{path}/players", "").status() == 204 }
  expect host.post("{path}/deal", `{"mischief_makers":1}`).status() == 204
  Party { path, host, all }
}

fn Party.role_of(self, seat: Size) -> Text { @all[seat].get(@path).text_at("players.{seat}.role") }

test "the deal shows each player their role, and the host none" with scenarios {
  with_server(() => {
    party = start_party()
    expect List.filled_by(5, seat => party.role_of(seat)).count(role => role == "villager") == 4
    for player in party.all { expect player.get(party.path).body.count(`"role"`) == 1 }

    public = party.host.get(party.path)
    expect public.text_at("phase") == "night" and public.int_at("deck.mischief_makers") == 1
    expect public.json_at("players.1") == `{"name":"bo","home":"B","cloak":"green","boots":"clogs"}`
    expect not public.contains(`"role"`)
  })
}
