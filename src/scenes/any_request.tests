// What holds for many routes alike, such as which of two refusals comes first.
import json
import server/access_test { Customer }
import server/request_search
import server/scenarios { served_routes }
import ../main { with_server }
import ./clients { answer, sign_up, sign_up_first }
import ./parties { hamlet, host_game, morning_in_bellwick, path_of, walk_body }

with scenarios

// Takes a game of four through a request to each route, for the search to vary.
fn set_up_game(name: Str) -> Customer {
  people = List.filled_by(4, seat => sign_up("{name}{seat}"))
  host = people[0]
  _ = host.delete(path_of(host_game(host, hamlet())))
  path = path_of(host_game(host, hamlet()))
  _ = host.post("{path}/players", "")
  _ = host.delete("{path}/players/{name}0")
  for player in people { _ = player.post("{path}/players", "") }
  _ = host.post("{path}/deal", `{"mischief_makers":1}`)
  _ = host.put("{path}/nights/1/walk", `{"route":["A","B","1"],"errand":"guard_bell"}`)
  for player in people[1..] { _ = player.put("{path}/nights/1/sleep", "") }
  _ = host.get("{path}/nights/1/report")
  _ = host.post("{path}/days/1/stories", `{"text":"I guarded the bell."}`)
  _ = people[1].put("{path}/days/1/alibi/walk", `{"route":["B","1"],"errand":"steal_bell"}`)
  _ = people[2].put("{path}/days/1/alibi/sleep", "")
  _ = host.get("{path}/days/1/alibis")
  _ = host.get("{path}/nights/1/notebook")
  _ = host.put("{path}/days/1/vote", json.object().put("banish", "{name}1").finish())
  expect people[1].put("{path}/days/1/abstain", "").status() == 204
  Customer { people }
}

test "no sequence of requests breaks a rule or gets a 500" (seed: request_search.Seed) {
  set_time_limit(5m)
  request_search.run(with_server, seed, set_up_game)
}

// Each route that reads a body, by the last part of its path.
table valid_body(action: Str) -> Str {
  "deal"    => `{"mischief_makers":1}`
  "walk"    => `{"route":["A"],"errand":"stroll"}`
  "vote"    => `{"banish":"ann"}`
  "stories" => `{"text":"I slept."}`
  else      => ""
}

test "each route of a game that doesn't exist gets 404, but a blank story gets 400 first" {
  with_server(() => {
    ann = sign_up("ann")
    routes = served_routes().filter(((_, route)) => route.starts_with("/games/:id"))
    expect routes.size == 17
    for (method, route) in routes {
      path = route.replace(":id", "unknown").replace(":number", "1").replace(":name", "ann")
      body = if method == "GET" { "" } else { valid_body(route.cut_last('/').1 else "") }
      expect answer(ann.call(method, path, body)) == "404 not_found"
    }

    expect answer(ann.post("/games/unknown/days/1/stories", `{"text":" "}`)) == "400 bad_request"
  })
}

test "a name or a mark that isn't there is refused before a member who doesn't play is" {
  with_server(() => {
    today = "{morning_in_bellwick(sign_up_first(4)).path}/days/1"
    flo = sign_up("flo")
    expect answer(flo.put("{today}/vote", `{"banish":"bo"}`)) == "403 not_playing"
    expect answer(flo.put("{today}/vote", `{"banish":"zed"}`)) == "404 no_such_player"
    expect answer(flo.put("{today}/alibi/walk", walk_body("B", "stroll"))) == "403 not_playing"
    expect answer(flo.put("{today}/alibi/walk", walk_body("Z", "stroll"))) == "400 no_such_place"
  })
}

test "a day that hasn't begun has no list of stories or alibis" {
  with_server(() => {
    party = morning_in_bellwick(sign_up_first(4))
    flo = sign_up("flo")
    for list in ["stories", "alibis"] {
      refused = flo.get("{party.path}/days/2/{list}")
      expect answer(refused) == "404 not_found"
      expect refused.text_at("message") == "that day hasn't begun"
    }
  })
}

test "a list's limit is from 1 to 200" {
  with_server(() => {
    party = morning_in_bellwick(sign_up_first(4))
    for list in ["/games", "{party.path}/days/1/stories"] {
      for limit in [1, 200] {
        expect answer(party.host.get("{list}?limit={limit}")) == "200"
      }

      for limit in [0, 201] {
        expect answer(party.host.get("{list}?limit={limit}")) == "400 bad_request"
      }
    }
  })
}
