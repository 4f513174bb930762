// What holds for every route.
import json
import server/access_test { Customer }
import server/request_search
import server/scenarios
import ../main { with_server }
import ./clients { sign_up }
import ./parties { hamlet, host_game, path_of }

with scenarios

// Takes a game of four through a request to each route, for the search to vary.
fn set_up_game(name: Str) -> Customer {
  people = List.filled_by(4, seat => sign_up("{name}{seat}"))
  host = people[0]
  _ = host.delete(path_of(host_game(host, hamlet())))
  path = path_of(host_game(host, hamlet()))
  _ = host.post("{path}/players", "")
  _ = host.delete("{path}/players/{name}0")
  for player in people { _ = player.post("{path}/players", "") }
  _ = host.post("{path}/deal", `{"mischief_makers":1}`)
  _ = host.put("{path}/nights/1/walk", `{"route":["A","B","1"],"errand":"guard_bell"}`)
  for player in people[1..] { _ = player.put("{path}/nights/1/sleep", "") }
  _ = host.get("{path}/nights/1/report")
  _ = host.post("{path}/days/1/stories", `{"text":"I guarded the bell."}`)
  _ = people[1].put("{path}/days/1/alibi/walk", `{"route":["B","1"],"errand":"steal_bell"}`)
  _ = people[2].put("{path}/days/1/alibi/sleep", "")
  _ = host.get("{path}/days/1/alibis")
  _ = host.get("{path}/nights/1/notebook")
  _ = host.put("{path}/days/1/vote", json.object().put("banish", "{name}1").finish())
  expect people[1].put("{path}/days/1/abstain", "").status() == 204
  Customer { people }
}

test "no sequence of requests breaks a rule or gets a 500" (seed: request_search.Seed) {
  set_time_limit(5m)
  request_search.run(with_server, seed, set_up_game)
}
