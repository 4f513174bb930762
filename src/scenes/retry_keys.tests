// Repeats under an `idempotency-key`, and the limit on those keys.
import tasks
import server/scenarios {
  Reply, TestClient, anonymous, day, kill, served_routes, start, stored_rows, wait,
}
import ../main { with_server }
import ./clients { answer, login_form, saved_play, sign_up, sign_up_first, with_key }
import ./parties {
  Party, bellwick, bellwick_json, dusk_in_bellwick, host_game, morning_in_bellwick, open_lobby,
  path_of, walk_body,
}

with scenarios

test "a repeat of a hosting shows the empty lobby, and another request can't have its key" {
  with_server(() => {
    all = sign_up_first(4)
    bo = with_key(all[1], "k")
    first = host_game(bo)
    party = Party { path: path_of(first), host: all[1], all }
    party.take_seats()
    expect answer(party.deal()) == "204"

    repeated = host_game(bo)
    expect answer(repeated) == "201" and repeated.body == first.body
    expect repeated.text_at("phase") == "lobby" and repeated.json_at("players") == "[]"
    expect party.stage() == "night 1, overtimes 0"

    expect answer(host_game(bo, bellwick(title: "Other"))) == "409 key_reused"
    expect answer(host_game(bo, bellwick(title: " "))) == "400 bad_request"
  })
}

test "a refused walk leaves its key free, and a repeat doesn't undo a later plan" {
  with_server(() => {
    party = dusk_in_bellwick(sign_up_first(4))
    (bo, path) = (with_key(party.all[1], "w"), "{party.path}/nights/1/walk")
    expect answer(bo.put(path, walk_body("A", "stroll"))) == "400 not_from_home"
    first = bo.put(path, walk_body("B", "stroll"))
    expect answer(first) == "200" and answer(party.sleep(1, 1)) == "204"

    repeated = bo.put(path, walk_body("B", "stroll"))
    expect answer(repeated) == "200" and repeated.body == first.body
    expect party.all[1].get(party.path).text_at("your_plan") == "sleep"
  })
}

// Has this many new keys kept, by hosting games with them and calling those off without.
fn use_keys(member: TestClient, count: Size) {
  for i in 0..count {
    hosted = host_game(with_key(member, "game-{i}"))
    expect answer(member.delete(path_of(hosted))) == "204"
  }
}

test "a member has at most 500 retry keys, each for a day, across restarts" {
  set_time_limit(5m)
  with_server(() => {
    (bo, cy) = (sign_up("bo"), sign_up("cy"))
    first = host_game(with_key(bo, "first"))
    expect answer(bo.delete(path_of(first))) == "204"
    use_keys(bo, 499)
    expect answer(host_game(with_key(bo, "new"))) == "429 too_many"

    kill()
    start([])
    expect answer(host_game(with_key(bo, "new"))) == "429 too_many"
    repeated = host_game(with_key(bo, "first"))
    expect answer(repeated) == "201" and repeated.body == first.body
    expect repeated.header("x-already-done") == "1" and not first.contains("x-already-done")
    expect bo.get("/games").int_at("games.size") == 0
    expect answer(host_game(bo)) == "201" and answer(host_game(with_key(cy, "new"))) == "201"

    wait(day - 1m)
    expect answer(host_game(with_key(bo, "new"))) == "429 too_many"
    wait(1m + 1s)
    expect answer(host_game(with_key(bo, "new"))) == "201"
  })
}

test "a member with no retry keys left still walks, swears and votes, but tells stories without one" {
  set_time_limit(5m)
  with_server(() => {
    party = dusk_in_bellwick(sign_up_first(4))
    use_keys(party.all[1], 500)
    (night, today) = ("{party.path}/nights/1", "{party.path}/days/1")
    bo = party.all[1]
    planned = with_key(bo, "walk").put("{night}/walk", walk_body("BA", "knock"))
    expect answer(planned) == "200" and bo.get(party.path).json_at("your_plan.walk") == planned.body
    for seat in [0, 2, 3] { expect answer(party.sleep(seat, 1)) == "204" }

    expect answer(with_key(bo, "alibi").put("{today}/alibi/sleep", "")) == "204"
    expect answer(with_key(bo, "alibi").put("{today}/alibi/sleep", "")) == "409 already_sworn"
    expect party.alibis(1).text_at("alibis.0.by") == "bo"
    expect answer(with_key(bo, "vote").put("{today}/vote", `{"banish":"cy"}`)) == "204"
    expect party.shown().json_at("votes_today") == `[{"by":"bo","banish":"cy"}]`

    story = `{"text":"I slept."}`
    expect answer(with_key(bo, "story").post("{today}/stories", story)) == "429 too_many"
    expect bo.get("{today}/stories").int_at("stories.size") == 0
    expect answer(bo.post("{today}/stories", story)) == "201"
  })
}

test "the limit on retry keys is refused ahead of a missing game, and after a blank title" {
  set_time_limit(5m)
  with_server(() => {
    member = sign_up("bo")
    use_keys(member, 500)
    bo = with_key(member, "new")
    expect answer(bo.post("/games/unknown/players", "")) == "429 too_many"
    expect answer(bo.put("/games/unknown/days/1/vote", `{"banish":"bo"}`)) == "404 not_found"
    expect answer(host_game(bo, bellwick(title: " "))) == "400 bad_request"
  })
}

// Bo sends each of these with a new key. A move is a plan, a vote, an abstention or an alibi.
data Change { method: Text, route: Text, body: Text = "", is_move: Bool = false }

// Every way to change a game, with bodies that make for long replies. Bo is the second player.
fn every_change() -> List<Change> {
  (night, today) = ("/games/:id/nights/:number", "/games/:id/days/:number")
  pacing = walk_body("BA".repeat(60) + "B", "watch_door")
  [
    Change { method: "POST", route: "/games", body: bellwick_json.utf8_lossy() },
    Change { method: "DELETE", route: "/games/:id" },
    Change { method: "POST", route: "/games/:id/players" },
    Change { method: "DELETE", route: "/games/:id/players/:name" },
    Change { method: "POST", route: "/games/:id/deal", body: `{"mischief_makers":1}` },
    Change { method: "PUT", route: "{night}/walk", body: pacing, is_move: true },
    Change { method: "PUT", route: "{night}/sleep", is_move: true },
    Change { method: "PUT", route: "{today}/vote", body: `{"banish":"cy"}`, is_move: true },
    Change { method: "PUT", route: "{today}/abstain", is_move: true },
    Change { method: "PUT", route: "{today}/alibi/walk", body: pacing, is_move: true },
    Change { method: "PUT", route: "{today}/alibi/sleep", is_move: true },
    Change { method: "POST", route: "{today}/stories", body: `{"text":"I slept."}` },
  ]
}

// Sets up a game of four in which Bo may make this change, and returns the game's path.
fn Change.set_up(self, all: List<TestClient>) -> Text {
  if @route.contains("/nights/") { return dusk_in_bellwick(all).path }
  if @route.contains("/days/") { return morning_in_bellwick(all).path }
  open_lobby(all[1], if @route.ends_with("/players") { [] } else { all }).path
}

fn Change.send(self, client: TestClient, game: Str) -> Reply {
  path = @route.replace("/games/:id", game).replace(":number", "1").replace(":name", "cy")
  client.call(@method, path, @body)
}

test "at the limit on retry keys, every move is made, and every other change saves nothing" {
  set_time_limit(5m)
  with_server(() => {
    all = sign_up_first(4)
    bo = with_key(all[1], "new")
    use_keys(all[1], 500)
    for change in every_change() {
      game = change.set_up(all)
      earlier = saved_play()
      reply = change.send(bo, game)
      if change.is_move {
        expect reply.status() < 300 and saved_play() != earlier
      } else {
        expect answer(reply) == "429 too_many" and saved_play() == earlier
        expect change.send(all[1], game).status() < 300
      }
    }

    expect stored_rows("kit_keys_used").size == 500
    for (method, route) in served_routes() {
      if method == "GET" or route is "/join" | "/login" | "/logout" { continue }
      expect every_change().any(change => change.method == method and change.route == route)
    }

    expect answer(bo.post("/logout", "")) == "204"
    expect answer(with_key(anonymous(), "new").post("/login", login_form("bo"), :form)) == "200"
  })
}

// Twenty members have 10,000 keys, so at this size they can't take a tenth of the advised memory.
// A story's reply is as long as the story, and the daily limits bound those.
test "no change has more than 1,500 bytes kept for its retry, and each repeat gets its first reply" {
  with_server(() => {
    all = sign_up_first(4)
    for i, change in every_change() {
      (bo, game) = (with_key(all[1], "{i}".repeat(2_000)), change.set_up(all))
      first = change.send(bo, game)
      earlier = saved_play()
      repeated = change.send(bo, game)
      expect first.status() < 300 and repeated.status() == first.status()
      expect repeated.body == first.body and saved_play() == earlier
    }

    sizes = stored_rows("kit_keys_used").map(row => row.key.size + row.value.size)
    expect sizes.size == every_change().size and sizes.filter(size => size > 1_500) == []
  })
}

test "requests that race can't get past the limit on retry keys, and no vote is lost to it" {
  set_time_limit(5m)
  with_server(() => {
    party = morning_in_bellwick(sign_up_first(4))
    use_keys(party.all[1], 499)
    answers = simulate(only: [], () => tasks.map_index(3, i => {
      bo = with_key(party.all[1], "race-{i}")
      answer(if i == 0 { bo.put("{party.path}/days/1/abstain", "") } else { host_game(bo) })
    }))

    expect answers[0] == "204" and party.shown().json_at("votes_today") == `[{"by":"bo"}]`
    expect answers[1..].sorted()[1] == "429 too_many" and stored_rows("kit_keys_used").size == 500
    expect party.all[1].get("/games").int_at("games.size") == 1 + answers.count(it => it == "201")
  })
}
