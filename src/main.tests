// These tests run the real server on a simulated network, disk and clock.
import json
import tasks
import server/scenarios {
  Reply, TestClient, anonymous, as_user, day, kill, move_clock, served_routes, start, stored_rows,
  wait,
}
import ./options { Options }
import ./scenes/clients {
  answer, login_form, saved_play, sign_up, sign_up_first, wait_until, with_key,
}
import ./scenes/parties {
  Party, bellwick_json, dusk_in_bellwick, dusk_in_hamlet, forged_sighting, host_game,
  morning_in_bellwick, open_lobby, path_of, walk_body,
}

pub fn with_server(scenario: fn()) { scenarios.run(main, scenario) }

// Starts it on a folder of data that an earlier release saved.
pub fn with_saved_data(saved: [(Str, [u8])], autostart: Bool = true, scenario: fn()) {
  paths = saved.map(((name, _)) => "data/{name}")
  contents = List.filled_by(paths.size, i => (paths[i][..], saved[i].1))
  scenarios.run(main, autostart, files: contents, scenario)
}

test "a game that everyone walks away from plays itself out" with scenarios {
  with_server(() => {
    party = dusk_in_hamlet()
    wait(day + 1m)
    expect party.shown().text_at("phase") == "day"
    wait(day * 24)  // Each of its five days has three overtimes.
    expect party.shown().text_at("winner") == "village"
  })
}

test "a long outage ends only the night that it interrupted" with scenarios {
  with_server(() => {
    party = dusk_in_hamlet()
    kill()
    wait(day * 7)
    start([])
    wait(23h)
    shown = party.shown()
    expect shown.text_at("phase") == "day" and shown.int_at("round") == 1
    expect party.vote(0, 1, "bo").status() == 204
  })
}

// The first release saved this game of eight, and told.txt has what it told them at each dawn.
// Never make either again from newer code. If this test fails, a change has rewritten the reports
// of games that are already saved, so it has to keep the old rule for their nights.
const first_release_data = embed "../fixtures/first_release/data/"
const first_release_told: [u8] = embed "../fixtures/first_release/told.txt"

test "a game that the first release saved still has the reports that it gave" with scenarios {
  with_saved_data(first_release_data, () => {
    reader = sign_up("reader")
    var told = List<Text>()
    for night in 1..=2 {
      for name in ["ann", "bo", "cy", "di", "ed", "flo", "gus", "hal"] {
        report = reader.get("/games/0664615220f9903cbef19e569c8d1a0a/nights/{night}/reports/{name}")
        if report.status() == 404 { continue }  // They'd been banished.
        told.push("{name}, night {night}: {report.text_at("text")}")
        for i in 0..report.int_at("sightings.size") {
          told.push("  {report.text_at("sightings.{i}.text")}")
        }
      }
    }

    expect told == first_release_told.utf8_lossy().lines().map(line => "{line}")
  })
}

// The second release saved these two games, so never make them again from newer code either. In the
// first, Bo's vote alone banished Ann, and the server stopped on the next day with only his vote
// cast, against Cy. The other has lookalike names for its host and for two places.
const second_release_data = embed "../fixtures/second_release/data/"
const one_vote_game = "/games/066467c0ee90489a74c7f59c3be68665"
const lookalike_game = "/games/066467c0eeb370ef7efaab5a283cf973"

test "a game that the second release saved keeps its verdict, stories and reports" with scenarios {
  with_saved_data(second_release_data, () => {
    reader = sign_up("reader")
    shown = reader.get(one_vote_game)
    expect shown.json_at("players.0.banished") == "true"
    expect shown.json_at("days.0")
      == `{"number":1,"votes":[{"by":"bo","banish":"ann"}],"banished":"ann"}`
    expect reader.get("{one_vote_game}/days/1/stories").text_at("stories.0.text")
      == "Ann knocked at my door."

    wait(20m)  // The game plays itself out, and its reports are revealed.
    expect reader.get("{one_vote_game}/nights/1/reports/bo").text_at("sightings.2.text")
      == "From 00:08 to 00:09 you heard knocking at the Forge."
  })
}

test "too few votes banish nobody on a day that began under the second release" with scenarios {
  with_saved_data(second_release_data, () => {
    wait(4m + 5s)  // It has four overtimes, of a minute each.
    expect sign_up("reader").get(one_vote_game).json_at("days.1")
      == `{"number":2,"votes":[{"by":"bo","banish":"cy"}]}`
  })
}

test "a saved village with lookalike names keeps them, and still takes players" with scenarios {
  with_saved_data(second_release_data, () => {
    flo = sign_up("flo")
    expect flo.post("{lookalike_game}/players", "").status() == 204

    start([])
    shown = flo.get(lookalike_game)
    expect shown.text_at("places.2.name") == "the Bakery\u{200b}"
    expect shown.text_at("places.4.name") == "the B\u{430}kery"
  })
}

// The third release saved this game of five on its first day, so never make it again either. Bo
// stole the School's bell while Ann watched his door. told.json has each player's report, and the
// token of their made-up account, since a scene can't log in with a real password hash.
const third_release_data = embed "../fixtures/third_release/data/"
const third_release_told: [u8] = embed "../fixtures/third_release/told.json"
const third_release = Release { files: third_release_data, told: third_release_told }

data SavedPlayer { name: Text, token: Text, report: json.RawJson }
data SavedDay is json.Json { path: Text, deadline: Moment, players: List<SavedPlayer> }

// A release that stopped during a day. `told` is a SavedDay's JSON.
data Release { files: [(Str, [u8])], told: [u8] }

fn Release.saved_day(self) -> SavedDay { json.decode<SavedDay>(@told) }

// Starts the server on that release's data, this long before the day's deadline.
fn with_saved_day(release: Release, time_left: Duration = 1h, scenario: fn(Party)) {
  saved = release.saved_day()
  with_saved_data(release.files, autostart: false, () => {
    move_clock(saved.deadline - time_left - Clock.now())
    start([])
    all = saved.players.map(
      it => as_user(it.name).with_header("authorization", "Bearer {it.token}")
    )
    scenario(Party { path: saved.path, host: all[0], all })
  })
}

// Whether each player's report of the first night is, byte for byte, what that release sent.
fn Release.has_same_reports(self, party: Party) -> Bool {
  reports = List.filled_by(party.all.size, seat => party.report(seat).body)
  reports == @saved_day().players.map(saved => "{saved.report.text()}")
}

test "a game that the third release saved still has the reports that it gave" with scenarios {
  with_saved_day(third_release, party => {
    expect party.shown().text_at("phase") == "day"
    expect third_release.has_same_reports(party)
  })
}

test "a saved game takes alibis, and keeps those of a player who's banished" with scenarios {
  with_saved_day(third_release, party => {
    expect answer(party.claim_bed(4, 1)) == "204"
    for seat in 0..5 { expect answer(party.vote(seat, 1, "ed")) == "204" }
    for seat in 0..4 { expect answer(party.sleep(seat, 2)) == "204" }
    expect answer(party.claim_bed(4, 2)) == "403 banished"
    expect party.alibis(1).text_at("alibis.0.by") == "ed"

    expect answer(party.notebook(4, 1)) == "200"
    expect answer(party.notebook(4, 2)) == "404 missed_night"
    expect party.verdicts(0, 1) == ["bo no_alibi", "cy no_alibi", "di no_alibi", "ed possible"]
    expect party.verdicts(0, 2) == ["bo no_alibi", "cy no_alibi", "di no_alibi"]
  })
}

const hourly = Options { phase_minutes: 60 }

fn Party.has_banished_anyone(self) -> Bool { @shown().contains(`"banished":true`) }

// Ann and Cy vote against one player on the first day, and its deadline passes.
fn Party.go_into_overtime(self, accused: Str) {
  for seat in [0, 2] { expect answer(@vote(seat, 1, accused)) == "204" }
  @pass_deadline()
  expect @stage() == "day 1, overtimes 1"
}

test "overtime keeps a day's votes, and reaching half doesn't end it early" with scenarios {
  with_server(() => {
    party = morning_in_bellwick(sign_up_first(5), hourly)
    first_deadline = party.deadline()
    party.go_into_overtime("ed")
    expect 60m <= party.deadline() - first_deadline < 60m + 1s
    expect party.shown().json_at("votes_today")
      == `[{"by":"ann","banish":"ed"},{"by":"cy","banish":"ed"}]`
    expect party.shown().json_at("days") == "[]"

    expect answer(party.abstain(3, 1)) == "204"
    wait(59m)
    expect party.stage() == "day 1, overtimes 1"
    party.pass_deadline()
    expect party.shown().text_at("days.0.banished") == "ed"
    expect party.stage() == "night 2, overtimes 0"
  })
}

test "a day has no overtime if half of the living took part, even in a tie" with scenarios {
  with_server(() => {
    all = sign_up_first(5)
    for is_tied in [false, true] {
      party = morning_in_bellwick(all, hourly)
      party.go_into_overtime("ed")
      expect answer(party.abstain(3, 1)) == "204"
      party.pass_deadline()
      for seat in 0..4 { expect answer(party.sleep(seat, 2)) == "204" }

      expect answer(party.vote(0, 2, "di")) == "204"
      expect answer(if is_tied { party.vote(2, 2, "ann") } else { party.abstain(2, 2) }) == "204"
      party.pass_deadline()
      expect party.stage() == "night 3, overtimes 0"
      if is_tied {
        expect not party.shown().json_at("days.1").contains("banished")
      } else {
        expect party.shown().text_at("days.1.banished") == "di"
      }
    }
  })
}

test "a vote can be changed in overtime, and the last player's vote ends it" with scenarios {
  with_server(() => {
    party = morning_in_bellwick(sign_up_first(5), hourly)
    party.go_into_overtime("ed")
    expect answer(party.vote(2, 1, "di")) == "204"
    for seat in [1, 3] { expect answer(party.abstain(seat, 1)) == "204" }
    expect party.stage() == "day 1, overtimes 1"

    expect answer(party.abstain(4, 1)) == "204"
    expect party.stage() == "night 2, overtimes 0" and not party.has_banished_anyone()
  })
}

test "a day that's still quiet gets another overtime" with scenarios {
  with_server(() => {
    party = morning_in_bellwick(sign_up_first(8), hourly)
    expect answer(party.vote(0, 1, "hal")) == "204"
    party.pass_deadline()
    expect answer(party.vote(2, 1, "hal")) == "204"
    party.pass_deadline()
    expect party.stage() == "day 1, overtimes 2"

    for seat in [3, 4] { expect answer(party.abstain(seat, 1)) == "204" }
    party.pass_deadline()
    expect party.shown().json_at("days")
      == `[{"number":1,"votes":[{"by":"ann","banish":"hal"},{"by":"cy","banish":"hal"},{"by":"di"},{"by":"ed"}],"banished":"hal"}]`
  })
}

test "overtime is the same day for stories and alibis" with scenarios {
  with_server(() => {
    party = morning_in_bellwick(sign_up_first(5), hourly)
    expect answer(party.claim_bed(0, 1)) == "204" and answer(party.tell(0, 1, "s")) == "201"
    expect answer(party.abstain(0, 1)) == "204"
    party.pass_deadline()
    expect answer(party.claim_bed(0, 1)) == "409 already_sworn"
    expect answer(party.sleep(0, 2)) == "409 wrong_time"
    expect answer(party.claim_bed(2, 1)) == "204" and answer(party.tell(2, 1, "s")) == "201"

    stories = party.stories(1)
    expect stories.int_at("stories.size") == 2 and party.alibis(1).int_at("alibis.size") == 2
    for i, name in ["ann", "cy"] {
      expect stories.text_at("stories.{i}.by") == name
      expect party.alibis(1).text_at("alibis.{i}.by") == name
    }

    for seat in 1..5 { expect answer(party.abstain(seat, 1)) == "204" }
    expect party.stage() == "night 2, overtimes 0"
  })
}

test "a day's limit of 50 stories doesn't start afresh in overtime" with scenarios {
  with_server(() => {
    party = morning_in_bellwick(sign_up_first(5), hourly)
    for _ in 0..49 { expect answer(party.tell(0, 1, "s")) == "201" }
    party.go_into_overtime("ed")
    expect answer(party.tell(0, 1, "s")) == "201"
    expect party.tell(0, 1, "s").text_at("message") == "You've told enough stories for one day."
  })
}

test "overtime on the last day doesn't end the game, or reveal anything" with scenarios {
  with_server(() => {
    party = morning_in_bellwick(sign_up_first(5), Options { ..hourly, nights: 1 })
    party.go_into_overtime("bo")
    expect not party.shown().contains(`"winner"`)
    expect answer(party.all[4].get("{party.path}/nights/1/reports/ann")) == "403 not_over"

    expect answer(party.vote(3, 1, "bo")) == "204"
    party.pass_deadline()
    expect party.shown().text_at("days.0.banished") == "bo"
    expect party.shown().text_at("winner") == "village" and party.stage() == "over 1, overtimes 0"
  })
}

test "a quiet night has no overtime, and nor has a lobby" with scenarios {
  with_server(() => {
    party = dusk_in_bellwick(sign_up_first(5), hourly)
    expect answer(party.sleep(0, 1)) == "204"
    party.pass_deadline()
    expect party.stage() == "day 1, overtimes 0"
    expect host_game(party.host).int_at("overtimes") == 0
  })
}

test "votes that race with a deadline either end the day, or leave it to overtime" with scenarios {
  set_time_limit(5m)
  with_server(() => {
    party = morning_in_bellwick(sign_up_first(5), hourly)
    for seat in [0, 2] { expect answer(party.vote(seat, 1, "ed")) == "204" }
    lead = each(1s, 2ms, 0ms, -1s)
    wait_until(party.deadline() - lead)
    replies = simulate(only: [], () => tasks.map_index(2, i => party.abstain(3 + i, 1)))

    wait(2s)
    expect replies.all(reply => answer(reply) is "204" | "409 wrong_time")
    turnout = 2 + replies.count(reply => reply.status() == 204)
    if party.stage() == "night 2, overtimes 0" {
      expect lead > 0s and party.shown().int_at("days.0.votes.size") == turnout
      expect party.shown().text_at("days.0.banished") == "ed"
    } else {
      expect lead < 1s and party.shown().int_at("votes_today.size") == turnout
      expect party.stage() == "day 1, overtimes 1"
    }
  })
}

// This runs many times, with a crash, a power loss or a disk fault at each write in turn.
test "whatever fails, a deadline begins one overtime, which loses nothing" with scenarios {
  set_time_limit(5m)
  with_server(() => {
    party = morning_in_bellwick(sign_up_first(5), hourly)
    expect answer(party.claim_bed(0, 1)) == "204" and answer(party.tell(0, 1, "s")) == "201"
    expect answer(party.vote(0, 1, "ed")) == "204"
    paths = ["alibis", "stories"].map(list => "{party.path}/days/1/{list}")
    lists = paths.map(path => party.host.get(path).body)
    wait_until(party.deadline() - 1s)
    simulate(() => wait(2s))

    wait(2m)  // A step that failed is tried again within a minute.
    expect party.stage() == "day 1, overtimes 1"
    expect party.shown().json_at("votes_today") == `[{"by":"ann","banish":"ed"}]`
    expect paths.map(path => party.host.get(path).body) == lists
  })
}

// The fourth release saved this hourly game of five, so never make it again either. Its first day
// ran out with only Ann's vote, against Ed, and the server stopped with the same on the second.
const fourth_release_data = embed "../fixtures/fourth_release/data/"
const fourth_release_told: [u8] = embed "../fixtures/fourth_release/told.json"
const fourth_release = Release { files: fourth_release_data, told: fourth_release_told }

test "a quiet day that the fourth release saved gets a whole overtime after an outage"
    with scenarios {
  with_saved_day(fourth_release, time_left: -3h, party => {
    wait(1s)
    expect party.stage() == "day 2, overtimes 1" and party.shown().is_time_near("deadline", 60m)
    expect party.shown().json_at("days") == `[{"number":1,"votes":[{"by":"ann","banish":"ed"}]}]`

    shown = party.shown().body
    kill()
    wait(10m)
    start([])
    wait(1s)
    expect party.shown().body == shown

    for seat in [2, 3] { expect answer(party.vote(seat, 2, "ed")) == "204" }
    expect party.stage() == "day 2, overtimes 1"
    party.pass_deadline()
    expect party.shown().text_at("days.1.banished") == "ed"
    expect fourth_release.has_same_reports(party)
  })
}

// The fifth release saved this game of four on its first day, so never make it again either. Its
// title and its one story are only spaces, and the Forge is named after a sighting. Ann and Bo both
// meant to leave at dawn, and the other two are named Kim, the second with a Kelvin sign. kept.json
// has the requests that Ann sent with retry keys, and their replies.
const fifth_release_data = embed "../fixtures/fifth_release/data/"
const fifth_release_told: [u8] = embed "../fixtures/fifth_release/told.json"
const fifth_release = Release { files: fifth_release_data, told: fifth_release_told }
const fifth_release_kept: [u8] = embed "../fixtures/fifth_release/kept.json"

test "a game that the fifth release saved keeps its village, title, story and reports"
    with scenarios {
  with_saved_day(fifth_release, party => {
    expect party.shown().text_at("title") == "  "
    expect party.shown().text_at("places.2.name") == forged_sighting
    expect party.stories(1).text_at("stories.0.text") == "   "
    expect party.report(0).text_at("text") == "Dawn came before you could reach the Bakery."
    expect fifth_release.has_same_reports(party)
  })
}

data KeptRequest is json.Json { path: Text, key: Text, body: Text, reply: Text }

test "a repeat under a key that the fifth release kept gets its first reply" with scenarios {
  with_saved_day(fifth_release, party => {
    for kept in json.decode<List<KeptRequest>>(fifth_release_kept) {
      repeated = with_key(party.host, kept.key).post(kept.path, kept.body)
      expect answer(repeated) == "201" and repeated.body == kept.reply
    }

    expect party.host.get("/games").int_at("games.size") == 2
  })
}

// Has this many new keys kept, by hosting games with them and calling those off without.
fn use_keys(member: TestClient, count: Size) {
  for i in 0..count {
    hosted = host_game(with_key(member, "game-{i}"))
    expect answer(member.delete(path_of(hosted))) == "204"
  }
}

test "a member has at most 500 retry keys, each for a day, across restarts" with scenarios {
  set_time_limit(5m)
  with_server(() => {
    (bo, cy) = (sign_up("bo"), sign_up("cy"))
    first = host_game(with_key(bo, "first"))
    expect answer(bo.delete(path_of(first))) == "204"
    use_keys(bo, 499)
    expect answer(host_game(with_key(bo, "new"))) == "429 too_many"

    kill()
    start([])
    expect answer(host_game(with_key(bo, "new"))) == "429 too_many"
    repeated = host_game(with_key(bo, "first"))
    expect answer(repeated) == "201" and repeated.body == first.body
    expect repeated.header("x-already-done") == "1" and not first.contains("x-already-done")
    expect bo.get("/games").int_at("games.size") == 0
    expect answer(host_game(bo)) == "201" and answer(host_game(with_key(cy, "new"))) == "201"

    wait(day - 1m)
    expect answer(host_game(with_key(bo, "new"))) == "429 too_many"
    wait(1m + 1s)
    expect answer(host_game(with_key(bo, "new"))) == "201"
  })
}

test "a member with no retry keys left still walks, swears and votes, but tells stories without one"
    with scenarios {
  set_time_limit(5m)
  with_server(() => {
    party = dusk_in_bellwick(sign_up_first(4))
    use_keys(party.all[1], 500)
    (night, today) = ("{party.path}/nights/1", "{party.path}/days/1")
    bo = party.all[1]
    planned = with_key(bo, "walk").put("{night}/walk", walk_body("BA", "knock"))
    expect answer(planned) == "200" and bo.get(party.path).json_at("your_plan.walk") == planned.body
    for seat in [0, 2, 3] { expect answer(party.sleep(seat, 1)) == "204" }

    expect answer(with_key(bo, "alibi").put("{today}/alibi/sleep", "")) == "204"
    expect answer(with_key(bo, "alibi").put("{today}/alibi/sleep", "")) == "409 already_sworn"
    expect party.alibis(1).text_at("alibis.0.by") == "bo"
    expect answer(with_key(bo, "vote").put("{today}/vote", `{"banish":"cy"}`)) == "204"
    expect party.shown().json_at("votes_today") == `[{"by":"bo","banish":"cy"}]`

    story = `{"text":"I slept."}`
    expect answer(with_key(bo, "story").post("{today}/stories", story)) == "429 too_many"
    expect bo.get("{today}/stories").int_at("stories.size") == 0
    expect answer(bo.post("{today}/stories", story)) == "201"
  })
}

// Bo sends each of these with a new key. A move is a plan, a vote, an abstention or an alibi.
data Change { method: Text, route: Text, body: Text = "", is_move: Bool = false }

// Every way to change a game, with bodies that make for long replies. Bo is the second player.
fn every_change() -> List<Change> {
  (night, today) = ("/games/:id/nights/:number", "/games/:id/days/:number")
  pacing = walk_body("BA".repeat(60) + "B", "watch_door")
  [
    Change { method: "POST", route: "/games", body: bellwick_json.utf8_lossy() },
    Change { method: "DELETE", route: "/games/:id" },
    Change { method: "POST", route: "/games/:id/players" },
    Change { method: "DELETE", route: "/games/:id/players/:name" },
    Change { method: "POST", route: "/games/:id/deal", body: `{"mischief_makers":1}` },
    Change { method: "PUT", route: "{night}/walk", body: pacing, is_move: true },
    Change { method: "PUT", route: "{night}/sleep", is_move: true },
    Change { method: "PUT", route: "{today}/vote", body: `{"banish":"cy"}`, is_move: true },
    Change { method: "PUT", route: "{today}/abstain", is_move: true },
    Change { method: "PUT", route: "{today}/alibi/walk", body: pacing, is_move: true },
    Change { method: "PUT", route: "{today}/alibi/sleep", is_move: true },
    Change { method: "POST", route: "{today}/stories", body: `{"text":"I slept."}` },
  ]
}

// Sets up a game of four in which Bo may make this change, and returns the game's path.
fn Change.set_up(self, all: List<TestClient>) -> Text {
  if @route.contains("/nights/") { return dusk_in_bellwick(all).path }
  if @route.contains("/days/") { return morning_in_bellwick(all).path }
  open_lobby(all[1], if @route.ends_with("/players") { [] } else { all }).path
}

fn Change.send(self, client: TestClient, game: Str) -> Reply {
  path = @route.replace("/games/:id", game).replace(":number", "1").replace(":name", "cy")
  client.call(@method, path, @body)
}

test "at the limit on retry keys, every move is made, and every other change saves nothing"
    with scenarios {
  set_time_limit(5m)
  with_server(() => {
    all = sign_up_first(4)
    bo = with_key(all[1], "new")
    use_keys(all[1], 500)
    for change in every_change() {
      game = change.set_up(all)
      earlier = saved_play()
      reply = change.send(bo, game)
      if change.is_move {
        expect reply.status() < 300 and saved_play() != earlier
      } else {
        expect answer(reply) == "429 too_many" and saved_play() == earlier
        expect change.send(all[1], game).status() < 300
      }
    }

    expect stored_rows("kit_keys_used").size == 500
    for (method, route) in served_routes() {
      if method == "GET" or route is "/join" | "/login" | "/logout" { continue }
      expect every_change().any(change => change.method == method and change.route == route)
    }

    expect answer(bo.post("/logout", "")) == "204"
    expect answer(with_key(anonymous(), "new").post("/login", login_form("bo"), :form)) == "200"
  })
}

// Twenty members have 10,000 keys, so at this size they can't take a tenth of the advised memory.
// A story's reply is as long as the story, and the daily limits bound those.
test "no change has more than 1,500 bytes kept for its retry, and each repeat gets its first reply"
    with scenarios {
  with_server(() => {
    all = sign_up_first(4)
    for i, change in every_change() {
      (bo, game) = (with_key(all[1], "{i}".repeat(2_000)), change.set_up(all))
      first = change.send(bo, game)
      earlier = saved_play()
      repeated = change.send(bo, game)
      expect first.status() < 300 and repeated.status() == first.status()
      expect repeated.body == first.body and saved_play() == earlier
    }

    sizes = stored_rows("kit_keys_used").map(row => row.key.size + row.value.size)
    expect sizes.size == every_change().size and sizes.filter(size => size > 1_500) == []
  })
}

test "requests that race can't get past the limit on retry keys, and no vote is lost to it"
    with scenarios {
  set_time_limit(5m)
  with_server(() => {
    party = morning_in_bellwick(sign_up_first(4))
    use_keys(party.all[1], 499)
    answers = simulate(only: [], () => tasks.map_index(3, i => {
      bo = with_key(party.all[1], "race-{i}")
      answer(if i == 0 { bo.put("{party.path}/days/1/abstain", "") } else { host_game(bo) })
    }))

    expect answers[0] == "204" and party.shown().json_at("votes_today") == `[{"by":"bo"}]`
    expect answers[1..].sorted()[1] == "429 too_many" and stored_rows("kit_keys_used").size == 500
    expect party.all[1].get("/games").int_at("games.size") == 1 + answers.count(it => it == "201")
  })
}

test "each of two saved Kims is voted against by the spellings that they log in with"
    with scenarios {
  with_saved_day(fifth_release, party => {
    for (typed, meant) in [("kim", "Kim"), ("\u{212a}IM", "\u{212a}im")] {
      expect answer(party.vote(0, 1, typed)) == "204"
      expect party.shown().text_at("votes_today.0.banish") == meant
    }
  })
}

test "a saved game's next night tells who never set out, and its last reads as it did"
    with scenarios {
  with_saved_day(fifth_release, party => {
    for seat in 0..4 { expect answer(party.abstain(seat, 1)) == "204" }
    expect answer(party.walk(0, 2, walk_body("A", "stroll", 60))) == "200"
    party.pass_deadline()
    expect party.report(0, 2).text_at("text") == "Dawn came before you set out."
    expect party.report(0).text_at("text") == "Dawn came before you could reach the Bakery."
  })
}
