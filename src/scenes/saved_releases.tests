// Starts the server on what earlier releases saved, which is in fixtures/. Never make any of that
// again from newer code.
import json
import server/scenarios { as_user, day, kill, move_clock, start, wait }
import ../main { with_saved_data }
import ./clients { answer, sign_up, with_key }
import ./parties { Party, forged_sighting, walk_body }

with scenarios

// A told.json has each player's report, and the token of their made-up account, since a scene can't
// log in with a real password hash.
data SavedPlayer { name: Text, token: Text, report: json.RawJson }
data SavedDay is json.Json { path: Text, deadline: Moment, players: List<SavedPlayer> }

// A release that stopped during a day. `told` is a SavedDay's JSON.
data Release { files: [(Str, [u8])], told: [u8] }

fn Release.saved_day(self) -> SavedDay { json.decode<SavedDay>(@told) }

// Whether each player's report of the first night is, byte for byte, what that release sent.
fn Release.has_same_reports(self, party: Party) -> Bool {
  reports = List.filled_by(party.all.size, seat => party.report(seat).body)
  reports == @saved_day().players.map(saved => "{saved.report.text()}")
}

// Starts the server on that release's data, this long before the day's deadline.
fn with_saved_day(release: Release, time_left: Duration = 1h, scenario: fn(Party)) {
  saved = release.saved_day()
  with_saved_data(release.files, autostart: false, () => {
    move_clock(saved.deadline - time_left - Clock.now())
    start([])
    all = saved.players.map(
      it => as_user(it.name).with_header("authorization", "Bearer {it.token}")
    )
    scenario(Party { path: saved.path, host: all[0], all })
  })
}

// The first release saved this game of eight, and told.txt has what it told them at each dawn.
// If its test fails, a change has rewritten the reports of games that are already saved, so it has
// to keep the old rule for their nights.
const first_release_data = embed "../../fixtures/first_release/data/"
const first_release_told: [u8] = embed "../../fixtures/first_release/told.txt"

test "a game that the first release saved still has the reports that it gave" {
  with_saved_data(first_release_data, () => {
    reader = sign_up("reader")
    var told = List<Text>()
    for night in 1..=2 {
      for name in ["ann", "bo", "cy", "di", "ed", "flo", "gus", "hal"] {
        report = reader.get("/games/0664615220f9903cbef19e569c8d1a0a/nights/{night}/reports/{name}")
        if report.status() == 404 { continue }  // They'd been banished.
        told.push("{name}, night {night}: {report.text_at("text")}")
        for i in 0..report.int_at("sightings.size") {
          told.push("  {report.text_at("sightings.{i}.text")}")
        }
      }
    }

    expect told == first_release_told.utf8_lossy().lines().map(line => "{line}")
  })
}

// The second release saved these two games. In the first, Bo's vote alone banished Ann, and the
// server stopped on the next day with only his vote cast, against Cy. The other has lookalike names
// for its host and for two places.
const second_release_data = embed "../../fixtures/second_release/data/"
const one_vote_game = "/games/066467c0ee90489a74c7f59c3be68665"
const lookalike_game = "/games/066467c0eeb370ef7efaab5a283cf973"

test "a game that the second release saved keeps its verdict, stories and reports" {
  with_saved_data(second_release_data, () => {
    reader = sign_up("reader")
    shown = reader.get(one_vote_game)
    expect shown.json_at("players.0.banished") == "true"
    expect shown.json_at("days.0")
      == `{"number":1,"votes":[{"by":"bo","banish":"ann"}],"banished":"ann"}`
    expect reader.get("{one_vote_game}/days/1/stories").text_at("stories.0.text")
      == "Ann knocked at my door."

    wait(20m)  // The game plays itself out, and its reports are revealed.
    expect reader.get("{one_vote_game}/nights/1/reports/bo").text_at("sightings.2.text")
      == "From 00:08 to 00:09 you heard knocking at the Forge."
  })
}

test "too few votes banish nobody on a day that began under the second release" {
  with_saved_data(second_release_data, () => {
    wait(4m + 5s)  // It has four overtimes, of a minute each.
    expect sign_up("reader").get(one_vote_game).json_at("days.1")
      == `{"number":2,"votes":[{"by":"bo","banish":"cy"}]}`
  })
}

test "a saved village with lookalike names keeps them, and still takes players" {
  with_saved_data(second_release_data, () => {
    flo = sign_up("flo")
    expect flo.post("{lookalike_game}/players", "").status() == 204

    start([])
    shown = flo.get(lookalike_game)
    expect shown.text_at("places.2.name") == "the Bakery\u{200b}"
    expect shown.text_at("places.4.name") == "the B\u{430}kery"
  })
}

// The third release saved this game of five on its first day. Bo stole the School's bell while Ann
// watched his door.
const third_release_data = embed "../../fixtures/third_release/data/"
const third_release_told: [u8] = embed "../../fixtures/third_release/told.json"
const third_release = Release { files: third_release_data, told: third_release_told }

test "a game that the third release saved still has the reports that it gave" {
  with_saved_day(third_release, party => {
    expect party.shown().text_at("phase") == "day"
    expect third_release.has_same_reports(party)
  })
}

test "a saved game takes alibis, and keeps those of a player who's banished" {
  with_saved_day(third_release, party => {
    expect answer(party.claim_bed(4, 1)) == "204"
    for seat in 0..5 { expect answer(party.vote(seat, 1, "ed")) == "204" }
    for seat in 0..4 { expect answer(party.sleep(seat, 2)) == "204" }
    expect answer(party.claim_bed(4, 2)) == "403 banished"
    expect party.alibis(1).text_at("alibis.0.by") == "ed"

    expect answer(party.notebook(4, 1)) == "200"
    expect answer(party.notebook(4, 2)) == "404 missed_night"
    expect party.verdicts(0, 1) == ["bo no_alibi", "cy no_alibi", "di no_alibi", "ed possible"]
    expect party.verdicts(0, 2) == ["bo no_alibi", "cy no_alibi", "di no_alibi"]
  })
}

// The fourth release saved this hourly game of five. Its first day ran out with only Ann's vote,
// against Ed, and the server stopped with the same on the second.
const fourth_release_data = embed "../../fixtures/fourth_release/data/"
const fourth_release_told: [u8] = embed "../../fixtures/fourth_release/told.json"
const fourth_release = Release { files: fourth_release_data, told: fourth_release_told }

test "a quiet day that the fourth release saved gets a whole overtime after an outage" {
  with_saved_day(fourth_release, time_left: -3h, party => {
    wait(1s)
    expect party.stage() == "day 2, overtimes 1" and party.shown().is_time_near("deadline", 60m)
    expect party.shown().json_at("days") == `[{"number":1,"votes":[{"by":"ann","banish":"ed"}]}]`

    shown = party.shown().body
    kill()
    wait(10m)
    start([])
    wait(1s)
    expect party.shown().body == shown

    for seat in [2, 3] { expect answer(party.vote(seat, 2, "ed")) == "204" }
    expect party.stage() == "day 2, overtimes 1"
    party.pass_deadline()
    expect party.shown().text_at("days.1.banished") == "ed"
    expect fourth_release.has_same_reports(party)
  })
}

// The fifth release saved this game of four on its first day. Its title and its one story are only
// spaces, and the Forge is named after a sighting. Ann and Bo both meant to leave at dawn, and the
// other two are named Kim, the second with a Kelvin sign. kept.json has the requests that Ann sent
// with retry keys, and their replies.
const fifth_release_data = embed "../../fixtures/fifth_release/data/"
const fifth_release_told: [u8] = embed "../../fixtures/fifth_release/told.json"
const fifth_release = Release { files: fifth_release_data, told: fifth_release_told }
const fifth_release_kept: [u8] = embed "../../fixtures/fifth_release/kept.json"

test "a game that the fifth release saved keeps its village, title, story and reports" {
  with_saved_day(fifth_release, party => {
    expect party.shown().text_at("title") == "  "
    expect party.shown().text_at("places.2.name") == forged_sighting
    expect party.stories(1).text_at("stories.0.text") == "   "
    expect party.report(0).text_at("text") == "Dawn came before you could reach the Bakery."
    expect fifth_release.has_same_reports(party)
  })
}

test "each of two saved Kims is voted against by the spellings that they log in with" {
  with_saved_day(fifth_release, party => {
    for (typed, meant) in [("kim", "Kim"), ("\u{212a}IM", "\u{212a}im")] {
      expect answer(party.vote(0, 1, typed)) == "204"
      expect party.shown().text_at("votes_today.0.banish") == meant
    }
  })
}

test "a saved game's next night tells who never set out, and its last reads as it did" {
  with_saved_day(fifth_release, party => {
    for seat in 0..4 { expect answer(party.abstain(seat, 1)) == "204" }
    expect answer(party.walk(0, 2, walk_body("A", "stroll", 60))) == "200"
    party.pass_deadline()
    expect party.report(0, 2).text_at("text") == "Dawn came before you set out."
    expect party.report(0).text_at("text") == "Dawn came before you could reach the Bakery."
  })
}

data KeptRequest is json.Json { path: Text, key: Text, body: Text, reply: Text }

test "a repeat under a key that the fifth release kept gets its first reply" {
  with_saved_day(fifth_release, party => {
    for kept in json.decode<List<KeptRequest>>(fifth_release_kept) {
      repeated = with_key(party.host, kept.key).post(kept.path, kept.body)
      expect answer(repeated) == "201" and repeated.body == kept.reply
    }

    expect party.host.get("/games").int_at("games.size") == 2
  })
}
