// Deadlines, outages and overtime.
import tasks
import server/scenarios { day, kill, start, wait }
import ../main { with_server }
import ../options { Options }
import ./clients { answer, sign_up_first, wait_until }
import ./parties { Party, dusk_in_bellwick, dusk_in_hamlet, host_game, morning_in_bellwick }

with scenarios

test "a game that everyone walks away from plays itself out" {
  with_server(() => {
    party = dusk_in_hamlet()
    wait(day + 1m)
    expect party.shown().text_at("phase") == "day"
    wait(day * 24)  // Each of its five days has three overtimes.
    expect party.shown().text_at("winner") == "village"
  })
}

test "a long outage ends only the night that it interrupted" {
  with_server(() => {
    party = dusk_in_hamlet()
    kill()
    wait(day * 7)
    start([])
    wait(23h)
    shown = party.shown()
    expect shown.text_at("phase") == "day" and shown.int_at("round") == 1
    expect party.vote(0, 1, "bo").status() == 204
  })
}

const hourly = Options { phase_minutes: 60 }

fn Party.has_banished_anyone(self) -> Bool { @shown().contains(`"banished":true`) }

// Ann and Cy vote against one player on the first day, and its deadline passes.
fn Party.go_into_overtime(self, accused: Str) {
  for seat in [0, 2] { expect answer(@vote(seat, 1, accused)) == "204" }
  @pass_deadline()
  expect @stage() == "day 1, overtimes 1"
}

test "overtime keeps a day's votes, and reaching half doesn't end it early" {
  with_server(() => {
    party = morning_in_bellwick(sign_up_first(5), hourly)
    first_deadline = party.deadline()
    party.go_into_overtime("ed")
    expect 60m <= party.deadline() - first_deadline < 60m + 1s
    expect party.shown().json_at("votes_today")
      == `[{"by":"ann","banish":"ed"},{"by":"cy","banish":"ed"}]`
    expect party.shown().json_at("days") == "[]"

    expect answer(party.abstain(3, 1)) == "204"
    wait(59m)
    expect party.stage() == "day 1, overtimes 1"
    party.pass_deadline()
    expect party.shown().text_at("days.0.banished") == "ed"
    expect party.stage() == "night 2, overtimes 0"
  })
}

test "a day has no overtime if half of the living took part, even in a tie" {
  with_server(() => {
    all = sign_up_first(5)
    for is_tied in [false, true] {
      party = morning_in_bellwick(all, hourly)
      party.go_into_overtime("ed")
      expect answer(party.abstain(3, 1)) == "204"
      party.pass_deadline()
      for seat in 0..4 { expect answer(party.sleep(seat, 2)) == "204" }

      expect answer(party.vote(0, 2, "di")) == "204"
      expect answer(if is_tied { party.vote(2, 2, "ann") } else { party.abstain(2, 2) }) == "204"
      party.pass_deadline()
      expect party.stage() == "night 3, overtimes 0"
      if is_tied {
        expect not party.shown().json_at("days.1").contains("banished")
      } else {
        expect party.shown().text_at("days.1.banished") == "di"
      }
    }
  })
}

test "a vote can be changed in overtime, and the last player's vote ends it" {
  with_server(() => {
    party = morning_in_bellwick(sign_up_first(5), hourly)
    party.go_into_overtime("ed")
    expect answer(party.vote(2, 1, "di")) == "204"
    for seat in [1, 3] { expect answer(party.abstain(seat, 1)) == "204" }
    expect party.stage() == "day 1, overtimes 1"

    expect answer(party.abstain(4, 1)) == "204"
    expect party.stage() == "night 2, overtimes 0" and not party.has_banished_anyone()
  })
}

test "a day that's still quiet gets another overtime" {
  with_server(() => {
    party = morning_in_bellwick(sign_up_first(8), hourly)
    expect answer(party.vote(0, 1, "hal")) == "204"
    party.pass_deadline()
    expect answer(party.vote(2, 1, "hal")) == "204"
    party.pass_deadline()
    expect party.stage() == "day 1, overtimes 2"

    for seat in [3, 4] { expect answer(party.abstain(seat, 1)) == "204" }
    party.pass_deadline()
    expect party.shown().json_at("days")
      == `[{"number":1,"votes":[{"by":"ann","banish":"hal"},{"by":"cy","banish":"hal"},{"by":"di"},{"by":"ed"}],"banished":"hal"}]`
  })
}

test "overtime is the same day for stories and alibis" {
  with_server(() => {
    party = morning_in_bellwick(sign_up_first(5), hourly)
    expect answer(party.claim_bed(0, 1)) == "204" and answer(party.tell(0, 1, "s")) == "201"
    expect answer(party.abstain(0, 1)) == "204"
    party.pass_deadline()
    expect answer(party.claim_bed(0, 1)) == "409 already_sworn"
    expect answer(party.sleep(0, 2)) == "409 wrong_time"
    expect answer(party.claim_bed(2, 1)) == "204" and answer(party.tell(2, 1, "s")) == "201"

    stories = party.stories(1)
    expect stories.int_at("stories.size") == 2 and party.alibis(1).int_at("alibis.size") == 2
    for i, name in ["ann", "cy"] {
      expect stories.text_at("stories.{i}.by") == name
      expect party.alibis(1).text_at("alibis.{i}.by") == name
    }

    for seat in 1..5 { expect answer(party.abstain(seat, 1)) == "204" }
    expect party.stage() == "night 2, overtimes 0"
  })
}

test "a day's limit of 50 stories doesn't start afresh in overtime" {
  with_server(() => {
    party = morning_in_bellwick(sign_up_first(5), hourly)
    for _ in 0..49 { expect answer(party.tell(0, 1, "s")) == "201" }
    party.go_into_overtime("ed")
    expect answer(party.tell(0, 1, "s")) == "201"
    expect party.tell(0, 1, "s").text_at("message") == "You've told enough stories for one day."
  })
}

test "overtime on the last day doesn't end the game, or reveal anything" {
  with_server(() => {
    party = morning_in_bellwick(sign_up_first(5), Options { ..hourly, nights: 1 })
    party.go_into_overtime("bo")
    expect not party.shown().contains(`"winner"`)
    expect answer(party.all[4].get("{party.path}/nights/1/reports/ann")) == "403 not_over"

    expect answer(party.vote(3, 1, "bo")) == "204"
    party.pass_deadline()
    expect party.shown().text_at("days.0.banished") == "bo"
    expect party.shown().text_at("winner") == "village" and party.stage() == "over 1, overtimes 0"
  })
}

test "a quiet night has no overtime, and nor has a lobby" {
  with_server(() => {
    party = dusk_in_bellwick(sign_up_first(5), hourly)
    expect answer(party.sleep(0, 1)) == "204"
    party.pass_deadline()
    expect party.stage() == "day 1, overtimes 0"
    expect host_game(party.host).int_at("overtimes") == 0
  })
}

test "votes that race with a deadline either end the day, or leave it to overtime" {
  set_time_limit(5m)
  with_server(() => {
    party = morning_in_bellwick(sign_up_first(5), hourly)
    for seat in [0, 2] { expect answer(party.vote(seat, 1, "ed")) == "204" }
    lead = each(1s, 2ms, 0ms, -1s)
    wait_until(party.deadline() - lead)
    replies = simulate(only: [], () => tasks.map_index(2, i => party.abstain(3 + i, 1)))

    wait(2s)
    expect replies.all(reply => answer(reply) is "204" | "409 wrong_time")
    turnout = 2 + replies.count(reply => reply.status() == 204)
    if party.stage() == "night 2, overtimes 0" {
      expect lead > 0s and party.shown().int_at("days.0.votes.size") == turnout
      expect party.shown().text_at("days.0.banished") == "ed"
    } else {
      expect lead < 1s and party.shown().int_at("votes_today.size") == turnout
      expect party.stage() == "day 1, overtimes 1"
    }
  })
}

// This runs many times, with a crash, a power loss or a disk fault at each write in turn.
test "whatever fails, a deadline begins one overtime, which loses nothing" {
  set_time_limit(5m)
  with_server(() => {
    party = morning_in_bellwick(sign_up_first(5), hourly)
    expect answer(party.claim_bed(0, 1)) == "204" and answer(party.tell(0, 1, "s")) == "201"
    expect answer(party.vote(0, 1, "ed")) == "204"
    paths = ["alibis", "stories"].map(list => "{party.path}/days/1/{list}")
    lists = paths.map(path => party.host.get(path).body)
    wait_until(party.deadline() - 1s)
    simulate(() => wait(2s))

    wait(2m)  // A step that failed is tried again within a minute.
    expect party.stage() == "day 1, overtimes 1"
    expect party.shown().json_at("votes_today") == `[{"by":"ann","banish":"ed"}]`
    expect paths.map(path => party.host.get(path).body) == lists
  })
}
