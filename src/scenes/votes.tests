// Voting, and who is banished.
import tasks
import server/scenarios { Reply, day, kill, start, wait }
import ../main { with_server }
import ../options { Options }
import ../samples
import ./clients { answer, sign_up_first, with_key }
import ./parties { Party, dusk_in_hamlet, morning_in_bellwick, to_second_bell, walk_body }

with scenarios

test "a player who sends several votes at once still has one" {
  with_server(() => {
    party = dusk_in_hamlet()
    party.play_night(1)
    voters: List<Size> = [0, 0, 0, 1]
    replies = simulate(only: [], () => {
      tasks.map_index(4, i => party.vote(voters[i], 1, if i < 3 { "cy" } else { "di" }))
    })

    expect replies.all(reply => reply.status() == 204)
    expect party.vote(2, 1, "nobody").status() == 404
    expect party.shown().json_at("votes_today")
      == `[{"by":"ann","banish":"cy"},{"by":"bo","banish":"di"}]`

    for seat in 2..5 { expect party.abstain(seat, 1).status() == 204 }

    evening = party.shown()
    expect evening.int_at("days.0.votes.size") == 5 and evening.int_at("round") == 2
    expect not evening.contains(`"banished":true`)
  })
}

test "the village catches a thief, and can then read what they did" {
  with_server(() => {
    party = dusk_in_hamlet()
    thief = party.thief()
    expect party.walk(thief, 1, walk_body(to_second_bell[thief], "steal_bell")).status() == 200
    for seat in 0..5 {
      if seat != thief { expect party.sleep(seat, 1).status() == 204 }
    }

    confession = "{party.path}/nights/1/reports/{samples.names[thief]}"
    expect party.host.get(confession).status() == 403
    for seat in 0..5 {
      expect party.vote(seat, 1, samples.names[thief]).status() == 204
    }

    expect party.shown().text_at("winner") == "village"
    expect party.host.get(confession).text_at("walk.errand") == "steal_bell"
  })
}

test "too few votes among five living banish nobody, even if an outage kept the rest away" {
  with_server(() => {
    all = sign_up_first(5)
    (short, enough) = (morning_in_bellwick(all), morning_in_bellwick(all))
    for seat in [1, 2] { expect answer(short.vote(seat, 1, "ann")) == "204" }
    expect answer(enough.vote(1, 1, "ann")) == "204"
    for seat in [2, 3] { expect answer(enough.abstain(seat, 1)) == "204" }

    kill()
    wait(day)
    start([])
    wait(1m)
    expect enough.shown().text_at("days.0.banished") == "ann"

    wait(day * 5)  // Nobody else comes in any of its overtimes.
    evening = short.shown()
    expect evening.json_at("days")
      == `[{"number":1,"votes":[{"by":"bo","banish":"ann"},{"by":"cy","banish":"ann"}]}]`
    expect evening.text_at("phase") == "night" and evening.int_at("round") == 2
  })
}

test "too few votes still end the last day, and two of four living are enough" {
  with_server(() => {
    (all, one_night) = (sign_up_first(4), Options { nights: 1 })
    (short, enough) = (morning_in_bellwick(all, one_night), morning_in_bellwick(all, one_night))
    for party in [short, enough] {
      for name in ["cy", "di", "ann"] { expect answer(party.vote(1, 1, name)) == "204" }
    }

    expect answer(enough.abstain(2, 1)) == "204"
    wait(day + 1m)
    expect enough.shown().text_at("days.0.banished") == "ann"

    wait(day * 4)  // Nobody else comes in any of its overtimes.
    ending = short.shown()
    expect ending.text_at("winner") == "village" and not ending.contains(`"banished":true`)
  })
}

fn vote_once(party: Party, seat: Size) -> Reply {
  voter = with_key(party.all[seat], "day-1")
  voter.put("{party.path}/days/1/vote", `{"banish":"ann"}`)
}

// This runs many times, with a crash, a power loss or a disk fault at each write in turn.
test "whatever fails, an acknowledged vote is kept and a day ends only once" {
  set_time_limit(5m)
  with_server(() => {
    party = dusk_in_hamlet()
    party.play_night(1)
    for seat in 2..5 { expect vote_once(party, seat).status() == 204 }
    replies = simulate(() => tasks.map_index(2, seat => vote_once(party, seat)))

    saved = party.shown().body
    for seat, reply in replies {
      if reply.end is :status(204) { expect saved.contains(`"by":"` + samples.names[seat]) }
    }

    for seat in 0..2 { expect vote_once(party, seat).status() == 204 }
    evening = party.shown()
    expect evening.int_at("days.size") == 1 and evening.int_at("days.0.votes.size") == 5
    expect evening.text_at("days.0.banished") == "ann"
  })
}
