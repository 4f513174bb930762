// How much one member may add on a calendar day.
import tasks
import server/scenarios { day, kill, start, wait }
import ../main { with_server }
import ./clients { answer, sign_up, sign_up_first }
import ./parties { host_game, morning_in_bellwick, walk_body }

with scenarios

fn until_midnight() -> Duration { Clock.now().round_up(day) - Clock.now() }

test "the daily limit on a member's stories is 100,000 bytes, across games and restarts" {
  with_server(() => {
    all = sign_up_first(4)
    (first, second) = (morning_in_bellwick(all), morning_in_bellwick(all))
    for _ in 0..12 { expect answer(first.tell(1, 1, "s".repeat(8_000))) == "201" }
    refused = second.tell(1, 1, "s".repeat(4_001))
    expect answer(refused) == "409 daily_limit" and refused.contains("100000 bytes")
    expect all[1].get("{second.path}/days/1/stories").int_at("stories.size") == 0
    expect answer(second.tell(1, 1, "s".repeat(4_000))) == "201"
    expect answer(second.tell(1, 1, "s")) == "409 daily_limit"

    kill()
    start([])
    expect answer(second.tell(1, 1, "s")) == "409 daily_limit"
    expect answer(second.vote(1, 1, "ann")) == "204" and answer(second.tell(2, 1, "s")) == "201"
    for seat in 0..4 { expect answer(first.abstain(seat, 1)) == "204" }
    expect answer(first.walk(1, 2, walk_body("BA", "knock"))) == "200"

    wait(until_midnight() - 1s)
    expect answer(second.tell(1, 1, "s")) == "409 daily_limit"
    wait(1s)
    expect answer(second.tell(1, 1, "s".repeat(8_000))) == "201"
  })
}

test "the daily limit of 200 stories goes by the calendar, and not by a game's days" {
  with_server(() => {
    party = morning_in_bellwick(sign_up_first(4))
    for number in 1..=4 {
      for _ in 0..50 { expect answer(party.tell(1, number, "s")) == "201" }
      expect party.tell(1, number, "s").status() == 409  // It's refused, so it mustn't count.
      for seat in 0..4 { expect answer(party.abstain(seat, number)) == "204" }
      party.play_night(number + 1)
    }

    refused = party.tell(1, 5, "s")
    expect answer(refused) == "409 daily_limit" and refused.contains("200 stories")
  })
}

test "the daily limit on stories is refused ahead of the limit on one day of a game" {
  with_server(() => {
    party = morning_in_bellwick(sign_up_first(4))
    for _ in 0..50 {
      expect answer(party.tell(2, 1, "s".repeat(2_000))) == "201"
      expect answer(party.tell(3, 1, "s")) == "201"
    }

    expect answer(party.tell(2, 1, "s")) == "409 daily_limit"
    refused = party.tell(3, 1, "s")
    expect answer(refused) == "409 conflict"
    expect refused.text_at("message") == "You've told enough stories for one day."
  })
}

test "the daily limit of 10 games leaves out those that were called off" {
  with_server(() => {
    (ann, bo) = (sign_up("ann"), sign_up("bo"))
    ids = List.filled_by(10, _ => host_game(ann).text_at("id"))
    refused = host_game(ann)
    expect answer(refused) == "409 daily_limit" and refused.contains("10 games")
    expect ann.get("/games").int_at("games.size") == 10 and answer(host_game(bo)) == "201"

    expect answer(ann.delete("/games/{ids[0]}")) == "204" and answer(host_game(ann)) == "201"
    kill()
    start([])
    expect answer(host_game(ann)) == "409 daily_limit"

    // Calling off one of yesterday's games makes no room today.
    wait(until_midnight())
    for _ in 0..10 { expect answer(host_game(ann)) == "201" }
    expect answer(ann.delete("/games/{ids[1]}")) == "204"
    expect answer(host_game(ann)) == "409 daily_limit"
  })
}

test "requests that race can't get past a daily limit" {
  set_time_limit(5m)
  with_server(() => {
    all = sign_up_first(4)
    parties = [morning_in_bellwick(all), morning_in_bellwick(all)]
    for _ in 0..7 { expect answer(host_game(all[0])) == "201" }
    for _ in 0..12 {
      expect answer(parties[0].tell(0, 1, "s".repeat(8_000))) == "201"
    }

    answers = simulate(only: [], () => tasks.map_index(4, i => {
      answer(if i < 2 { parties[i].tell(0, 1, "s".repeat(4_000)) } else { host_game(all[0]) })
    }))

    for rivals in answers.chunks(2) { expect rivals.sorted() == ["201", "409 daily_limit"] }
  })
}
