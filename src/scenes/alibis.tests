// Giving alibis, and listing them.
import tasks
import server/scenarios { day, kill, start }
import ../main { with_server }
import ../samples
import ./clients { answer, sign_up, sign_up_first }
import ./parties { morning_in_bellwick, walk_body, watched_theft }

with scenarios

test "an alibi may claim any errand, is final and public, and isn't a vote" {
  with_server(() => {
    party = morning_in_bellwick(sign_up_first(4), walks: watched_theft())
    expect answer(party.claim_walk(2, 1, walk_body("B2", "stroll"))) == "400 not_from_home"
    expect answer(party.claim_walk(2, 1, walk_body("CZ", "stroll"))) == "400 no_such_place"
    expect answer(party.claim_walk(2, 1, walk_body("C2", "stroll"))) == "400 no_such_lane"
    claimed = party.claim_walk(2, 1, walk_body("C1", "steal_bell"))
    expect answer(claimed) == "200" and claimed.int_at("arrives_at") == 4
    expect answer(party.claim_bed(2, 1)) == "409 already_sworn"

    kill()
    start([])
    expect answer(party.claim_bed(2, 1)) == "409 already_sworn"
    expect answer(party.claim_walk(2, 1, walk_body("B2", "stroll"))) == "409 already_sworn"
    expect answer(party.claim_bed(0, 1)) == "204"

    onlooker = sign_up("flo")
    shown = onlooker.get("{party.path}/days/1/alibis")
    expect shown.int_at("alibis.size") == 2 and shown.is_time_near("alibis.0.at", 0s)
    expect shown.text_at("alibis.0.by") == "ann" and not shown.json_at("alibis.0").contains("walk")
    expect shown.text_at("alibis.0.text") == `"ann" claims to have stayed in bed.`
    expect shown.text_at("alibis.1.by") == "cy" and shown.json_at("alibis.1.walk") == claimed.body
    expect answer(onlooker.put("{party.path}/days/1/alibi/sleep", "")) == "403 not_playing"

    for seat in [1, 3] { expect answer(party.claim_bed(seat, 1)) == "204" }
    noon = onlooker.get(party.path)
    expect noon.text_at("phase") == "day" and noon.int_at("round") == 1
    expect noon.json_at("votes_today") == "[]"

    for seat in 0..4 { expect answer(party.abstain(seat, 1)) == "204" }
    expect party.alibis(2).status() == 404 and party.alibis(0).status() == 404
    expect answer(party.claim_bed(1, 2)) == "409 wrong_time"

    party.play_night(2)
    expect answer(party.claim_walk(1, 2, walk_body("B2", "guard_bell"))) == "409 bell_gone"
    expect party.alibis(2).body == `{"alibis":[]}` and party.alibis(1).int_at("alibis.size") == 4
    expect answer(party.claim_bed(1, 2)) == "204"
  })
}

test "an alibi is outside the limits on stories, and belongs to one game" {
  with_server(() => {
    all = sign_up_first(4)
    (first, second) = (morning_in_bellwick(all), morning_in_bellwick(all))
    expect answer(first.claim_bed(1, 1)) == "204"
    for _ in 0..50 { expect answer(first.tell(1, 1, "s".repeat(2_000))) == "201" }
    expect answer(second.tell(1, 1, "s")) == "409 daily_limit"
    expect answer(second.claim_bed(1, 1)) == "204"
  })
}

// This runs many times, with a crash, a power loss or a disk fault at each write in turn.
test "whatever races or fails, a player has one alibi, and an acknowledged one is kept" {
  set_time_limit(5m)
  with_server(() => {
    party = morning_in_bellwick(sign_up_first(4))
    claims: List<(Size, Text)> = [(0, "AB"), (0, "Ax"), (1, "BA")]
    replies = simulate(() => {
      tasks.map_index(3, i => party.claim_walk(claims[i].0, 1, walk_body(claims[i].1, "stroll")))
    })

    saved = party.alibis(1).body
    expect saved.count(`"by":"ann"`) <= 1
    for reply in replies {
      if reply.end is :status(200) { expect saved.contains(reply.body) }
    }
  })
}

test "alibis that race with the day's last vote are kept, or else refused" {
  set_time_limit(5m)
  with_server(() => {
    party = morning_in_bellwick(sign_up_first(4))
    for seat in 0..3 { expect answer(party.abstain(seat, 1)) == "204" }
    answers = simulate(only: [], () => tasks.map_index(3, i => {
      answer(if i == 1 { party.abstain(3, 1) } else { party.claim_bed(i, 1) })
    }))

    expect answers[1] == "204" and party.shown().text_at("phase") == "night"
    saved = party.alibis(1).body
    for seat in [0, 2] {
      is_kept = saved.contains(`"by":"` + samples.names[seat])
      expect answers[seat] == if is_kept { "204" } else { "409 wrong_time" }
    }
  })
}
