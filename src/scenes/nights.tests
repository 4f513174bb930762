// Walks, and the reports that follow them.
import tasks
import server/scenarios { day }
import ../main { with_server }
import ./clients { sign_up_first }
import ./parties { dusk_in_hamlet, morning_in_bellwick, to_second_bell, walk_body }

with scenarios

test "a walk's reply says when it arrives, and warns if that's too late" {
  with_server(() => {
    party = dusk_in_hamlet()
    expect party.walk(0, 1, walk_body("AB1", "guard_bell", 21)).json_at("in_time") == "true"

    late = party.walk(0, 1, walk_body("AB1", "guard_bell", 22))
    expect late.int_at("arrives_at") == 46 and late.json_at("in_time") == "false"
    expect party.walk(0, 1, walk_body("AZ", "stroll")).text_at("error") == "no_such_place"
    expect party.walk(0, 1, walk_body("", "stroll")).status() == 400
    expect party.walk(0, 1, walk_body("A", "stroll", -1)).status() == 400
    expect party.all[0].get(party.path).json_at("your_plan.walk") == late.body
  })
}

test "a night runs once when everyone's plans come at the same time" {
  with_server(() => {
    party = dusk_in_hamlet()
    thief = party.thief()
    statuses = simulate(only: [], () => tasks.map_index(5, seat => {
      if seat != thief { return party.sleep(seat, 1).status() }
      party.walk(seat, 1, walk_body(to_second_bell[seat], "steal_bell")).status()
    }))

    expect statuses.sorted() == [200, 204, 204, 204, 204]
    morning = party.shown()
    expect morning.text_at("phase") == "day"
    expect morning.json_at("nights") == `[{"number":1,"stolen_bells":["2"]}]`
  })
}

test "a report is there after dawn, for those who played" {
  with_server(() => {
    party = dusk_in_hamlet()
    report = "{party.path}/nights/1/report"
    expect party.walk(0, 1, walk_body("AB", "knock")).status() == 200
    expect party.all[0].get(report).status() == 404

    for seat in 1..5 { expect party.sleep(seat, 1).status() == 204 }
    expect party.all[0].get(report).text_at("outcome") == "answered"
    expect party.all[1].get(report).contains("From 00:08 to 00:09 you heard knocking at House B.")
    expect party.host.get(report).status() == 403
    expect party.all[0].get("{party.path}/nights/{Int.min_value()}/report").status() == 404
  })
}

test "a walker who meant to leave at dawn is told that they never set out" {
  with_server(() => {
    all = sign_up_first(4)
    anns = walk_body("A", "stroll", 60)
    party = morning_in_bellwick(all, walks: [anns, walk_body("B2", "guard_bell", 60), none, none])
    for seat in [0, 1] {
      expect party.report(seat).text_at("text") == "Dawn came before you set out."
      expect party.report(seat).text_at("outcome") == "too_late"
    }

    sooner = morning_in_bellwick(all, walks: [anns, walk_body("B2", "guard_bell", 59), none, none])
    expect sooner.report(1).text_at("text") == "Dawn came before you could reach the School."
  })
}
