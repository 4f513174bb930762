// Each of these plays one game in two worlds that differ in a secret, and compares what others see.
import json
import server/scenarios
import server/two_worlds
import ../main { with_server }
import ./clients { sign_up, sign_up_first }
import ./parties { dusk_in_hamlet, hamlet, open_lobby, walk_body }

with scenarios

// Ed is out of range of both of Ann's walks, so neither he nor the host may learn which she chose.
test "nobody else can tell where Ann walks, before dawn or after" {
  set_time_limit(5m)
  two_worlds.run(with_server, worlds => {
    party = dusk_in_hamlet()
    (report, revealed) = ("{party.path}/nights/1/report", "{party.path}/nights/1/reports/ann")
    outsiders = [party.host, party.all[4]]
    _ = worlds.secretly_either(
      owner: party.all[0],
      outsiders: outsiders,
      () => party.walk(0, 1, walk_body("AB1", "guard_bell")),
      () => party.walk(0, 1, walk_body("A", "watch_door")),
    )

    for outsider in outsiders {
      for path in [party.path, report, revealed] { _ = outsider.get(path) }
    }

    expect party.walk(4, 1, walk_body("EF", "knock")).status() == 200
    for seat in 1..4 { expect party.sleep(seat, 1).status() == 204 }

    // Her alibi is true in only one of the worlds.
    expect party.claim_walk(0, 1, walk_body("AB1", "guard_bell")).status() == 200
    for outsider in outsiders {
      _ = outsider.delete("{party.path}/players/ann")
      _ = outsider.post("{party.path}/days/1/stories", `{"text":"Where was Ann?"}`)
      _ = outsider.put("{party.path}/days/1/abstain", "")
    }

    worlds.also_get([
      report,
      revealed,
      "{party.path}/days/1/alibis",
      "{party.path}/nights/1/notebook",
    ])
  })
}

test "nobody else can tell who was dealt which role" {
  set_time_limit(5m)
  two_worlds.run(with_server, worlds => {
    party = open_lobby(sign_up("host"), sign_up_first(5), hamlet())
    outsiders = [party.host, party.all[4]]
    _ = worlds.secretly_either(
      owner: party.all[0],
      outsiders: outsiders,
      () => party.deal([:mischief_maker, :lookout], with_lookout: true),
      () => party.deal([:villager, :villager, :mischief_maker, :lookout], with_lookout: true),
    )

    // Bo is the lookout in only one of the worlds, and Ed sees him come by in both.
    expect party.walk(1, 1, walk_body("BxE", "stroll")).status() == 200
    expect party.walk(4, 1, walk_body("E", "watch_door")).status() == 200
    for seat in [0, 2, 3] { expect party.sleep(seat, 1).status() == 204 }
    expect party.claim_walk(0, 1, walk_body("ACx", "douse_lamp")).status() == 200
    expect party.claim_walk(1, 1, walk_body("BxE", "stroll")).status() == 200
    for outsider in outsiders {
      _ = outsider.delete("{party.path}/players/ann")
      for name in ["ann", "bo"] {
        _ = outsider.put("{party.path}/days/1/vote", json.object().put("banish", name).finish())
      }
    }

    worlds.also_get(["{party.path}/nights/1/report", "{party.path}/nights/1/reports/ann"])
    worlds.also_get(["{party.path}/days/1/alibis", "{party.path}/nights/1/notebook"])
  })
}
