import ./samples { dealt, now, walk_along }

fn sentence_for(claimed: Plan) -> Text {
  view(dealt(4, [:mischief_maker]), 0, Alibi { at: now, claimed }).text
}

test "an alibi's sentence has the whole claim" {
  expect sentence_for(:sleep) == `"ann" claims to have stayed in bed.`
  expect sentence_for(:walk(walk_along("A", :watch_door)))
    == `"ann" claims to have left House A at 00:00 without a lantern to watch the door of House A.`
  expect sentence_for(:walk(walk_along("AB", :knock, 7)))
    == `"ann" claims to have left House A at 00:07 without a lantern to knock at House B.`
  expect sentence_for(:walk(walk_along("ACxB1", :steal_bell, 12, lantern: true)))
    == `"ann" claims to have left House A at 00:12 with a lantern, by way of House C, then the Cross, then House B, to steal the bell at Belfry 1.`
}

test "an alibi's sentence says if the night was too short for it" {
  expect sentence_for(:walk(walk_along("AB1", :guard_bell, 22)))
    == `"ann" claims to have left House A at 00:22 without a lantern, by way of House B, to guard the bell at Belfry 1, with too little of the night left to do it.`
  expect sentence_for(:walk(walk_along("AB", :stroll, 60)))
    == `"ann" claims to have meant to leave House A at 01:00 without a lantern to take the air at House B, with too little of the night left to do it.`
}
