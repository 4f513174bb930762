import ./samples { Ramble, night_of, place, rambling_night, walk_along }

// From A, this takes 12 minutes with a lantern, and the theft takes 8 more.
fn theft_from_a(leave_at: Minute) -> walk.Walk {
  walk_along("AB1", :steal_bell, leave_at, lantern: true)
}

// From B, the walk takes 8 minutes.
fn from_b(errand: Errand, leave_at: Minute) -> walk.Walk {
  walk_along("B1", errand, leave_at, lantern: true)
}

test "an errand succeeds if it ends at dawn, and not a minute later" {
  in_time = night_of([theft_from_a(40), none])
  expect in_time.outcome(0) == :done and in_time.outcome(1) is none
  expect in_time.stolen_bells() == [place("1")]

  late = night_of([theft_from_a(each(41, 48, 60, 240))])
  expect late.outcome(0) == :too_late and late.stolen_bells().is_empty()
}

test "a guard foils a theft only while on duty" {
  // The theft's last minute is 39, and the guard is on duty from leave_at + 8 to leave_at + 22.
  for leave_at in 0..60 {
    guarded = night_of([theft_from_a(20), from_b(:guard_bell, leave_at)])
    is_foiled = 17 <= leave_at <= 31
    expect guarded.outcome(0) == if is_foiled { Outcome.bell_guarded } else { :done }
    expect guarded.stolen_bells().is_empty() == is_foiled
  }
}

test "a guard who came too late, or is at another bell, foils nothing" {
  elsewhere = walk_along("B12", :guard_bell, 34, lantern: true)
  expect night_of([theft_from_a(40), each(from_b(:guard_bell, 40), elsewhere)]).outcome(0) == :done
}

test "of two thieves, the first who isn't foiled gets the bell" {
  race = night_of([theft_from_a(1), from_b(:steal_bell, 4)])
  expect race.outcome(0) == :beaten_to_it and race.outcome(1) == :done

  tie = night_of([theft_from_a(0), from_b(:steal_bell, 4)])
  expect tie.outcome(0) == :done and tie.outcome(1) == :beaten_to_it

  guard = walk_along("CAB1", :guard_bell, 0, lantern: true)
  second_try = night_of([theft_from_a(0), from_b(:steal_bell, 30), guard])
  expect second_try.outcome(0) == :bell_guarded and second_try.outcome(1) == :done
}

test "a knock is answered if someone is home as it ends" {
  knock = walk_along("AB", :knock, 10, lantern: true)  // Its last minute is 15.
  expect night_of([knock, none]).outcome(0) == :answered
  expect night_of([knock, from_b(:stroll, 16)]).outcome(0) == :answered
  expect night_of([knock, from_b(:stroll, 15)]).outcome(0) == :unanswered
  expect night_of([knock]).outcome(0) == :unanswered
}

test "each stolen bell has exactly one thief" (rambles: [Ramble?; 6]) {
  run = rambling_night(rambles)
  loot = List.filled_by(6, who => run.loot(who)).filter_map(belfry => belfry)
  expect loot.sorted() == run.stolen_bells()
}
