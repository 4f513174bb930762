import ./samples { Ramble, night_of, place, rambling_night, walk_along }
import ./walk { Walk }

fn heard(first: Minute, last: Minute, sound: Sound, near: Str) -> Sighting {
  Sighting { first, last, clue: :heard(sound, place(near)) }
}

test "someone in bed hears footsteps nearby, and a bell from afar" {
  // Ann passes Bo's house on her way to belfry 1 and back. Flo lives 9 squares from the belfry.
  run = night_of([walk_along("AB1", :steal_bell, lantern: true), none, none, none, none, none])
  expect sightings(run, 1) == [
    heard(1, 2, :footsteps, "A"),
    heard(3, 7, :footsteps, "B"),
    heard(19, 19, :clang, "1"),
    heard(24, 29, :footsteps, "B"),
    heard(30, 30, :footsteps, "A"),
  ]

  expect sightings(run, 5) == [heard(19, 19, :clang, "1")]
  expect sightings(run, 0).is_empty()
}

test "a theft that fails makes no clang" {
  theft = walk_along("AB1", :steal_bell, each(0, 41), lantern: true)
  run = night_of([theft, walk_along("B1", :guard_bell), none, none, none, none])
  expect sightings(run, 5).is_empty()
}

test "a knock carries 6 squares, or 8 to a lookout" {
  // Bo is 4 squares from Ann's door, and Flo is 13. Cy's door is 7 from Bo's.
  walks: List<Walk?> = [
    walk_along("A", :knock),
    none,
    walk_along("C", :knock, 10),
    none,
    none,
    none,
  ]
  expect sightings(night_of(walks), 1) == [heard(0, 1, :knocking, "A")]
  expect sightings(night_of(walks, lookout: 1), 1)
    == [heard(0, 1, :knocking, "A"), heard(10, 11, :knocking, "C")]
  expect sightings(night_of(walks, lookout: 5), 5).is_empty()
}

fn prints(run: Night, witness: Size) -> List<Sighting> {
  sightings(run, witness).filter(sighting => sighting.clue is :found_prints(_, _))
}

test "a lantern shows the boots and heading of whoever walked there earlier" {
  (a, c) = (place("A"), place("C"))
  early = walk_along("CA", :stroll)
  found = prints(night_of([walk_along("AB", :stroll, 30, lantern: true), none, early]), 0)
  expect found.size == 4
  expect found[..2] == [
    Sighting { first: 30, last: 30, clue: :found_prints(:hobnails, Leg { from: a, to: c }) },
    Sighting { first: 30, last: 30, clue: :found_prints(:hobnails, Leg { from: c, to: a }) },
  ]

  expect prints(night_of([walk_along("AB", :stroll, 30), none, early]), 0).is_empty()

  later = walk_along("CA", :stroll, 30)
  expect prints(night_of([walk_along("AB", :stroll, lantern: true), none, later]), 0).is_empty()
}

test "the order of a report doesn't tell which seat a stranger has" (rambles: [Ramble?; 6]) {
  run = rambling_night(rambles)
  var reordered = copy run
  reordered.walkers[1..].reverse()

  expect faceless(sightings(run, 0)) == faceless(sightings(reordered, 0))
}

// A face is left out because it's known by its position among the walkers.
fn faceless(report: [Sighting]) -> List<Sighting> {
  report.filter(sighting => not (sighting.clue is :saw(seen) and seen.figure is :face(_)))
}

test "a report has each of a minute's clues once" (rambles: [Ramble?; 6], minute: Minute) {
  run = rambling_night(rambles, lookout: 0)
  current = sightings(run, 0).filter(sighting => sighting.first <= minute <= sighting.last)
  expected = if minute < run.dawn { clues_at(run, 0, minute) } else { [] }
  expect current.size == expected.size
  expect expected.all(clue => current.any(sighting => sighting.clue == clue))
}

test "a night of the first edition still has footsteps near a lane's end, however far off it is" {
  // In minute 8, Ann is 4 squares from each end of the lane from B to belfry 1, and 3 from Di's
  // house.
  run = night_of([walk_along("AB1", :stroll, lantern: true), none, none, none])
  expect sightings(run, 3)[0]
    == Sighting { first: 8, last: 8, clue: :heard_between(place("B"), place("1")) }
  expect sightings(Night { ..run, edition: :first }, 3)[0] == heard(8, 8, :footsteps, "B")
}

test "someone 3 squares off would be seen if their lane were lit, and otherwise heard" {
  // In minute 2, Bo has gone one square toward Ann.
  run = night_of([walk_along("A", :watch_door), walk_along("BA", :stroll)])
  expect supposed_clues(run, 0, 1, 2, true) is [:saw(Glimpse { figure: :cloak(:green), .. })]
  expect supposed_clues(run, 0, 1, 2, false) == [:heard(:footsteps, place("B"))]
}

test "a walker's own lantern lights them, however their lane is supposed to be lit" {
  run = night_of([walk_along("A", :watch_door), walk_along("BA", :stroll, lantern: true)])
  expect supposed_clues(run, 0, 1, 0, each(true, false))
    is [:saw(Glimpse { figure: :cloak(:green), .. })]
}

test "a theft is supposed to succeed, even under a guard's nose" {
  theft = walk_along("AB1", :steal_bell, lantern: true)
  run = night_of([theft, walk_along("B1", :guard_bell), none, none, none, none])
  expect supposed_clues(run, 5, 0, 19, each(true, false)) == [:heard(:clang, place("1"))]
}
