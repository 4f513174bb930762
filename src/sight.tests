import ./samples { Ramble, night_of, place, rambling_night, walk_along }
import ./walk { Walk }

// Shows what the witness makes of another in each of these minutes: f for a face, c for a cloak,
// s for a shadow, and a dot for nothing.
fn impressions(run: Night, witness: Size, other: Size, from: Minute, to: Minute) -> Text {
  letters = List.filled_by(to - from, i => match glimpse(run, witness, other, from + i)?.figure {
    some(:face(_)) => "f"
    some(:cloak(_)) => "c"
    some(:shadow) => "s"
    none => "."
  })

  letters.join("")
}

// Bo stands in the dark at belfry 1 from minute 16 to 30. It's 12 squares from Ann's house.
fn dark_guard() -> Walk { walk_along("B1", :guard_bell) }

test "a lantern shows a shadow at 8 squares, a cloak at 5 and a face at 3" {
  walks: List<Walk?> = [walk_along("AB1", :stroll, 16, lantern: true), dark_guard()]
  expect impressions(night_of(walks), 1, 0, 16, 29) == "....sssccffff"
  expect impressions(night_of(walks, lookout: 1), 1, 0, 16, 29) == "..sssccffffff"

  // Ann only makes Bo out from close by.
  expect impressions(night_of(walks), 0, 1, 16, 29) == "..........scc"
}

test "the dark shows a shadow at 2 squares, a cloak at 1 and never a face" {
  walks: List<Walk?> = [walk_along("AB1", :steal_bell, 4), dark_guard()]
  expect impressions(night_of(walks), 1, 0, 18, 30) == "......sscccc"
  expect impressions(night_of(walks, lookout: 1), 1, 0, 18, 30) == "..sscccccccc"
  expect glimpse(night_of(walks), 1, 0, 28) == Glimpse {
    figure: :cloak(:red),
    has_lantern: false,
    activity: :working(:steal_bell, place("1")),
  }
}

test "a watcher sees under the hood of whoever is within a square of the door" {
  run = night_of([walk_along("AB", :watch_door), walk_along("B1", :stroll, 10)])
  expect impressions(run, 0, 1, 8, 18) == "..ffffss.."
}

test "a lamp shows a cloak from afar until it's doused" {
  // Cy watches her own door, 4 squares from the lamp at x. Bo is at the lamp from minute 6 to 8.
  watch = walk_along("C", :watch_door)
  expect impressions(night_of([none, walk_along("Bx", :douse_lamp), watch]), 2, 1, 4, 11)
    == "..ccc.."

  // Di passes the lamp on her way to Cy in minutes 10 and 11.
  passing = walk_along("DxC", :knock, 2)
  expect impressions(night_of([none, none, watch, passing]), 2, 3, 4, 16) == "..sscccccccc"

  doused = night_of([none, walk_along("Bx", :douse_lamp), watch, passing])
  expect impressions(doused, 2, 3, 4, 16) == "..ssc.....ss"
}

test "nobody sees around a corner, through a wall or from their bed" {
  corner = night_of([walk_along("A", :watch_door), walk_along("Bx", :stroll, lantern: true)])
  expect impressions(corner, 0, 1, 0, 8) == "c.....c."

  // D and belfry 2 are on one lane, which runs three rows below Bo's.
  wall =
    night_of([none, walk_along("B1", :stroll, lantern: true), none, walk_along("D", :watch_door)])
  expect impressions(wall, 3, 1, 0, 17) == ".".repeat(17)

  asleep = night_of([walk_along("AB", :knock, lantern: true), none])
  expect impressions(asleep, 1, 0, 0, 10) == ".".repeat(10)
}

test "two walkers never pass each other unseen" (rambles: [Ramble?; 6]) {
  run = rambling_night(rambles)
  for other in 1..6 {
    for minute in 0..59 {
      (here, there) = (run.walkers[0].pose(minute), run.walkers[other].pose(minute))
      next = run.walkers[0].pose(minute + 1)
      if here is none or there is none { continue }
      if there?.square == here?.square or there?.square == next?.square {
        expect glimpse(run, 0, other, minute)?.figure is some(:face(_) | :cloak(_))
      }
    }
  }
}
