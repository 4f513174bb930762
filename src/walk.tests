import ./samples { Ramble, hamlet, place, walk_along }

test "a route starts at home, follows lanes, and ends where its errand can be done" {
  (drawn, home) = (hamlet(), place("A"))
  walk_along("AB1", :steal_bell).check_route(drawn, home)
  walk_along("A", :watch_door).check_route(drawn, home)
  walk_along("ABABx", :douse_lamp).check_route(drawn, home)
  expect walk_along("B1", :stroll).check_route(drawn, home) fails :not_from_home
  expect walk_along(each("A1", "Ax", "AA"), :stroll).check_route(drawn, home) fails :no_such_lane

  wrong = each(Errand.steal_bell, :guard_bell, :douse_lamp)
  expect walk_along("AB", wrong).check_route(drawn, home) fails :wrong_place
  expect walk_along("AB1", each(:knock, :watch_door)).check_route(drawn, home) fails :wrong_place
}

// Shows a walk along the top row with a character for each minute: its column while walking, `w`
// while working, `s` while standing, and a dot while at home.
fn timeline(planned: Walk, dawn: Minute) -> Text {
  outing = Outing(hamlet(), planned, dawn)
  minutes = List.filled_by(dawn, minute => {
    pose = outing.pose(minute) else return "."
    match pose.activity {
      :walking(_) => "{pose.square.x}"
      :working(_, _) => "w"
      :standing(_) => "s"
    }
  })

  minutes.join("")
}

test "a walker goes out, works and comes home, at half the pace without a lantern" {
  expect timeline(walk_along("AB", :knock, 2, lantern: true), 14) == "..0123ww3210.."
  expect timeline(walk_along("AB", :knock, 1), 20) == ".00112233ww33221100."
  expect timeline(walk_along("A", :knock, 1), 4) == ".ww."
}

test "an errand that would end a minute after dawn isn't begun" {
  expect timeline(walk_along("AB", :knock, 2, lantern: true), 8) == "..0123ww"
  expect timeline(walk_along("AB", :knock, 3, lantern: true), 8) == "...0123s"
  expect timeline(walk_along("AB", :knock, 9, lantern: true), 8) == "........"
}

test "a walker keeps to the lanes and never jumps a square" (ramble: Ramble, dawn: Minute) {
  drawn = hamlet()
  planned = ramble.walk_from(drawn, place("C"))
  planned.check_route(drawn, place("C"))
  outing = Outing(drawn, planned, dawn)
  home = drawn.square(place("C"))
  var last = home
  for minute in 0..dawn {
    square = outing.pose(minute)?.square else home
    expect square.distance(last) <= 1 and drawn.rows[square.y][square.x] != ' '
    last = square
  }
}

test "each errand takes the minutes that players are told" {
  worked = Errand.all.map(errand => timeline(walk_along("A", errand), 60).count("w"))
  expect worked == [1, 2, 20, 15, 8, 3]
}
