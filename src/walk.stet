// One player's walk: out along a route, an errand at its end, and home again the same way.
import ./refusal { Refusal }
import ./village { Label, PlaceId, Square, Village, place_at, squares_apart }

pub const longest_night = 240

// Minutes after curfew. A night whose dawn is 60 has the minutes 0 to 59.
pub type Minute = Int where 0 <= it <= longest_night

pub table Errand | minutes: Int | is_mischief: Bool {
  stroll         | 1            | false
  knock          | 2            | false
  watch_door     | 20           | false
  guard_bell     | 15           | false
  steal_bell     | 8            | true
  douse_lamp     | 3            | true
}

fn Errand.suits(self, label: Label) -> Bool {
  match self {
    :stroll => true
    :knock | :watch_door => label.kind is :house
    :guard_bell | :steal_bell => label.kind is :belfry
    :douse_lamp => label.lamp
  }
}

// The shortest lane takes two minutes, so no longer route could be walked in a night.
pub const longest_route = longest_night / 2 + 1

pub type Route = List<PlaceId> where 1 <= it.size <= longest_route
pub data Walk { route: Route, errand: Errand, leave_at: Minute, lantern: Bool }

pub fn Walk.destination(self) -> PlaceId { @route[@route.size - 1] }

// Minutes for each square.
pub fn Walk.pace(self) -> Int {
  if @lantern { 1 } else { 2 }
}

// Doesn't check the time: a walk that's too long can be walked, and its errand fails.
pub fn Walk.check_route(self, village: Village, home: PlaceId) {
  claim if succeeds { goes_straight_from(village, home, @route) }

  if @route[0] != home { fail Refusal.not_from_home }
  for leg in 1..@route.size {
    if not village.has_lane(@route[leg - 1], @route[leg]) { fail Refusal.no_such_lane }
  }

  if not @errand.suits(village.label(@destination())) { fail Refusal.wrong_place }
}

// Which way someone is going along a lane.
pub data Leg { from: PlaceId, to: PlaceId }

pub type Activity = walking(Leg) | working(errand: Errand, at: PlaceId) | standing(PlaceId)

// Where someone is during one minute out of doors, and what they're doing.
pub data Pose { square: Square, activity: Activity }

data Step { square: Square, leg: Leg }

// A walk that's been laid out on a village, for a night of a certain length.
pub type Outing {
  pub readonly walk: Walk,
  pub readonly dawn: Minute,
  pub readonly steps: List<Step>,  // each square of the route but the last
  pub readonly end: Square,
}

// The walk has to have passed `check_route`.
pub fn Outing.new(village: Village, walk: Walk, dawn: Minute) -> Outing {
  claim result.walk == walk and result.dawn == dawn
  claim is_laid_out(village, result)

  var steps = List<Step>()
  for next in 1..walk.route.size {
    invariant steps.size == squares_along(village, walk.route, next - 1)

    // A new leg's steps go after those of the legs that are done, and leave them as they were.
    invariant every done in 1..next { follows_leg(village, walk.route, done, steps) }

    leg = Leg { from: walk.route[next - 1], to: walk.route[next] }
    (from, to) = (village.square(leg.from), village.square(leg.to))
    steps.append(List.filled_by(from.distance(to), i => Step { square: from.toward(to, i), leg }))
  }

  Outing { walk, dawn, steps, end: village.square(walk.destination()) }
}

// The first minute at the destination, which may be after dawn.
pub fn Outing.arrival(self) -> Int { @walk.leave_at + @steps.size * @walk.pace() }

// The first minute after the errand.
pub fn Outing.finish(self) -> Int { @arrival() + @walk.errand.minutes }

pub fn Outing.is_in_time(self) -> Bool { @finish() <= @dawn }

pub fn Outing.completes(self, errand: Errand, place: PlaceId) -> Bool {
  @walk.errand == errand and @walk.destination() == place and @is_in_time()
}

// Returns none while the walker is at home. One who arrives too late doesn't begin the errand, and
// stands there until dawn.
pub fn Outing.pose(self, minute: Minute) -> Pose? {
  claim is_on_schedule(self, minute, result)
  claim (result?.activity is some(:working(_, _)))
    == (@is_in_time() and @arrival() <= minute < @finish())
  claim if result is some(pose) and pose.activity is :working(errand, place) {
    errand == @walk.errand and place == @walk.destination() and pose.square == @end
  }

  if minute < @walk.leave_at { return none }
  if minute < @arrival() {
    step = @steps[(minute - @walk.leave_at) / @walk.pace()]
    return Pose { square: step.square, activity: :walking(step.leg) }
  }

  place = @walk.destination()
  if not @is_in_time() { return Pose { square: @end, activity: :standing(place) } }
  if minute < @finish() {
    return Pose { square: @end, activity: :working(@walk.errand, place) }
  }

  retraced = (minute - @finish()) / @walk.pace()
  if retraced >= @steps.size { return none }
  step = @steps[@steps.size - 1 - retraced]
  Pose { square: step.square, activity: :walking(Leg { from: step.leg.to, to: step.leg.from }) }
}

// The rest of this file is README.md's timetable, for claims. It calls none of the code above, so
// that a slip there can't change it too.

spec fn minutes_a_square(walk: Walk) -> Int {
  if walk.lantern { 1 } else { 2 }
}

spec fn minutes_for(errand: Errand) -> Int {
  match errand {
    :stroll => 1
    :knock => 2
    :watch_door => 20
    :guard_bell => 15
    :steal_bell => 8
    :douse_lamp => 3
  }
}

pub spec fn errand_begins(outing: Outing) -> Int {
  outing.walk.leave_at + outing.steps.size * minutes_a_square(outing.walk)
}

pub spec fn errand_ends(outing: Outing) -> Int {
  errand_begins(outing) + minutes_for(outing.walk.errand)
}

// The number of squares from a route's first place to the one at position `last`.
pub spec fn squares_along(village: Village, route: [PlaceId], last: Int) -> Int {
  claim result >= 0

  if not 0 < last < route.size { return 0 }
  from = place_at(village, route[last - 1]) else return 0
  to = place_at(village, route[last]) else return 0
  squares_along(village, route, last - 1) + squares_apart(from.square, to.square)
}

// Whether a walk leaves enough of the night for its errand.
pub spec fn leaves_time(village: Village, walk: Walk, dawn: Minute) -> Bool {
  way = squares_along(village, walk.route, walk.route.size - 1) * minutes_a_square(walk)
  walk.leave_at + way + minutes_for(walk.errand) <= dawn
}

pub spec fn goes_straight_from(village: Village, home: PlaceId, route: [PlaceId]) -> Bool {
  route.first() == home and every next in 1..route.size {
    place_at(village, route[next - 1])?.square is some(from)
      and place_at(village, route[next])?.square is some(to)
      and (from.x == to.x or from.y == to.y)
  }
}

// Whether an outing's steps go square by square along its route.
pub spec fn is_laid_out(village: Village, outing: Outing) -> Bool {
  route = outing.walk.route
  place_at(village, route[route.size - 1])?.square == outing.end
    and outing.steps.size == squares_along(village, route, route.size - 1)
    and every next in 1..route.size { follows_leg(village, route, next, outing.steps) }
}

// Whether each step of a straight leg is a square nearer to the place at position `next`.
spec fn follows_leg(village: Village, route: [PlaceId], next: Int, steps: [Step]) -> Bool {
  if not 0 < next < route.size { return false }
  from = place_at(village, route[next - 1])?.square else return false
  to = place_at(village, route[next])?.square else return false
  (first, length) = (squares_along(village, route, next - 1), squares_apart(from, to))
  first + length <= steps.size and every at in first..first + length {
    steps[at].leg.from == route[next - 1]
      and steps[at].leg.to == route[next]
      and if from.x == to.x or from.y == to.y {
        squares_apart(from, steps[at].square) == at - first
          and squares_apart(steps[at].square, to) == length - (at - first)
      }
  }
}

// Whether this is where the timetable has a walker in one minute. None is at home.
spec fn is_on_schedule(outing: Outing, minute: Minute, pose: Pose?) -> Bool {
  Outing { walk, dawn, steps, end } = outing
  (begins, ends, pace) = (errand_begins(outing), errand_ends(outing), minutes_a_square(walk))
  is_home_again = ends <= dawn and minute >= ends + steps.size * pace
  if minute < walk.leave_at or is_home_again { return pose is none }

  Pose { square, activity } = pose else return false
  place = walk.route[walk.route.size - 1]
  if minute < begins {
    step = steps.get((minute - walk.leave_at) / pace) else return false
    square == step.square and activity == :walking(step.leg)
  } else if ends > dawn {
    square == end and activity == :standing(place)
  } else if minute < ends {
    square == end and activity == :working(walk.errand, place)
  } else {
    step = steps.get(steps.size - 1 - (minute - ends) / pace) else return false
    square == step.square and activity == :walking(Leg { from: step.leg.to, to: step.leg.from })
  }
}
