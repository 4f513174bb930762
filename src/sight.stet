// What one walker sees of another, by distance and light. All ranges are in squares.
import ./night { Night, Walker }
import ./roles { Cloak }
import ./village { PlaceId, Square }
import ./walk { Activity, Minute, Pose }

const lamp_reach = 2
pub const lantern_reach = 1

// How much is made out. A face holds its owner's position in the night's `walkers`.
pub type Figure = face(Size) | cloak(Cloak) | shadow
pub data Glimpse { figure: Figure, has_lantern: Bool, activity: Activity }

fn is_burning(night: Night, place: PlaceId, minute: Minute) -> Bool {
  night.village.label(place).lamp and not night.walkers.any(walker => {
    walker.outing is some(outing)
      and outing.completes(:douse_lamp, place)
      and outing.finish() <= minute
  })
}

// Light goes along a lane, and not around a corner.
pub fn is_lit(night: Night, square: Square, minute: Minute) -> Bool {
  village = night.village
  by_lantern = night.walkers.any(walker => {
    walker.has_lantern()
      and walker.pose(minute) is some(pose)
      and village.is_in_view(pose.square, square, lantern_reach)
  })

  by_lantern or village.ids().any(place => {
    village.is_in_view(village.square(place), square, lamp_reach)
      and is_burning(night, place, minute)
  })
}

// README.md's table of ranges, and what a glimpse has to get right.
pub spec fn is_true_glimpse(
  night: Night,
  witness: Size,
  other: Size,
  minute: Minute,
  seen: Glimpse,
) -> Bool {
  viewer = night.walkers.get(witness) else return false
  subject = night.walkers.get(other) else return false
  here = viewer.pose(minute) else return false
  there = subject.pose(minute) else return false
  distance = (here.square.x - there.square.x).abs() + (here.square.y - there.square.y).abs()
  extra = if viewer.is_lookout { 2 } else { 0 }
  is_in_light = is_lit(night, there.square, minute)
  night.village.has_clear_line(here.square, there.square)
    and seen.activity == there.activity
    and seen.has_lantern == (subject.outing?.walk.lantern == true)
    and match seen.figure {
      :face(who) => who == other
        and ((seen.has_lantern and distance <= 3 + extra)
          or (here.activity is :working(:watch_door, _) and distance <= 1))
      :cloak(color) => color == subject.outfit.cloak
        and distance <= extra + if is_in_light { 5 } else { 1 }
      :shadow => distance <= extra + if is_in_light { 8 } else { 2 }
    }
}

// Nobody sees out of a house, or into one.
pub fn glimpse(night: Night, witness: Size, other: Size, minute: Minute) -> Glimpse? {
  claim if result is some(seen) { is_true_glimpse(night, witness, other, minute, seen) }

  // Whoever is close and in plain view is noticed, however dark it is.
  claim if night.walkers[witness].pose(minute) is some(here)
      and night.walkers[other].pose(minute) is some(there) {
    if night.village.is_in_view(here.square, there.square, 2) { result is not none }
  }

  (viewer, subject) = (night.walkers[witness], night.walkers[other])
  (here, there) = (try viewer.pose(minute), try subject.pose(minute))
  if not night.village.has_clear_line(here.square, there.square) { return none }

  distance = here.square.distance(there.square)
  seems = distance - viewer.extra_range()
  (cloak_range, shadow_range) = if is_lit(night, there.square, minute) { (5, 8) } else { (1, 2) }

  // A walker who has no lantern keeps their hood up, which only someone at a door can see under.
  is_at_watched_door = here.activity is :working(:watch_door, _) and distance <= 1
  figure: Figure = if is_at_watched_door or (subject.has_lantern() and seems <= 3) {
    :face(other)
  } else if seems <= cloak_range {
    :cloak(subject.outfit.cloak)
  } else if seems <= shadow_range {
    :shadow
  } else {
    return none
  }

  Glimpse { figure, has_lantern: subject.has_lantern(), activity: there.activity }
}
