// What one walker sees of another, by distance and light. All ranges are in squares.
import ./night { Night, Walker }
import ./roles { Cloak }
import ./village { PlaceId, Square, is_in_line, squares_apart }
import ./walk { Activity, Minute, Pose, errand_ends }

const lamp_reach = 2
pub const lantern_reach = 1

// How much is made out. A face holds its owner's position in the night's `walkers`.
pub type Figure = face(Size) | cloak(Cloak) | shadow
pub data Glimpse { figure: Figure, has_lantern: Bool, activity: Activity }

fn is_burning(night: Night, place: PlaceId, minute: Minute) -> Bool {
  night.village.label(place).lamp and not night.walkers.any(walker => {
    walker.outing is some(outing)
      and outing.completes(:douse_lamp, place)
      and outing.finish() <= minute
  })
}

// Light goes along a lane, and not around a corner.
pub fn is_lit(night: Night, square: Square, minute: Minute) -> Bool {
  claim result == is_in_light(night, square, minute)

  village = night.village
  by_lantern = night.walkers.any(walker => {
    walker.has_lantern()
      and walker.pose(minute) is some(pose)
      and village.is_in_view(pose.square, square, lantern_reach)
  })

  by_lantern or village.ids().any(place => {
    village.is_in_view(village.square(place), square, lamp_reach)
      and is_burning(night, place, minute)
  })
}

// README.md's rule: a lantern lights one square each way, and a lamp two until it's put out.
pub spec fn is_in_light(night: Night, square: Square, minute: Minute) -> Bool {
  by_lantern = any walker in night.walkers {
    walker.outing?.walk.lantern == true
      and walker.pose(minute) is some(held)
      and squares_apart(held.square, square) <= 1
      and is_in_line(night.village, held.square, square)
  }

  by_lantern or any id, place in night.village.places {
    place.label.lamp
      and squares_apart(place.square, square) <= 2
      and is_in_line(night.village, place.square, square)
      and not is_put_out(night, id, minute)
  }
}

spec fn is_put_out(night: Night, lamp: Int, minute: Minute) -> Bool {
  any walker in night.walkers {
    walker.outing is some(outing)
      and outing.walk.errand is :douse_lamp
      and u8(outing.walk.route[outing.walk.route.size - 1]) == lamp
      and errand_ends(outing) <= min(minute, outing.dawn)
  }
}

// README.md's table of ranges, and what a glimpse has to get right.
pub spec fn is_true_glimpse(
  night: Night,
  witness: Size,
  other: Size,
  minute: Minute,
  seen: Glimpse,
) -> Bool {
  viewer = night.walkers.get(witness) else return false
  subject = night.walkers.get(other) else return false
  here = viewer.pose(minute) else return false
  there = subject.pose(minute) else return false
  distance = squares_apart(here.square, there.square)
  extra = if viewer.is_lookout { 2 } else { 0 }
  is_bright = is_in_light(night, there.square, minute)
  is_in_line(night.village, here.square, there.square)
    and seen.activity == there.activity
    and seen.has_lantern == (subject.outing?.walk.lantern == true)
    and match seen.figure {
      :face(who) => who == other
        and ((seen.has_lantern and distance <= 3 + extra)
          or (here.activity is :working(:watch_door, _) and distance <= 1))
      :cloak(color) => color == subject.outfit.cloak
        and distance <= extra + if is_bright { 5 } else { 1 }
      :shadow => distance <= extra + if is_bright { 8 } else { 2 }
    }
}

// Nobody sees out of a house, or into one.
pub fn glimpse(night: Night, witness: Size, other: Size, minute: Minute) -> Glimpse? {
  claim if result is some(seen) { is_true_glimpse(night, witness, other, minute, seen) }

  // Whoever is close and in plain view is noticed, however dark it is.
  claim if night.walkers[witness].pose(minute) is some(here)
      and night.walkers[other].pose(minute) is some(there) {
    if squares_apart(here.square, there.square) <= 2
        and is_in_line(night.village, here.square, there.square) {
      result is not none
    }
  }

  glimpse_in_light(night, witness, other, minute, square => is_lit(night, square, minute))
}

// The same, where `is_bright` says whether the other's square is lit.
pub fn glimpse_in_light(
  night: Night,
  witness: Size,
  other: Size,
  minute: Minute,
  is_bright: pure fn(Square) -> Bool,
) -> Glimpse? {
  (viewer, subject) = (night.walkers[witness], night.walkers[other])
  (here, there) = (try viewer.pose(minute), try subject.pose(minute))
  if not night.village.has_clear_line(here.square, there.square) { return none }

  distance = here.square.distance(there.square)
  seems = distance - viewer.extra_range()
  (cloak_range, shadow_range) = if is_bright(there.square) { (5, 8) } else { (1, 2) }

  // A walker who has no lantern keeps their hood up, which only someone at a door can see under.
  is_at_watched_door = here.activity is :working(:watch_door, _) and distance <= 1
  figure: Figure = if is_at_watched_door or (subject.has_lantern() and seems <= 3) {
    :face(other)
  } else if seems <= cloak_range {
    :cloak(subject.outfit.cloak)
  } else if seems <= shadow_range {
    :shadow
  } else {
    return none
  }

  Glimpse { figure, has_lantern: subject.has_lantern(), activity: there.activity }
}
