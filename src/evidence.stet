// All that one witness sees, hears and finds during a night.
import ./night { Night, Walker }
import ./roles { Boots }
import ./sight { Glimpse }
import ./village { PlaceId, Square, Village, is_in_line, place_at, squares_apart }
import ./walk { Leg, Minute, errand_ends }

// A sound carries through walls, for this many squares.
pub table Sound | range: Int {
  footsteps     | 3
  knocking      | 6
  clang         | 16
}

pub type Clue =
  | saw(Glimpse)
  | heard(sound: Sound, near: PlaceId)
  | heard_between(one: PlaceId, other: PlaceId)  // footsteps, far from both ends of their lane
  | found_prints(boots: Boots, leg: Leg)

// A clue that held in every minute from `first` to `last`.
pub data Sighting { first: Minute, last: Minute, clue: Clue }

fn square_of(night: Night, who: Size, minute: Minute) -> Square {
  walker = night.walkers[who]
  walker.pose(minute)?.square else night.village.square(walker.home)
}

fn nearer_end(village: Village, leg: Leg, square: Square) -> PlaceId {
  if square.distance(village.square(leg.from)) <= square.distance(village.square(leg.to)) {
    leg.from
  } else {
    leg.to
  }
}

// Footsteps are near a place if someone there could hear them. Farther along a lane they're between
// its ends, which go in reading order so as not to give the heading away.
fn footsteps_on(night: Night, leg: Leg, square: Square) -> Clue {
  near = nearer_end(night.village, leg, square)
  is_in_earshot = square.distance(night.village.square(near)) <= Sound.footsteps.range
  if is_in_earshot or not night.edition.says_between() { return :heard(:footsteps, near) }
  if leg.from < leg.to {
    :heard_between(leg.from, leg.to)
  } else {
    :heard_between(leg.to, leg.from)
  }
}

// The sound that a walker makes in one minute, and what it tells whoever hears it. Any theft ends
// in a clang here, and `sound_of` leaves out those that fail.
fn noise(night: Night, who: Size, minute: Minute) -> (Sound, Clue)? {
  outing = try night.walkers[who].outing
  pose = try outing.pose(minute)
  match pose.activity {
    :walking(leg) => (:footsteps, footsteps_on(night, leg, pose.square))
    :working(:knock, house) => (:knocking, :heard(:knocking, house))
    :working(:steal_bell, belfry) if minute == outing.finish() - 1 =>
      (:clang, :heard(:clang, belfry))
    :working(_, _) | :standing(_) => none
  }
}

// Even someone in bed hears.
fn noise_in_earshot(night: Night, witness: Size, other: Size, minute: Minute) -> (Sound, Clue)? {
  (sound, heard) = try noise(night, other, minute)
  distance = square_of(night, witness, minute).distance(square_of(night, other, minute))
  if distance > sound.range + night.walkers[witness].extra_range() { return none }
  (sound, heard)
}

// Footsteps are left out if the witness can see who makes them.
fn sound_of(night: Night, witness: Size, other: Size, minute: Minute) -> Clue? {
  claim if result is some(clue) { is_true(night, witness, other, minute, clue) }
  claim every clue: Clue {
    (result == clue)
      == (clue is :heard(_, _) | :heard_between(_, _)
        and gives(night, witness, other, minute, clue))
  }

  (sound, heard) = try noise_in_earshot(night, witness, other, minute)
  if sound is :clang and night.loot(other) is none { return none }
  if sound is :footsteps and sight.glimpse(night, witness, other, minute) is not none {
    return none
  }

  heard
}

// Prints last all night, but only show by the light of the witness's own lantern.
fn prints_of(night: Night, witness: Size, other: Size, minute: Minute) -> List<Clue> {
  claim every clue: Clue {
    result.has(clue)
      == (clue is :found_prints(_, _) and is_true(night, witness, other, minute, clue))
  }

  (viewer, subject) = (night.walkers[witness], night.walkers[other])
  here = viewer.pose(minute) else return []
  if not viewer.has_lantern() { return [] }

  var found = List<Clue>()
  for earlier in 0..minute {
    invariant every done in 0..earlier {
      if subject.pose(done) is some(there) and there.activity is :walking(leg) {
        if squares_apart(here.square, there.square) <= 1
            and is_in_line(night.village, here.square, there.square) {
          found.has(:found_prints(subject.outfit.boots, leg))
        }
      }
    }

    there = subject.pose(earlier) else continue
    :walking(leg) = there.activity else continue
    if night.village.is_in_view(here.square, there.square, sight.lantern_reach) {
      found.push_unique(:found_prints(subject.outfit.boots, leg))
    }
  }

  found
}

// Clues that are just alike count as one, even if they come from different walkers.
fn clues_at(night: Night, witness: Size, minute: Minute) -> List<Clue> {
  claim every clue in result { really_happened(night, witness, minute, clue) }
  claim every clue: Clue { result.has(clue) == is_given(night, witness, minute, clue) }

  var clues = List<Clue>()
  for other in 0..night.walkers.size {
    invariant every clue in clues { really_happened(night, witness, minute, clue) }
    invariant every clue in clues { is_given(night, witness, minute, clue) }
    invariant every done in 0..other {
      every clue: Clue {
        if done != witness and gives(night, witness, done, minute, clue) { clues.has(clue) }
      }
    }

    if other == witness { continue }
    proof glimpse_is_given(night, witness, other, minute)
    if sight.glimpse(night, witness, other, minute) is some(seen) { clues.push_unique(:saw(seen)) }
    if sound_of(night, witness, other, minute) is some(sound) { clues.push_unique(sound) }
    spec so_far = clues
    found = prints_of(night, witness, other, minute)
    for at, prints in found {
      invariant every clue in so_far { clues.has(clue) }
      invariant every done in 0..at { clues.has(found[done]) }

      clues.push_unique(prints)
    }

    prove every clue: Clue {
      if gives(night, witness, other, minute, clue) { clues.has(clue) }
    }
  }

  clues
}

// What the witness would notice of one walker, supposing that their lane is lit or that it's dark,
// and that any theft of theirs succeeds. So no third walker makes a difference to it.
pub fn supposed_clues(
  night: Night,
  witness: Size,
  other: Size,
  minute: Minute,
  is_lit: Bool,
) -> List<Clue> {
  claim every clue: Clue {
    result.has(clue) == would_give(night, witness, other, minute, is_lit, clue)
  }

  is_bright = is_lit or night.walkers[other].has_lantern()
  glimpse = sight.glimpse_in_light(night, witness, other, minute, _ => is_bright)

  var clues = List<Clue>()
  if glimpse is some(seen) { clues.push(:saw(seen)) }
  if noise_in_earshot(night, witness, other, minute) is some((sound, heard)) {
    if sound is not :footsteps or glimpse is none { clues.push(heard) }
  }

  clues + prints_of(night, witness, other, minute)
}

// Returns the witness's sightings in order of time.
pub fn sightings(night: Night, witness: Size) -> List<Sighting> {
  claim every sighting in result { is_truthful(night, witness, sighting) }
  claim tells_all(night, witness, result)

  timeline = List.filled_by(night.dawn, minute => clues_at(night, witness, minute))

  var found = runs_of(timeline)

  // They were found in the order of the walkers' seats, which would put names to shadows.
  found.sort_by(sighting => (sighting.first, "{sighting.clue}"))
  found
}

// Makes one sighting of each clue that lasts for some minutes in a row.
fn runs_of(timeline: [List<Clue>]) -> List<Sighting> {
  claim every run in result { holds_throughout(timeline, run) }
  claim every minute, clues in timeline {
    every clue in clues { is_noted(result, minute, clue) }
  }

  var runs = List<Sighting>()
  for first, clues in timeline {
    invariant every run in runs { ends_with_its_clue(timeline, run) }

    for clue in clues {
      if first > 0 and timeline[first - 1].has(clue) { continue }
      var last = first
      while last + 1 < timeline.size and timeline[last + 1].has(clue) { last += 1 }
      runs.push(Sighting { first, last, clue })
    }
  }

  runs
}

// The rest of this file says what the claims above mean by the truth.

spec fn holds_throughout(timeline: [List<Clue>], run: Sighting) -> Bool {
  run.first <= run.last < timeline.size
    and every minute in run.first..=run.last { timeline[minute].has(run.clue) }
}

spec fn ends_with_its_clue(timeline: [List<Clue>], run: Sighting) -> Bool {
  run.last + 1 >= timeline.size or not timeline[run.last + 1].has(run.clue)
}

pub spec fn is_truthful(night: Night, witness: Size, sighting: Sighting) -> Bool {
  sighting.first <= sighting.last < night.dawn and every minute in sighting.first..=sighting.last {
    really_happened(night, witness, minute, sighting.clue)
  }
}

spec fn really_happened(night: Night, witness: Size, minute: Minute, clue: Clue) -> Bool {
  any other in 0..night.walkers.size {
    other != witness and is_true(night, witness, other, minute, clue)
  }
}

spec fn is_true(night: Night, witness: Size, other: Size, minute: Minute, clue: Clue) -> Bool {
  viewer = night.walkers.get(witness) else return false
  subject = night.walkers.get(other) else return false
  match clue {
    :saw(seen) => sight.is_true_glimpse(night, witness, other, minute, seen)
    :heard(sound, near) => is_within_earshot(night.village, viewer, subject, minute, sound)
      and is_made_at(night, other, minute, sound, near)
    :heard_between(one, another) => is_within_earshot(
      night.village, viewer, subject, minute, :footsteps,
    )
      and one <= another
      and subject.pose(minute)?.activity is some(:walking(leg))
      and ((leg.from, leg.to) == (one, another) or (leg.to, leg.from) == (one, another))
    :found_prints(boots, leg) => boots == subject.outfit.boots
      and viewer.outing?.walk.lantern == true
      and viewer.pose(minute) is some(here)
      and any earlier in 0..minute {
        subject.pose(earlier) is some(there)
          and there.activity == :walking(leg)
          and squares_apart(here.square, there.square) <= 1
          and is_in_line(night.village, here.square, there.square)
      }
  }
}

spec fn is_within_earshot(
  village: Village,
  viewer: Walker,
  subject: Walker,
  minute: Minute,
  sound: Sound,
) -> Bool {
  there = subject.pose(minute) else return false
  here = (viewer.pose(minute)?.square else place_at(village, viewer.home)?.square) else return false
  extra = if viewer.is_lookout { 2 } else { 0 }
  squares_apart(here, there.square)
    <= extra + match sound {
      :footsteps => 3
      :knocking => 6
      :clang => 16
    }
}

// The first edition put footsteps near an end of their lane, however far off that was. This names
// the edition itself, so that a slip in `says_between` can't change the claims too.
spec fn is_made_at(night: Night, who: Size, minute: Minute, sound: Sound, near: PlaceId) -> Bool {
  there = night.walkers.get(who)?.pose(minute) else return false
  match sound {
    :footsteps => there.activity is :walking(leg)
      and (near == leg.from or near == leg.to)
      and place_at(night.village, near) is some(named)
      and (squares_apart(named.square, there.square) <= 3 or night.edition is :first)
    :knocking => there.activity == :working(:knock, near)
    :clang => there.activity == :working(:steal_bell, near)
      and night.loot(who) == near
      and night.walkers[who].outing is some(theft)
      and minute == errand_ends(theft) - 1
  }
}

// These say what a notebook may rely on. Unlike those above, they use the code's own rules for what
// can be seen and heard.

pub spec fn is_noted(told: [Sighting], minute: Int, clue: Clue) -> Bool {
  any sighting in told {
    sighting.clue == clue and sighting.first <= minute <= sighting.last
  }
}

// Whether the sightings have each clue that some walker gave, and no others.
pub spec fn tells_all(night: Night, witness: Size, told: [Sighting]) -> Bool {
  every minute in 0..night.dawn {
    every clue: Clue {
      is_noted(told, minute, clue) == is_given(night, witness, minute, clue)
    }
  }
}

pub spec fn is_given(night: Night, witness: Size, minute: Minute, clue: Clue) -> Bool {
  any other in 0..night.walkers.size {
    other != witness and gives(night, witness, other, minute, clue)
  }
}

// Whether one walker really gives this clue, with the light and the luck that they had.
pub spec fn gives(night: Night, witness: Size, other: Size, minute: Minute, clue: Clue) -> Bool {
  subject = night.walkers.get(other) else return false
  is_lit = subject.pose(minute) is some(there) and sight.is_in_light(night, there.square, minute)
  would_give(night, witness, other, minute, is_lit, clue)
    and (clue is not :heard(:clang, _) or night.loot(other) is not none)
}

// Whether they would give it in this lighting, if any theft of theirs succeeded.
pub spec fn would_give(
  night: Night,
  witness: Size,
  other: Size,
  minute: Minute,
  is_lit: Bool,
  clue: Clue,
) -> Bool {
  if witness >= night.walkers.size or other >= night.walkers.size { return false }
  is_bright = is_lit or night.walkers[other].has_lantern()
  glimpse = sight.glimpse_in_light(night, witness, other, minute, _ => is_bright)
  match clue {
    :saw(seen) => glimpse == seen
    :found_prints(_, _) => is_true(night, witness, other, minute, clue)
    :heard(_, _) | :heard_between(_, _) => noise_in_earshot(night, witness, other, minute)
        is some((sound, heard))
      and heard == clue
      and (sound is not :footsteps or glimpse is none)
  }
}

proof fn glimpse_is_given(night: Night, witness: Size, other: Size, minute: Minute) {
  claim if sight.glimpse(night, witness, other, minute) returns glimpse {
    every seen: Glimpse {
      (glimpse == seen) == gives(night, witness, other, minute, :saw(seen))
    }
  }
}

pub proof fn bystanders_change_nothing(
  one: Night,
  another: Night,
  witness: Size,
  other: Size,
  minute: Minute,
  is_lit: Bool,
) {
  require one.village == another.village, one.edition == another.edition
  require witness < one.walkers.size,
    other < one.walkers.size,
    one.walkers.size == another.walkers.size
  require one.walkers[witness] == another.walkers[witness],
    one.walkers[other] == another.walkers[other]

  claim every clue: Clue {
    would_give(one, witness, other, minute, is_lit, clue)
      == would_give(another, witness, other, minute, is_lit, clue)
  }
}

pub proof fn no_clang_while_guarded(night: Night, witness: Size, guard: Size, minute: Minute) {
  require guard < night.walkers.size

  claim if night.walkers[guard].pose(minute)?.activity is some(:working(:guard_bell, belfry)) {
    not is_given(night, witness, minute, :heard(:clang, belfry))
  }
}
