// All of one night's walks run together, and what comes of their errands.
import ./editions { Edition }
import ./roles { Outfit }
import ./village { PlaceId, Village }
import ./walk { Errand, Minute, Outing, Pose, errand_begins, errand_ends }

// Someone who stays in bed has no outing.
pub data Walker { home: PlaceId, outfit: Outfit, is_lookout: Bool, outing: Outing? }

pub fn Walker.pose(self, minute: Minute) -> Pose? {
  claim result == if @outing is some(outing) { outing.pose(minute) } else { none }

  (try @outing).pose(minute)
}

pub fn Walker.has_lantern(self) -> Bool { @outing is some(outing) and outing.walk.lantern }

// How many squares farther than others this walker sees and hears.
pub fn Walker.extra_range(self) -> Int {
  if @is_lookout { 2 } else { 0 }
}

// `walkers` has the living players, and each is known by their position in it.
pub data Night { village: Village, dawn: Minute, walkers: List<Walker>, edition: Edition }

pub table Outcome | is_success: Bool {
  done            | true
  answered        | true  // These two are for a knock.
  unanswered      | true
  too_late        | false
  bell_guarded    | false
  beaten_to_it    | false
}

// Returns none for someone who stayed in bed.
pub fn Night.outcome(self, who: Size) -> Outcome? {
  claim (result is none) == (@walkers[who].outing is none)
  claim if @walkers[who].outing is some(outing) and result is some(outcome) {
    (outcome is :too_late) == (errand_ends(outing) > outing.dawn)
  }

  // Only a theft can fail for any other reason.
  claim if @walkers[who].outing is some(outing) and result is some(outcome) {
    outcome.is_success or outcome is :too_late or outing.walk.errand is :steal_bell
  }

  // A theft that's in time fails exactly if a guard is on duty, or else if a rival is ahead.
  claim if @walkers[who].outing is some(theft) and is_timely_theft(theft) {
    result
      == if meets_guard(self, theft) {
        Outcome.bell_guarded
      } else if has_rival_ahead(self, who, theft) {
        :beaten_to_it
      } else {
        :done
      }
  }

  outing = try @walkers[who].outing
  if not outing.is_in_time() { return :too_late }
  match outing.walk.errand {
    :knock => if @is_anyone_in(outing.walk.destination(), outing.finish() - 1) {
      :answered
    } else {
      :unanswered
    }
    :steal_bell if @is_foiled(outing) => :bell_guarded
    :steal_bell if @is_beaten(who, outing) => :beaten_to_it
    :steal_bell | :stroll | :watch_door | :guard_bell | :douse_lamp => :done
  }
}

// Nobody gets anything done from afar, or after dawn.
pub proof fn success_takes_being_there(night: Night, who: Size, minute: Minute) {
  require who < night.walkers.size
  claim if night.walkers[who].outing is some(outing) and night.outcome(who)?.is_success == true {
    errand_ends(outing) <= outing.dawn
      and (if errand_begins(outing) <= minute < errand_ends(outing) {
        outing.pose(minute)?.square == outing.end
      })
  }
}

fn Night.is_anyone_in(self, house: PlaceId, minute: Minute) -> Bool {
  @walkers.any(walker => walker.home == house and walker.pose(minute) is none)
}

// A guard foils a theft by being on duty in its last minute, when the bell would come loose.
fn Night.is_foiled(self, theft: Outing) -> Bool {
  claim result == meets_guard(self, theft)

  on_duty = walk.Activity.working(:guard_bell, theft.walk.destination())
  @walkers.any(walker => walker.pose(theft.finish() - 1)?.activity == on_duty)
}

// Of two thieves, the first to finish gets the bell. If they tie, the earlier seat does.
fn Night.is_beaten(self, who: Size, theft: Outing) -> Bool {
  any rival, walker in @walkers {
    walker.outing is some(other)
      and other.completes(:steal_bell, theft.walk.destination())
      and not @is_foiled(other)
      and (other.finish(), rival) < (theft.finish(), who)
  }
}

// Returns the belfry whose bell this walker carries off.
pub fn Night.loot(self, who: Size) -> PlaceId? {
  claim (result is not none)
    == (@walkers[who].outing?.walk.errand == Errand.steal_bell and @outcome(who) == Outcome.done)
  claim if result is some(belfry) { @walkers[who].outing?.walk.destination() == belfry }

  outing = try @walkers[who].outing
  if outing.walk.errand is :steal_bell and @outcome(who) == :done {
    outing.walk.destination()
  } else {
    none
  }
}

// They're in the village's order, since the order of the thieves' seats is a secret.
pub fn Night.stolen_bells(self) -> List<PlaceId> {
  claim every belfry in result {
    any who in 0..@walkers.size { @loot(who) == belfry }
  }

  @village.all_of(:belfry).filter(belfry => any who in 0..@walkers.size { @loot(who) == belfry })
}

// Two thieves are never both told that they made off with the same bell.
pub proof fn a_bell_has_one_thief(night: Night, one: Size, other: Size) {
  require one < other < night.walkers.size
  claim night.loot(one) is none or night.loot(one) != night.loot(other)
}

// The rest of this file is README.md's and NOTES.md's rules for a theft, for claims.

spec fn is_timely_theft(outing: Outing) -> Bool {
  outing.walk.errand is :steal_bell and errand_ends(outing) <= outing.dawn
}

spec fn meets_guard(night: Night, theft: Outing) -> Bool {
  any walker in night.walkers {
    walker.outing is some(guard)
      and guard.walk.errand is :guard_bell
      and guard.walk.route.last() == theft.walk.route.last()
      and errand_begins(guard) < errand_ends(theft) <= errand_ends(guard) <= guard.dawn
  }
}

spec fn has_rival_ahead(night: Night, who: Size, theft: Outing) -> Bool {
  any rival, walker in night.walkers {
    walker.outing is some(other)
      and is_timely_theft(other)
      and other.walk.route.last() == theft.walk.route.last()
      and not meets_guard(night, other)
      and (errand_ends(other) < errand_ends(theft)
        or (errand_ends(other) == errand_ends(theft) and rival < who))
  }
}
