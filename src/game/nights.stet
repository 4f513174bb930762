// Plans for tonight, and the dawn that carries them out.
part of game

pub fn Game.stolen_bells(self) -> List<PlaceId> { @nights.flat_map(past => past.stolen_bells) }

fn Game.stolen_before(self, number: Int) -> List<PlaceId> {
  @nights[..number - 1].flat_map(past => past.stolen_bells)
}

pub fn Game.outing(self, planned: Walk) -> Outing {
  Outing(@village, planned, @options.minutes_to_dawn)
}

// Replaces the member's plan for tonight. Dawn comes as soon as everyone has one.
pub fn Game.plan(edit self, member: Str, number: Int, plan: Plan, now: Moment) {
  // Only a living player can plan, for tonight and from their own house. They can always sleep.
  claim if succeeds { may_plan(old self, member, number, now) }
  claim if plan is :sleep and may_plan(old self, member, number, now) { succeeds }
  claim if fails { self == old self }
  claim if succeeds { @keeps_choices_of(old self, member) }
  claim if succeeds and plan is :walk(planned) {
    (old self).seat_of(member) is some(own)
      and walk.goes_straight_from(@village, (old self).home(own), planned.route)
  }

  // It takes the place of their earlier plan, and touches nobody else's. The night is run once
  // every living player has one, and not before.
  claim if succeeds {
    plans = plans_after(old self, member, plan)
    if every seat, player in old @players { player.is_banished or plans[seat] is not none } {
      has_run(old self, plans, self)
    } else {
      plans_in(self) == plans and @nights == old @nights and @phase == old @phase
    }
  }

  seat = @living_seat(member)
  :night(ends) = @phase else fail Refusal.wrong_time
  if number != @round() or now >= ends { fail Refusal.wrong_time }
  if plan is :walk(planned) { @check_walk(seat, planned) }
  @players[seat].plan = plan
  if @players.all(player => player.is_banished or player.plan is not none) { @end_night(now) }
}

fn Game.check_walk(self, seat: Seat, planned: Walk) {
  planned.check_route(@village, @home(seat))
  if planned.errand.is_mischief and @players[seat].role.team is not :mischief {
    fail Refusal.not_your_errand
  }

  check_bell(planned, @stolen_bells())
}

fn check_bell(planned: Walk, stolen_earlier: [PlaceId]) {
  if planned.errand is :steal_bell | :guard_bell and stolen_earlier.has(planned.destination()) {
    fail Refusal.bell_gone
  }
}

pub fn Game.plan_of(self, member: Str) -> Plan? {
  // A member is only ever given their own.
  claim every player in @players {
    if player.member == member { result == player.plan }
  }

  claim result is none or any player in @players { player.member == member }

  @players[try @seat_of(member)].plan
}

fn Game.end_night(edit self, now: Moment) {
  proved require @phase is :night(_)
  claim has_run(old self, plans_in(old self), self)

  living = @seats().filter(seat => not @players[seat].is_banished)
  deeds = living.map(seat => Deed { seat, walk: @players[seat].plan?.as_walk() })
  edition = editions.current
  stolen_bells = @stage(deeds, edition, none).stolen_bells()
  @nights.push(PastNight { stolen_bells, deeds, edition })
  for edit player in @players { player.plan = none }
  @phase = :day(now + @options.phase_length())
}

// The night in which these deeds are done, with a walker for each. Only the witness's role goes
// into it, so that their report can't give another's away.
fn Game.stage(self, deeds: [Deed], edition: Edition, witness: Seat?) -> Night {
  claim is_replay(self, deeds, witness, result) and result.edition == edition

  walkers = deeds.map(deed => Walker {
    home: @home(deed.seat),
    outfit: roles.outfit_for(deed.seat, @players.size),
    is_lookout: witness == deed.seat and @players[deed.seat].role is :lookout,
    outing: deed.walk.map(planned => @outing(planned)),
  })

  Night { village: @village, dawn: @options.minutes_to_dawn, walkers, edition }
}
