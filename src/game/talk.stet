// Who may tell a story or give an alibi. Both are saved apart from the game, so these only check.
part of game

// Returns the member's name, if they may speak on this day.
pub fn Game.speaker(self, member: Str, number: Int, now: Moment) -> Text {
  seat = @living_seat(member)
  @check_day(number, now)
  @players[seat].name
}

// Returns the member's seat, if they may give this alibi. `sworn` has the day's alibis so far, by
// seat. Anyone may claim any errand, since refusing one would give a role away.
pub fn Game.check_alibi(
  self,
  member: Str,
  number: Int,
  claimed: Plan,
  sworn: [Plan?],
  now: Moment,
) -> Seat {
  // Only a living player can give one, for today, once, and in their own seat. They can always
  // claim bed.
  claim if succeeds {
    may_swear(self, member, number, sworn, now) and @players[result].member == member
  }

  claim if claimed is :sleep and may_swear(self, member, number, sworn, now) { succeeds }

  seat = @living_seat(member)
  @check_day(number, now)
  if sworn[seat] is not none { fail Refusal.already_sworn }
  if claimed is :walk(planned) {
    planned.check_route(@village, @home(seat))
    check_bell(planned, @stolen_before(number))
  }

  seat
}
