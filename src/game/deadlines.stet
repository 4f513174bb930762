// What happens when a night's or a day's time runs out.
part of game

pub fn Game.deadline(self) -> Moment? {
  claim (result is none) == (@phase is :lobby | :over(_))

  match @phase {
    :night(ends) | :day(ends) => ends
    :lobby | :over(_) => none
  }
}

// A quiet day may have this many overtimes, and one more for each player who has taken part.
// Without a limit, a game that its players had left would never end.
const base_overtimes = 3

// Ends the night or day whose deadline has come, or gives a quiet day overtime. Whoever has no plan
// stays in bed. The next deadline runs from `now` and not from this one, so that an outage doesn't
// play the game out unseen.
pub fn Game.time_out(edit self, now: Moment) {
  require @deadline() is not none

  claim if old @phase is :night(_) { has_run(old self, plans_in(old self), self) }
  claim if old @phase is :day(_) {
    if is_owed_overtime(old self) {
      has_begun_overtime(old self, now, self)
    } else {
      has_counted(old self, old @ballots(), self)
    }
  }

  // Once half have taken part, nobody is kept waiting. Until then, no day ends at its first
  // deadline, and none that ends costs anyone their place.
  claim if old @phase is :day(_) {
    if half_took_part(old self, old @ballots()) {
      @days.size == old @days.size + 1
    } else {
      (old @overtimes > 0 or @days == old @days)
        and every seat, was in old @players { @players[seat].is_banished == was.is_banished }
    }
  }

  // Deadlines alone end a game, after at most two for each of its nights, and its days' overtimes.
  claim 0 <= deadlines_left(self) < deadlines_left(old self)
  claim deadlines_left(old self) <= (2 + most_overtimes(self)) * @options.nights
  claim deadlines_left(self) > 0 or @phase is :over(_)

  if @phase is :night(_) {
    @end_night(now)
  } else if @is_quiet() and @overtimes < base_overtimes + @turnout() {
    @overtimes += 1
    @phase = :day(now + @options.phase_length())
  } else {
    @end_day(now)
  }
}
