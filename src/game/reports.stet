// What one player witnessed on a night that's over.
part of game

// One player's side of a night. `names` has the name of each of its walkers.
pub data Report {
  edition: Edition,
  outing: Outing?,
  outcome: Outcome?,
  sightings: List<Sighting>,
  names: List<Text>,
}

pub fn Game.report_for(self, member: Str, number: Int) -> Report {
  // A member is only ever given their own.
  claim if succeeds {
    any seat, player in @players {
      player.member == member and is_report(self, seat, number, result)
    }
  }

  @report(@seat_of(member) else fail Refusal.not_playing, number)
}

// Once the game is over, anyone may read anyone's report.
pub fn Game.revealed_report(self, seat: Seat, number: Int) -> Report {
  claim if succeeds { @phase is :over(_) and is_report(self, seat, number, result) }

  if @phase is not :over(_) { fail Refusal.not_over }
  @report(seat, number)
}

// Only the walks are saved, and a report is worked out from them each time that it's asked for.
fn Game.report(self, seat: Seat, number: Int) -> Report {
  claim succeeds
    == (1 <= number <= @nights.size and any deed in @nights[number - 1].deeds { deed.seat == seat })
  claim if succeeds { is_report(self, seat, number, result) }

  PastNight { deeds, edition, .. } = @past_night(number)
  witness = deeds.find_where(deed => deed.seat == seat) else fail Refusal.missed_night
  staged = @stage(deeds, edition, seat)
  Report {
    edition,
    outing: staged.walkers[witness].outing,
    outcome: staged.outcome(witness),
    sightings: evidence.sightings(staged, witness),
    names: deeds.map(deed => @players[deed.seat].name),
  }
}

fn Game.past_night(self, number: Int) -> read PastNight {
  if not 1 <= number <= @nights.size { fail Refusal.no_such_night }
  @nights[number - 1]
}
