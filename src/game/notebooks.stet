// A player's report, set beside the others' alibis.
part of game

// Sets the member's report beside the others' alibis for that night, which `sworn` has by seat.
pub fn Game.notebook_for(self, member: Str, number: Int, sworn: [Plan?]) -> Notebook {
  // A true alibi is never contradicted, whatever the others claim. If all the others give true
  // alibis, nothing is unexplained. Every night is saved in seat order, as `has_run` says.
  claim if succeeds and @nights.get(number - 1) is some(past) and is_in_seat_order(past.deeds) {
    every finding in result.findings {
      past.deeds.get(finding.who) is some(deed)
        and if is_true_alibi(deed, sworn) { finding.verdict is :possible }
    }
  }

  claim if succeeds and @nights.get(number - 1) is some(past) and is_in_seat_order(past.deeds) {
    if every deed in past.deeds { @seat_of(member) == deed.seat or is_true_alibi(deed, sworn) } {
      every explanation in result.explanations { not explanation.is_unexplained }
    }
  }

  seat = @seat_of(member) else fail Refusal.not_playing
  report = @report(seat, number)
  past = @past_night(number)
  inquiry = @inquiry(seat, report, past.living(), sworn)
  spec real = @stage(past.deeds, past.edition, seat)
  proof if is_in_seat_order(past.deeds) {
    inquiry_is_about_its_night(self, seat, number, report, sworn, inquiry, real)
  }

  Notebook(inquiry)
}

// The night is staged with the walks that the others claim, so that their real ones can't show.
fn Game.inquiry(self, own: Seat, report: Report, living: [Seat], sworn: [Plan?]) -> Inquiry {
  claimed = living.map(seat => {
    Deed { seat, walk: if seat == own { report.outing?.walk } else { sworn[seat]?.as_walk() } }
  })

  Inquiry {
    report,
    reader: living.find(own) else panic("whoever has a report was living"),
    claimed: @stage(claimed, report.edition, own),
    has_alibi: living.map(seat => sworn[seat] is not none),
  }
}

fn PastNight.living(self) -> List<Seat> { @deeds.map(deed => deed.seat) }
