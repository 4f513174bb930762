// Checks the others' alibis against one player's report.
part notebook_specs

import ./evidence { Clue, Sighting }
import ./game { Report }
import ./night { Night, Outcome, Walker }
import ./walk { Minute }

// All that a notebook is worked out from. In the `claimed` night, the reader does as they really
// did, and the others follow their alibis. Whoever has none stays in bed, and so fits no clue.
// Players are known by their positions among its walkers.
pub data Inquiry { report: Report, reader: Size, claimed: Night, has_alibi: List<Bool> }

// Whose alibis fit a sighting, and whether it has a minute that none does.
pub data Explanation { fits: List<Size>, is_unexplained: Bool }

// How an alibi and the report disagree.
pub type Reason =
  | face(Clue)
  | unnoticed(if_lit: Clue, if_dark: Clue)
  | knock(was_answered: Bool)
  | bell(Clue)

pub data Conflict { minute: Minute, reason: Reason }
pub type Verdict = no_alibi | contradicted | possible
pub data Finding { who: Size, conflicts: List<Conflict>, verdict: Verdict }

// It has an explanation for each of the report's sightings, and a finding for each other player.
pub data Notebook { report: Report, explanations: List<Explanation>, findings: List<Finding> }

// What an alibi would have given the reader in one minute. They can't know how its lane was lit.
data Expected { if_lit: List<Clue>, if_dark: List<Clue> }

fn Expected.fits(self, clue: Clue) -> Bool { @if_lit.has(clue) or @if_dark.has(clue) }

fn Inquiry.expected(self, who: Size, minute: Minute) -> Expected {
  claim is_expected(self, who, minute, result)

  Expected {
    if_lit: evidence.supposed_clues(@claimed, @reader, who, minute, true),
    if_dark: evidence.supposed_clues(@claimed, @reader, who, minute, false),
  }
}

fn Inquiry.noticed(self, minute: Minute) -> List<Clue> {
  claim is_noticed(self, minute, result)

  current = @report.sightings.filter(sighting => sighting.first <= minute <= sighting.last)
  current.map(sighting => sighting.clue)
}

// Another player, with what's expected of them in each minute of the night.
data Suspect { who: Size, minutes: List<Expected> }

fn Inquiry.suspect(self, who: Size) -> Suspect {
  claim result.who == who and is_suspect(self, result)

  Suspect { who, minutes: List.filled_by(@claimed.dawn, minute => @expected(who, minute)) }
}

fn Inquiry.suspects(self) -> List<Suspect> {
  claim has_everyone_else(self, result)
  claim every suspect in result {
    is_suspect(self, suspect) and suspect.who != @reader and suspect.who < @claimed.walkers.size
  }

  everyone = List.filled_by(@claimed.walkers.size, who => who)
  everyone.filter(who => who != @reader).map(who => @suspect(who))
}

pub fn Notebook.new(inquiry: Inquiry) -> Notebook {
  claim every real: Night {
    every finding in result.findings {
      if is_about(inquiry, real)
          and is_honest(inquiry, real, finding.who)
          and lives_alone(real, finding.who) {
        finding.verdict is :possible
      }
    }
  }

  claim every real: Night {
    if is_about(inquiry, real) and all_are_honest(inquiry, real) {
      every explanation in result.explanations { not explanation.is_unexplained }
    }
  }

  claim every finding in result.findings {
    finding.who != inquiry.reader and finding.who < inquiry.claimed.walkers.size
  }

  suspects = inquiry.suspects()
  prove every real: Night {
    if is_about(inquiry, real) and all_are_honest(inquiry, real) {
      every sighting in inquiry.report.sightings { is_covered(suspects, sighting) }
    }
  } by {
    truth_explains_all(inquiry, real, suspects)
  }

  noticed = List.filled_by(inquiry.claimed.dawn, minute => inquiry.noticed(minute))
  Notebook {
    report: inquiry.report,
    explanations: inquiry.report.sightings.map(sighting => explain(sighting, suspects)),
    findings: suspects.map(suspect => inquiry.judge(suspect, noticed)),
  }
}

// One sighting may be of several walkers in turn, so each minute may be explained by another.
fn explain(sighting: Sighting, suspects: [Suspect]) -> Explanation {
  claim result.is_unexplained != is_covered(suspects, sighting)

  Sighting { first, last, clue } = sighting
  fits = suspects.filter_map(suspect => {
    does_fit = any minute in first..=last { suspect.minutes[minute].fits(clue) }
    if does_fit { suspect.who } else { none }
  })

  is_explained = every minute in first..=last {
    suspects.any(suspect => suspect.minutes[minute].fits(clue))
  }

  Explanation { fits, is_unexplained: not is_explained }
}

// `noticed` has the report's clues for each minute.
fn Inquiry.judge(self, suspect: Suspect, noticed: [List<Clue>]) -> Finding {
  proved require is_suspect(self, suspect) and noticed.size == @claimed.dawn
  proved require every minute in 0..@claimed.dawn { is_noticed(self, minute, noticed[minute]) }
  claim result.who == suspect.who
  claim every real: Night {
    if is_about(self, real)
        and is_honest(self, real, suspect.who)
        and lives_alone(real, suspect.who) {
      result.verdict is :possible
    }
  } by {
    prove every minute in 0..@claimed.dawn {
      face_conflict(suspect.who, suspect.minutes[minute], noticed[minute]) is none
        and unnoticed_conflict(suspect.minutes[minute], noticed[minute]) is none
        and knock_conflict(@claimed.walkers[suspect.who], minute, @report) is none
        and bell_conflict(@claimed.walkers[suspect.who], minute, noticed[minute]) is none
    } by {
      truth_has_no_conflict(
        self,
        real,
        suspect.who,
        minute,
        suspect.minutes[minute],
        noticed[minute],
      )
    }
  }

  Suspect { who, minutes } = suspect
  if not @has_alibi[who] { return Finding { who, conflicts: [], verdict: :no_alibi } }

  (walker, dawn) = (@claimed.walkers[who], @claimed.dawn)
  conflicts = [
    earliest(dawn, minute => face_conflict(who, minutes[minute], noticed[minute])),
    earliest(dawn, minute => unnoticed_conflict(minutes[minute], noticed[minute])),
    earliest(dawn, minute => knock_conflict(walker, minute, @report)),
    earliest(dawn, minute => bell_conflict(walker, minute, noticed[minute])),
  ].filter_map(conflict => conflict)

  Finding { who, conflicts, verdict: if conflicts.is_empty() { :possible } else { :contradicted } }
}

fn earliest(dawn: Minute, conflict_at: pure fn(Minute) -> Reason?) -> Conflict? {
  for minute in 0..dawn {
    if conflict_at(minute) is some(reason) { return Conflict { minute, reason } }
  }

  none
}

fn face_conflict(who: Size, expected: Expected, noticed: [Clue]) -> Reason? {
  :face(try noticed.first_where(clue => {
    clue is :saw(seen) and seen.figure == :face(who) and not expected.fits(clue)
  }))
}

fn unnoticed_conflict(expected: Expected, noticed: [Clue]) -> Reason? {
  :unnoticed(try missed(expected.if_lit, noticed), try missed(expected.if_dark, noticed))
}

// A clang that wasn't heard doesn't count, since the theft may have failed.
fn missed(supposed: [Clue], noticed: [Clue]) -> Clue? {
  supposed.first_where(clue => clue is not :heard(:clang, _) and not noticed.has(clue))
}

fn knock_conflict(walker: Walker, minute: Minute, report: Report) -> Reason? {
  own = try report.outing
  if not own.completes(:knock, walker.home) or minute != own.finish() - 1 { return none }
  was_answered = report.outcome == Outcome.answered
  is_home = walker.pose(minute) is none
  if was_answered == is_home { none } else { :knock(was_answered) }
}

fn bell_conflict(walker: Walker, minute: Minute, noticed: [Clue]) -> Reason? {
  :working(:guard_bell, belfry) = (try walker.pose(minute)).activity else return none
  clang = Clue.heard(:clang, belfry)
  if noticed.has(clang) { :bell(clang) } else { none }
}
