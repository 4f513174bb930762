// The terms that notebook.stet's claims are written in, and why the truth passes its checks. None
// of this is built into the program.
part of notebook

spec fn would_give(inquiry: Inquiry, who: Size, minute: Minute, is_lit: Bool, clue: Clue) -> Bool {
  evidence.would_give(inquiry.claimed, inquiry.reader, who, minute, is_lit, clue)
}

spec fn is_expected(inquiry: Inquiry, who: Size, minute: Minute, expected: Expected) -> Bool {
  every clue: Clue {
    expected.if_lit.has(clue) == would_give(inquiry, who, minute, true, clue)
      and expected.if_dark.has(clue) == would_give(inquiry, who, minute, false, clue)
  }
}

spec fn is_suspect(inquiry: Inquiry, suspect: Suspect) -> Bool {
  suspect.minutes.size == inquiry.claimed.dawn and every minute in 0..inquiry.claimed.dawn {
    is_expected(inquiry, suspect.who, minute, suspect.minutes[minute])
  }
}

spec fn is_noticed(inquiry: Inquiry, minute: Minute, noticed: [Clue]) -> Bool {
  every clue: Clue {
    noticed.has(clue) == evidence.is_noted(inquiry.report.sightings, minute, clue)
  }
}

// Whether an inquiry's report is that of its reader in this night.
pub spec fn is_about(inquiry: Inquiry, real: Night) -> Bool {
  Inquiry { report, reader, claimed, .. } = inquiry
  (claimed.village, claimed.dawn, claimed.edition) == (real.village, real.dawn, real.edition)
    and reader < claimed.walkers.size == real.walkers.size
    and claimed.walkers[reader] == real.walkers[reader]
    and report.outing == real.walkers[reader].outing
    and report.outcome == real.outcome(reader)
    and evidence.tells_all(real, reader, report.sightings)
    and every sighting in report.sightings { sighting.last < real.dawn }
}

// Whether another player has given an alibi that's just what they did.
pub spec fn is_honest(inquiry: Inquiry, real: Night, who: Size) -> Bool {
  who != inquiry.reader
    and inquiry.has_alibi.get(who) == true
    and who < inquiry.claimed.walkers.size == real.walkers.size
    and inquiry.claimed.walkers[who] == real.walkers[who]
}

pub spec fn lives_alone(real: Night, who: Size) -> Bool {
  every other, walker in real.walkers { other == who or real.walkers.get(who)?.home != walker.home }
}

// The lighting that a walker really had is one of the two that are tried.
proof fn truth_is_expected(
  inquiry: Inquiry,
  real: Night,
  who: Size,
  minute: Minute,
  expected: Expected,
) {
  require is_about(inquiry, real), is_honest(inquiry, real, who)
  require is_expected(inquiry, who, minute, expected)

  claim every clue: Clue {
    if evidence.gives(real, inquiry.reader, who, minute, clue) { expected.fits(clue) }
  }

  claim are_given(real, inquiry.reader, who, minute, expected.if_lit)
    or are_given(real, inquiry.reader, who, minute, expected.if_dark)

  evidence.bystanders_change_nothing(inquiry.claimed, real, inquiry.reader, who, minute, true)
  evidence.bystanders_change_nothing(inquiry.claimed, real, inquiry.reader, who, minute, false)
}

spec fn are_given(real: Night, reader: Size, who: Size, minute: Minute, clues: [Clue]) -> Bool {
  every clue in clues {
    clue is :heard(:clang, _) or evidence.gives(real, reader, who, minute, clue)
  }
}

proof fn truth_has_no_conflict(
  inquiry: Inquiry,
  real: Night,
  who: Size,
  minute: Minute,
  expected: Expected,
  noticed: List<Clue>,
) {
  require is_about(inquiry, real), is_honest(inquiry, real, who), lives_alone(real, who)
  require minute < real.dawn
  require is_expected(inquiry, who, minute, expected), is_noticed(inquiry, minute, noticed)

  claim face_conflict(who, expected, noticed) is none
  claim unnoticed_conflict(expected, noticed) is none
  claim knock_conflict(real.walkers[who], minute, inquiry.report) is none
  claim bell_conflict(real.walkers[who], minute, noticed) is none

  truth_is_expected(inquiry, real, who, minute, expected)
  prove every clue: Clue {
    noticed.has(clue) == evidence.is_given(real, inquiry.reader, minute, clue)
  }

  evidence.no_clang_while_guarded(real, inquiry.reader, who, minute)
}

pub spec fn all_are_honest(inquiry: Inquiry, real: Night) -> Bool {
  every who in 0..real.walkers.size { who == inquiry.reader or is_honest(inquiry, real, who) }
}

spec fn has_everyone_else(inquiry: Inquiry, suspects: [Suspect]) -> Bool {
  every who in 0..inquiry.claimed.walkers.size {
    who == inquiry.reader or any suspect in suspects { suspect.who == who }
  }
}

spec fn is_fitted(suspects: [Suspect], minute: Int, clue: Clue) -> Bool {
  any suspect in suspects {
    0 <= minute < suspect.minutes.size and suspect.minutes[minute].fits(clue)
  }
}

proof fn truth_explains(
  inquiry: Inquiry,
  real: Night,
  suspects: List<Suspect>,
  sighting: Sighting,
  minute: Minute,
) {
  require is_about(inquiry, real),
    all_are_honest(inquiry, real),
    has_everyone_else(inquiry, suspects)
  require every suspect in suspects { is_suspect(inquiry, suspect) }
  require inquiry.report.sightings.has(sighting), sighting.first <= minute <= sighting.last

  claim is_fitted(suspects, minute, sighting.clue)

  prove evidence.is_given(real, inquiry.reader, minute, sighting.clue)
  prove every suspect in suspects {
    if is_honest(inquiry, real, suspect.who)
        and evidence.gives(real, inquiry.reader, suspect.who, minute, sighting.clue) {
      suspect.minutes[minute].fits(sighting.clue)
    }
  } by {
    truth_is_expected(inquiry, real, suspect.who, minute, suspect.minutes[minute])
  }
}

spec fn is_covered(suspects: [Suspect], sighting: Sighting) -> Bool {
  every minute in sighting.first..=sighting.last { is_fitted(suspects, minute, sighting.clue) }
}

proof fn truth_explains_all(inquiry: Inquiry, real: Night, suspects: List<Suspect>) {
  require is_about(inquiry, real),
    all_are_honest(inquiry, real),
    has_everyone_else(inquiry, suspects)
  require every suspect in suspects { is_suspect(inquiry, suspect) }

  claim every sighting in inquiry.report.sightings { is_covered(suspects, sighting) } by {
    prove every minute in sighting.first..=sighting.last {
      is_fitted(suspects, minute, sighting.clue)
    } by {
      truth_explains(inquiry, real, suspects, sighting, minute)
    }
  }
}
