// Checks the others' alibis against one player's report.
import ./evidence { Clue, Sighting }
import ./game { Report }
import ./night { Night }
import ./walk { Minute }

// All that a notebook is worked out from. In the `claimed` night, the reader does as they really
// did, and the others follow their alibis. Whoever has none stays in bed, and so fits no clue.
// Players are known by their positions among its walkers.
pub data Inquiry { report: Report, reader: Size, claimed: Night }

// Whose alibis fit a sighting, and whether it has a minute that none does.
pub data Explanation { fits: List<Size>, is_unexplained: Bool }

// It has an explanation for each of the report's sightings.
pub data Notebook { report: Report, explanations: List<Explanation> }

// What an alibi would have given the reader in one minute. They can't know how its lane was lit.
data Expected { if_lit: List<Clue>, if_dark: List<Clue> }

fn Expected.fits(self, clue: Clue) -> Bool { @if_lit.has(clue) or @if_dark.has(clue) }

fn Inquiry.expected(self, who: Size, minute: Minute) -> Expected {
  Expected {
    if_lit: evidence.supposed_clues(@claimed, @reader, who, minute, true),
    if_dark: evidence.supposed_clues(@claimed, @reader, who, minute, false),
  }
}

// Another player, with what's expected of them in each minute of the night.
data Suspect { who: Size, minutes: List<Expected> }

fn Inquiry.suspect(self, who: Size) -> Suspect {
  Suspect { who, minutes: List.filled_by(@claimed.dawn, minute => @expected(who, minute)) }
}

pub fn Notebook.new(inquiry: Inquiry) -> Notebook {
  everyone = List.filled_by(inquiry.claimed.walkers.size, who => who)
  suspects = everyone.filter(who => who != inquiry.reader).map(who => inquiry.suspect(who))
  Notebook {
    report: inquiry.report,
    explanations: inquiry.report.sightings.map(sighting => explain(sighting, suspects)),
  }
}

// One sighting may be of several walkers in turn, so each minute may be explained by another.
fn explain(sighting: Sighting, suspects: [Suspect]) -> Explanation {
  Sighting { first, last, clue } = sighting
  fits = suspects.filter_map(suspect => {
    does_fit = any minute in first..=last { suspect.minutes[minute].fits(clue) }
    if does_fit { suspect.who } else { none }
  })

  is_explained = every minute in first..=last {
    suspects.any(suspect => suspect.minutes[minute].fits(clue))
  }

  Explanation { fits, is_unexplained: not is_explained }
}
