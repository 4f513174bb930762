// The route that shows a player their notebook.
import format
import json { Json }
import server/http { Request, SignedIn }
import server/verbs { Verbs }
import ./editions
import ./game { Game }
import ./games
import ./notebook { Conflict, Finding, Notebook, Reason, Verdict }
import ./reports { Narrator, SightingView }
import ./village { Village }

pub fn add_routes(edit router: http.Router<Text>) {
  router.read("GET /games/:id/nights/:number/notebook", show)
}

fn show(caller: SignedIn<Text>, request: Request, id: Str, number: Int) -> NotebookView {
  claim before Game.notebook_for(_, member, night, _) { member == caller.id and night == number }

  games.read(request, id, (state, game) => {
    sworn = state.sworn(id, number, game.seats())
    view(game.village, game.notebook_for(caller.id, number, sworn))
  })
}

data NotedSighting { sighting: format.Flat<SightingView>, fits: List<Text>, unexplained: Bool }
data ConflictView { kind: Text, minute: Int, text: Text }
data FindingView { name: Text, conflicts: List<ConflictView>, verdict: Verdict }
pub data NotebookView is Json { sightings: List<NotedSighting>, players: List<FindingView> }

pub fn view(village: Village, written: Notebook) -> NotebookView {
  names = written.report.names
  told = reports.view(village, written.report).sightings

  // Conflicts were never part of a report, so even an old night's are in today's words.
  narrator = Narrator { village, names, edition: editions.current }
  NotebookView {
    sightings: List.filled_by(told.size, i => NotedSighting {
      sighting: format.Flat(told[i]),
      fits: written.explanations[i].fits.map(who => names[who]),
      unexplained: written.explanations[i].is_unexplained,
    }),
    players: written.findings.map(finding => view_finding(narrator, finding)),
  }
}

fn view_finding(narrator: Narrator, finding: Finding) -> FindingView {
  name = narrator.names[finding.who]
  conflicts = finding.conflicts.map(conflict => ConflictView {
    kind: kind_of(conflict.reason),
    minute: conflict.minute,
    text: tell_conflict(narrator, json.quote(name), conflict),
  })

  FindingView { name, conflicts, verdict: finding.verdict }
}

table kind_of(reason: Reason) -> Str {
  :face(_)         => "face"
  :unnoticed(_, _) => "unnoticed"
  :knock(_)        => "knock"
  :bell(_)         => "bell"
}

fn tell_conflict(narrator: Narrator, who: Str, conflict: Conflict) -> Text {
  what = match conflict.reason {
    :face(clue) => "you {narrator.tell_clue(clue)}, which their alibi doesn't fit"
    :unnoticed(if_lit, if_dark) => {
      var missed = narrator.tell_clue(if_lit, saw: "seen")
      if if_dark != if_lit {
        missed.add(", or {narrator.tell_clue(if_dark, saw: "seen")}")
      }

      "you would have {missed}, if {who} had done as they claim"
    }
    :knock(true) => "someone answered your knock, though {who} claims to have been out"
    :knock(false) => "nobody answered your knock, though {who} claims to have been at home"
    :bell(clang) => "you {narrator.tell_clue(clang)}, though {who} claims to have been guarding it"
  }

  "At {reports.clock(conflict.minute)} {what}."
}
