// The route that shows a player their notebook.
import error
import format
import json { Json }
import server/http { Request, SignedIn }
import server/verbs { Verbs }
import ./game { Game }
import ./notebook { Notebook }
import ./reports { SightingView }
import ./state { database }
import ./village { Village }

pub fn add_routes(edit router: http.Router<Text>) {
  router.read("GET /games/:id/nights/:number/notebook", show)
}

fn show(caller: SignedIn<Text>, request: Request, id: Str, number: Int) -> NotebookView {
  claim before Game.notebook_for(_, member, night, _) { member == caller.id and night == number }

  database.read(request, state => {
    game = error.found(state.games.get(id))
    sworn = state.sworn(id, number, game.seats())
    written = game.notebook_for(caller.id, number, sworn) catch refusal { fail refusal.to_error() }
    view(game.village, written)
  })
}

data NotedSighting { sighting: format.Flat<SightingView>, fits: List<Text>, unexplained: Bool }
pub data NotebookView is Json { sightings: List<NotedSighting> }

pub fn view(village: Village, written: Notebook) -> NotebookView {
  names = written.report.names
  told = reports.view(village, written.report).sightings
  NotebookView {
    sightings: List.filled_by(told.size, i => NotedSighting {
      sighting: format.Flat(told[i]),
      fits: written.explanations[i].fits.map(who => names[who]),
      unexplained: written.explanations[i].is_unexplained,
    }),
  }
}
