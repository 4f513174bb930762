// The routes that set a game up, and show it.
import error
import json { Json }
import server/http { Created, Reply, Request, Response, SignedIn }
import server/verbs { Verbs }
import ./game { Game, Title }
import ./state { database }
import ./views { GameView }
import ./village { Label, Rows, Village }

pub fn add_routes(edit router: http.Router<Text>) {
  router.write("POST /games", create)
  router.read("GET /games/:id", show)
}

data NewGame is Json { title: Title, drawing: Rows, legend: List<Label> }

fn create(caller: SignedIn<Text>, request: Request, new: NewGame) -> Response {
  village = Village.draw(new.drawing, new.legend)
  database.write(request, caller, (state, tx) => {
    id = tx.new_id()
    game = Game(tx.user_id, new.title, village)
    state.games.insert(id, game)
    Created(views.of_game(id, game)).respond()
  })
}

// Any member who has a game's id may watch it.
fn show(_: SignedIn<Text>, request: Request, id: Str) -> GameView {
  database.read(request, state => views.of_game(id, error.found(state.games.get(id))))
}
