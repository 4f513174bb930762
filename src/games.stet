// How routes and deadlines reach a saved game.
import error
import server/http { Request, Response, SignedIn }
import server/jobs
import server/saved_state { Tx }
import ./game { Game }
import ./refusal { Refusal }
import ./state { State, database }

pub fn read<T: Copy + Owned>(
  request: Request,
  id: Str,
  show: pure fn(Game) -> T fails Refusal,
) -> T {
  database.read(request, state => {
    game = error.found(state.games.get(id))
    show(game) catch refusal { fail refusal.to_error() }
  })
}

// Checks and acts in one change, and saves nothing if `act` refuses.
pub fn change(
  request: Request,
  caller: SignedIn<Text>,
  id: Str,
  act: pure fn(edit Game, Tx) -> Response fails Refusal,
) -> Response {
  database.write(request, caller, (state, tx) => {
    var game = error.found(state.games.get(id))
    response = act(edit game, tx) catch refusal { fail refusal.to_error() }
    state.games.put(id, game)
    response
  })
}

// Runs for as long as the server does.
pub fn keep_time() {
  jobs.when_due(database, state => state.games.times(it => it.deadline), time_out)
}

fn time_out(edit state: State, edit tx: Tx, id: Str) {
  if not state.games.update(id, game => game.time_out(tx.now)) {
    panic("a game that's due is there")
  }
}
