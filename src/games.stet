// How routes and deadlines reach a saved game. A route under /games/:id calls one of these:
// - `read`, if it saves nothing;
// - `write_move`, if it saves a move, which is a plan, a vote, an abstention or an alibi;
// - `write`, if it saves anything else.
//
// Each finds the game or answers 404, and turns a `Refusal` into its error.
import error
import unicode
import server/http { Request, Response, SignedIn }
import server/jobs
import server/members { Members }
import server/saved_state { Tx }
import ./game { Game, Named }
import ./refusal { Refusal }
import ./state { State, database }

pub fn read<T: Copy + Owned>(
  request: Request,
  id: Str,
  show: pure fn(State, Game) -> T fails Refusal | error.Error,
) -> T {
  database.read(request, state => {
    game = error.found(state.games.get(id))
    show(state, game) catch Refusal(refusal) { fail refusal.to_error() }
  })
}

// A write's own copy of its game. Save rows under this `id` and not the route's, since the proofs
// of `State.rules` can't tell that the two are the same.
pub data Found { id: Text, game: Game }

// A write calls this if it has edited the game. A story or an alibi is a row of its own, so those
// don't have the whole game written again.
pub fn Found.save(take self, edit state: State) { state.games.put(@id, @game) }

// Checks and acts in one change, which saves nothing if it fails.
type Act = pure fn(edit State, take Found, edit Tx) -> Response fails Refusal | error.Error

pub fn write(request: Request, caller: SignedIn<Text>, id: Str, act: Act) -> Response {
  database.write(request, caller, (state, tx) => act_on(edit state, edit tx, id, act))
}

// A move has a deadline, so it's made even if its player has no retry keys left, as if it had come
// without one.
pub fn write_move(request: Request, caller: SignedIn<Text>, id: Str, act: Act) -> Response {
  write(request, caller, id, act) catch error.Error { status: 429, .. } {
    database.change(caller, (state, tx) => act_on(edit state, edit tx, id, act))
  }
}

fn act_on(edit state: State, edit tx: Tx, id: Str, act: Act) -> Response {
  found = Found { id, game: error.found(state.games.get(id)) }
  act(edit state, found, edit tx) catch Refusal(refusal) { fail refusal.to_error() }
}

// A name that would log in as a member means them, whether or not they play.
pub fn who_is(name: Str, accounts: Members) -> Named {
  if accounts.by_name(unicode.trim(name)) is some(known) { :member(known.id) } else { :typed(name) }
}

// Runs for as long as the server does.
pub fn keep_time() {
  jobs.when_due(database, state => state.games.times(it => it.deadline), time_out)
}

fn time_out(edit state: State, edit tx: Tx, id: Str) {
  if not state.games.update(id, game => game.time_out(tx.now)) {
    panic("a game that's due is there")
  }
}
