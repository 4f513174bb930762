// How routes and deadlines reach a saved game.
import error
import unicode
import server/http { Request, Response, SignedIn }
import server/jobs
import server/members { Members }
import server/saved_state { Tx }
import ./game { Game, Named }
import ./refusal { Refusal }
import ./state { State, database }

// A name that would log in as a member means them, whether or not they play.
pub fn who_is(name: Str, accounts: Members) -> Named {
  if accounts.by_name(unicode.trim(name)) is some(found) { :member(found.id) } else { :typed(name) }
}

pub fn read<T: Copy + Owned>(
  request: Request,
  id: Str,
  show: pure fn(Game) -> T fails Refusal,
) -> T {
  database.read(request, state => {
    game = error.found(state.games.get(id))
    show(game) catch refusal { fail refusal.to_error() }
  })
}

type Act = pure fn(edit Game, Tx) -> Response fails Refusal

// Checks and acts in one change, and saves nothing if `act` refuses.
pub fn change(request: Request, caller: SignedIn<Text>, id: Str, act: Act) -> Response {
  database.write(request, caller, (state, tx) => act_on(edit state, tx, id, act))
}

// The same, for a plan or a vote.
pub fn make_move(request: Request, caller: SignedIn<Text>, id: Str, act: Act) -> Response {
  write_move(request, caller, (state, tx) => act_on(edit state, tx, id, act))
}

fn act_on(edit state: State, tx: Tx, id: Str, act: Act) -> Response {
  var game = error.found(state.games.get(id))
  response = act(edit game, tx) catch refusal { fail refusal.to_error() }
  state.games.put(id, game)
  response
}

// A move is a plan, a vote or an alibi. It has a deadline, so it's made even if its player has no
// retry keys left, as if it had come without one.
pub fn write_move(
  request: Request,
  caller: SignedIn<Text>,
  save: saved_state.Edit<State, Response>,
) -> Response {
  database.write(request, caller, save) catch error.Error { status: 429, .. } {
    database.change(caller, save)
  }
}

// Refuses a request for what it says, unless it repeats one that an earlier release accepted.
pub fn refuse_if_new(request: Request, caller: SignedIn<Text>, refusal: error.Error) -> Response {
  database.write(request, caller, (_, _) => fail refusal) catch e {
    fail if e.client_code() == "already_done" { e } else { refusal }
  }
}

// Runs for as long as the server does.
pub fn keep_time() {
  jobs.when_due(database, state => state.games.times(it => it.deadline), time_out)
}

fn time_out(edit state: State, edit tx: Tx, id: Str) {
  if not state.games.update(id, game => game.time_out(tx.now)) {
    panic("a game that's due is there")
  }
}
