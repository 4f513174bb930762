// The routes that set a game up, and show it.
import json { Json }
import random
import time
import server/http { Created, Reply, Request, Response, SignedIn }
import server/saved_state { Tx }
import server/verbs { Verbs }
import ./game { Game, Title }
import ./games
import ./options { Options }
import ./paging { Wanted }
import ./prose
import ./retries
import ./roles { Deck }
import ./state { State, database }
import ./views { GameView }
import ./village { Label, Rows, Village }

pub fn add_routes(edit router: http.Router<Text>) {
  router.write("POST /games", create)
  router.read("GET /games", list)
  router.read("GET /games/:id", show)
  router.write("DELETE /games/:id", call_off)
  router.write("POST /games/:id/players", join)
  router.write("DELETE /games/:id/players/:name", unseat)
  router.write("POST /games/:id/deal", deal)
}

data NewGame is Json {
  title: Title,
  drawing: Rows,
  legend: List<Label>,
  options: Options = Options {},
}

// Fails if this isn't fit to host.
fn NewGame.checked_village(self) -> Village {
  prose.check_not_blank("title", @title)
  Village.draw(@drawing, @legend)
}

fn NewGame.lobby(self, host: Str, village: Village, now: Moment) -> Game {
  Game(host, @title, village, now, @options)
}

fn create(caller: SignedIn<Text>, request: Request, new: NewGame) -> Response {
  village = new.checked_village() catch refusal {
    return retries.refuse_unless_repeat(request, caller, refusal)
  }

  kept = database.write(request, caller, (state, tx) => {
    add_game(edit state, edit tx, new.lobby(tx.user_id, village, tx.now))
  })

  // A repeat has to get the first reply, and the saved game may have been dealt or called off
  // since. So the lobby that's shown comes from the request, which a repeat has to match.
  show_hosted(kept, new.lobby(caller.id, village, Clock.now()))
}

// All that the store keeps of a new game's reply for a retry, since the whole can be over 20 KB.
data Hosted is Json { id: Text }

// Returns the short reply that the store keeps.
fn add_game(edit state: State, edit tx: Tx, take game: Game) -> Response {
  id = tx.new_id()
  state.games.insert(id, game)
  state.check_daily_games(tx.user_id, time.date(tx.now))
  Created(Hosted { id }).respond()
}

// A repeat doesn't run `add_game`, so the kept reply is the only place that has its game's id. One
// that an earlier release kept has the whole view, in which the id is read in the same way.
fn Hosted.in_reply(kept: Response) -> Hosted? { json.try_decode<Hosted>(try kept.bytes()?.utf8()) }

// Turns the reply that the store keeps into the one that the host is sent.
fn show_hosted(kept: Response, game: Game) -> Response {
  hosted = Hosted.in_reply(kept) else panic("a kept reply has its game's id")
  reply = Created(views.of_game(hosted.id, game, game.host)).respond()
  if kept.is_repeat { reply.as_repeat() } else { reply }
}

data Listed { id: Text, title: Text }
data Listing is Json { games: List<Listed>, next: Text? }

// Lists the games that the caller hosts or plays in, newest first.
fn list(caller: SignedIn<Text>, request: Request, wanted: Wanted) -> Listing {
  database.read(request, state => {
    own = state.games.all_with_key(it => it.member, caller.id).reversed()
    page = own.page(wanted.from, wanted.limit, (id, game) => Listed { id, title: game.title })
    Listing { games: page.items, next: page.next }
  })
}

// Any member who has a game's id may watch it.
fn show(caller: SignedIn<Text>, request: Request, id: Str) -> GameView {
  claim before views.of_game(_, _, member) { member == caller.id }

  games.read(request, id, (_, game) => views.of_game(id, game, caller.id))
}

fn call_off(caller: SignedIn<Text>, request: Request, id: Str) -> Response {
  games.write(request, caller, id, (state, found, tx) => {
    found.game.check_host_in_lobby(tx.user_id)
    state.games.remove(found.id)
    http.empty(204)
  })
}

fn join(caller: SignedIn<Text>, request: Request, id: Str) -> Response {
  account = database.members().get(caller.id) else panic("accounts are never deleted")
  games.write(request, caller, id, (state, found, tx) => {
    found.game.join(tx.user_id, account.name)
    found.save(edit state)
    http.empty(204)
  })
}

fn unseat(caller: SignedIn<Text>, request: Request, id: Str, name: Str) -> Response {
  games.write(request, caller, id, (state, found, tx) => {
    found.game.unseat(tx.user_id, games.who_is(name, tx.members))
    found.save(edit state)
    http.empty(204)
  })
}

fn deal(caller: SignedIn<Text>, request: Request, id: Str, deck: Deck) -> Response {
  // The shuffle's seed is a fresh random number of full size, so that nobody can guess the roles.
  claim before random.new(used) {
    any Random.below(bound) returned drawn { used == drawn and bound == Int.max_value() }
  }

  seed = Random.below(Int.max_value())
  games.write(request, caller, id, (state, found, tx) => {
    var rng = random.new(seed)
    found.game.deal(tx.user_id, deck, edit rng, tx.now)
    found.save(edit state)
    http.empty(204)
  })
}
