// The routes for a day. Their paths have its number, so that a request that was delayed can't count
// toward a later one.
import error
import json { Json }
import server/http { Request, Response, SignedIn }
import server/verbs { Verbs }
import ./game { Game }
import ./games

pub fn add_routes(edit router: http.Router<Text>) {
  router.write("PUT /games/:id/days/:number/vote", vote)
  router.write("PUT /games/:id/days/:number/abstain", abstain)
}

// A day has lists of stories and alibis from its dawn on.
pub fn check_has_begun(game: Game, number: Int) {
  if not game.has_begun_day(number) { fail error.not_found("that day hasn't begun") }
}

data NewVote is Json { banish: Text }

fn vote(caller: SignedIn<Text>, request: Request, id: Str, number: Int, new: NewVote) -> Response {
  games.write_move(request, caller, id, (state, found, tx) => {
    accused = found.game.seat_named(games.who_is(new.banish, tx.members))
    found.game.vote(tx.user_id, number, :against(accused), tx.now)
    found.save(edit state)
    http.empty(204)
  })
}

fn abstain(caller: SignedIn<Text>, request: Request, id: Str, number: Int) -> Response {
  games.write_move(request, caller, id, (state, found, tx) => {
    found.game.vote(tx.user_id, number, :abstain, tx.now)
    found.save(edit state)
    http.empty(204)
  })
}
