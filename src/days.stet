// The routes for a day. Their paths have its number, so that a request that was delayed can't count
// toward a later one.
import json { Json }
import server/http { Request, Response, SignedIn }
import server/verbs { Verbs }
import ./games

pub fn add_routes(edit router: http.Router<Text>) {
  router.write("PUT /games/:id/days/:number/vote", vote)
  router.write("PUT /games/:id/days/:number/abstain", abstain)
}

data NewVote is Json { banish: Text }

fn vote(caller: SignedIn<Text>, request: Request, id: Str, number: Int, new: NewVote) -> Response {
  games.make_move(request, caller, id, (game, tx) => {
    accused = game.seat_named(games.who_is(new.banish, tx.members))
    game.vote(tx.user_id, number, :against(accused), tx.now)
    http.empty(204)
  })
}

fn abstain(caller: SignedIn<Text>, request: Request, id: Str, number: Int) -> Response {
  games.make_move(request, caller, id, (game, tx) => {
    game.vote(tx.user_id, number, :abstain, tx.now)
    http.empty(204)
  })
}
