// The routes by which the living say what they did last night. An alibi needn't be true.
import json { Json }
import server/http { Request, Response, SignedIn }
import server/saved_state { Tx }
import server/verbs { Verbs }
import ./days
import ./game { Game, Plan, Seat }
import ./games { Found }
import ./nights { NewWalk }
import ./reports
import ./state { Alibi, State }
import ./views { WalkView }
import ./village { Village }
import ./walk { Errand, Outing }

pub fn add_routes(edit router: http.Router<Text>) {
  router.write("PUT /games/:id/days/:number/alibi/walk", claim_walk)
  router.write("PUT /games/:id/days/:number/alibi/sleep", claim_sleep)
  router.read("GET /games/:id/days/:number/alibis", list)
}

fn claim_walk(
  caller: SignedIn<Text>,
  request: Request,
  id: Str,
  number: Int,
  new: NewWalk,
) -> Response {
  games.write_move(request, caller, id, (state, found, tx) => {
    claimed = new.in_village(found.game.village)
    swear(edit state, tx, found, number, :walk(claimed))
    http.json_of(200, views.of_walk(found.game.village, found.game.outing(claimed)))
  })
}

fn claim_sleep(caller: SignedIn<Text>, request: Request, id: Str, number: Int) -> Response {
  games.write_move(request, caller, id, (state, found, tx) => {
    swear(edit state, tx, found, number, :sleep)
    http.empty(204)
  })
}

fn swear(edit state: State, tx: Tx, found: Found, number: Int, claimed: Plan) {
  Found { id, game } = found
  sworn = state.sworn(id, number, game.seats())
  seat = game.check_alibi(tx.user_id, number, claimed, sworn, tx.now)
  state.alibis.insert((id, number, seat), Alibi { at: tx.now, claimed })
}

data AlibiView { by: Text, at: Moment, walk: WalkView?, text: Text }
data Listing is Json { alibis: List<AlibiView> }

fn list(_: SignedIn<Text>, request: Request, id: Str, number: Int) -> Listing {
  games.read(request, id, (state, game) => {
    days.check_has_begun(game, number)
    alibis =
      game.seats().filter_map(seat => view(game, seat, try state.alibis.get((id, number, seat))))
    Listing { alibis }
  })
}

fn view(game: Game, seat: Seat, alibi: Alibi) -> AlibiView {
  by = game.players[seat].name
  outing = alibi.claimed.as_walk().map(claimed => game.outing(claimed))
  what = if outing is some(claimed) { tell_outing(game.village, claimed) } else { "stayed in bed" }
  AlibiView {
    by,
    at: alibi.at,
    walk: outing.map(claimed => views.of_walk(game.village, claimed)),
    text: "{json.quote(by)} claims to have {what}.",
  }
}

table purpose(errand: Errand) -> Str {
  :stroll     => "take the air at"
  :knock      => "knock at"
  :watch_door => "watch the door of"
  :guard_bell => "guard the bell at"
  :steal_bell => "steal the bell at"
  :douse_lamp => "douse the lamp at"
}

fn tell_outing(village: Village, outing: Outing) -> Text {
  claimed = outing.walk
  places: List<Text> = claimed.route.map(place => village.label(place).name)
  last = places.size - 1
  left = if claimed.leave_at < outing.dawn { "left" } else { "meant to leave" }
  light = if claimed.lantern { "with a lantern" } else { "without a lantern" }
  way = if last > 1 { ", by way of {places[1..last].join(", then ")}," } else { "" }
  ending = if outing.is_in_time() { "" } else { ", with too little of the night left to do it" }
  departure = "{left} {places[0]} at {reports.clock(claimed.leave_at)} {light}"
  "{departure}{way} to {purpose(claimed.errand)} {places[last]}{ending}"
}
