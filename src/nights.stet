// The routes for a night. Their paths have its number, so that a request that was delayed can't
// count toward a later one.
import json { Json }
import server/http { Request, Response, SignedIn }
import server/verbs { Verbs }
import ./game { Game }
import ./games
import ./refusal { Refusal }
import ./reports { ReportView }
import ./state { database }
import ./views
import ./village { Mark, Village }
import ./walk { Errand, Minute, Walk }

pub fn add_routes(edit router: http.Router<Text>) {
  router.write("PUT /games/:id/nights/:number/walk", plan_walk)
  router.write("PUT /games/:id/nights/:number/sleep", plan_sleep)
  router.read("GET /games/:id/nights/:number/report", report)
  router.read("GET /games/:id/nights/:number/reports/:name", reveal_report)
}

pub type Marks = List<Mark> where 1 <= it.size <= walk.longest_route

pub data NewWalk is Json {
  route: Marks,
  errand: Errand,
  leave_at: Minute = 0,
  lantern: Bool = false,
}

pub fn NewWalk.in_village(self, village: Village) -> Walk {
  route = @route.map(mark => village.find(mark) else fail Refusal.no_such_place)
  Walk { route, errand: @errand, leave_at: @leave_at, lantern: @lantern }
}

// The reply tells the walker when they'd arrive, and whether that's in time.
fn plan_walk(
  caller: SignedIn<Text>,
  request: Request,
  id: Str,
  number: Int,
  new: NewWalk,
) -> Response {
  games.write_move(request, caller, id, (state, found, tx) => {
    planned = new.in_village(found.game.village)
    found.game.plan(tx.user_id, number, :walk(planned), tx.now)
    shown = views.of_walk(found.game.village, found.game.outing(planned))
    found.save(edit state)
    http.json_of(200, shown)
  })
}

fn plan_sleep(caller: SignedIn<Text>, request: Request, id: Str, number: Int) -> Response {
  games.write_move(request, caller, id, (state, found, tx) => {
    found.game.plan(tx.user_id, number, :sleep, tx.now)
    found.save(edit state)
    http.empty(204)
  })
}

fn report(caller: SignedIn<Text>, request: Request, id: Str, number: Int) -> ReportView {
  claim before Game.report_for(_, member, night) { member == caller.id and night == number }

  games.read(request, id, (_, game) => {
    reports.view(game.village, game.report_for(caller.id, number))
  })
}

fn reveal_report(
  _: SignedIn<Text>,
  request: Request,
  id: Str,
  number: Int,
  name: Str,
) -> ReportView {
  named = games.who_is(name, database.members())
  games.read(request, id, (_, game) => {
    reports.view(game.village, game.revealed_report(game.seat_named(named), number))
  })
}
