// These tests break each rule in `State.rules` on purpose, since the routes never do.
import ./samples { dealt, lobby_of, now }

// Returns whether the rules let `member` make this edit to `before`.
fn is_allowed(before: State, member: Str, make_edit: fn(edit State)) -> Bool {
  var after = copy before, tx = saved_state.fake_tx(member, Moment.epoch())
  make_edit(edit after)
  saved_state.run_rules(before, after, edit tx)
  tx.broken_rule is none
}

fn host_games(edit state: State, count: Int) {
  for i in 0..count {
    state.games.insert("{i}", Game("ann", "Bells", samples.hamlet()))
  }
}

test "a member hosts at most 1,000 games" {
  expect is_allowed(State {}, "ann", state => host_games(edit state, 1_000))
  expect not is_allowed(State {}, "ann", state => host_games(edit state, 1_001))
}

// Returns whether the rules let `member` save `later` in place of `earlier`.
fn may_replace(earlier: Game, member: Str, later: Game?) -> Bool {
  var before = State {}
  before.games.insert("g", earlier)
  is_allowed(before, member, state => {
    if later is some(game) { state.games.put("g", game) } else { state.games.remove("g") }
  })
}

fn timed_out(take game: Game) -> Game {
  game.time_out(now)
  game
}

test "a game that's been dealt can't be removed, dealt again or wound back" {
  first_night = dealt(5, [:mischief_maker])
  first_day = timed_out(first_night)
  expect may_replace(lobby_of(5), "host", none) and may_replace(first_night, "", first_day)
  expect not may_replace(first_night, "host", none)
  expect not may_replace(first_night, "host", dealt(5, [:villager, :mischief_maker]))
  expect not may_replace(first_day, "", first_night)
  expect not may_replace(timed_out(first_day), "", first_day)
}

test "only a player can set or clear their own plan and vote" {
  first_night = dealt(5, [:mischief_maker])
  first_day = timed_out(first_night)
  var planned = copy first_night, voted = copy first_day
  planned.plan("bo", 1, :sleep, now)
  voted.vote("bo", 1, :against(0), now)
  expect may_replace(first_night, "bo", planned) and may_replace(first_day, "bo", voted)

  other = each("ann", "host", "")
  expect not may_replace(first_night, other, planned)
    and not may_replace(planned, other, first_night)
  expect not may_replace(first_day, other, voted) and not may_replace(voted, other, first_day)
}

test "not even its teller can take a story back" {
  var before = State {}
  before.stories.insert(("g", 1, "s"), Story { teller: "ann", at: now, text: "I slept." })
  expect not is_allowed(before, "ann", state => state.stories.remove(("g", 1, "s")))
}
