// These tests break each rule in `State.rules` on purpose, since the routes never do.
import ./samples

// Returns whether the rules let `member` make this edit to `before`.
fn is_allowed(before: State, member: Str, make_edit: fn(edit State)) -> Bool {
  var after = copy before, tx = saved_state.fake_tx(member, Moment.epoch())
  make_edit(edit after)
  saved_state.run_rules(before, after, edit tx)
  tx.broken_rule is none
}

fn host_games(edit state: State, count: Int) {
  for i in 0..count {
    state.games.insert("{i}", Game("ann", "Bells", samples.hamlet()))
  }
}

test "a member hosts at most 1,000 games" {
  expect is_allowed(State {}, "ann", state => host_games(edit state, 1_000))
  expect not is_allowed(State {}, "ann", state => host_games(edit state, 1_001))
}
