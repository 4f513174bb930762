// These tests break each rule in `State.rules` on purpose, since the routes never do.
import random
import ./ballot { Ballot }
import ./game { Plan }
import ./roles { Deck }
import ./samples { dealt, lobby_of, now, walk_along }

// Returns whether the rules let `member` make this edit to `before`.
fn is_allowed(before: State, member: Str, make_edit: fn(edit State)) -> Bool {
  var after = copy before, tx = saved_state.fake_tx(member, Moment.epoch())
  make_edit(edit after)
  saved_state.run_rules(before, after, edit tx)
  tx.broken_rule is none
}

// Returns whether Ann may host a game now, having hosted `count` of them at the time `earlier`.
fn may_host_after(count: Int, earlier: Moment) -> Bool {
  var before = State {}
  village = samples.hamlet()
  for i in 0..count {
    before.games.insert("{i}", Game("ann", "Bells", village, earlier))
  }

  is_allowed(before, "ann", state => state.games.insert("new", Game("ann", "Bells", village, now)))
}

test "a member hosts at most 1,000 games" {
  expect may_host_after(999, now - 24h) and not may_host_after(1_000, now - 24h)
}

test "a member hosts at most 10 games on one date" {
  expect may_host_after(9, now) and not may_host_after(10, now)
  expect may_host_after(10, now - 1ms)
}

// Returns whether the rules let `member` save `later` in place of `earlier`.
fn may_replace(earlier: Game, member: Str, later: Game?) -> Bool {
  var before = State {}
  before.games.insert("g", earlier)
  is_allowed(before, member, state => {
    if later is some(game) { state.games.put("g", game) } else { state.games.remove("g") }
  })
}

// Lets the night or day end, after any overtime.
fn timed_out(take game: Game) -> Game {
  game.time_out(now)
  while game.overtimes > 0 { game.time_out(now) }
  game
}

test "a game that's been dealt can't be removed, dealt again or wound back" {
  first_night = dealt(5, [:mischief_maker])
  first_day = timed_out(first_night)
  expect may_replace(lobby_of(5), "host", none) and may_replace(first_night, "", first_day)
  expect not may_replace(first_night, "host", none)
  expect not may_replace(first_night, "host", dealt(5, [:villager, :mischief_maker]))
  expect not may_replace(first_night, "host", lobby_of(5))
  expect not may_replace(first_day, "", first_night)
  expect not may_replace(timed_out(first_day), "", first_day)
}

// Only the names differ from one of these games to another.
fn dealt_to(host: Str, title: game.Title, last_name: Str) -> Game {
  var named = Game(host, title, samples.hamlet(), now), rng = random.new(1)
  for name in samples.names[..4] { named.join(name, name) }
  named.join("ed", last_name)
  named.deal(host, Deck { mischief_makers: 1 }, edit rng, now)
  named
}

test "a game that's been dealt keeps its host, its title and the names in its reports" {
  first = dealt_to("host", "Bells", "ed")
  expect may_replace(first, "ed", dealt_to("host", "Bells", "ed"))
  expect not may_replace(first, "ed", dealt_to("ed", "Bells", "ed"))
  expect not may_replace(first, "ed", dealt_to("host", "Whistles", "ed"))
  expect not may_replace(first, "ed", dealt_to("host", "Bells", "flo"))
}

test "only a player can set or clear their own plan and vote" {
  first_night = dealt(5, [:mischief_maker])
  first_day = timed_out(first_night)
  var planned = copy first_night, voted = copy first_day
  planned.plan("bo", 1, :sleep, now)
  voted.vote("bo", 1, :against(0), now)
  expect may_replace(first_night, "bo", planned) and may_replace(first_day, "bo", voted)

  other = each("ann", "host", "")
  expect not may_replace(first_night, other, planned)
    and not may_replace(planned, other, first_night)
  expect not may_replace(first_day, other, voted) and not may_replace(voted, other, first_day)
}

fn after_plan(take planned: Game, member: Str, plan: Plan) -> Game {
  planned.plan(member, 1, plan, now)
  planned
}

fn after_vote(take voted: Game, member: Str, choice: Ballot) -> Game {
  voted.vote(member, 1, choice, now)
  voted
}

test "nobody can add, change or drop another's walk in the change that ends a night" {
  quiet = dealt(5, [:mischief_maker])
  knocking = after_plan(quiet, "bo", :walk(walk_along("BA", :knock)))
  guarding = after_plan(quiet, "bo", :walk(walk_along("B1", :guard_bell)))
  expect may_replace(quiet, "bo", timed_out(knocking))
  expect may_replace(knocking, "", timed_out(knocking))

  other = each("ann", "host", "")
  expect not may_replace(quiet, other, timed_out(knocking))
  expect not may_replace(guarding, other, timed_out(knocking))
  expect not may_replace(knocking, other, timed_out(quiet))
}

test "nobody can add, change or drop another's vote in the change that ends a day" {
  quiet = timed_out(dealt(5, [:mischief_maker]))
  (accusing, abstaining) = (after_vote(quiet, "bo", :against(2)), after_vote(quiet, "bo", :abstain))
  expect may_replace(quiet, "bo", timed_out(accusing))
  expect may_replace(accusing, "", timed_out(accusing))

  other = each("ann", "host", "")
  expect not may_replace(quiet, other, timed_out(accusing))
  expect not may_replace(abstaining, other, timed_out(accusing))
  expect not may_replace(accusing, other, timed_out(quiet))
}

fn in_overtime(take game: Game) -> Game {
  game.time_out(now)
  expect game.overtimes == 1
  game
}

test "nobody can add, change or drop another's vote in the change that begins an overtime" {
  quiet = timed_out(dealt(5, [:mischief_maker]))
  (accusing, abstaining) = (after_vote(quiet, "bo", :against(2)), after_vote(quiet, "bo", :abstain))
  expect may_replace(accusing, "", in_overtime(accusing))

  other = each("ann", "host", "")
  expect not may_replace(quiet, other, in_overtime(accusing))
  expect not may_replace(abstaining, other, in_overtime(accusing))
  expect not may_replace(accusing, other, in_overtime(quiet))
}

test "nobody can skip a whole night or day, in which the others would have had their turn" {
  first_night = dealt(5, [:mischief_maker])
  expect not may_replace(first_night, each("ann", ""), timed_out(timed_out(first_night)))
}

test "not even its teller can take a story back" {
  var before = State {}
  before.stories.insert(("g", 1, "s"), Story { teller: "ann", at: now, text: "I slept." })
  expect not is_allowed(before, "ann", state => state.stories.remove(("g", 1, "s")))
}

test "a game can't be counted against another member or another date" {
  (host, at) = each(("bo", now), ("host", now - 1ms))
  game = Game(host, "Bells", samples.hamlet(), at)
  expect not is_allowed(State {}, "host", state => state.games.insert("g", game))
  expect not may_replace(lobby_of(0), "host", game)
}

fn story_of(bytes: Size, at: Moment = now) -> Story {
  Story { teller: "ann", at, text: "s".repeat(bytes) }
}

// Returns whether `member` may add a story, after the `earlier` ones were told in other games.
fn may_tell(earlier: [Story], member: Str, story: Story) -> Bool {
  var before = State {}
  before.games.insert("g", timed_out(dealt(5, [:mischief_maker])))
  for i, told in earlier { before.stories.insert(("{i}", 1, "s"), told) }
  is_allowed(before, member, state => state.stories.insert(("g", 1, "s"), story))
}

test "a member tells at most 200 stories on one date, of 100,000 bytes in all" {
  expect may_tell(List.filled(199, story_of(1)), "ann", story_of(1))
  expect not may_tell(List.filled(200, story_of(1)), "ann", story_of(1))
  expect may_tell(List.filled(12, story_of(8_000)), "ann", story_of(4_000))
  expect not may_tell(List.filled(12, story_of(8_000)), "ann", story_of(4_001))
  expect may_tell(List.filled(200, story_of(500, now - 1ms)), "ann", story_of(1))
}

test "a story can't be counted against another member or another date" {
  expect not may_tell([], each("bo", "host", ""), story_of(1))
  expect not may_tell([], "ann", story_of(1, now - 1ms))
}

const in_bed = Alibi { at: now, claimed: :sleep }

// A game on its second day, from which Cy has been banished.
fn second_day() -> State {
  var played = timed_out(dealt(5, [:mischief_maker])), state = State {}
  for name in samples.names[..5] { played.vote(name, 1, :against(2), now) }
  state.games.insert("g", timed_out(played))
  state
}

fn may_swear(member: Str, key: AlibiKey, alibi: Alibi = in_bed) -> Bool {
  is_allowed(second_day(), member, state => state.alibis.insert(key, alibi))
}

test "an alibi can only be given by its own living player, on its day" {
  expect may_swear("bo", ("g", 2, 1))
  expect not may_swear(each("ann", "host", ""), ("g", 2, 1))
  expect not may_swear("bo", ("g", 1, 1)) and not may_swear("bo", ("g", 3, 1))
  expect not may_swear("bo", ("g", 2, 5)) and not may_swear("bo", ("other", 2, 1))
  expect not may_swear("cy", ("g", 2, 2))
  expect not may_swear("bo", ("g", 2, 1), Alibi { ..in_bed, at: now - 1ms })
}

test "not even its own player can change an alibi, or take it back" {
  var before = second_day()
  before.alibis.insert(("g", 2, 1), in_bed)
  knocking = Alibi { at: now, claimed: :walk(walk_along("BA", :knock)) }
  expect not is_allowed(before, "bo", state => state.alibis.put(("g", 2, 1), knocking))
  expect not is_allowed(before, "bo", state => state.alibis.remove(("g", 2, 1)))
}
