// The stored data, and the rules that every change to it has to pass.
import error
import time { Date }
import server/saved_state { Tx }
import server/store
import ./game { Game, Plan, Seat }

pub data GameIndexes {
  host: store.Index<Text>,
  daily: store.Index<(Text, Date)>,
  member: store.Index<Text>,
  deadline: store.Due,
}

pub GameIndexes is store.Indexes<Text, Game> {
  fn add_keys(edit self, _id: Text, game: Game) {
    @deadline.add(game.deadline())
    @host.add(game.host)
    if game.hosted_on is some(date) { @daily.add((game.host, date)) }
    @member.add(game.host)
    for player in game.players {
      if player.member != game.host { @member.add(player.member) }
    }
  }
}

pub type StoryText = Text where 1 <= it.size <= 8_000

// `teller` is an account's name, which is the same in every game and never changes.
pub data Story { teller: Text, at: Moment, text: StoryText }

// A game's id, a day's number and the story's own id.
pub type StoryKey = (Text, Int, Text)

pub data StoryIndexes { teller: store.Index<(Text, Int, Text)>, daily: store.Index<(Text, Date)> }

pub StoryIndexes is store.Indexes<StoryKey, Story> {
  fn add_keys(edit self, key: StoryKey, story: Story) {
    @teller.add((key.0, key.1, story.teller))
    @daily.add_amount((story.teller, time.date(story.at)), story.text.size)
  }
}

// What a player says that they did on a night.
pub data Alibi { at: Moment, claimed: Plan }

// A game's id, a day's number and the player's seat.
pub type AlibiKey = (Text, Int, Int)

pub type State {
  pub games: store.Table<Text, Game, store.InMemory, GameIndexes> = store.Table(),
  pub stories: store.Table<StoryKey, Story, store.InMemory, StoryIndexes> = store.Table(),
  pub alibis: store.Table<AlibiKey, Alibi> = store.Table(),
}

pub State is store.Tables

pub const database = saved_state.Database<State>.new()

// Each retry key is kept in memory for a day, with its reply.
pub const store_options = saved_state.Options { max_idempotency_keys_per_caller: 500 }

// What each of these seats has claimed so far on one day of a game.
pub fn State.sworn(self, id: Str, number: Int, seats: [Seat]) -> List<Plan?> {
  seats.map(seat => @alibis.get((id, number, seat))?.claimed)
}

const max_hosted_games = 1_000
const max_stories_per_game_day = 50

// What one member may add on a calendar day in UTC, across all games.
const max_daily_games = 10
const max_daily_stories = 200
const max_daily_story_bytes = 100_000

// The daily limits are checked twice, on purpose. A route calls one of the next two methods, which
// gives its member 409 `daily_limit` and says which limit it was. The rules `games_fit` and
// `stories_fit` then hold every change to the limits, so that a route which forgets to ask fails
// its proof. A rule can't do both jobs, since a broken one only gets 500, or a plain 409
// `conflict`.

// A route calls this once it has added a game, so that failing undoes that.
pub fn State.check_daily_games(self, host: Str, today: Date) {
  if @games.count_by(it => it.daily, (host, today)) > max_daily_games {
    fail daily_limit("you may host at most {max_daily_games} games a day (UTC)")
  }
}

// The same, for a story.
pub fn State.check_daily_stories(self, teller: Str, today: Date) {
  if @stories.count_by(it => it.daily, (teller, today)) > max_daily_stories {
    fail daily_limit("you may tell at most {max_daily_stories} stories a day (UTC)")
  }

  if @stories.sum_by(it => it.daily, (teller, today)) > max_daily_story_bytes {
    fail daily_limit("your stories may have at most {max_daily_story_bytes} bytes a day (UTC)")
  }
}

fn daily_limit(reason: error.Sentence) -> error.Error {
  error.conflict(reason, code: "daily_limit")
}

pub State is saved_state.Stored {
  keeps_members = true

  fn rules(before: State, after: State, edit tx: Tx) {
    // A new table won't compile until it's listed here, as a reminder to give it rules.
    State { games: _, stories: _, alibis: _ } = after

    kept_past = tx.keeps_rule("a game's past is never rewritten", past_is_kept(before, after))
    proved require kept_past

    kept_choices =
      tx.keeps_rule("nobody walks or votes for another", choices_are_own(before, after, tx))
    proved require kept_choices

    kept_stories = tx.keeps_rule("a story is never changed", stories_are_fixed(before, after))
    proved require kept_stories

    kept_alibis = tx.keeps_rule("an alibi is never changed", alibis_are_fixed(before, after))
    proved require kept_alibis

    kept_own_alibis = tx.keeps_rule(
      "an alibi is a living player's own, for today",
      alibis_are_own(before, after, tx),
    )
    proved require kept_own_alibis

    kept_game_limit =
      tx.keeps_rule("a new game fits its host's daily limit", games_fit(before, after, tx))
    proved require kept_game_limit

    kept_story_limits =
      tx.keeps_rule("a new story fits its teller's daily limits", stories_fit(before, after, tx))
    proved require kept_story_limits

    // A request may break these last two, so they have messages.
    tx.guard_rule(
      "a host's games are limited",
      hosts_are_within_quota(before, after),
      message: "You host too many games.",
    )

    tx.guard_rule(
      "a player's stories are limited",
      tellers_are_within_quota(before, after),
      message: "You've told enough stories for one day.",
    )
  }
}

// Only a lobby can be removed.
fn past_is_kept(before: State, after: State) -> Bool {
  after.games.all_changes(before.games, (_, was, now) => {
    earlier = was else return true
    if now is some(game) { game.keeps_past_of(earlier) } else { earlier.phase is :lobby }
  })
}

fn choices_are_own(before: State, after: State, tx: Tx) -> Bool {
  after.games.all_changes(before.games, (_, was, now) => match (was, now) {
    (some(earlier), some(game)) => game.keeps_choices_of(earlier, tx.user_id)
    else => true
  })
}

fn stories_are_fixed(before: State, after: State) -> Bool {
  after.stories.all_old_rows(before.stories, _ => false)
}

fn alibis_are_fixed(before: State, after: State) -> Bool {
  after.alibis.all_old_rows(before.alibis, _ => false)
}

fn alibis_are_own(before: State, after: State, tx: Tx) -> Bool {
  after.alibis.all_changes(before.alibis, ((id, day, seat), _, given) => {
    alibi = given else return true
    game = after.games.get(id) else return false
    player = game.players.get(seat) else return false
    player.member == tx.user_id
      and not player.is_banished
      and game.phase is :day(_)
      and day == game.nights.size
      and alibi.at == tx.now
  })
}

// A new game has to count against the member who adds it, and against today.
fn games_fit(before: State, after: State, tx: Tx) -> Bool {
  today = time.date(tx.now)
  after.games.all_changes(before.games, (_, was, now) => {
    game = now else return true
    if was is some(earlier) {
      return game.host == earlier.host and game.hosted_on == earlier.hosted_on
    }

    game.host == tx.user_id
      and game.hosted_on == today
      and after.games.count_by(it => it.daily, (game.host, today)) <= max_daily_games
  })
}

// The same, for a new story.
fn stories_fit(before: State, after: State, tx: Tx) -> Bool {
  today = time.date(tx.now)
  after.stories.all_changes(before.stories, ((id, _, _), _, told) => {
    story = told else return true
    game = after.games.get(id) else return false
    game.players.any(player => player.member == tx.user_id and player.name == story.teller)
      and story.at == tx.now
      and after.stories.count_by(it => it.daily, (story.teller, today)) <= max_daily_stories
      and after.stories.sum_by(it => it.daily, (story.teller, today)) <= max_daily_story_bytes
  })
}

fn hosts_are_within_quota(before: State, after: State) -> Bool {
  after.games.all_new_values(
    before.games,
    game => game.host,
    host => after.games.count_by(it => it.host, host) <= max_hosted_games,
  )
}

fn tellers_are_within_quota(before: State, after: State) -> Bool {
  after.stories.all_changes(before.stories, ((id, day, _), _, told) => {
    story = told else return true
    after.stories.count_by(it => it.teller, (id, day, story.teller)) <= max_stories_per_game_day
  })
}
