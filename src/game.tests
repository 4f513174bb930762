import ./samples { Ramble, dealt, names, lobby_of, now, place, walk_along }

fn seated(game: Game) -> List<Text> { game.players.map(player => player.name) }

test "there's one seat for each house, and a member takes only one" {
  var game = lobby_of(5)
  expect game.join("ann", "ann") fails :already_seated
  game.join("flo", "flo")
  expect game.join("gus", "gus") fails :village_full
  expect seated(game) == names
}

test "a seat is given up by its player or the host, and by nobody else" {
  var game = lobby_of(4)
  expect game.unseat("bo", :member("cy")) fails :not_host
  expect game.unseat("host", :member("gus")) fails :no_such_player
  game.unseat("bo", :member("bo"))
  game.unseat("host", :member("cy"))
  expect seated(game) == ["ann", "di"]
}

test "a name is found however it's typed, unless that could mean two players" {
  var game = lobby_of(0)
  for name in ["Zoë", "Strauss", "Strauß"] { game.join(name, name) }
  expect game.seat_named(:typed(each("Zoë", "zoë ", "Zoe\u{308}"))) == 0
  expect game.seat_named(:member("Strauss")) == 1 and game.seat_named(:member("Strauß")) == 2
  expect game.seat_named(:typed(each("STRAUSS", "Zoe", ""))) fails :no_such_player
  expect game.seat_named(:member("zoë")) fails :no_such_player
}

test "only the host deals, and the seats are fixed from then on" {
  var game = lobby_of(5), rng = random.new(1)
  deck = Deck { mischief_makers: 1 }
  expect game.deal("ann", deck, edit rng, now) fails :not_host
  game.deal("host", deck, edit rng, now)
  expect game.deal("host", deck, edit rng, now) fails :already_dealt
  expect game.join("flo", "flo") fails :already_dealt
  expect game.unseat(each("host", "bo"), :member("bo")) fails :already_dealt
}

// Lists the players whose roles a member knows.
fn known_to(game: Game, member: Str) -> List<Text> {
  game.seats().filter(seat => game.role_known_to(member, seat) is not none).map(seat => names[seat])
}

test "a player knows their own role, and mischief makers know each other" {
  game = dealt(6, [:mischief_maker, :mischief_maker, :lookout])
  expect known_to(game, "ann") == ["ann", "bo"] and known_to(game, "bo") == ["ann", "bo"]
  expect known_to(game, "cy") == ["cy"] and known_to(game, "di") == ["di"]
  expect known_to(game, "host").is_empty() and known_to(lobby_of(4), "ann").is_empty()
}

test "a plan is refused unless it's a player's, for tonight, and fits their role and home" {
  var game = dealt(4, [:mischief_maker]), lobby = lobby_of(4)
  expect lobby.plan("ann", each(0, 1), :sleep, now) fails :wrong_time
  expect game.plan("host", 1, :sleep, now) fails :not_playing
  expect game.plan("ann", each(0, 2), :sleep, now) fails :wrong_time
  expect game.plan("ann", 1, :walk(walk_along("B1", :steal_bell)), now) fails :not_from_home
  expect game.plan("bo", 1, :walk(walk_along("B1", :steal_bell)), now) fails :not_your_errand
  expect game.plan("bo", 1, :walk(walk_along("Bx", :douse_lamp)), now) fails :not_your_errand
  expect names.all(name => game.plan_of(name) is none)
}

test "dawn comes when everyone has a plan, and the last plan of each is the one that counts" {
  var game = dealt(4, [:mischief_maker])
  game.plan("ann", 1, :sleep, now)
  game.plan("ann", 1, :walk(walk_along("AB1", :steal_bell)), now)
  for name in ["bo", "cy"] { game.plan(name, 1, :sleep, now) }
  expect game.phase is :night(_) and game.plan_of("bo") == :sleep

  game.plan("di", 1, :sleep, now)
  expect game.phase is :day(_) and game.round() == 1 and game.stolen_bells() == [place("1")]
  expect game.plan_of("bo") is none
  expect game.plan("di", each(1, 2), :sleep, now) fails :wrong_time
}

fn Game.living(self) -> List<Text> {
  @players.filter(player => not player.is_banished).map(player => player.name)
}

// Sends to bed everyone who has no plan yet.
fn Game.sleep_through(edit self) {
  number = @round()
  for name in @living().filter(name => @plan_of(name) is none) { @plan(name, number, :sleep, now) }
}

fn Game.vote_together(edit self, choice: Ballot) {
  number = @round()
  for name in @living() { @vote(name, number, choice, now) }
}

test "voting again moves a vote, and doesn't add one" {
  var game = dealt(4, [:mischief_maker])
  expect game.vote("ann", 1, :against(1), now) fails :wrong_time
  game.sleep_through()
  for _ in 0..3 { game.vote("ann", 1, :against(1), now) }
  game.vote("bo", 1, :against(1), now)
  game.vote("bo", 1, :against(2), now)
  game.vote("cy", 1, :abstain, now)
  expect game.vote("host", 1, :against(1), now) fails :not_playing
  expect game.vote("di", each(0, 2), :against(1), now) fails :wrong_time
  expect game.phase is :day(_)

  game.vote("di", 1, :abstain, now)
  expect game.days[0].banished is none and game.living().size == 4
  expect game.phase is :night(_) and game.round() == 2
}

test "a banished player's role is shown, and they neither walk, witness nor vote" {
  var game = dealt(5, [:mischief_maker])
  game.sleep_through()
  game.vote_together(:against(1))
  expect game.living() == ["ann", "cy", "di", "ed"] and known_to(game, "host") == ["bo"]
  expect game.plan("bo", 2, :sleep, now) fails :banished

  game.plan("ann", 2, :walk(walk_along("AB", :knock)), now)
  game.sleep_through()
  report = game.report_for("ann", 2)
  expect report.outcome == :unanswered and report.names == game.living()
  expect game.report_for("bo", 1).sightings.is_empty()
  expect game.report_for("bo", 2) fails :missed_night
  expect game.vote("bo", 2, :against(0), now) fails :banished
  expect game.vote("ann", 2, :against(1), now) fails :already_banished
}

test "a bell can't be stolen or guarded once it's gone" {
  var game = dealt(4, [:mischief_maker])
  game.plan("ann", 1, :walk(walk_along("AB1", :steal_bell)), now)
  game.sleep_through()
  game.vote_together(:abstain)
  expect game.plan(
    "ann",
    2,
    :walk(walk_along("AB1", each(:steal_bell, :guard_bell))),
    now,
  ) fails :bell_gone
}

// Plays two nights, in which Ann steals two of the three bells, and stops before the second vote.
fn after_two_thefts() -> Game {
  var game = dealt(5, [:mischief_maker])
  game.plan("ann", 1, :walk(walk_along("AB1", :steal_bell)), now)
  game.sleep_through()
  game.vote_together(:abstain)
  game.plan("ann", 2, :walk(walk_along("AB12", :steal_bell)), now)
  game.sleep_through()
  game
}

test "a thief who has enough bells still has to survive the day" {
  var caught = after_two_thefts(), missed = after_two_thefts()
  caught.vote_together(:against(0))
  missed.vote_together(:against(1))
  expect caught.phase == :over(:village) and missed.phase == :over(:mischief)
}

test "mischief wins with half of the living, and the village by lasting five nights" {
  var rash = dealt(5, [:mischief_maker, :mischief_maker]), quiet = copy rash
  rash.sleep_through()
  rash.vote_together(:against(2))
  expect rash.phase == :over(:mischief)

  for _ in 0..5 {
    quiet.sleep_through()
    quiet.vote_together(:abstain)
  }

  expect quiet.phase == :over(:village)
}

test "when the game is over, nobody can act and everything is revealed" {
  var game = after_two_thefts()
  expect game.revealed_report(0, 1) fails :not_over
  game.vote_together(:abstain)
  expect game.plan("ann", each(2, 3), :sleep, now) fails :wrong_time
  expect game.vote("ann", each(2, 3), :abstain, now) fails :wrong_time
  expect known_to(game, "host") == names[..5]
  expect game.revealed_report(0, 1).outcome == :done
}

test "a plan or a vote is refused from its deadline on, and those that came before it count" {
  var game = dealt(5, [:mischief_maker])
  game.plan("ann", 1, :walk(walk_along("AB1", :steal_bell)), now + 24h - 1ms)
  expect game.plan("bo", 1, :sleep, now + 24h) fails :wrong_time
  game.time_out(now + 24h)
  expect game.stolen_bells() == [place("1")] and game.report_for("bo", 1).outing is none

  game.vote("ann", 1, :against(1), now + 48h - 1ms)
  for name in ["cy", "di"] { game.vote(name, 1, :abstain, now + 48h - 1ms) }
  expect game.vote("bo", 1, :against(0), now + 48h) fails :wrong_time
  game.time_out(now + 48h)
  expect game.days[0].banished == 1 and game.deadline() == now + 72h
}

test "the half that has to take part is of the living, and not of the seats" {
  var game = dealt(5, [:mischief_maker])
  game.sleep_through()
  game.vote_together(:against(4))
  game.sleep_through()
  for name in ["bo", "cy"] { game.vote(name, 2, :against(0), now) }
  game.time_out(now)
  expect game.days[1].banished == 0
}

test "a quiet day keeps its votes in overtime, which runs from when it begins" {
  var game = dealt(5, [:mischief_maker])
  game.sleep_through()
  for name in ["ann", "cy"] { game.vote(name, 1, :against(4), now) }
  ballots = game.ballots()
  game.time_out(now + 30h)
  expect game.phase == :day(now + 54h) and game.round() == 1 and game.overtimes == 1
  expect game.ballots() == ballots and game.days.is_empty()

  expect game.vote("di", 1, :abstain, now + 54h) fails :wrong_time
  game.vote("di", 1, :abstain, now + 54h - 1ms)
  game.time_out(now + 54h)
  expect game.days[0].banished == 4 and game.overtimes == 0
}

test "a day that stays quiet ends after three overtimes, and one more for each who took part" {
  var game = dealt(5, [:mischief_maker])
  game.sleep_through()
  turnout = each(0..3)
  for overtime in 1..=3 + turnout {
    game.time_out(now)
    expect game.overtimes == overtime

    // They come as late as they can, and then keep changing their votes.
    if overtime < 3 { continue }
    for name in names[..min(overtime - 2, turnout)] {
      game.vote(name, 1, :against(overtime % 2), now)
    }
  }

  ballots = game.ballots()
  game.time_out(now)
  expect game.days == [PastDay { ballots, banished: none, fell_short: true }]
  expect game.phase is :night(_) and game.overtimes == 0
}

type Who = Int where 0 <= it < 6
type Step = walk(Who, Ramble) | vote(voter: Who, accused: Who) | abstain(Who) | time_out

// The model keeps each voter's latest vote and the day's overtimes, and knows who has been
// banished.
test "any play keeps the past, counts one vote each, and can be waited out" (steps: List<Step>) {
  var game = dealt(6, [:mischief_maker, :lookout])
  var latest = Map<Int, Int?>(), gone = Set<Int>(), overtimes = 0
  for step in steps {
    earlier = copy game
    actor = game.try_step(step) else {
      expect game == earlier
      continue
    }

    expect game.keeps_past_of(earlier) and game.keeps_choices_of(earlier, actor)
    if step is :vote(voter, accused) { latest[voter] = accused }
    if step is :abstain(voter) { latest[voter] = none }
    expect latest.all((voter, _) => not gone.has(voter))

    is_enough = latest.size >= (6 - gone.size).ceil_div(2)
    is_due = step is :time_out and earlier.phase is :day(_)
    goes_on = is_due and not is_enough and overtimes < 3 + latest.size
    has_ended = latest.size == 6 - gone.size or (is_due and not goes_on)
    if goes_on { overtimes += 1 } else if has_ended { overtimes = 0 }
    expect game.overtimes == overtimes and (game.days.size > earlier.days.size) == has_ended
    if not has_ended { continue }

    votes = List.filled_by(6, seat => latest.count((_, accused) => accused == seat))
    for seat, count in votes {
      if is_enough and votes.count(other => other >= count) == 1 { gone.add(seat) }
    }

    latest.clear()
    expect every seat, player in game.players { player.is_banished == gone.has(seat) }
  }

  // Each night has one deadline, and each silent day four. Today may have two more for its voters.
  for _ in 0..25 + min(latest.size, 2) { _ = game.try_step(:time_out) }
  expect game.phase is :over(_) and game.nights.size <= 5
}

// Returns the member who acted, or none if the game refused.
fn Game.try_step(edit self, step: Step) -> Text? {
  number = @round()
  {
    match step {
      :walk(who, ramble) =>
        @plan(names[who], number, :walk(ramble.walk_from(@village, @home(who))), now)
      :vote(voter, accused) => @vote(names[voter], number, :against(accused), now)
      :abstain(who) => @vote(names[who], number, :abstain, now)
      :time_out => @time_out(try @deadline())
    }
  } catch _ {
    return none
  }

  match step {
    :walk(who, _) | :vote(who, _) | :abstain(who) => names[who]
    :time_out => ""
  }
}

test "a host's options set how long the night, the deadlines and the game are" {
  var game = Game("host", "Bells", samples.hamlet(), now, Options {
    minutes_to_dawn: 20,
    nights: 1,
    phase_minutes: 5,
  })

  var rng = random.new(1)
  for name in names { game.join(name, name) }
  game.deal("host", Deck { mischief_makers: 1 }, edit rng, now)
  expect game.deadline() == now + 5m

  game.plan("ann", 1, :walk(walk_along("AB", :knock, 11)), now)
  game.sleep_through()
  expect game.report_for("ann", 1).outcome == :too_late

  game.vote_together(:abstain)
  expect game.phase == :over(:village)
}

const nobody_sworn: List<Plan?> = [none, none, none, none]

test "an alibi is a player's first, and is for today and before its deadline" {
  var game = dealt(4, [:mischief_maker])
  expect lobby_of(4).check_alibi("bo", each(0, 1), :sleep, nobody_sworn, now) fails :wrong_time
  expect game.check_alibi("bo", 1, :sleep, nobody_sworn, now) fails :wrong_time

  game.sleep_through()
  expect game.check_alibi("bo", 1, :sleep, [:sleep, none, none, none], now + 24h - 1ms) == 1
  expect game.check_alibi("ann", 1, :sleep, [:sleep, none, none, none], now) fails :already_sworn
  expect game.check_alibi("bo", 1, :sleep, nobody_sworn, now + 24h) fails :wrong_time
  expect game.check_alibi("bo", each(0, 2), :sleep, nobody_sworn, now) fails :wrong_time
  expect game.check_alibi("host", 1, :sleep, nobody_sworn, now) fails :not_playing
}

fn Game.check_bos_claim(self, marks: Str, errand: walk.Errand) -> Seat {
  @check_alibi("bo", @round(), :walk(walk_along(marks, errand)), nobody_sworn, now)
}

test "an alibi's walk is refused as it would have been that night, but not for its errand" {
  var game = dealt(4, [:mischief_maker])
  game.plan("ann", 1, :walk(walk_along("AB1", :steal_bell)), now)
  game.sleep_through()
  at_the_bell: walk.Errand = each(:steal_bell, :guard_bell)
  expect game.check_bos_claim("B1", at_the_bell) == 1
  expect game.check_bos_claim("Bx", :douse_lamp) == 1
  expect game.check_bos_claim("AB", :stroll) fails :not_from_home
  expect game.check_bos_claim("BD", :stroll) fails :no_such_lane
  expect game.check_bos_claim("BA", :douse_lamp) fails :wrong_place

  game.vote_together(:abstain)
  game.sleep_through()
  expect game.check_bos_claim("B1", at_the_bell) fails :bell_gone
  expect game.check_bos_claim("B1", :stroll) == 1
}

test "a notebook checks a night by the edition that it was saved in, even once the game is over" {
  // Di hears Ann halfway along a lane, which the first edition put near its end.
  var game = dealt(4, [:mischief_maker])
  stroll = Plan.walk(walk_along("AB1", :stroll, lantern: true))
  game.plan("ann", 1, stroll, now)
  game.sleep_through()
  game.vote_together(:against(0))
  expect game.phase is :over(_)

  game.nights[0].edition = each(Edition.all)
  written = game.notebook_for("di", 1, [stroll, none, none, none])
  expect written.findings[0].verdict is :possible and written.explanations[0].fits == [0]
  expect not written.explanations.any(explanation => explanation.is_unexplained)
}
