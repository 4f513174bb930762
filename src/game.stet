// One game, from its lobby to its end. Nothing here uses a port: callers pass in the time and who
// is asking.
//
// The private fields in this module are the game's secrets. Until it's over, only a method that
// takes who is asking may give one out.
part game_specs

import random
import time { Date }
import unicode
import server/store
import ./ballot { Ballot }
import ./editions { Edition }
import ./evidence { Sighting }
import ./night { Night, Outcome, Walker }
import ./notebook { Inquiry, Notebook }
import ./options { Options }
import ./refusal { Refusal }
import ./roles { Deck, Outfit, Role, Team }
import ./victory { Standing }
import ./village { PlaceId, Village }
import ./walk { Outing, Walk }

pub type Title = Text where 1 <= it.size <= 200

// A position in a game's `players`.
pub type Seat = Size

pub type Phase = lobby | night(ends: Moment) | day(ends: Moment) | over(winner: Team)
pub type Plan = sleep | walk(Walk)

pub fn Plan.as_walk(self) -> Walk? {
  if self is :walk(planned) { planned } else { none }
}

// What a living player did on a night that's over. They have no walk if they stayed in bed.
data Deed { seat: Seat, walk: Walk? }

pub type PastNight {
  pub readonly stolen_bells: List<PlaceId>,
  deeds: List<Deed>,
  edition: Edition = :first,  // The first release didn't save one.
}

pub PastNight is store.Row

// `ballots` has an entry for each seat. A day `fell_short` if too few took part for them to be
// counted. The first two releases counted every day, and those keep their verdicts.
pub data PastDay { ballots: List<Ballot?>, banished: Seat?, fell_short: Bool = false }

pub type Player {
  pub readonly member: Text,  // the id of their account
  pub readonly name: Text,
  pub readonly is_banished: Bool = false,
  pub readonly ballot: Ballot? = none,  // for today
  role: Role = :villager,
  plan: Plan? = none,  // for tonight
}
  claim if @is_banished { @ballot is none }

pub Player is store.Row

pub type Game {
  pub readonly host: Text,               // a member's id
  pub readonly hosted_on: Date? = none,  // The first two releases didn't save this.
  pub readonly title: Title,
  pub readonly village: Village,
  pub readonly options: Options,
  pub readonly players: List<Player> = [],
  turned_away: List<Text> = [],  // the members whom the host has unseated
  pub readonly deck: Deck? = none,
  pub readonly phase: Phase = :lobby,
  pub readonly overtimes: Size = 0,  // that today has had, including the one that's running
  pub readonly nights: List<PastNight> = [],
  pub readonly days: List<PastDay> = [],
}
  // A member has one seat, and so one vote.
  // allow(slow-guard): a game has at most 25 players
  claim every seat, player in @players {
    every earlier in 0..seat { @players[earlier].member != player.member }
  }

  // Whoever has been turned away has no seat, and stays turned away.
  // allow(slow-guard): a game has at most 25 players
  claim every player in @players { not @turned_away.has(player.member) }
  claim every method {
    every kept_out in old @turned_away { @turned_away.has(kept_out) }
  }

  // A player is banished exactly if, on a day that was counted, they had the most votes.
  // allow(slow-guard): a game has at most 25 players and 30 days
  claim every seat, player in @players {
    player.is_banished == any day in @days { day.banished == seat }
  }

  claim every day in @days {
    if day.fell_short { day.banished is none } else { ballot.is_fair(day.ballots, day.banished) }
  }

  // Nights and days take turns, and a game that has had all of its days is over.
  claim match @phase {
    :lobby => @nights.is_empty() and @days.is_empty()
    :night(_) => @nights.size == @days.size < @options.nights
    :day(_) => @nights.size == @days.size + 1 <= @options.nights
    :over(_) => @nights.size == @days.size <= @options.nights
  }

  // A plan lasts for one night, and a vote for one day.
  claim every player in @players {
    (player.plan is none or @phase is :night(_)) and (player.ballot is none or @phase is :day(_))
  }

  // Overtime belongs to one day.
  claim @overtimes == 0 or @phase is :day(_)

  // Nothing sets a new deadline without using one up, or adds to the number that may be left.
  claim every method { moves_toward_its_end(old self, self) }

  // However a day ends, it's counted by today's rule.
  claim every method {
    @days == old @days
      or (@days.last() is some(ended) and has_counted(old self, ended.ballots, self))
  }

pub Game is store.Row

pub fn Game.new(
  host: Str,
  title: Title,
  village: Village,
  now: Moment,
  options: Options = Options {},
) -> Game {
  Game { host, hosted_on: time.date(now), title, village, options }
}

pub fn Game.seat_of(self, member: Str) -> Seat? {
  @players.find_where(player => player.member == member)
}

fn Game.living_seat(self, member: Str) -> Seat {
  seat = @seat_of(member) else fail Refusal.not_playing
  if @players[seat].is_banished { fail Refusal.banished }
  seat
}

pub fn Game.seats(self) -> List<Seat> { List.filled_by(@players.size, seat => seat) }

// Whom a request names. It's only `typed` if the name wouldn't log in as any member.
pub type Named = member(id: Text) | typed(name: Text)

pub fn Game.seat_named(self, named: Named) -> Seat {
  // A member is found if they play, and is never mistaken for anyone else.
  claim if named is :member(id) {
    if succeeds { @players.get(result)?.member == id } else { not is_seated(self, id) }
  }

  seat = match named {
    :member(id) => @seat_of(id)
    :typed(name) => seat_among(@players.map(player => player.name), name)
  }

  seat else fail Refusal.no_such_player
}

// Two players may have one `name_key`, as Strauss and Strauß do. It then finds neither.
fn seat_among(names: [Text], typed: Str) -> Seat? {
  (keys, key) = (names.map(name => unicode.name_key(name)), unicode.name_key(typed))
  if keys.count(other => other == key) == 1 { keys.find(key) } else { none }
}

pub fn Game.join(edit self, member: Str, name: Str) {
  // Anyone who hasn't been turned away can take a free seat.
  claim succeeds == may_sit_down(old self, member)

  if @phase is not :lobby { fail Refusal.already_dealt }
  if @turned_away.has(member) { fail Refusal.turned_away }
  if @seat_of(member) is not none { fail Refusal.already_seated }
  if @players.size == @village.all_of(:house).size { fail Refusal.village_full }
  @players.push(Player { member, name })
}

// A player may leave and come back, and the host may turn anyone else away for good.
pub fn Game.unseat(edit self, member: Str, named: Named) {
  // It turns away whoever loses their seat at another's hand, and nobody else.
  claim every other: Text {
    has_lost_seat = is_seated(old self, other) and not is_seated(self, other)
    @turned_away.has(other)
      == ((old @turned_away).has(other) or (has_lost_seat and other != member))
  }

  // Naming a member frees their seat, and never another's.
  claim if succeeds and named is :member(id) { not is_seated(self, id) }
  claim if named is :member(id) {
    every was in old @players { was.member == id or is_seated(self, was.member) }
  }

  seat = @seat_named(named)
  if member != @host and member != @players[seat].member { fail Refusal.not_host }
  if @phase is not :lobby { fail Refusal.already_dealt }
  leaver = @players.remove(seat).member
  if leaver != member { @turned_away.push(leaver) }
}

// The host's powers end with the deal.
pub fn Game.check_host_in_lobby(self, member: Str) {
  if member != @host { fail Refusal.not_host }
  if @phase is not :lobby { fail Refusal.already_dealt }
}

pub fn Game.deal(edit self, member: Str, deck: Deck, edit rng: random.Rng, now: Moment) {
  @check_host_in_lobby(member)
  for seat, role in deck.shuffled(@players.size, edit rng) { @players[seat].role = role }
  @deck = deck
  @phase = :night(now + @options.phase_length())
}

pub fn Game.home(self, seat: Seat) -> PlaceId { @village.all_of(:house)[seat] }

// Outfits depend on how many play, so there are none in the lobby.
pub fn Game.outfit(self, seat: Seat) -> Outfit? {
  if @phase is :lobby { none } else { roles.outfit_for(seat, @players.size) }
}

// Returns a seat's role if this member may know it.
pub fn Game.role_known_to(self, member: Str, seat: Seat) -> Role? {
  claim if result is some(role) { role == @players[seat].role }
  claim if result is not none and not @players[seat].is_banished and @phase is not :over(_) {
    @players[seat].member == member
      or (result == Role.mischief_maker
        and any asker in @players { asker.member == member and asker.role is :mischief_maker })
  }

  if @phase is :lobby { return none }
  role = @players[seat].role
  if @players[seat].is_banished or @phase is :over(_) { return role }
  own = try @seat_of(member)
  are_accomplices = role.team is :mischief and @players[own].role.team is :mischief
  if seat == own or are_accomplices { role } else { none }
}

// The number of this night, or of the night before this day. The first is 1.
pub fn Game.round(self) -> Int {
  if @phase is :night(_) { @nights.size + 1 } else { @nights.size }
}

pub fn Game.has_begun_day(self, number: Int) -> Bool { 1 <= number <= @nights.size }

pub fn Game.stolen_bells(self) -> List<PlaceId> { @nights.flat_map(past => past.stolen_bells) }

fn Game.stolen_before(self, number: Int) -> List<PlaceId> {
  @nights[..number - 1].flat_map(past => past.stolen_bells)
}

pub fn Game.outing(self, planned: Walk) -> Outing {
  Outing(@village, planned, @options.minutes_to_dawn)
}

// Replaces the member's plan for tonight. Dawn comes as soon as everyone has one.
pub fn Game.plan(edit self, member: Str, number: Int, plan: Plan, now: Moment) {
  // Only a living player can plan, for tonight and from their own house. They can always sleep.
  claim if succeeds { may_plan(old self, member, number, now) }
  claim if plan is :sleep and may_plan(old self, member, number, now) { succeeds }
  claim if fails { self == old self }
  claim if succeeds { @keeps_choices_of(old self, member) }
  claim if succeeds and plan is :walk(planned) {
    (old self).seat_of(member) is some(own)
      and walk.goes_straight_from(@village, (old self).home(own), planned.route)
  }

  // It takes the place of their earlier plan, and touches nobody else's. The night is run once
  // every living player has one, and not before.
  claim if succeeds {
    plans = plans_after(old self, member, plan)
    if every seat, player in old @players { player.is_banished or plans[seat] is not none } {
      has_run(old self, plans, self)
    } else {
      plans_in(self) == plans and @nights == old @nights and @phase == old @phase
    }
  }

  seat = @living_seat(member)
  :night(ends) = @phase else fail Refusal.wrong_time
  if number != @round() or now >= ends { fail Refusal.wrong_time }
  if plan is :walk(planned) { @check_walk(seat, planned) }
  @players[seat].plan = plan
  if @players.all(player => player.is_banished or player.plan is not none) { @end_night(now) }
}

fn Game.check_walk(self, seat: Seat, planned: Walk) {
  planned.check_route(@village, @home(seat))
  if planned.errand.is_mischief and @players[seat].role.team is not :mischief {
    fail Refusal.not_your_errand
  }

  check_bell(planned, @stolen_bells())
}

fn check_bell(planned: Walk, stolen_earlier: [PlaceId]) {
  if planned.errand is :steal_bell | :guard_bell and stolen_earlier.has(planned.destination()) {
    fail Refusal.bell_gone
  }
}

pub fn Game.plan_of(self, member: Str) -> Plan? {
  // A member is only ever given their own.
  claim every player in @players {
    if player.member == member { result == player.plan }
  }

  claim result is none or any player in @players { player.member == member }

  @players[try @seat_of(member)].plan
}

fn Game.end_night(edit self, now: Moment) {
  proved require @phase is :night(_)
  claim has_run(old self, plans_in(old self), self)

  living = @seats().filter(seat => not @players[seat].is_banished)
  deeds = living.map(seat => {
    Deed { seat, walk: if @players[seat].plan is some(:walk(planned)) { planned } else { none } }
  })

  edition = editions.current
  stolen_bells = @stage(deeds, edition, none).stolen_bells()
  @nights.push(PastNight { stolen_bells, deeds, edition })
  for edit player in @players { player.plan = none }
  @phase = :day(now + @options.phase_length())
}

// The night in which these deeds are done, with a walker for each. Only the witness's role goes
// into it, so that their report can't give another's away.
fn Game.stage(self, deeds: [Deed], edition: Edition, witness: Seat?) -> Night {
  claim is_replay(self, deeds, witness, result) and result.edition == edition

  walkers = deeds.map(deed => Walker {
    home: @home(deed.seat),
    outfit: roles.outfit_for(deed.seat, @players.size),
    is_lookout: witness == deed.seat and @players[deed.seat].role is :lookout,
    outing: deed.walk.map(planned => @outing(planned)),
  })

  Night { village: @village, dawn: @options.minutes_to_dawn, walkers, edition }
}

// One player's side of a night. `names` has the name of each of its walkers.
pub data Report {
  edition: Edition,
  outing: Outing?,
  outcome: Outcome?,
  sightings: List<Sighting>,
  names: List<Text>,
}

pub fn Game.report_for(self, member: Str, number: Int) -> Report {
  // A member is only ever given their own.
  claim if succeeds {
    any seat, player in @players {
      player.member == member and is_report(self, seat, number, result)
    }
  }

  @report(@seat_of(member) else fail Refusal.not_playing, number)
}

// Once the game is over, anyone may read anyone's report.
pub fn Game.revealed_report(self, seat: Seat, number: Int) -> Report {
  claim if succeeds { @phase is :over(_) and is_report(self, seat, number, result) }

  if @phase is not :over(_) { fail Refusal.not_over }
  @report(seat, number)
}

// Only the walks are saved, and a report is worked out from them each time that it's asked for.
fn Game.report(self, seat: Seat, number: Int) -> Report {
  claim succeeds
    == (1 <= number <= @nights.size and any deed in @nights[number - 1].deeds { deed.seat == seat })
  claim if succeeds { is_report(self, seat, number, result) }

  PastNight { deeds, edition, .. } = @past_night(number)
  witness = deeds.find_where(deed => deed.seat == seat) else fail Refusal.missed_night
  staged = @stage(deeds, edition, seat)
  Report {
    edition,
    outing: staged.walkers[witness].outing,
    outcome: staged.outcome(witness),
    sightings: evidence.sightings(staged, witness),
    names: deeds.map(deed => @players[deed.seat].name),
  }
}

// Sets the member's report beside the others' alibis for that night, which `sworn` has by seat.
pub fn Game.notebook_for(self, member: Str, number: Int, sworn: [Plan?]) -> Notebook {
  // A true alibi is never contradicted, whatever the others claim. If all the others give true
  // alibis, nothing is unexplained. Every night is saved in seat order, as `has_run` says.
  claim if succeeds and @nights.get(number - 1) is some(past) and is_in_seat_order(past.deeds) {
    every finding in result.findings {
      past.deeds.get(finding.who) is some(deed)
        and if is_true_alibi(deed, sworn) { finding.verdict is :possible }
    }
  }

  claim if succeeds and @nights.get(number - 1) is some(past) and is_in_seat_order(past.deeds) {
    if every deed in past.deeds { @seat_of(member) == deed.seat or is_true_alibi(deed, sworn) } {
      every explanation in result.explanations { not explanation.is_unexplained }
    }
  }

  seat = @seat_of(member) else fail Refusal.not_playing
  report = @report(seat, number)
  past = @past_night(number)
  inquiry = @inquiry(seat, report, past.living(), sworn)
  spec real = @stage(past.deeds, past.edition, seat)
  proof if is_in_seat_order(past.deeds) {
    inquiry_is_about_its_night(self, seat, number, report, sworn, inquiry, real)
  }

  Notebook(inquiry)
}

// The night is staged with the walks that the others claim, so that their real ones can't show.
fn Game.inquiry(self, own: Seat, report: Report, living: [Seat], sworn: [Plan?]) -> Inquiry {
  claimed = living.map(seat => {
    Deed { seat, walk: if seat == own { report.outing?.walk } else { sworn[seat]?.as_walk() } }
  })

  Inquiry {
    report,
    reader: living.find(own) else panic("whoever has a report was living"),
    claimed: @stage(claimed, report.edition, own),
    has_alibi: living.map(seat => sworn[seat] is not none),
  }
}

fn PastNight.living(self) -> List<Seat> { @deeds.map(deed => deed.seat) }

fn Game.past_night(self, number: Int) -> read PastNight {
  if not 1 <= number <= @nights.size { fail Refusal.no_such_night }
  @nights[number - 1]
}

// Replaces the member's vote for today. The day ends as soon as everyone has voted.
pub fn Game.vote(edit self, member: Str, number: Int, choice: Ballot, now: Moment) {
  // A living player can always vote by day, for anyone who's living, and nobody else can.
  claim succeeds == may_vote(old self, member, number, choice, now)
  claim if fails { self == old self }

  // It takes the place of their earlier vote, and touches nobody else's. The votes are counted once
  // every living player has one, and not before.
  claim if succeeds {
    ballots = ballots_after(old self, member, choice)
    if every seat, player in old @players { player.is_banished or ballots[seat] is not none } {
      has_counted(old self, ballots, self)
    } else {
      @ballots() == ballots and (@days, @phase, @overtimes) == old (@days, @phase, @overtimes)
    }
  }

  seat = @living_seat(member)
  @check_day(number, now)
  if choice is :against(accused) {
    suspect = @players.get(accused) else fail Refusal.no_such_player
    if suspect.is_banished { fail Refusal.already_banished }
  }

  @players[seat].ballot = choice
  if @players.all(player => player.is_banished or player.ballot is not none) { @end_day(now) }
}

// Returns the member's name, if they may speak on this day.
pub fn Game.speaker(self, member: Str, number: Int, now: Moment) -> Text {
  seat = @living_seat(member)
  @check_day(number, now)
  @players[seat].name
}

// Returns the member's seat, if they may give this alibi. `sworn` has the day's alibis so far, by
// seat. Anyone may claim any errand, since refusing one would give a role away.
pub fn Game.check_alibi(
  self,
  member: Str,
  number: Int,
  claimed: Plan,
  sworn: [Plan?],
  now: Moment,
) -> Seat {
  // Only a living player can give one, for today, once, and in their own seat. They can always
  // claim bed.
  claim if succeeds {
    may_swear(self, member, number, sworn, now) and @players[result].member == member
  }

  claim if claimed is :sleep and may_swear(self, member, number, sworn, now) { succeeds }

  seat = @living_seat(member)
  @check_day(number, now)
  if sworn[seat] is not none { fail Refusal.already_sworn }
  if claimed is :walk(planned) {
    planned.check_route(@village, @home(seat))
    check_bell(planned, @stolen_before(number))
  }

  seat
}

fn Game.check_day(self, number: Int, now: Moment) {
  :day(ends) = @phase else fail Refusal.wrong_time
  if number != @round() or now >= ends { fail Refusal.wrong_time }
}

// Today's ballots so far, by seat.
pub fn Game.ballots(self) -> List<Ballot?> { @players.map(player => player.ballot) }

// How many have voted or abstained today.
fn Game.turnout(self) -> Size { @ballots().count(cast => cast is not none) }

fn Game.is_quiet(self) -> Bool {
  2 * @turnout() < @players.count(player => not player.is_banished)
}

fn Game.end_day(edit self, now: Moment) {
  proved require @phase is :day(_)
  claim has_counted(old self, old @ballots(), self)

  ballots = @ballots()
  fell_short = @is_quiet()
  banished = if fell_short { none } else { ballot.verdict(ballots) }
  players = List.filled_by(@players.size, seat => {
    player = @players[seat]
    Player { ..player, ballot: none, is_banished: player.is_banished or banished == seat }
  })

  winner = @standing_tonight(players).winner()
  @players = players
  @overtimes = 0
  @days.push(PastDay { ballots, banished, fell_short })
  @phase = if winner is some(team) { :over(team) } else { :night(now + @options.phase_length()) }
}

// How the teams will stand if today's vote leaves these players.
fn Game.standing_tonight(self, players: [Player]) -> Standing {
  living = players.filter(player => not player.is_banished)
  Standing {
    mischief_makers: living.count(player => player.role.team is :mischief),
    others: living.count(player => player.role.team is :village),
    bells_stolen: @stolen_bells().size,
    bells: @village.all_of(:belfry).size,
    is_last_day: @days.size + 1 >= @options.nights,
  }
}

pub fn Game.deadline(self) -> Moment? {
  claim (result is none) == (@phase is :lobby | :over(_))

  match @phase {
    :night(ends) | :day(ends) => ends
    :lobby | :over(_) => none
  }
}

// A quiet day may have this many overtimes, and one more for each player who has taken part.
// Without a limit, a game that its players had left would never end.
const base_overtimes = 3

// Ends the night or day whose deadline has come, or gives a quiet day overtime. Whoever has no plan
// stays in bed. The next deadline runs from `now` and not from this one, so that an outage doesn't
// play the game out unseen.
pub fn Game.time_out(edit self, now: Moment) {
  require @deadline() is not none

  claim if old @phase is :night(_) { has_run(old self, plans_in(old self), self) }
  claim if old @phase is :day(_) {
    if is_owed_overtime(old self) {
      has_begun_overtime(old self, now, self)
    } else {
      has_counted(old self, old @ballots(), self)
    }
  }

  // Once half have taken part, nobody is kept waiting. Until then, no day ends at its first
  // deadline, and none that ends costs anyone their place.
  claim if old @phase is :day(_) {
    if half_took_part(old self, old @ballots()) {
      @days.size == old @days.size + 1
    } else {
      (old @overtimes > 0 or @days == old @days)
        and every seat, was in old @players { @players[seat].is_banished == was.is_banished }
    }
  }

  // Deadlines alone end a game, after at most two for each of its nights, and its days' overtimes.
  claim 0 <= deadlines_left(self) < deadlines_left(old self)
  claim deadlines_left(old self) <= (2 + most_overtimes(self)) * @options.nights
  claim deadlines_left(self) > 0 or @phase is :over(_)

  if @phase is :night(_) {
    @end_night(now)
  } else if @is_quiet() and @overtimes < base_overtimes + @turnout() {
    @overtimes += 1
    @phase = :day(now + @options.phase_length())
  } else {
    @end_day(now)
  }
}

// Whether this game has all that had happened in an earlier version of it.
pub fn Game.keeps_past_of(self, earlier: Game) -> Bool {
  if earlier.phase is :lobby { return true }
  if earlier.phase is :over(_) { return self == earlier }

  // Reports are worked out from the village, the options and the names, so those are part of the
  // past too.
  @village == earlier.village
    and @options == earlier.options
    and (@host, @title, @deck) == (earlier.host, earlier.title, earlier.deck)
    and @nights.first_items(earlier.nights.size) == earlier.nights
    and @days.first_items(earlier.days.size) == earlier.days
    and @players.size == earlier.players.size
    and every seat, was in earlier.players {
      player = @players[seat]
      player.member == was.member
        and player.name == was.name
        and player.role == was.role
        and (player.is_banished or not was.is_banished)
    }
}

// Whether everyone but `member` has the plan and the vote that they had in an earlier version of
// this game. If a night or a day has ended since, that's where they have to be found.
pub fn Game.keeps_choices_of(self, earlier: Game, member: Str) -> Bool {
  if @nights.size + @days.size > earlier.nights.size + earlier.days.size + 1 { return false }
  every seat, player in @players { player.member == member or @keeps_choice_of(earlier, seat) }
}

fn Game.keeps_choice_of(self, earlier: Game, seat: Seat) -> Bool {
  player = @players[seat]
  was: read Player? = earlier.players.get(seat)
  if @nights.get(earlier.nights.size) is some(ended) {
    return player.ballot is none and (player.is_banished or ended.has_followed(seat, was?.plan))
  }

  if @days.get(earlier.days.size) is some(ended) {
    return player.plan is none and seat < ended.ballots.size and ended.ballots[seat] == was?.ballot
  }

  player.plan == was?.plan and player.ballot == was?.ballot
}

// Whether this seat's player was there that night, and did just what they had planned.
fn PastNight.has_followed(self, seat: Seat, plan: Plan?) -> Bool {
  @deeds.any(deed => deed.seat == seat) and @deeds.all(deed => {
    deed.seat != seat or match plan {
      some(:walk(planned)) => deed.walk == planned
      some(:sleep) | none => deed.walk is none
    }
  })
}
