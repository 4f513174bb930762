// One game, from its lobby to its end. Nothing here uses a port: callers pass in the time and who
// is asking.
//
// The private fields in this module are the game's secrets. Until it's over, only a method that
// takes who is asking may give one out.
part game/names
part game/lobby
part game/nights
part game/reports
part game/notebooks
part game/specs

import random
import time { Date }
import unicode
import server/store
import ./ballot { Ballot }
import ./editions { Edition }
import ./evidence { Sighting }
import ./night { Night, Outcome, Walker }
import ./notebook { Inquiry, Notebook }
import ./options { Options }
import ./refusal { Refusal }
import ./roles { Deck, Outfit, Role, Team }
import ./victory { Standing }
import ./village { PlaceId, Village }
import ./walk { Outing, Walk }

pub type Title = Text where 1 <= it.size <= 200

// A position in a game's `players`.
pub type Seat = Size

pub type Phase = lobby | night(ends: Moment) | day(ends: Moment) | over(winner: Team)
pub type Plan = sleep | walk(Walk)

pub fn Plan.as_walk(self) -> Walk? {
  if self is :walk(planned) { planned } else { none }
}

// What a living player did on a night that's over. They have no walk if they stayed in bed.
data Deed { seat: Seat, walk: Walk? }

pub type PastNight {
  pub readonly stolen_bells: List<PlaceId>,
  deeds: List<Deed>,
  edition: Edition = :first,  // The first release didn't save one.
}

pub PastNight is store.Row

// `ballots` has an entry for each seat. A day `fell_short` if too few took part for them to be
// counted. The first two releases counted every day, and those keep their verdicts.
pub data PastDay { ballots: List<Ballot?>, banished: Seat?, fell_short: Bool = false }

pub type Player {
  pub readonly member: Text,  // the id of their account
  pub readonly name: Text,
  pub readonly is_banished: Bool = false,
  pub readonly ballot: Ballot? = none,  // for today
  role: Role = :villager,
  plan: Plan? = none,  // for tonight
}
  claim if @is_banished { @ballot is none }

pub Player is store.Row

pub type Game {
  pub readonly host: Text,               // a member's id
  pub readonly hosted_on: Date? = none,  // The first two releases didn't save this.
  pub readonly title: Title,
  pub readonly village: Village,
  pub readonly options: Options,
  pub readonly players: List<Player> = [],
  turned_away: List<Text> = [],  // the members whom the host has unseated
  pub readonly deck: Deck? = none,
  pub readonly phase: Phase = :lobby,
  pub readonly overtimes: Size = 0,  // that today has had, including the one that's running
  pub readonly nights: List<PastNight> = [],
  pub readonly days: List<PastDay> = [],
}
  // A member has one seat, and so one vote.
  // allow(slow-guard): a game has at most 25 players
  claim every seat, player in @players {
    every earlier in 0..seat { @players[earlier].member != player.member }
  }

  // Whoever has been turned away has no seat, and stays turned away.
  // allow(slow-guard): a game has at most 25 players
  claim every player in @players { not @turned_away.has(player.member) }
  claim every method {
    every kept_out in old @turned_away { @turned_away.has(kept_out) }
  }

  // A player is banished exactly if, on a day that was counted, they had the most votes.
  // allow(slow-guard): a game has at most 25 players and 30 days
  claim every seat, player in @players {
    player.is_banished == any day in @days { day.banished == seat }
  }

  claim every day in @days {
    if day.fell_short { day.banished is none } else { ballot.is_fair(day.ballots, day.banished) }
  }

  // Nights and days take turns, and a game that has had all of its days is over.
  claim match @phase {
    :lobby => @nights.is_empty() and @days.is_empty()
    :night(_) => @nights.size == @days.size < @options.nights
    :day(_) => @nights.size == @days.size + 1 <= @options.nights
    :over(_) => @nights.size == @days.size <= @options.nights
  }

  // A plan lasts for one night, and a vote for one day.
  claim every player in @players {
    (player.plan is none or @phase is :night(_)) and (player.ballot is none or @phase is :day(_))
  }

  // Overtime belongs to one day.
  claim @overtimes == 0 or @phase is :day(_)

  // Nothing sets a new deadline without using one up, or adds to the number that may be left.
  claim every method { moves_toward_its_end(old self, self) }

  // However a day ends, it's counted by today's rule.
  claim every method {
    @days == old @days
      or (@days.last() is some(ended) and has_counted(old self, ended.ballots, self))
  }

pub Game is store.Row

pub fn Game.new(
  host: Str,
  title: Title,
  village: Village,
  now: Moment,
  options: Options = Options {},
) -> Game {
  Game { host, hosted_on: time.date(now), title, village, options }
}

pub fn Game.seat_of(self, member: Str) -> Seat? {
  @players.find_where(player => player.member == member)
}

fn Game.living_seat(self, member: Str) -> Seat {
  seat = @seat_of(member) else fail Refusal.not_playing
  if @players[seat].is_banished { fail Refusal.banished }
  seat
}

pub fn Game.seats(self) -> List<Seat> { List.filled_by(@players.size, seat => seat) }

pub fn Game.home(self, seat: Seat) -> PlaceId { @village.all_of(:house)[seat] }

// Outfits depend on how many play, so there are none in the lobby.
pub fn Game.outfit(self, seat: Seat) -> Outfit? {
  if @phase is :lobby { none } else { roles.outfit_for(seat, @players.size) }
}

// Returns a seat's role if this member may know it.
pub fn Game.role_known_to(self, member: Str, seat: Seat) -> Role? {
  claim if result is some(role) { role == @players[seat].role }
  claim if result is not none and not @players[seat].is_banished and @phase is not :over(_) {
    @players[seat].member == member
      or (result == Role.mischief_maker
        and any asker in @players { asker.member == member and asker.role is :mischief_maker })
  }

  if @phase is :lobby { return none }
  role = @players[seat].role
  if @players[seat].is_banished or @phase is :over(_) { return role }
  own = try @seat_of(member)
  are_accomplices = role.team is :mischief and @players[own].role.team is :mischief
  if seat == own or are_accomplices { role } else { none }
}

// The number of this night, or of the night before this day. The first is 1.
pub fn Game.round(self) -> Int {
  if @phase is :night(_) { @nights.size + 1 } else { @nights.size }
}

pub fn Game.has_begun_day(self, number: Int) -> Bool { 1 <= number <= @nights.size }

// Replaces the member's vote for today. The day ends as soon as everyone has voted.
pub fn Game.vote(edit self, member: Str, number: Int, choice: Ballot, now: Moment) {
  // A living player can always vote by day, for anyone who's living, and nobody else can.
  claim succeeds == may_vote(old self, member, number, choice, now)
  claim if fails { self == old self }

  // It takes the place of their earlier vote, and touches nobody else's. The votes are counted once
  // every living player has one, and not before.
  claim if succeeds {
    ballots = ballots_after(old self, member, choice)
    if every seat, player in old @players { player.is_banished or ballots[seat] is not none } {
      has_counted(old self, ballots, self)
    } else {
      @ballots() == ballots and (@days, @phase, @overtimes) == old (@days, @phase, @overtimes)
    }
  }

  seat = @living_seat(member)
  @check_day(number, now)
  if choice is :against(accused) {
    suspect = @players.get(accused) else fail Refusal.no_such_player
    if suspect.is_banished { fail Refusal.already_banished }
  }

  @players[seat].ballot = choice
  if @players.all(player => player.is_banished or player.ballot is not none) { @end_day(now) }
}

// Returns the member's name, if they may speak on this day.
pub fn Game.speaker(self, member: Str, number: Int, now: Moment) -> Text {
  seat = @living_seat(member)
  @check_day(number, now)
  @players[seat].name
}

// Returns the member's seat, if they may give this alibi. `sworn` has the day's alibis so far, by
// seat. Anyone may claim any errand, since refusing one would give a role away.
pub fn Game.check_alibi(
  self,
  member: Str,
  number: Int,
  claimed: Plan,
  sworn: [Plan?],
  now: Moment,
) -> Seat {
  // Only a living player can give one, for today, once, and in their own seat. They can always
  // claim bed.
  claim if succeeds {
    may_swear(self, member, number, sworn, now) and @players[result].member == member
  }

  claim if claimed is :sleep and may_swear(self, member, number, sworn, now) { succeeds }

  seat = @living_seat(member)
  @check_day(number, now)
  if sworn[seat] is not none { fail Refusal.already_sworn }
  if claimed is :walk(planned) {
    planned.check_route(@village, @home(seat))
    check_bell(planned, @stolen_before(number))
  }

  seat
}

fn Game.check_day(self, number: Int, now: Moment) {
  :day(ends) = @phase else fail Refusal.wrong_time
  if number != @round() or now >= ends { fail Refusal.wrong_time }
}

// Today's ballots so far, by seat.
pub fn Game.ballots(self) -> List<Ballot?> { @players.map(player => player.ballot) }

// How many have voted or abstained today.
fn Game.turnout(self) -> Size { @ballots().count(cast => cast is not none) }

fn Game.is_quiet(self) -> Bool {
  2 * @turnout() < @players.count(player => not player.is_banished)
}

fn Game.end_day(edit self, now: Moment) {
  proved require @phase is :day(_)
  claim has_counted(old self, old @ballots(), self)

  ballots = @ballots()
  fell_short = @is_quiet()
  banished = if fell_short { none } else { ballot.verdict(ballots) }
  players = List.filled_by(@players.size, seat => {
    player = @players[seat]
    Player { ..player, ballot: none, is_banished: player.is_banished or banished == seat }
  })

  winner = @standing_tonight(players).winner()
  @players = players
  @overtimes = 0
  @days.push(PastDay { ballots, banished, fell_short })
  @phase = if winner is some(team) { :over(team) } else { :night(now + @options.phase_length()) }
}

// How the teams will stand if today's vote leaves these players.
fn Game.standing_tonight(self, players: [Player]) -> Standing {
  living = players.filter(player => not player.is_banished)
  Standing {
    mischief_makers: living.count(player => player.role.team is :mischief),
    others: living.count(player => player.role.team is :village),
    bells_stolen: @stolen_bells().size,
    bells: @village.all_of(:belfry).size,
    is_last_day: @days.size + 1 >= @options.nights,
  }
}

pub fn Game.deadline(self) -> Moment? {
  claim (result is none) == (@phase is :lobby | :over(_))

  match @phase {
    :night(ends) | :day(ends) => ends
    :lobby | :over(_) => none
  }
}

// A quiet day may have this many overtimes, and one more for each player who has taken part.
// Without a limit, a game that its players had left would never end.
const base_overtimes = 3

// Ends the night or day whose deadline has come, or gives a quiet day overtime. Whoever has no plan
// stays in bed. The next deadline runs from `now` and not from this one, so that an outage doesn't
// play the game out unseen.
pub fn Game.time_out(edit self, now: Moment) {
  require @deadline() is not none

  claim if old @phase is :night(_) { has_run(old self, plans_in(old self), self) }
  claim if old @phase is :day(_) {
    if is_owed_overtime(old self) {
      has_begun_overtime(old self, now, self)
    } else {
      has_counted(old self, old @ballots(), self)
    }
  }

  // Once half have taken part, nobody is kept waiting. Until then, no day ends at its first
  // deadline, and none that ends costs anyone their place.
  claim if old @phase is :day(_) {
    if half_took_part(old self, old @ballots()) {
      @days.size == old @days.size + 1
    } else {
      (old @overtimes > 0 or @days == old @days)
        and every seat, was in old @players { @players[seat].is_banished == was.is_banished }
    }
  }

  // Deadlines alone end a game, after at most two for each of its nights, and its days' overtimes.
  claim 0 <= deadlines_left(self) < deadlines_left(old self)
  claim deadlines_left(old self) <= (2 + most_overtimes(self)) * @options.nights
  claim deadlines_left(self) > 0 or @phase is :over(_)

  if @phase is :night(_) {
    @end_night(now)
  } else if @is_quiet() and @overtimes < base_overtimes + @turnout() {
    @overtimes += 1
    @phase = :day(now + @options.phase_length())
  } else {
    @end_day(now)
  }
}

// Whether this game has all that had happened in an earlier version of it.
pub fn Game.keeps_past_of(self, earlier: Game) -> Bool {
  if earlier.phase is :lobby { return true }
  if earlier.phase is :over(_) { return self == earlier }

  // Reports are worked out from the village, the options and the names, so those are part of the
  // past too.
  @village == earlier.village
    and @options == earlier.options
    and (@host, @title, @deck) == (earlier.host, earlier.title, earlier.deck)
    and @nights.first_items(earlier.nights.size) == earlier.nights
    and @days.first_items(earlier.days.size) == earlier.days
    and @players.size == earlier.players.size
    and every seat, was in earlier.players {
      player = @players[seat]
      player.member == was.member
        and player.name == was.name
        and player.role == was.role
        and (player.is_banished or not was.is_banished)
    }
}

// Whether everyone but `member` has the plan and the vote that they had in an earlier version of
// this game. If a night or a day has ended since, that's where they have to be found.
pub fn Game.keeps_choices_of(self, earlier: Game, member: Str) -> Bool {
  if @nights.size + @days.size > earlier.nights.size + earlier.days.size + 1 { return false }
  every seat, player in @players { player.member == member or @keeps_choice_of(earlier, seat) }
}

fn Game.keeps_choice_of(self, earlier: Game, seat: Seat) -> Bool {
  player = @players[seat]
  was: read Player? = earlier.players.get(seat)
  if @nights.get(earlier.nights.size) is some(ended) {
    return player.ballot is none and (player.is_banished or ended.has_followed(seat, was?.plan))
  }

  if @days.get(earlier.days.size) is some(ended) {
    return player.plan is none and seat < ended.ballots.size and ended.ballots[seat] == was?.ballot
  }

  player.plan == was?.plan and player.ballot == was?.ballot
}

// Whether this seat's player was there that night, and did just what they had planned.
fn PastNight.has_followed(self, seat: Seat, plan: Plan?) -> Bool {
  @deeds.any(deed => deed.seat == seat) and @deeds.all(deed => {
    deed.seat != seat or match plan {
      some(:walk(planned)) => deed.walk == planned
      some(:sleep) | none => deed.walk is none
    }
  })
}
