// One game, from its lobby to its end. Nothing here uses a port: callers pass in the time and who
// is asking. This file has what's saved, what's always true of it, and the questions that many
// rules ask. The rules of play are in the parts below.
//
// The private fields in this module are the game's secrets, and every part can read them. Until
// it's over, only a method that takes who is asking may give one out.
part game/names
part game/lobby
part game/nights
part game/reports
part game/notebooks
part game/talk
part game/votes
part game/deadlines
part game/save_checks
part game/specs

import random
import time { Date }
import unicode
import server/store
import ./ballot { Ballot }
import ./editions { Edition }
import ./evidence { Sighting }
import ./night { Night, Outcome, Walker }
import ./notebook { Inquiry, Notebook }
import ./options { Options }
import ./refusal { Refusal }
import ./roles { Deck, Outfit, Role, Team }
import ./victory { Standing }
import ./village { PlaceId, Village }
import ./walk { Outing, Walk }

pub type Title = Text where 1 <= it.size <= 200

// A position in a game's `players`.
pub type Seat = Size

pub type Phase = lobby | night(ends: Moment) | day(ends: Moment) | over(winner: Team)
pub type Plan = sleep | walk(Walk)

pub fn Plan.as_walk(self) -> Walk? {
  if self is :walk(planned) { planned } else { none }
}

// What a living player did on a night that's over. They have no walk if they stayed in bed.
data Deed { seat: Seat, walk: Walk? }

pub type PastNight {
  pub readonly stolen_bells: List<PlaceId>,
  deeds: List<Deed>,
  edition: Edition = :first,  // Nights of the first edition were saved without one.
}

pub PastNight is store.Row

// `ballots` has an entry for each seat. A day `fell_short` if too few took part for them to be
// counted. Days that were saved before that rule were all counted, and keep their verdicts.
pub data PastDay { ballots: List<Ballot?>, banished: Seat?, fell_short: Bool = false }

pub type Player {
  pub readonly member: Text,  // the id of their account
  pub readonly name: Text,
  pub readonly is_banished: Bool = false,
  pub readonly ballot: Ballot? = none,  // for today
  role: Role = :villager,
  plan: Plan? = none,  // for tonight
}
  claim if @is_banished { @ballot is none }

pub Player is store.Row

pub type Game {
  pub readonly host: Text,               // a member's id
  pub readonly hosted_on: Date? = none,  // Games from before the daily limits have none.
  pub readonly title: Title,
  pub readonly village: Village,
  pub readonly options: Options,
  pub readonly players: List<Player> = [],
  turned_away: List<Text> = [],  // the members whom the host has unseated
  pub readonly deck: Deck? = none,
  pub readonly phase: Phase = :lobby,
  pub readonly overtimes: Size = 0,  // that today has had, including the one that's running
  pub readonly nights: List<PastNight> = [],
  pub readonly days: List<PastDay> = [],
}
  // A member has one seat, and so one vote.
  // allow(slow-guard): a game has at most 25 players
  claim every seat, player in @players {
    every earlier in 0..seat { @players[earlier].member != player.member }
  }

  // Whoever has been turned away has no seat, and stays turned away.
  // allow(slow-guard): a game has at most 25 players
  claim every player in @players { not @turned_away.has(player.member) }
  claim every method {
    every kept_out in old @turned_away { @turned_away.has(kept_out) }
  }

  // A player is banished exactly if, on a day that was counted, they had the most votes.
  // allow(slow-guard): a game has at most 25 players and 30 days
  claim every seat, player in @players {
    player.is_banished == any day in @days { day.banished == seat }
  }

  claim every day in @days {
    if day.fell_short { day.banished is none } else { ballot.is_fair(day.ballots, day.banished) }
  }

  // Nights and days take turns, and a game that has had all of its days is over.
  claim match @phase {
    :lobby => @nights.is_empty() and @days.is_empty()
    :night(_) => @nights.size == @days.size < @options.nights
    :day(_) => @nights.size == @days.size + 1 <= @options.nights
    :over(_) => @nights.size == @days.size <= @options.nights
  }

  // A plan lasts for one night, and a vote for one day.
  claim every player in @players {
    (player.plan is none or @phase is :night(_)) and (player.ballot is none or @phase is :day(_))
  }

  // Overtime belongs to one day.
  claim @overtimes == 0 or @phase is :day(_)

  // Nothing sets a new deadline without using one up, or adds to the number that may be left.
  claim every method {
    old @phase is :lobby
      or (@phase == old @phase and deadlines_left(self) == deadlines_left(old self))
      or (@phase is not :lobby and deadlines_left(self) < deadlines_left(old self))
  }

  // However a day ends, it's counted by today's rule.
  claim every method {
    @days == old @days
      or (@days.last() is some(ended) and has_counted(old self, ended.ballots, self))
  }

pub Game is store.Row

pub fn Game.new(
  host: Str,
  title: Title,
  village: Village,
  now: Moment,
  options: Options = Options {},
) -> Game {
  Game { host, hosted_on: time.date(now), title, village, options }
}

pub fn Game.seat_of(self, member: Str) -> Seat? {
  @players.find_where(player => player.member == member)
}

fn Game.living_seat(self, member: Str) -> Seat {
  seat = @seat_of(member) else fail Refusal.not_playing
  if @players[seat].is_banished { fail Refusal.banished }
  seat
}

pub fn Game.seats(self) -> List<Seat> { List.filled_by(@players.size, seat => seat) }

pub fn Game.home(self, seat: Seat) -> PlaceId { @village.all_of(:house)[seat] }

// Outfits depend on how many play, so there are none in the lobby.
pub fn Game.outfit(self, seat: Seat) -> Outfit? {
  if @phase is :lobby { none } else { roles.outfit_for(seat, @players.size) }
}

// Returns a seat's role if this member may know it.
pub fn Game.role_known_to(self, member: Str, seat: Seat) -> Role? {
  claim if result is some(role) { role == @players[seat].role }
  claim if result is not none and not @players[seat].is_banished and @phase is not :over(_) {
    @players[seat].member == member
      or (result == Role.mischief_maker
        and any asker in @players { asker.member == member and asker.role is :mischief_maker })
  }

  if @phase is :lobby { return none }
  role = @players[seat].role
  if @players[seat].is_banished or @phase is :over(_) { return role }
  own = try @seat_of(member)
  are_accomplices = role.team is :mischief and @players[own].role.team is :mischief
  if seat == own or are_accomplices { role } else { none }
}

// The number of this night, or of the night before this day. The first is 1.
pub fn Game.round(self) -> Int {
  if @phase is :night(_) { @nights.size + 1 } else { @nights.size }
}

pub fn Game.has_begun_day(self, number: Int) -> Bool { 1 <= number <= @nights.size }

fn Game.check_day(self, number: Int, now: Moment) {
  :day(ends) = @phase else fail Refusal.wrong_time
  if number != @round() or now >= ends { fail Refusal.wrong_time }
}
