// The terms that a game's claims are written in. None of this is built into the program.
part of game

spec fn is_seated(game: Game, member: Str) -> Bool {
  any player in game.players { player.member == member }
}

spec fn may_sit_down(game: Game, member: Str) -> Bool {
  game.phase is :lobby
    and game.players.size != game.village.all_of(:house).size
    and not is_seated(game, member)
    and every kept_out in game.turned_away { kept_out != member }
}

spec fn may_vote(game: Game, member: Str, number: Int, choice: Ballot, now: Moment) -> Bool {
  game.phase is :day(deadline)
    and now < deadline
    and number == game.nights.size
    and (any voter in game.players { voter.member == member and not voter.is_banished })
    and match choice {
      :abstain => true
      :against(accused) => game.players.get(accused)?.is_banished == false
    }
}

spec fn may_swear(game: Game, member: Str, number: Int, sworn: [Plan?], now: Moment) -> Bool {
  game.phase is :day(deadline)
    and now < deadline
    and number == game.nights.size
    and any seat, player in game.players {
      player.member == member and not player.is_banished and sworn.get(seat) is some(none)
    }
}

spec fn ballots_after(game: Game, member: Str, choice: Ballot) -> [Ballot?] {
  game.players.map(player => if player.member == member { some(choice) } else { player.ballot })
}

// Whether as many of the living have voted or abstained as have stayed silent.
spec fn half_took_part(game: Game, ballots: [Ballot?]) -> Bool {
  took_part = ballots.count(cast => cast is not none)
  took_part >= game.players.count(player => not player.is_banished) - took_part
}

// Whether a day has ended with these ballots. A player is banished exactly if half took part and
// that player leads, and no vote is carried over to the next day.
spec fn has_counted(before: Game, ballots: [Ballot?], after: Game) -> Bool {
  after.days.size == before.days.size + 1
    and after.days[before.days.size].ballots == ballots
    and after.players.size == before.players.size
    and every seat, player in after.players {
      player.ballot is none
        and player.is_banished
          == (before.players[seat].is_banished
            or (half_took_part(before, ballots) and ballot.leads(ballots, seat)))
    }
}

// Whether fewer than half have taken part today, and the day may still wait for more.
spec fn is_owed_overtime(game: Game) -> Bool {
  ballots = game.ballots()
  not half_took_part(game, ballots) and game.overtimes < 3 + ballots.count(cast => cast is not none)
}

// Whether the day has one more overtime, of full length from `now`, and nothing else has changed.
spec fn has_begun_overtime(before: Game, now: Moment, after: Game) -> Bool {
  after.phase == :day(now + 1m * before.options.phase_minutes)
    and after.overtimes == before.overtimes + 1
    and after == Game { ..before, phase: after.phase, overtimes: after.overtimes }
}

spec fn may_plan(game: Game, member: Str, number: Int, now: Moment) -> Bool {
  game.phase is :night(deadline)
    and now < deadline
    and number == game.nights.size + 1
    and any player in game.players { player.member == member and not player.is_banished }
}

spec fn plans_in(game: Game) -> [Plan?] { game.players.map(player => player.plan) }

spec fn plans_after(game: Game, member: Str, plan: Plan) -> [Plan?] {
  game.players.map(player => if player.member == member { some(plan) } else { player.plan })
}

// Whether a night has ended with these plans. It has one deed for each living player, which is what
// they planned, and no plan is carried over to the next night.
spec fn has_run(before: Game, plans: [Plan?], after: Game) -> Bool {
  deeds = after.nights.last()?.deeds else return false
  after.nights.size == before.nights.size + 1
    and after.overtimes == 0
    and after.nights[before.nights.size].edition == editions.current
    and blames_timely_thieves(before, after.nights[before.nights.size])
    and (every player in after.players { player.plan is none })
    and (every seat, player in before.players {
      player.is_banished != any deed in deeds { deed.seat == seat }
    })
    and is_in_seat_order(deeds)
    and every deed in deeds {
      deed.seat < plans.size and match plans[deed.seat] {
        some(:walk(planned)) => deed.walk == planned
        some(:sleep) | none => deed.walk is none
      }
    }
}

spec fn is_in_seat_order(deeds: [Deed]) -> Bool {
  every i, deed in deeds {
    every earlier in 0..i { deeds[earlier].seat < deed.seat }
  }
}

// Whether each bell that's saved as stolen was the errand of a thief who had the time for it.
spec fn blames_timely_thieves(game: Game, past: PastNight) -> Bool {
  every belfry in past.stolen_bells {
    any deed in past.deeds {
      deed.walk is some(theft)
        and theft.errand is :steal_bell
        and theft.route.last() == belfry
        and walk.leaves_time(game.village, theft, game.options.minutes_to_dawn)
    }
  }
}

// Whether a night has a walker for each of these deeds, who takes the walk that was saved, from the
// house and in the outfit that everyone is shown for that seat.
spec fn is_replay(game: Game, deeds: [Deed], witness: Seat?, night: Night) -> Bool {
  night.village == game.village
    and night.dawn == game.options.minutes_to_dawn
    and night.walkers.size == deeds.size
    and every i, deed in deeds {
      walker = night.walkers[i]
      walker.home == game.home(deed.seat)
        and (game.phase is :lobby or game.outfit(deed.seat) == walker.outfit)
        and walker.is_lookout
          == (witness == deed.seat and game.players.get(deed.seat)?.role == Role.lookout)
        and walker.outing?.walk == deed.walk
        and if walker.outing is some(outing) {
          outing.dawn == night.dawn and walk.is_laid_out(game.village, outing)
        }
    }
}

// Whether a report tells this seat's side of the saved night, and nothing that didn't happen in it.
spec fn is_report(game: Game, seat: Seat, number: Int, report: Report) -> Bool {
  PastNight { deeds, edition, .. } = game.nights.get(number - 1) else return false
  staged = game.stage(deeds, edition, seat)
  is_replay(game, deeds, seat, staged)
    and report.edition == edition
    and report.names.size == deeds.size
    and (every i, deed in deeds { game.players.get(deed.seat)?.name == report.names[i] })
    and any witness, deed in deeds {
      deed.seat == seat
        and report.outing == staged.walkers[witness].outing
        and report.outcome == staged.outcome(witness)
        and evidence.tells_all(staged, witness, report.sightings)
        and every sighting in report.sightings { evidence.is_truthful(staged, witness, sighting) }
    }
}

spec fn is_true_alibi(deed: Deed, sworn: [Plan?]) -> Bool {
  match sworn.get(deed.seat) {
    some(some(:walk(claimed))) => deed.walk == claimed
    some(some(:sleep)) => deed.walk is none
    else => false
  }
}

// The most nights and days that may be still to end.
spec fn phases_left(game: Game) -> Int {
  2 * game.options.nights - game.nights.size - game.days.size
}

spec fn most_overtimes(game: Game) -> Int { 3 + game.players.size / 2 }

// The most deadlines that may be still to come, whatever the players do.
spec fn deadlines_left(game: Game) -> Int {
  most = most_overtimes(game)
  phases_left(game) + (game.options.nights - game.days.size) * most - min(game.overtimes, most)
}

// Whether two games that aren't over differ only in what's kept from this member: the others' plans
// and past walks, and the roles of the living. A mischief maker does know who the others are.
pub spec fn differ_in_secrets(one: Game, other: Game, member: Str) -> Bool {
  is_in_the_plot = any own in one.players { own.member == member and own.role is :mischief_maker }
  one.phase is not :over(_)
    and (one.host, one.title, one.village, one.options, one.deck, one.phase, one.days)
      == (
        other.host,
        other.title,
        other.village,
        other.options,
        other.deck,
        other.phase,
        other.days,
      )
    and one.turned_away == other.turned_away
    and one.overtimes == other.overtimes
    and one.nights.size == other.nights.size
    and (every i, past in one.nights { past.stolen_bells == other.nights[i].stolen_bells })
    and one.players.size == other.players.size
    and every seat, player in one.players {
      twin = other.players[seat]
      twin == Player { ..player, role: twin.role, plan: twin.plan }
        and (if player.member == member { twin == player })
        and (if player.is_banished { twin.role == player.role })
        and (if is_in_the_plot {
          (twin.role is :mischief_maker) == (player.role is :mischief_maker)
        })
    }
}

// Whether the same players were living on one night of two games, which is public.
pub spec fn have_same_living(one: Game, other: Game, number: Int) -> Bool {
  past = one.nights.get(number - 1) else return true
  twin = other.nights.get(number - 1) else return true
  past.living() == twin.living()
}

// The fields that hold the secrets are private, so secrets.stet gets these facts from here.
pub proof fn secrets_stay_in(one: Game, other: Game, member: Str) {
  require differ_in_secrets(one, other, member)

  claim one.seat_of(member) == other.seat_of(member)
  claim one.plan_of(member) == other.plan_of(member)
  claim one.ballots() == other.ballots()
  claim one.seats() == other.seats()
  claim one.stolen_bells() == other.stolen_bells()
  claim every seat in 0..one.players.size {
    one.role_known_to(member, seat) == other.role_known_to(member, seat)
  }
}

proof fn inquiries_agree(
  one: Game,
  other: Game,
  member: Str,
  own: Seat,
  report: Report,
  living: [Seat],
  sworn: [Plan?],
) {
  require differ_in_secrets(one, other, member) and one.seat_of(member) == own

  claim if one.inquiry(own, report, living, sworn) returns asked
      and other.inquiry(own, report, living, sworn) returns twin {
    asked == twin
  }
}

pub proof fn notebooks_agree(one: Game, other: Game, member: Str, number: Int, sworn: [Plan?]) {
  require differ_in_secrets(one, other, member) and have_same_living(one, other, number)

  claim if one.notebook_for(member, number, sworn) returns written
      and other.notebook_for(member, number, sworn) returns twin {
    if written.report == twin.report { written == twin }
  }

  secrets_stay_in(one, other, member)
  if one.seat_of(member) is some(own) and one.report(own, number) returns report {
    inquiries_agree(one, other, member, own, report, one.nights[number - 1].living(), sworn)
  }
}

// Ties the terms of a game to those of notebook.stet's claims.
proof fn inquiry_is_about_its_night(
  game: Game,
  own: Seat,
  number: Int,
  report: Report,
  sworn: [Plan?],
  asked: Inquiry,
  real: Night,
) {
  require 1 <= number <= game.nights.size, is_report(game, own, number, report)
  require is_in_seat_order(game.nights[number - 1].deeds)
  require real == game.stage(game.nights[number - 1].deeds, game.nights[number - 1].edition, own)
  require asked == game.inquiry(own, report, game.nights[number - 1].living(), sworn)

  claim notebook.is_about(asked, real)
  claim every who, deed in game.nights[number - 1].deeds {
    (who == asked.reader) == (deed.seat == own)
  }

  claim every who, deed in game.nights[number - 1].deeds {
    if deed.seat != own and is_true_alibi(deed, sworn) { notebook.is_honest(asked, real, who) }
  }

  claim every who in 0..real.walkers.size { notebook.lives_alone(real, who) }
}
