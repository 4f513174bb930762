// Today's votes, and the count that ends the day.
part of game

// Replaces the member's vote for today. The day ends as soon as everyone has voted.
pub fn Game.vote(edit self, member: Str, number: Int, choice: Ballot, now: Moment) {
  // A living player can always vote by day, for anyone who's living, and nobody else can.
  claim succeeds == may_vote(old self, member, number, choice, now)
  claim if fails { self == old self }

  // It takes the place of their earlier vote, and touches nobody else's. The votes are counted once
  // every living player has one, and not before.
  claim if succeeds {
    ballots = ballots_after(old self, member, choice)
    if every seat, player in old @players { player.is_banished or ballots[seat] is not none } {
      has_counted(old self, ballots, self)
    } else {
      @ballots() == ballots and (@days, @phase, @overtimes) == old (@days, @phase, @overtimes)
    }
  }

  seat = @living_seat(member)
  @check_day(number, now)
  if choice is :against(accused) {
    suspect = @players.get(accused) else fail Refusal.no_such_player
    if suspect.is_banished { fail Refusal.already_banished }
  }

  @players[seat].ballot = choice
  if @players.all(player => player.is_banished or player.ballot is not none) { @end_day(now) }
}

// Today's ballots so far, by seat.
pub fn Game.ballots(self) -> List<Ballot?> { @players.map(player => player.ballot) }

// How many have voted or abstained today.
fn Game.turnout(self) -> Size { @ballots().count(cast => cast is not none) }

fn Game.is_quiet(self) -> Bool {
  2 * @turnout() < @players.count(player => not player.is_banished)
}

fn Game.end_day(edit self, now: Moment) {
  proved require @phase is :day(_)
  claim has_counted(old self, old @ballots(), self)

  ballots = @ballots()
  fell_short = @is_quiet()
  banished = if fell_short { none } else { ballot.verdict(ballots) }
  players = List.filled_by(@players.size, seat => {
    player = @players[seat]
    Player { ..player, ballot: none, is_banished: player.is_banished or banished == seat }
  })

  winner = @standing_tonight(players).winner()
  @players = players
  @overtimes = 0
  @days.push(PastDay { ballots, banished, fell_short })
  @phase = if winner is some(team) { :over(team) } else { :night(now + @options.phase_length()) }
}

// How the teams will stand if today's vote leaves these players.
fn Game.standing_tonight(self, players: [Player]) -> Standing {
  living = players.filter(player => not player.is_banished)
  Standing {
    mischief_makers: living.count(player => player.role.team is :mischief),
    others: living.count(player => player.role.team is :village),
    bells_stolen: @stolen_bells().size,
    bells: @village.all_of(:belfry).size,
    is_last_day: @days.size + 1 >= @options.nights,
  }
}
