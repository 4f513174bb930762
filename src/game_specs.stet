// The terms that game.stet's claims are written in. None of this is built into the program.
part of game

spec fn may_vote(game: Game, member: Str, number: Int, choice: Ballot, now: Moment) -> Bool {
  game.phase is :day(deadline)
    and now < deadline
    and number == game.nights.size
    and (any voter in game.players { voter.member == member and not voter.is_banished })
    and match choice {
      :abstain => true
      :against(accused) => game.players.get(accused)?.is_banished == false
    }
}

spec fn ballots_after(game: Game, member: Str, choice: Ballot) -> [Ballot?] {
  game.players.map(player => if player.member == member { some(choice) } else { player.ballot })
}

// Whether a day has ended with these ballots. Their count alone decides who is banished, and no
// vote is carried over to the next day.
spec fn has_counted(before: Game, ballots: [Ballot?], after: Game) -> Bool {
  after.days.size == before.days.size + 1
    and after.days[before.days.size].ballots == ballots
    and after.players.size == before.players.size
    and every seat, player in after.players {
      player.ballot is none
        and player.is_banished == (before.players[seat].is_banished or ballot.leads(ballots, seat))
    }
}
