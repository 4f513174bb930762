// Counting a day's votes.

// A ballot names a seat.
pub type Ballot = against(Size) | abstain

// Returns the seat that has more votes than any other, if there is one. `ballots` has one entry for
// each seat, which is none if its player cast no vote.
pub fn verdict(ballots: [Ballot?]) -> Size? {
  claim is_fair(ballots, result)

  tally =
    List.filled_by(ballots.size, seat => ballots.count(ballot => ballot == Ballot.against(seat)))
  prove every seat in 0..ballots.size { tally[seat] == votes_against(ballots, seat) }
  leader = try tally.find_max_by(votes => votes)
  is_tied = any seat, votes in tally { seat != leader and votes == tally[leader] }
  if is_tied or tally[leader] == 0 { none } else { leader }
}

spec fn votes_against(ballots: [Ballot?], seat: Size) -> Int {
  ballots.count(ballot => ballot == Ballot.against(seat))
}

pub spec fn leads(ballots: [Ballot?], seat: Size) -> Bool {
  votes = votes_against(ballots, seat)
  votes > 0
    and every other in 0..ballots.size { other == seat or votes_against(ballots, other) < votes }
}

// Whether the seat that's banished is the one that leads, or none if no seat does.
pub spec fn is_fair(ballots: [Ballot?], banished: Size?) -> Bool {
  (if banished is some(seat) { seat < ballots.size })
    and every seat in 0..ballots.size { leads(ballots, seat) == (banished == seat) }
}

pub proof fn a_tie_spares_both(ballots: [Ballot?], one: Size, other: Size) {
  require one != other, one < ballots.size, other < ballots.size
  require votes_against(ballots, one) == votes_against(ballots, other)

  claim verdict(ballots) != one and verdict(ballots) != other
}
