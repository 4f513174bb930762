// A digit is a vote against that seat, `a` abstains, and a dot casts no vote.
fn verdict_of(votes: Str) -> Size? {
  verdict(votes.bytes.map(vote => match vote {
    '.' => none
    'a' => some(Ballot.abstain)
    else => some(Ballot.against(vote - '0'))
  }))
}

test "whoever has the most votes is banished, even without a majority" {
  expect verdict_of("1011") == 1
  expect verdict_of("12334") == 3
  expect verdict_of("aa.0") == 0
}

test "a tie for the most votes banishes nobody, and nor does silence" {
  expect verdict_of(each("1010", "1230", "11220", "aaaa", "....", "")) is none
}
