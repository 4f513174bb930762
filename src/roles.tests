test "a deal has just the roles that the host asked for" (seed: Int) {
  var rng = random.new(seed)
  roles = Deck { mischief_makers: 3, lookouts: 2 }.shuffled(9, edit rng)
  expect Role.all.map(role => roles.count(dealt => dealt == role)) == [4, 2, 3]
}

test "each seat is about as likely as another to get the mischief maker" {
  var rng = random.new(1), times = [0; 4]
  for _ in 0..4_000 {
    roles = Deck { mischief_makers: 1 }.shuffled(4, edit rng)
    times[roles.find(:mischief_maker) else panic("one is dealt")] += 1
  }

  expect times.all(count => 900 < count < 1_100)
}

test "a deal that would settle the game before it began is refused" {
  var rng = random.new(1)
  expect Deck { mischief_makers: 1 }.shuffled(3, edit rng) fails :too_few_players
  expect Deck { mischief_makers: each(0, 3, 7) }.shuffled(6, edit rng) fails :unfair_deck
  expect Deck { mischief_makers: 2, lookouts: 5 }.shuffled(6, edit rng) fails :unfair_deck
}

test "nobody has a cloak or boots all to themselves" {
  for player_count in min_players..=max_players {
    outfits = List.filled_by(player_count, seat => outfit_for(seat, player_count))
    for own in outfits {
      expect outfits.count(other => other.cloak == own.cloak) >= 2
      expect outfits.count(other => other.boots == own.boots) >= 2
    }
  }
}
