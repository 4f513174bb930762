// What `State.rules` asks of a game each time that it's saved. These check the other parts, so they
// mustn't share a rule with them, however alike they look.
part of game

// Whether this game has all that had happened in an earlier version of it.
pub fn Game.keeps_past_of(self, earlier: Game) -> Bool {
  if earlier.phase is :lobby { return true }
  if earlier.phase is :over(_) { return self == earlier }

  // Reports are worked out from the village, the options and the names, so those are part of the
  // past too.
  @village == earlier.village
    and @options == earlier.options
    and (@host, @title, @deck) == (earlier.host, earlier.title, earlier.deck)
    and @nights.first_items(earlier.nights.size) == earlier.nights
    and @days.first_items(earlier.days.size) == earlier.days
    and @players.size == earlier.players.size
    and every seat, was in earlier.players {
      player = @players[seat]
      player.member == was.member
        and player.name == was.name
        and player.role == was.role
        and (player.is_banished or not was.is_banished)
    }
}

// Whether everyone but `member` has the plan and the vote that they had in an earlier version of
// this game. If a night or a day has ended since, that's where they have to be found.
pub fn Game.keeps_choices_of(self, earlier: Game, member: Str) -> Bool {
  if @nights.size + @days.size > earlier.nights.size + earlier.days.size + 1 { return false }
  every seat, player in @players { player.member == member or @keeps_choice_of(earlier, seat) }
}

fn Game.keeps_choice_of(self, earlier: Game, seat: Seat) -> Bool {
  player = @players[seat]
  was: read Player? = earlier.players.get(seat)
  if @nights.get(earlier.nights.size) is some(ended) {
    return player.ballot is none and (player.is_banished or ended.has_followed(seat, was?.plan))
  }

  if @days.get(earlier.days.size) is some(ended) {
    return player.plan is none and seat < ended.ballots.size and ended.ballots[seat] == was?.ballot
  }

  player.plan == was?.plan and player.ballot == was?.ballot
}

// Whether this seat's player was there that night, and did just what they had planned.
fn PastNight.has_followed(self, seat: Seat, plan: Plan?) -> Bool {
  @deeds.any(deed => deed.seat == seat) and @deeds.all(deed => {
    deed.seat != seat or match plan {
      some(:walk(planned)) => deed.walk == planned
      some(:sleep) | none => deed.walk is none
    }
  })
}
