// Which player a request means by a name.
part of game

// Whom a request names. It's only `typed` if the name wouldn't log in as any member.
pub type Named = member(id: Text) | typed(name: Text)

pub fn Game.seat_named(self, named: Named) -> Seat {
  // A member is found if they play, and is never mistaken for anyone else.
  claim if named is :member(id) {
    if succeeds { @players.get(result)?.member == id } else { not is_seated(self, id) }
  }

  seat = match named {
    :member(id) => @seat_of(id)
    :typed(name) => seat_among(@players.map(player => player.name), name)
  }

  seat else fail Refusal.no_such_player
}

// Two players may have one `name_key`, as Strauss and Strauß do. It then finds neither.
fn seat_among(names: [Text], typed: Str) -> Seat? {
  (keys, key) = (names.map(name => unicode.name_key(name)), unicode.name_key(typed))
  if keys.count(other => other == key) == 1 { keys.find(key) } else { none }
}
