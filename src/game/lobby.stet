// Taking a seat, losing one, and the deal.
part of game

pub fn Game.join(edit self, member: Str, name: Str) {
  // Anyone who hasn't been turned away can take a free seat.
  claim succeeds == may_sit_down(old self, member)

  if @phase is not :lobby { fail Refusal.already_dealt }
  if @turned_away.has(member) { fail Refusal.turned_away }
  if @seat_of(member) is not none { fail Refusal.already_seated }
  if @players.size == @village.all_of(:house).size { fail Refusal.village_full }
  @players.push(Player { member, name })
}

// A player may leave and come back, and the host may turn anyone else away for good.
pub fn Game.unseat(edit self, member: Str, named: Named) {
  // It turns away whoever loses their seat at another's hand, and nobody else.
  claim every other: Text {
    has_lost_seat = is_seated(old self, other) and not is_seated(self, other)
    @turned_away.has(other)
      == ((old @turned_away).has(other) or (has_lost_seat and other != member))
  }

  // Naming a member frees their seat, and never another's.
  claim if succeeds and named is :member(id) { not is_seated(self, id) }
  claim if named is :member(id) {
    every was in old @players { was.member == id or is_seated(self, was.member) }
  }

  seat = @seat_named(named)
  if member != @host and member != @players[seat].member { fail Refusal.not_host }
  if @phase is not :lobby { fail Refusal.already_dealt }
  leaver = @players.remove(seat).member
  if leaver != member { @turned_away.push(leaver) }
}

// The host's powers end with the deal.
pub fn Game.check_host_in_lobby(self, member: Str) {
  if member != @host { fail Refusal.not_host }
  if @phase is not :lobby { fail Refusal.already_dealt }
}

pub fn Game.deal(edit self, member: Str, deck: Deck, edit rng: random.Rng, now: Moment) {
  @check_host_in_lobby(member)
  for seat, role in deck.shuffled(@players.size, edit rng) { @players[seat].role = role }
  @deck = deck
  @phase = :night(now + @options.phase_length())
}
