// One game, from its lobby to its end. Nothing here uses a port: callers pass in the time and who
// is asking.
import random
import server/store
import ./refusal { Refusal }
import ./roles { Deck, Outfit, Role }
import ./village { PlaceId, Village }

pub type Title = Text where 1 <= it.size <= 200

// A position in a game's `players`.
pub type Seat = Size

pub type Phase = lobby | night

// The private fields of a Player and of a Game are the secrets. Only a method that takes who is
// asking may give one out.
pub type Player {
  pub readonly member: Text,  // the id of their account
  pub readonly name: Text,
  role: Role = :villager,
}

pub Player is store.Row

pub type Game {
  pub readonly host: Text,  // a member's id
  pub readonly title: Title,
  pub readonly village: Village,
  pub readonly players: List<Player> = [],
  pub readonly deck: Deck? = none,
  pub readonly phase: Phase = :lobby,
}

pub Game is store.Row

pub fn Game.new(host: Str, title: Title, village: Village) -> Game { Game { host, title, village } }

pub fn Game.seat_of(self, member: Str) -> Seat? {
  @players.find_where(player => player.member == member)
}

fn Game.seat_named(self, name: Str) -> Seat {
  @players.find_where(player => player.name == name) else fail Refusal.no_such_player
}

pub fn Game.join(edit self, member: Str, name: Str) {
  if @phase is not :lobby { fail Refusal.already_dealt }
  if @seat_of(member) is not none { fail Refusal.already_seated }
  if @players.size == @village.all_of(:house).size { fail Refusal.village_full }
  @players.push(Player { member, name })
}

// A player may leave, and the host may turn anyone away.
pub fn Game.unseat(edit self, member: Str, name: Str) {
  seat = @seat_named(name)
  if member != @host and member != @players[seat].member { fail Refusal.not_host }
  if @phase is not :lobby { fail Refusal.already_dealt }
  _ = @players.remove(seat)
}

pub fn Game.deal(edit self, member: Str, deck: Deck, edit rng: random.Rng) {
  if member != @host { fail Refusal.not_host }
  if @phase is not :lobby { fail Refusal.already_dealt }
  for seat, role in deck.shuffled(@players.size, edit rng) { @players[seat].role = role }
  @deck = deck
  @phase = :night
}

pub fn Game.home(self, seat: Seat) -> PlaceId { @village.all_of(:house)[seat] }

// Outfits depend on how many play, so there are none in the lobby.
pub fn Game.outfit(self, seat: Seat) -> Outfit? {
  if @phase is :lobby { none } else { roles.outfit_for(seat, @players.size) }
}

// Returns a seat's role if this member may know it. Mischief makers know each other.
pub fn Game.role_known_to(self, member: Str, seat: Seat) -> Role? {
  claim if result is some(role) { role == @players[seat].role }
  claim if result is not none {
    any asker in @players {
      asker.member == member
        and (@players[seat].member == member
          or (asker.role is :mischief_maker and result == asker.role))
    }
  }

  if @phase is :lobby { return none }
  own = try @seat_of(member)
  role = @players[seat].role
  are_accomplices = role.team is :mischief and @players[own].role.team is :mischief
  if seat == own or are_accomplices { role } else { none }
}
