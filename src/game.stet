// One game, from its lobby to its end. Nothing here uses a port: callers pass in the time and who
// is asking.
import server/store
import ./refusal { Refusal }
import ./village { Village }

pub type Title = Text where 1 <= it.size <= 200

// A position in a game's `players`.
pub type Seat = Size

pub type Player {
  pub readonly member: Text,  // the id of their account
  pub readonly name: Text,
}

pub Player is store.Row

pub type Game {
  pub readonly host: Text,  // a member's id
  pub readonly title: Title,
  pub readonly village: Village,
  pub readonly players: List<Player> = [],
}

pub Game is store.Row

pub fn Game.new(host: Str, title: Title, village: Village) -> Game { Game { host, title, village } }

pub fn Game.seat_of(self, member: Str) -> Seat? {
  @players.find_where(player => player.member == member)
}

fn Game.seat_named(self, name: Str) -> Seat {
  @players.find_where(player => player.name == name) else fail Refusal.no_such_player
}

pub fn Game.join(edit self, member: Str, name: Str) {
  if @seat_of(member) is not none { fail Refusal.already_seated }
  if @players.size == @village.all_of(:house).size { fail Refusal.village_full }
  @players.push(Player { member, name })
}

// A player may leave, and the host may turn anyone away.
pub fn Game.unseat(edit self, member: Str, name: Str) {
  seat = @seat_named(name)
  if member != @host and member != @players[seat].member { fail Refusal.not_host }
  _ = @players.remove(seat)
}
