// One game, from its lobby to its end. Nothing here uses a port: callers pass in the time and who
// is asking.
import server/store
import ./village { Village }

pub type Title = Text where 1 <= it.size <= 200

pub type Game {
  pub readonly host: Text,  // a member's id
  pub readonly title: Title,
  pub readonly village: Village,
}

pub Game is store.Row

pub fn Game.new(host: Str, title: Title, village: Village) -> Game { Game { host, title, village } }
