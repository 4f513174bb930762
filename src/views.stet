// What clients are sent. These types are apart from the stored ones, so that a field that's added
// to a Game isn't sent by accident.
import json { Json }
import ./game { Game, Seat }
import ./roles { Boots, Cloak, Deck, Role }
import ./village { Kind, Village }

data PlaceView { mark: Text, name: Text, kind: Kind, lamp: Bool, lanes_to: List<Text> }
data PlayerView { name: Text, home: Text, cloak: Cloak?, boots: Boots?, role: Role? }

pub data GameView is Json {
  id: Text,
  title: Text,
  phase: Text,
  deck: Deck?,
  drawing: List<Text>,
  places: List<PlaceView>,
  players: List<PlayerView>,
}

// The game as one member may see it.
pub fn of_game(id: Str, game: Game, member: Str) -> GameView {
  GameView {
    id,
    title: game.title,
    phase: game.phase.name,
    deck: game.deck,
    drawing: game.village.rows.map(row => row),
    places: places_of(game.village),
    players: List.filled_by(game.players.size, seat => of_player(game, seat, member)),
  }
}

fn of_player(game: Game, seat: Seat, member: Str) -> PlayerView {
  outfit = game.outfit(seat)
  PlayerView {
    name: game.players[seat].name,
    home: game.village.label(game.home(seat)).mark,
    cloak: outfit?.cloak,
    boots: outfit?.boots,
    role: game.role_known_to(member, seat),
  }
}

fn places_of(village: Village) -> List<PlaceView> {
  village.ids().map(id => {
    label = village.label(id)
    lanes_to = village.neighbors(id).map(next => village.label(next).mark)
    PlaceView { mark: label.mark, name: label.name, kind: label.kind, lamp: label.lamp, lanes_to }
  })
}
