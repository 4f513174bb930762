// What clients are sent. These types are apart from the stored ones, so that a field that's added
// to a Game isn't sent by accident.
import json { Json }
import ./game { Game }
import ./village { Kind, Village }

data PlaceView { mark: Text, name: Text, kind: Kind, lamp: Bool, lanes_to: List<Text> }
data PlayerView { name: Text }

pub data GameView is Json {
  id: Text,
  title: Text,
  drawing: List<Text>,
  places: List<PlaceView>,
  players: List<PlayerView>,
}

pub fn of_game(id: Str, game: Game) -> GameView {
  GameView {
    id,
    title: game.title,
    drawing: game.village.rows.map(row => row),
    places: places_of(game.village),
    players: game.players.map(player => PlayerView { name: player.name }),
  }
}

fn places_of(village: Village) -> List<PlaceView> {
  village.ids().map(id => {
    label = village.label(id)
    lanes_to = village.neighbors(id).map(next => village.label(next).mark)
    PlaceView { mark: label.mark, name: label.name, kind: label.kind, lamp: label.lamp, lanes_to }
  })
}
