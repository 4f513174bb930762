import ./samples { names, lobby_of }

fn seated(game: Game) -> List<Text> { game.players.map(player => player.name) }

test "there's one seat for each house, and a member takes only one" {
  var game = lobby_of(5)
  expect game.join("ann", "ann") fails :already_seated
  game.join("flo", "flo")
  expect game.join("gus", "gus") fails :village_full
  expect seated(game) == names
}

test "a seat is given up by its player or the host, and by nobody else" {
  var game = lobby_of(4)
  expect game.unseat("bo", "cy") fails :not_host
  expect game.unseat("host", "gus") fails :no_such_player
  game.unseat("bo", "bo")
  game.unseat("host", "cy")
  expect seated(game) == ["ann", "di"]
}
