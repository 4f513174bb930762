// The village and the games that the tests share.
import random
import ./editions
import ./game { Game }
import ./night { Night, Walker }
import ./roles { Deck, Role }
import ./village { Label, PlaceId, Rows, Village }
import ./walk { Errand, Minute, Outing, Walk }

// A to F are houses, 1 to 3 are belfries, and x is a corner. There are lamps at x and 3.
pub const rows: Rows = [
  "A---B-------1",
  "|   |       |",
  "|   |       |",
  "C---x---D---2",
  "    |   |",
  "3---E---F",
]

pub fn legend() -> List<Label> {
  var labels = List<Label>()
  for mark in ["A", "B", "C", "D", "E", "F"] {
    labels.push(Label { mark, name: "House {mark}", kind: :house })
  }

  for mark in ["1", "2", "3"] {
    labels.push(Label { mark, name: "Belfry {mark}", kind: :belfry, lamp: mark == "3" })
  }

  labels + [Label { mark: "x", name: "the Cross", kind: :corner, lamp: true }]
}

pub fn hamlet() -> Village {
  Village.draw(rows, legend()) catch _ { panic("the sample is valid") }
}

pub fn place(mark: Str) -> PlaceId { hamlet().find(mark) else panic("the sample has this mark") }

// When everything happens, unless a test is about time.
pub const now = Moment.epoch()

// Each player's member id is their name too.
pub const names: List<Text> = ["ann", "bo", "cy", "di", "ed", "flo"]

pub fn lobby_of(player_count: Size) -> Game {
  var game = Game("host", "Bells", hamlet(), now)
  for name in names[..player_count] { game.join(name, name) }
  game
}

// A game on its first night, in which the first seats have these roles and the rest are villagers.
pub fn dealt(player_count: Size, first_roles: [Role]) -> Game {
  deck = Deck {
    mischief_makers: first_roles.count(role => role is :mischief_maker),
    lookouts: first_roles.count(role => role is :lookout),
  }

  lobby = lobby_of(player_count)
  var rng = random.new(1)
  loop {
    var game = copy lobby
    game.deal("host", deck, edit rng, now)
    if every seat, role in first_roles { game.role_known_to(names[seat], seat) == role } {
      return game
    }
  }
}

// A walk through the places with these marks.
pub fn walk_along(marks: Str, errand: Errand, leave_at: Minute = 0, lantern: Bool = false) -> Walk {
  Walk { route: marks.char_list().map(mark => place("{mark}")), errand, leave_at, lantern }
}

type Turns = List<u8> where it.size <= 5
type Early = Int where 0 <= it <= 30

// What a test generates in place of a Walk, which would seldom follow the lanes.
pub data Ramble { turns: Turns, errand: u8, leave_at: Early, lantern: Bool }

pub fn Ramble.walk_from(self, drawn: Village, home: PlaceId) -> Walk {
  var route: List<PlaceId> = [home]
  for turn in @turns {
    choices = drawn.neighbors(route[route.size - 1])
    route.push(choices[turn % choices.size])
  }

  label = drawn.label(route[route.size - 1])
  var errands: List<Errand> = match label.kind {
    :house => [:watch_door, :knock]
    :belfry => [:steal_bell, :guard_bell]
    :corner => [:stroll]
  }

  if label.lamp { errands.push(:douse_lamp) }
  Walk { route, errand: errands[@errand % errands.size], leave_at: @leave_at, lantern: @lantern }
}

// A night of 60 minutes, with one walk for each house from A on. The cloaks go red, green, red and
// so on, and the boots go clogs, clogs, hobnails, hobnails.
pub fn night_of(walks: [Walk?], lookout: Size? = none) -> Night {
  drawn = hamlet()
  walkers = List.filled_by(walks.size, who => Walker {
    home: drawn.all_of(:house)[who],
    outfit: roles.outfit_for(who, 6),
    is_lookout: lookout == who,
    outing: walks[who].map(planned => Outing(drawn, planned, 60)),
  })

  Night { village: drawn, dawn: 60, walkers, edition: editions.current }
}

pub fn rambling_night(rambles: [Ramble?], lookout: Size? = none) -> Night {
  drawn = hamlet()
  homes = drawn.all_of(:house)
  walks = List.filled_by(
    rambles.size,
    who => rambles[who].map(ramble => ramble.walk_from(drawn, homes[who])),
  )
  night_of(walks, lookout)
}
