// The village that a host draws, and how far apart its squares are.
//
// A drawing is rows of text, with one character for each square. A letter or a digit marks a place,
// and a run of `-` or `|` between two marks is a lane.
import error
import json { Json }
import unicode
import server/store
import ./lookalikes
import ./roles { max_players, min_players }

pub type Coordinate = Int where 0 <= it < 80
pub type Row = Text where it.size <= 80
pub type Rows = List<Row> where it.size <= 80
pub type Mark = Text where it.size == 1 and is_mark(it[0]), "must be one letter or digit"

// `Village.draw` checks its characters, since a bad one has to get `bad_village`.
pub type PlaceName = Text
  where 1 <= it.size <= 80 and it.chars.any(character => character != ' '),
    "must be one line of 1 to 80 bytes"

pub type Kind = house | belfry | corner

// One entry of a drawing's legend.
pub data Label is Json { mark: Mark, name: PlaceName, kind: Kind, lamp: Bool = false }

pub data Square { x: Coordinate, y: Coordinate }
pub data Place { label: Label, square: Square }

// A position in a village's `places`.
pub type PlaceId = distinct u8

pub type Village { pub readonly rows: Rows, pub readonly places: List<Place> }
pub Village is store.Row

fn is_mark(character: u8) -> Bool { character.is_letter() or character.is_digit() }

// The number of squares between two others, going across and then down, through any walls.
pub fn Square.distance(self, other: Square) -> Int { (@x - other.x).abs() + (@y - other.y).abs() }

// The square that's `steps` from this one on the way to another in the same row or column.
pub fn Square.toward(self, other: Square, steps: Int) -> Square {
  Square { x: @x + (other.x - @x).sign() * steps, y: @y + (other.y - @y).sign() * steps }
}

// Fails with a 400 that says what the host has to mend.
pub fn Village.draw(rows: Rows, legend: [Label]) -> Village {
  claim if succeeds {
    every place in result.places { not lookalikes.is_disguised(place.label.name) }
  }

  var places = List<Place>()
  for y, row in rows {
    for x, character in row.bytes {
      if flaw_at(rows, x, y) is some(flaw) { fail bad_drawing(x, y, flaw) }
      if not is_mark(character) { continue }
      label = legend.first_where(label => label.mark[0] == character)
        else fail bad_drawing(x, y, "this mark isn't in the legend")

      if places.any(place => place.label.mark == label.mark) {
        fail bad_drawing(x, y, "this mark is drawn twice")
      }

      places.push(Place { label, square: Square { x, y } })
    }
  }

  village = Village { rows, places }
  village.check_playable(legend)
  village
}

fn bad_village(reason: error.Sentence) -> error.Error {
  error.bad_request(reason, code: "bad_village")
}

fn bad_drawing(x: Size, y: Size, flaw: Literal) -> error.Error {
  bad_village("row {y + 1}, column {x + 1}: {flaw}")
}

// Whatever is outside the drawing is blank.
fn character_at(rows: [Row], x: Int, y: Int) -> u8 { rows.get(y)?.get(x) else ' ' }

fn flaw_at(rows: [Row], x: Size, y: Size) -> Literal? {
  across = [character_at(rows, x - 1, y), character_at(rows, x + 1, y)]
  down = [character_at(rows, x, y - 1), character_at(rows, x, y + 1)]
  match character_at(rows, x, y) {
    ' ' => none
    '-' if across.all(next => next == '-' or is_mark(next)) => none
    '|' if down.all(next => next == '|' or is_mark(next)) => none
    '-' | '|' => "a lane has to run straight from one place to another"
    character if not is_mark(character) => "only letters, digits, spaces, - and | can be drawn"
    _ if across.any(is_mark) or down.any(is_mark) => "two places can't touch"
    else => none
  }
}

fn Village.check_playable(self, legend: [Label]) {
  if legend.size != @places.size {
    fail bad_village("the legend has to list each mark in the drawing once, and no others")
  }

  if @places.first_where(place => lookalikes.is_disguised(place.label.name)) is some(disguised) {
    fail bad_drawing(disguised.square.x, disguised.square.y, lookalikes.rule)
  }

  if @places.first_where(place => could_forge_sighting(place.label.name)) is some(forged) {
    flaw: Literal = "a place's name can't have a colon or a double quotation mark"
    fail bad_drawing(forged.square.x, forged.square.y, flaw)
  }

  if Set.of(legend.map(label => unicode.name_key(label.name))).size != legend.size {
    fail bad_village("each place needs a name of its own")
  }

  if not min_players <= @all_of(:house).size <= max_players {
    fail bad_village("a village needs {min_players} to {max_players} houses")
  }

  if @all_of(:belfry).is_empty() { fail bad_village("a village needs a belfry") }
  if not @is_connected() { fail bad_village("lanes have to lead to every place") }
}

// A report gives a time with a colon, and a player's name in quotes.
fn could_forge_sighting(name: Str) -> Bool { name.chars.any(it => it is ':' | '"' | '“' | '”') }

fn Village.is_connected(self) -> Bool {
  var reached: List<PlaceId> = [PlaceId(0)], explored = 0
  while explored < reached.size {
    for next in @neighbors(reached[explored]) { reached.push_unique(next) }
    explored += 1
  }

  reached.size == @places.size
}

pub fn Village.ids(self) -> List<PlaceId> { List.filled_by(@places.size, i => PlaceId(u8(i))) }

pub fn Village.label(self, id: PlaceId) -> read Label { @places[u8(id)].label }

pub fn Village.square(self, id: PlaceId) -> Square { @places[u8(id)].square }

pub fn Village.find(self, mark: Str) -> PlaceId? {
  @ids().first_where(id => @label(id).mark == mark)
}

// The places of one kind, in reading order.
pub fn Village.all_of(self, kind: Kind) -> List<PlaceId> {
  // So no two seats have the same house.
  claim every i, id in result {
    every earlier in 0..i { u8(result[earlier]) < u8(id) }
  }

  var found = List<PlaceId>()
  for i, place in @places {
    invariant every id in found { u8(id) < i }

    if place.label.kind == kind { found.push(PlaceId(u8(i))) }
  }

  found
}

// The places that are one lane away.
pub fn Village.neighbors(self, id: PlaceId) -> List<PlaceId> {
  @ids().filter(other => @has_lane(id, other))
}

// Whether one lane joins two places, with no other place on the way.
pub fn Village.has_lane(self, from: PlaceId, to: PlaceId) -> Bool {
  (a, b) = (@square(from), @square(to))
  if a.y == b.y and a.x != b.x {
    every x in min(a.x, b.x) + 1..max(a.x, b.x) { character_at(@rows, x, a.y) == '-' }
  } else if a.x == b.x and a.y != b.y {
    every y in min(a.y, b.y) + 1..max(a.y, b.y) { character_at(@rows, a.x, y) == '|' }
  } else {
    false
  }
}

// Whether two squares are on one straight stretch, which may pass through places.
pub fn Village.has_clear_line(self, a: Square, b: Square) -> Bool {
  claim result == is_in_line(self, a, b)

  if a == b { return true }
  if a.y == b.y {
    every x in min(a.x, b.x)..=max(a.x, b.x) { not character_at(@rows, x, a.y) is ' ' | '|' }
  } else if a.x == b.x {
    every y in min(a.y, b.y)..=max(a.y, b.y) { not character_at(@rows, a.x, y) is ' ' | '-' }
  } else {
    false
  }
}

pub fn Village.is_in_view(self, a: Square, b: Square, range: Int) -> Bool {
  claim result == (squares_apart(a, b) <= range and is_in_line(self, a, b))

  a.distance(b) <= range and @has_clear_line(a, b)
}

// The rest of this file is the geometry that claims use. It calls none of the code above, so that a
// slip there can't change it too.

pub spec fn squares_apart(a: Square, b: Square) -> Int { (a.x - b.x).abs() + (a.y - b.y).abs() }

pub spec fn place_at(village: Village, id: PlaceId) -> Place? { village.places.get(u8(id)) }

// Whether no wall stands between two squares.
pub spec fn is_in_line(village: Village, a: Square, b: Square) -> Bool {
  a == b
    or (a.y == b.y and every x in min(a.x, b.x)..=max(a.x, b.x) { is_open(village, x, a.y, '|') })
    or (a.x == b.x and every y in min(a.y, b.y)..=max(a.y, b.y) { is_open(village, a.x, y, '-') })
}

// A blank square is a wall, and so is the side of a lane that runs `crosswise`.
spec fn is_open(village: Village, x: Int, y: Int, crosswise: u8) -> Bool {
  0 <= y < village.rows.size
    and 0 <= x < village.rows[y].size
    and village.rows[y][x] != ' '
    and village.rows[y][x] != crosswise
}
