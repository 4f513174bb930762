// A slow, plain version of a night, written from README.md and NOTES.md. It knows a game only by
// the JSON that clients are sent, and it imports none of the program, so that a slip there can't
// change it too. Keep it that way.
import json { Json }

data Place { mark: Text, lamp: Bool }
data Player { name: Text, home: Text, cloak: Text, boots: Text, banished: Bool }
data Options { minutes_to_dawn: Int }

// The parts of a game that anyone is shown.
pub data Shown { drawing: List<Text>, places: List<Place>, players: List<Player>, options: Options }
pub Shown is Json

pub data Walk { route: List<Text>, errand: Text, leave_at: Int, lantern: Bool }

pub data Clue {
  kind: Text,
  name: Text? = none,
  cloak: Text? = none,
  lantern: Bool? = none,
  errand: Text? = none,
  at: Text? = none,
  from: Text? = none,
  to: Text? = none,
  sound: Text? = none,
  near: Text? = none,
  between: List<Text>? = none,
  boots: Text? = none,
}

pub data Sighting { first_minute: Int, last_minute: Int, clue: Clue }
pub data Report { outcome: Text? = none, sightings: List<Sighting> }
pub Report is Json

data Spot { x: Int, y: Int }

// One minute out of doors. Someone who's walking has `from` and `to`, and anyone else has `at`.
data Doing {
  spot: Spot,
  from: Text? = none,
  to: Text? = none,
  at: Text? = none,
  errand: Text? = none,
}

// `minutes` has an entry for each minute until dawn, which is none while they're indoors.
data Person { player: Player, walk: Walk?, minutes: List<Doing?> }

pub type Night { shown: Shown, people: List<Person> }

// `walks` has the walk of each player who goes out, by name.
pub fn Night.new(shown: Shown, walks: Map<Text, Walk>) -> Night {
  people = shown.players.filter(player => not player.banished).map(player => {
    walk: Walk? = walks.get(player.name)
    var minutes = if walk is some(planned) { shown.act_out(planned) } else { [] }
    minutes.grow_to(max(minutes.size, shown.options.minutes_to_dawn), none)
    minutes.truncate(shown.options.minutes_to_dawn)
    Person { player, walk, minutes }
  })

  Night { shown, people }
}

fn Shown.spot_of(self, mark: Str) -> Spot {
  for y, row in @drawing {
    if row.find(mark[0]) is some(x) { return Spot { x, y } }
  }

  panic("every place is drawn")
}

fn apart(a: Spot, b: Spot) -> Int { (a.x - b.x).abs() + (a.y - b.y).abs() }

fn step_toward(a: Spot, b: Spot) -> Spot {
  Spot { x: a.x + (b.x - a.x).sign(), y: a.y + (b.y - a.y).sign() }
}

table minutes_for(errand: Str) -> Int {
  "stroll"     => 1
  "knock"      => 2
  "watch_door" => 20
  "guard_bell" => 15
  "steal_bell" => 8
  "douse_lamp" => 3
  else         => panic("there's no such errand")
}

fn Shown.act_out(self, walk: Walk) -> List<Doing?> {
  var way = List<Doing?>()
  for i in 1..walk.route.size {
    (from, to) = (walk.route[i - 1], walk.route[i])
    var spot = @spot_of(from)
    while spot != @spot_of(to) {
      way.grow_by(if walk.lantern { 1 } else { 2 }, Doing { spot, from, to })
      spot = step_toward(spot, @spot_of(to))
    }
  }

  var minutes = List<Doing?>()
  minutes.grow_by(walk.leave_at, none)
  minutes.extend(way)

  at = walk.route[walk.route.size - 1]
  standing = Doing { spot: @spot_of(at), at }
  if minutes.size + minutes_for(walk.errand) > @options.minutes_to_dawn {
    minutes.grow_by(@options.minutes_to_dawn, standing)
    return minutes
  }

  minutes.grow_by(minutes_for(walk.errand), Doing { ..standing, errand: walk.errand })
  minutes + way.reversed().map(out => out.map(it => Doing { ..it, from: it.to, to: it.from }))
}

// Whether one could go straight from one spot to another without leaving the lanes.
fn Shown.is_in_line(self, a: Spot, b: Spot) -> Bool {
  if a.x != b.x and a.y != b.y { return false }
  lane: u8 = if a.y == b.y { '-' } else { '|' }
  var spot = a
  while spot != b {
    next = step_toward(spot, b)
    for crossed in [spot, next] {
      drawn = @drawing[crossed.y].get(crossed.x) else return false
      if drawn != lane and not @places.any(place => place.mark[0] == drawn) { return false }
    }

    spot = next
  }

  true
}

fn Person.has_lantern(self) -> Bool { @walk?.lantern == true }

fn Person.is_doing(self, minute: Int, errand: Str, at: Str) -> Bool {
  @minutes[minute] is some(doing) and doing.errand == errand and doing.at == at
}

// The last minute that they spend on this errand at this place.
fn Person.ends(self, errand: Str, at: Str) -> Int? {
  @minutes.find_last_where(doing => doing?.errand == errand and doing?.at == at)
}

fn Night.is_lit(self, spot: Spot, minute: Int) -> Bool {
  for person in @people {
    held = person.minutes[minute]?.spot else continue
    if person.has_lantern() and apart(held, spot) <= 1 and @shown.is_in_line(held, spot) {
      return true
    }
  }

  for place in @shown.places {
    if not place.lamp { continue }
    lamp = @shown.spot_of(place.mark)
    if apart(lamp, spot) > 2 or not @shown.is_in_line(lamp, spot) { continue }
    if not @people.any(
      person => person.ends("douse_lamp", place.mark) is some(last) and last < minute
    ) {
      return true
    }
  }

  false
}

fn Night.is_guarded(self, belfry: Str, minute: Int) -> Bool {
  @people.any(person => person.is_doing(minute, "guard_bell", belfry))
}

// The name of whoever gets this belfry's bell.
fn Night.thief_of(self, belfry: Str) -> Text? {
  for minute in 0..@shown.options.minutes_to_dawn {
    if @is_guarded(belfry, minute) { continue }
    for person in @people {
      if person.ends("steal_bell", belfry) == minute { return person.player.name }
    }
  }

  none
}

// Whether this belfry's bell was carried off tonight, before this minute began.
pub fn Night.is_bell_gone(self, belfry: Str, minute: Int) -> Bool {
  thief = @thief_of(belfry) else return false
  @person(thief).ends("steal_bell", belfry) is some(last) and last < minute
}

pub fn Night.stolen_bells(self) -> List<Text> {
  @shown.places.map(place => place.mark).filter(mark => @thief_of(mark) is not none)
}

fn Night.person(self, name: Str) -> read Person {
  @people.first_where(person => person.player.name == name) else panic("only the living are asked")
}

// Returns none for someone who stayed in bed.
pub fn Night.outcome(self, name: Str) -> Text? {
  walk = try @person(name).walk
  at = walk.route[walk.route.size - 1]
  last = @person(name).ends(walk.errand, at) else return "too_late"
  if walk.errand == "knock" {
    is_in = @people.any(person => person.player.home == at and person.minutes[last] is none)
    return if is_in { "answered" } else { "unanswered" }
  }

  if walk.errand != "steal_bell" or @thief_of(at) == name { return "done" }
  if @is_guarded(at, last) { "bell_guarded" } else { "beaten_to_it" }
}

fn Night.glimpse(
  self,
  witness: Person,
  extra: Int,
  other: Person,
  minute: Int,
  is_lit: Bool,
) -> Clue? {
  (here, there) = (try witness.minutes[minute], try other.minutes[minute])
  if not @shown.is_in_line(here.spot, there.spot) { return none }

  Doing { spot, from, to, at, errand } = there
  shadow = Clue { kind: "glimpse", lantern: other.has_lantern(), errand, at, from, to }
  distance = apart(here.spot, spot)
  if (other.has_lantern() and distance <= 3 + extra)
      or (here.errand == "watch_door" and distance <= 1) {
    return Clue { ..shadow, name: other.player.name }
  }

  if distance <= 1 + extra or (is_lit and distance <= 5 + extra) {
    return Clue { ..shadow, cloak: other.player.cloak }
  }

  if distance <= 2 + extra or (is_lit and distance <= 8 + extra) { shadow } else { none }
}

// What the other walkers decide for one of them.
data Luck { is_lit: Bool, gets_bell: Bool }

fn Night.sound(self, witness: Person, extra: Int, other: Person, minute: Int, luck: Luck) -> Clue? {
  there = try other.minutes[minute]
  ear = witness.minutes[minute]?.spot else @shown.spot_of(witness.player.home)
  distance = apart(ear, there.spot) - extra
  if there.from is some(from) and there.to is some(to) {
    if distance > 3 or @glimpse(witness, extra, other, minute, luck.is_lit) is not none {
      return none
    }

    (behind, ahead) =
      (apart(there.spot, @shown.spot_of(from)), apart(there.spot, @shown.spot_of(to)))
    if behind > 3 and ahead > 3 {
      ends = @shown.places.map(place => place.mark).filter(mark => mark == from or mark == to)
      return Clue { kind: "sound", sound: "footsteps", between: ends }
    }

    return Clue { kind: "sound", sound: "footsteps", near: if ahead < behind { to } else { from } }
  }

  near = try there.at
  if there.errand == "knock" and distance <= 6 {
    return Clue { kind: "sound", sound: "knocking", near }
  }

  if other.ends("steal_bell", near) == minute and luck.gets_bell {
    if distance <= 16 { return Clue { kind: "sound", sound: "clang", near } }
  }

  none
}

fn Night.prints(self, witness: Person, other: Person, minute: Int) -> List<Clue> {
  if not witness.has_lantern() { return [] }
  here = witness.minutes[minute] else return []
  other.minutes[..minute].filter_map(earlier => {
    there = try earlier
    if there.from is none or apart(here.spot, there.spot) > 1 { return none }
    if not @shown.is_in_line(here.spot, there.spot) { return none }
    Clue { kind: "footprints", boots: other.player.boots, from: there.from, to: there.to }
  })
}

fn Night.clues_from(
  self,
  name: Str,
  is_lookout: Bool,
  other: Person,
  minute: Int,
  luck: Luck,
) -> List<Clue> {
  (witness, extra) = (@person(name), if is_lookout { 2 } else { 0 })
  var clues = @prints(witness, other, minute)
  if @glimpse(witness, extra, other, minute, luck.is_lit) is some(seen) { clues.push(seen) }
  if @sound(witness, extra, other, minute, luck) is some(heard) { clues.push(heard) }
  clues
}

// All that a player notices in one minute, each clue once.
pub fn Night.clues(self, name: Str, is_lookout: Bool, minute: Int) -> List<Clue> {
  var clues = List<Clue>()
  for other in @people {
    if other.player.name == name { continue }
    there = other.minutes[minute]
    luck = Luck {
      is_lit: there is some(doing) and @is_lit(doing.spot, minute),
      gets_bell: there?.errand == "steal_bell"
        and there?.at is some(belfry)
        and @thief_of(belfry) == other.player.name,
    }

    for clue in @clues_from(name, is_lookout, other, minute, luck) { clues.push_unique(clue) }
  }

  clues
}

pub data Explanation { fits: List<Text>, unexplained: Bool }
pub data Conflict { kind: Text, minute: Int }
pub data Finding { name: Text, conflicts: List<Conflict>, verdict: Text }
pub data Notebook { sightings: List<Explanation>, players: List<Finding> }
pub Notebook is Json

// All that a reader knows, apart from what's public.
pub data Reader { name: Text, is_lookout: Bool, report: Report }

// This night has to have the reader's real walk and the others' claimed ones. `sworn` has the names
// of those who gave alibis.
pub fn Night.notebook(self, reader: Reader, sworn: [Text]) -> Notebook {
  others = @people.filter(person => person.player.name != reader.name)
  sightings = reader.report.sightings.map(sighting => {
    var fits = List<Text>(), explained = Set<Int>()
    for other in others {
      if not sworn.has(other.player.name) { continue }
      for minute in sighting.first_minute..=sighting.last_minute {
        if not @tries(reader, other, minute).any(clues => clues.has(sighting.clue)) { continue }
        fits.push_unique(other.player.name)
        explained.add(minute)
      }
    }

    Explanation {
      fits,
      unexplained: explained.size <= sighting.last_minute - sighting.first_minute,
    }
  })

  players = others.map(other => {
    name = other.player.name
    if not sworn.has(name) { return Finding { name, conflicts: [], verdict: "no_alibi" } }
    kinds = List.filled_by(other.minutes.size, minute => @conflicts(reader, other, minute))
    conflicts = ["face", "unnoticed", "knock", "bell"].filter_map(kind => {
      Conflict { kind, minute: try kinds.find_where(found => found.has(kind)) }
    })

    Finding {
      name,
      conflicts,
      verdict: if conflicts.size > 0 { "contradicted" } else { "possible" },
    }
  })

  Notebook { sightings, players }
}

// What an alibi would give the reader in one minute, in each way that it's tried.
fn Night.tries(self, reader: Reader, other: Person, minute: Int) -> List<List<Clue>> {
  var tries = List<List<Clue>>()
  for is_lit in [true, false] {
    if other.has_lantern() and not is_lit { continue }
    for gets_bell in [true, false] {
      luck = Luck { is_lit, gets_bell }
      tries.push(@clues_from(reader.name, reader.is_lookout, other, minute, luck))
    }
  }

  tries
}

// The kinds of conflict that an alibi has in one minute.
fn Night.conflicts(self, reader: Reader, other: Person, minute: Int) -> List<Text> {
  current = reader.report.sightings.filter(it => it.first_minute <= minute <= it.last_minute)
  (noticed, tries) = (current.map(it => it.clue), @tries(reader, other, minute))
  var kinds = List<Text>()
  for clue in noticed {
    if clue.name == other.player.name and not tries.any(clues => clues.has(clue)) {
      kinds.push("face")
    }

    if clue.sound == "clang" and clue.near is some(belfry) {
      if other.is_doing(minute, "guard_bell", belfry) { kinds.push("bell") }
    }
  }

  if tries.all(clues => clues.any(clue => not noticed.has(clue))) { kinds.push("unnoticed") }
  if @person(reader.name).ends("knock", other.player.home) == minute {
    claimed = if other.minutes[minute] is none { "answered" } else { "unanswered" }
    if reader.report.outcome != claimed { kinds.push("knock") }
  }

  kinds
}
