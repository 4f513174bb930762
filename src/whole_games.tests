// Plays whole games at random, and compares all that each player is told with plain_night.tests.
import json
import random
import ./game { Game, Plan }
import ./night { Outcome }
import ./notebooks
import ./options { Options }
import ./plain_night
import ./reports
import ./roles { Deck }
import ./samples { Ramble, now }
import ./views
import ./village { Label, Rows, Village }
import ./walk { Walk }

// Its lanes run side by side, so that light and sight have many walls to be stopped by.
const warren: Rows = [
  "A-----B---E",
  "| C-D |   |",
  "| | | |   |",
  "F-1-G-2-H-3",
  "  |     |",
  "I-4---J-5",
]

// Its one long street reaches past the end of every range.
const high_street: Rows = [
  "A-B---1--C-----D-2---E-F",
  "|     |        |       |",
  "G-----3--------H-------I",
]

// Capitals are houses and digits are belfries. About a third of the places get a lamp.
fn random_village(edit rng: random.Rng) -> Village {
  drawings: List<Rows> = [samples.rows, warren, high_street]
  rows = drawings[rng.below(drawings.size)]
  var legend = List<Label>()
  for mark in rows.join("").chars {
    if mark is ' ' | '-' | '|' { continue }
    legend.push(Label {
      mark: "{mark}",
      name: "{mark}",
      kind: if mark.is_digit() { :belfry } else if mark is 'A'..='Z' { :house } else { :corner },
      lamp: rng.below(3) == 0,
    })
  }

  Village.draw(rows, legend) catch _ { panic("these drawings are valid") }
}

// A game on its first night. Each player's name isn't their member id, so the two can't be mixed
// up.
pub fn random_game(edit rng: random.Rng) -> Game {
  options = Options { minutes_to_dawn: rng.between(20, 50), nights: 3 }
  var played = Game("host", "Bells", random_village(edit rng), now, options)
  player_count = rng.between(5, played.village.all_of(:house).size)
  for seat in 0..player_count { played.join("member {seat}", "name {seat}") }
  deck = Deck { mischief_makers: rng.between(2, (player_count - 1) / 2), lookouts: rng.below(3) }
  played.deal("host", deck, edit rng, now)
  played
}

fn random_walk(played: Game, seat: Size, edit rng: random.Rng) -> Walk {
  ramble = Ramble {
    turns: rng.bytes(rng.below(5)),
    errand: u8.wrap(rng.next()),
    leave_at: rng.below(15),
    lantern: rng.chance(0.4),
  }

  ramble.walk_from(played.village, played.home(seat))
}

// Has most of the living plan a walk, and then brings dawn. Returns the walks that were accepted,
// by name.
pub fn play_night(edit played: Game, edit rng: random.Rng) -> Map<Text, Walk> {
  var walks = Map<Text, Walk>()
  number = played.round()
  for seat, player in copy played.players {
    if player.is_banished or rng.below(6) == 0 { continue }

    // Each walk replaces the one before, so that mischief and guards come up more often.
    for _ in 0..=rng.below(12) {
      planned = random_walk(played, seat, edit rng)
      played.plan(player.member, number, :walk(planned), now) catch _ { continue }
      walks[player.name] = planned
      if planned.errand.is_mischief or planned.errand is :guard_bell { break }
    }
  }

  if played.phase is :night(_) { played.time_out(now) }
  walks
}

// One living player votes against another, who lets the day run out. The rest abstain.
pub fn play_day(edit played: Game, edit rng: random.Rng) {
  living = played.seats().filter(seat => not played.players[seat].is_banished)
  pair = rng.sample(living, 2)
  played.vote(played.players[pair[0]].member, played.round(), :against(pair[1]), now)
  for seat in living.filter(seat => not pair.has(seat)) {
    played.vote(played.players[seat].member, played.round(), :abstain, now)
  }

  played.time_out(now)
}

fn plain_night_of(played: Game, walks: Map<Text, Walk>) -> plain_night.Night {
  shown = json.decode<plain_night.Shown>(json.encode(views.of_game("g", played, "host")))
  plain_walks = walks.map((name, planned) => {
    route: List<Text> = planned.route.map(place => played.village.label(place).mark)
    Walk { errand, leave_at, lantern, .. } = planned
    (name, plain_night.Walk { route, errand: errand.name, leave_at, lantern })
  })

  plain_night.Night(shown, Map.of_pairs(plain_walks))
}

fn report_of(played: Game, member: Str, number: Int) -> plain_night.Report {
  sent = json.encode(reports.view(played.village, played.report_for(member, number)))
  json.decode<plain_night.Report>(sent)
}

// Returns the outcomes and the kinds of clue that came up.
fn compare_game(seed: Int) -> Set<Text> {
  var rng = random.new(seed), met = Set<Text>()
  var played = random_game(edit rng)
  while played.phase is :night(_) {
    walks = play_night(edit played, edit rng)
    plain = plain_night_of(played, walks)
    stolen = played.nights[played.round() - 1].stolen_bells
    expect stolen.map(belfry => played.village.label(belfry).mark) == plain.stolen_bells()

    for seat, player in played.players {
      if player.is_banished { continue }
      report = report_of(played, player.member, played.round())
      expect report.outcome == plain.outcome(player.name)
      met.add(report.outcome else "asleep")

      is_lookout = played.role_known_to(player.member, seat) == :lookout
      dawn = played.options.minutes_to_dawn
      expect report.sightings.all(it => 0 <= it.first_minute <= it.last_minute < dawn)
      for minute in 0..dawn {
        current = report.sightings.filter(it => it.first_minute <= minute <= it.last_minute)
        expected = plain.clues(player.name, is_lookout, minute)
        expect current.map(it => "{it.clue}").sorted() == expected.map(it => "{it}").sorted()
        for clue in expected {
          met.add(if clue.between is none { clue.sound else clue.kind } else { "between" })
        }
      }
    }

    play_day(edit played, edit rng)
  }

  met
}

test "each report has just what a plain version of its night gives" (seed: Int) {
  _ = compare_game(seed)
}

// A quick run gives the test above only a few seeds, so these are always played.
test "the plain version agrees in games that have every outcome and kind of clue" {
  set_time_limit(120s)
  var met = Set<Text>()
  for seed in 0..300 { met.add_all(compare_game(seed)) }
  expect met.keys().sorted().join(" ")
    == "answered asleep beaten_to_it bell_guarded between clang done footprints footsteps glimpse knocking too_late unanswered"
}

// Each place is named by its mark, so a sentence's words show which belfries it's about.
fn Game.bells_in(self, sentence: Str) -> List<Text> {
  words = sentence.replace(".", "").replace(",", "").words().list()
  if not words.has("bell") { return [] }
  marks: List<Text> = @village.all_of(:belfry).map(belfry => @village.label(belfry).mark)
  marks.filter(mark => words.has(mark))
}

test "a sentence only speaks of a bell while it hangs, or to say that it has gone" {
  set_time_limit(120s)
  var late_visits = 0
  for seed in 0..300 {
    var rng = random.new(seed)
    var played = random_game(edit rng)
    walks = play_night(edit played, edit rng)
    plain = plain_night_of(played, walks)
    for player in played.players {
      report = reports.view(played.village, played.report_for(player.member, 1))
      if report.walk is some(own) and own.in_time and report.outcome != Outcome.beaten_to_it {
        is_gone = plain.is_bell_gone(own.route[own.route.size - 1], own.arrives_at)
        if is_gone { late_visits += 1 }
        expect not is_gone or played.bells_in(report.text).is_empty()
      }

      for told in json.decode<Sentences>(json.encode(report)).sightings {
        expect not played.bells_in(told.text)
          .any(bell => plain.is_bell_gone(bell, told.last_minute))
      }
    }
  }

  expect late_visits > 0
}

data Sentence { last_minute: Int, text: Text }
data Sentences is json.Json { sightings: List<Sentence> }

data Told { seat: Size, number: Int, report: reports.ReportView }

test "a report stays as it was first told, whatever happens later" (seed: Int) {
  var rng = random.new(seed), told = List<Told>()
  var played = random_game(edit rng)
  while played.phase is :night(_) {
    number = played.round()
    _ = play_night(edit played, edit rng)
    for seat, player in played.players {
      if player.is_banished { continue }
      report = reports.view(played.village, played.report_for(player.member, number))
      told.push(Told { seat, number, report })
    }

    play_day(edit played, edit rng)
    for first in told {
      again = played.report_for(played.players[first.seat].member, first.number)
      expect reports.view(played.village, again) == first.report
    }
  }

  for first in told {
    revealed = played.revealed_report(first.seat, first.number)
    expect reports.view(played.village, revealed) == first.report
  }
}

fn true_alibi(real: Walk?) -> Plan {
  if real is some(walked) { :walk(walked) } else { :sleep }
}

// No alibi, a true one, an invented one, or one that's wrong in a single detail.
fn random_alibi(played: Game, seat: Size, real: Walk?, edit rng: random.Rng) -> Plan? {
  near = real else random_walk(played, seat, edit rng)
  match rng.below(8) {
    0 => none
    1 => :sleep
    2 => :walk(random_walk(played, seat, edit rng))
    3 => :walk(Walk { ..near, leave_at: near.leave_at + 1 })
    4 => :walk(Walk { ..near, lantern: not near.lantern })
    5 if near.errand is :steal_bell => :walk(Walk { ..near, errand: :guard_bell })
    5 if near.errand is :guard_bell => :walk(Walk { ..near, errand: :steal_bell })
    else => true_alibi(real)
  }
}

// The notebook that a player could work out by hand.
fn plain_notebook(played: Game, seat: Size, real: Walk?, sworn: [Plan?]) -> plain_night.Notebook {
  var claimed = Map<Text, Walk>(), names = List<Text>()
  for other, player in played.players {
    if sworn[other] is not none { names.push(player.name) }
    plan = if other == seat { some(true_alibi(real)) } else { sworn[other] }
    if plan is some(:walk(walked)) { claimed[player.name] = walked }
  }

  reader = plain_night.Reader {
    name: played.players[seat].name,
    is_lookout: played.role_known_to(played.players[seat].member, seat) == :lookout,
    report: report_of(played, played.players[seat].member, played.round()),
  }

  plain_night_of(played, claimed).notebook(reader, names)
}

fn notebook_of(played: Game, seat: Size, sworn: [Plan?]) -> plain_night.Notebook {
  written = played.notebook_for(played.players[seat].member, played.round(), sworn)
  json.decode<plain_night.Notebook>(json.encode(notebooks.view(played.village, written)))
}

// Returns the verdicts and the kinds of conflict that came up.
fn compare_notebooks(seed: Int) -> Set<Text> {
  var rng = random.new(seed), met = Set<Text>()
  var played = random_game(edit rng)
  while played.phase is :night(_) {
    walks = play_night(edit played, edit rng)
    real: List<Walk?> = played.players.map(player => walks.get(player.name))
    living = played.seats().filter(seat => not played.players[seat].is_banished)
    var sworn: List<Plan?> = real.map(_ => none), honest = copy sworn
    for seat in living {
      truth = true_alibi(real[seat])
      expect played.check_alibi(played.players[seat].member, played.round(), truth, honest, now)
        == seat
      honest[seat] = truth
      sworn[seat] = random_alibi(played, seat, real[seat], edit rng)
    }

    for seat in living {
      written = notebook_of(played, seat, sworn)
      expect written == plain_notebook(played, seat, real[seat], sworn)
      for finding in written.players {
        other = played.seat_named(:typed(finding.name))
        if sworn[other] == honest[other] { expect finding.verdict == "possible" }
        met.add(finding.verdict)
        for conflict in finding.conflicts { met.add(conflict.kind) }
      }

      expect not notebook_of(played, seat, honest).sightings.any(noted => noted.unexplained)
    }

    play_day(edit played, edit rng)
  }

  met
}

test "each notebook is what its reader could work out, and never doubts the truth" (seed: Int) {
  _ = compare_notebooks(seed)
}

test "the plain notebook agrees in games that have every verdict and kind of conflict" {
  set_time_limit(5m)
  var met = Set<Text>()
  for seed in 0..150 { met.add_all(compare_notebooks(seed)) }
  expect met.keys().sorted().join(" ") == "bell contradicted face knock no_alibi possible unnoticed"
}
