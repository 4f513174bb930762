import random
import unicode
import ./editions
import ./game { Game }
import ./roles { Deck }
import ./samples { Ramble, dealt, lobby_of, now, walk_along }
import ./sight
import ./walk { Walk }

// Ann steals a bell in the dark. Bo watches her door, Cy follows her with a lantern, and Di sleeps.
fn night_of_the_theft() -> Game {
  var played = dealt(4, [:mischief_maker])
  played.plan("ann", 1, :walk(walk_along("AB1", :steal_bell, 10)), now)
  played.plan("bo", 1, :walk(walk_along("BA", :watch_door)), now)
  played.plan("cy", 1, :walk(walk_along("CAB1", :guard_bell, 33, lantern: true)), now)
  played.plan("di", 1, :sleep, now)
  played
}

fn view_for(member: Str) -> ReportView {
  played = night_of_the_theft()
  view(played.village, played.report_for(member, 1))
}

// What a member is told of the first night.
fn sentences(played: Game, member: Str) -> List<Text> {
  report = view(played.village, played.report_for(member, 1))
  [report.text] + report.sightings.map(sighting => sighting.text)
}

fn told_to(member: Str) -> List<Text> { sentences(night_of_the_theft(), member) }

test "a thief is told whom they passed" {
  expect told_to("ann") == [
    "You reached Belfry 1 at 00:34, and you made off with the bell.",
    "From 00:02 to 00:05 you heard footsteps near House B.",
    "From 00:06 to 00:07 you heard footsteps near House A.",
    "From 00:10 to 00:13 you saw someone in a green cloak watching the door of House A.",
    "From 00:14 to 00:15 you saw a shadow watching the door of House A.",
    "From 00:40 to 00:41 you saw a shadow with a lantern going from House B toward Belfry 1.",
    "From 00:42 to 00:43 you saw someone in a red cloak with a lantern going from House B toward Belfry 1.",
    `From 00:44 to 00:47 you saw "cy" with a lantern going from House B toward Belfry 1.`,
    "From 00:48 to 00:51 you saw someone in a red cloak with a lantern standing at Belfry 1.",
    "From 00:52 to 00:57 you saw a shadow with a lantern standing at Belfry 1.",
  ]
}

test "the others each get a different piece of the theft" {
  expect told_to("bo")[1] == `From 00:10 to 00:13 you saw "ann" going from House A toward House B.`
  expect told_to("cy")[0]
    == "You reached Belfry 1 at 00:48, and too little of the night was left for your errand."

  expect told_to("cy")[4]
    == "From 00:39 to 00:59 you found prints of clogs leading from House B toward Belfry 1."

  expect told_to("di")[0] == "You stayed in bed."
  expect told_to("di")[2] == "At 00:41 you heard the bell at Belfry 1 come down with a clang."
  expect clock(125) == "02:05"
}

fn clue_json(member: Str, at: Size) -> Text { json.encode(view_for(member).sightings[at].clue) }

test "a clue's fields say no more than its sentence" {
  expect clue_json("bo", 0) == `{"kind":"glimpse","name":"ann","lantern":false,"from":"A","to":"B"}`
  expect clue_json("bo", 1) == `{"kind":"glimpse","lantern":false,"from":"A","to":"B"}`
  expect clue_json("ann", 2)
    == `{"kind":"glimpse","cloak":"green","lantern":false,"errand":"watch_door","at":"A"}`

  expect clue_json("cy", 3) == `{"kind":"footprints","boots":"clogs","from":"B","to":"1"}`
  expect clue_json("di", 1) == `{"kind":"sound","sound":"clang","near":"1"}`
}

test "a walker who is still on the way at dawn isn't told that they arrived" {
  var played = dealt(4, [:mischief_maker])
  played.plan("ann", 1, :walk(walk_along("AB", :knock, 52)), now)
  played.time_out(now)
  expect view(played.village, played.report_for("ann", 1)).text
    == "Dawn came before you could reach House B."
}

test "nobody is told of a guard or a thief at a bell that has already been carried off" {
  // Ann has the bell at 00:19. Cy comes to guard it at 00:35, and Bo to steal it at 00:36.
  var played = dealt(5, [:mischief_maker, :mischief_maker])
  played.plan("ann", 1, :walk(walk_along("AB1", :steal_bell, lantern: true)), now)
  played.plan("bo", 1, :walk(walk_along("B1", :steal_bell, 20)), now)
  played.plan("cy", 1, :walk(walk_along("CAB1", :guard_bell, 20, lantern: true)), now)
  played.time_out(now)

  (thief, guard) = (sentences(played, "bo"), sentences(played, "cy"))
  expect guard[0] == "You reached Belfry 1 at 00:35, and you stood guard over the belfry."
  expect thief[0] == "You reached Belfry 1 at 00:36, and a guard kept you from the belfry."
  expect guard.any(told => told.ends_with("creeping about the belfry at Belfry 1."))
  expect thief.any(told => told.ends_with("guarding the belfry at Belfry 1."))
}

test "footsteps halfway down a long lane aren't said to be near its end" {
  // Di's house is two squares from the lane that Ann takes, and 22 from the Chapel.
  rows: village.Rows = ["A{"-".repeat(39)}1", "|", "B-C{"-".repeat(17)}D"]
  houses =
    ["A", "B", "C", "D"].map(mark => village.Label { mark, name: "House {mark}", kind: :house })
  drawn =
    Village.draw(rows, houses + [village.Label { mark: "1", name: "the Chapel", kind: :belfry }])

  var played = Game("host", "Bells", drawn, now), rng = random.new(1)
  for name in samples.names[..4] { played.join(name, name) }
  played.deal("host", Deck { mischief_makers: 1 }, edit rng, now)
  route = ["A", "1"].map(mark => drawn.find(mark) else panic("it's drawn"))
  played.plan(
    "ann",
    1,
    :walk(Walk { route: copy route, errand: :stroll, leave_at: 0, lantern: true }),
    now,
  )
  played.time_out(now)

  expect sentences(played, "di")[1..] == [
    "From 00:19 to 00:21 you heard footsteps between House A and the Chapel.",
    "At 00:59 you heard footsteps between House A and the Chapel.",
  ]
}

test "a player's name can't pass for a description of someone else" {
  // Bo wears green, and has signed up under a name that points at Cy.
  var played = lobby_of(1), rng = random.new(1)
  played.join("bo", "someone in a red cloak")
  for name in ["cy", "di"] { played.join(name, name) }
  played.deal("host", Deck { mischief_makers: 1 }, edit rng, now)
  played.plan("ann", 1, :walk(walk_along("A", :watch_door)), now)
  played.plan("bo", 1, :walk(walk_along("BA", :stroll)), now)
  played.time_out(now)
  expect sentences(played, "ann")
    .has(`At 00:08 you saw "someone in a red cloak" taking the air at House A.`)
}

// A sentence for each way that two players with these names could be glimpsed at one place.
fn every_glimpse_of(names: [Text]) -> List<Text> {
  drawn = samples.hamlet()
  narrator = Narrator { village: drawn, names, edition: editions.current }
  var figures: List<sight.Figure> = [:face(0), :face(1), :shadow], told = List<Text>()
  figures.extend(Cloak.all.map(color => sight.Figure.cloak(color)))
  for figure in figures {
    for has_lantern in [false, true] {
      seen = Glimpse { figure, has_lantern, activity: :standing(samples.place("A")) }
      told.push(narrator.tell_sighting(Sighting { first: 0, last: 0, clue: :saw(seen) }))
    }
  }

  told
}

test "two different glimpses never read alike, whatever part of a report a player is named after" {
  set_time_limit(120s)
  for sentence in every_glimpse_of(["ann", "bo"]) {
    for from in 0..sentence.size {
      for to in from + 1..=sentence.size {
        if sentence[from..to] == "ann" { continue }  // That name is taken.
        told = every_glimpse_of(["ann", sentence[from..to]])
        expect Set.of(told).size == told.size
      }
    }
  }
}

// The times and the quotation marks in a sentence, which are how it says when and who.
fn times_and_quotes(sentence: Str) -> List<Text> {
  words = unicode.words(sentence).map(word => word.trim_chars(ascii_set(".,")))
  times = words.filter(word => word.size >= 5 and word.last_bytes(3).starts_with(":"))
  times.map(time => "{time}") + sentence.chars.filter(it => it is '"' | '“' | '”').map(it => "{it}")
}

test "no piece of a report, as a place's name, adds a time or a player to another report" {
  set_time_limit(120s)
  sighting = Sighting { first: 20, last: 20, clue: :heard(:knocking, samples.place("A")) }
  sentence = each(`At 00:20 you saw "bo" at the Inn.`, "From 00:20 to 00:21 you saw “bo” going.")
  letters = sentence.char_list().map(letter => "{letter}")
  for from in 0..letters.size {
    for to in from + 1..=letters.size {
      var legend = samples.legend()
      legend[0].name = "the Bakery.{letters[from..to].join("")}"
      drawn = Village.draw(samples.rows, legend) catch _ { continue }
      narrator = Narrator { village: drawn, names: [], edition: editions.current }
      expect times_and_quotes(narrator.tell_sighting(sighting)) == ["00:20"]
    }
  }
}

test "a report's first sentence agrees with where its walker was in each minute" (ramble: Ramble) {
  drawn = samples.hamlet()
  narrator = Narrator { village: drawn, names: [], edition: editions.current }
  planned = ramble.walk_from(drawn, samples.place("A"))
  for leave_at in 0..=walk.longest_night {
    outing = Outing(drawn, Walk { ..planned, leave_at }, 60)
    poses = List.filled_by(60, minute => outing.pose(minute)).filter_map(pose => pose)
    told = narrator.tell_outing(outing, :too_late)
    if poses.is_empty() {
      expect told == "Dawn came before you set out."
    } else if poses.all(pose => pose.activity is :walking(_)) {
      expect told.starts_with("Dawn came before you could reach ")
    } else {
      expect told.starts_with("You reached ")
    }
  }
}
