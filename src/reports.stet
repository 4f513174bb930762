// A player's report of a night, as fields for a program and as sentences for a forum post.
import json { Json }
import ./editions { Edition }
import ./evidence { Clue, Sighting, Sound }
import ./game { Report }
import ./night { Outcome }
import ./roles { Boots, Cloak }
import ./sight { Glimpse }
import ./views { WalkView }
import ./village { PlaceId, Village }
import ./walk { Activity, Errand, Leg, Outing }

// A place is given by its mark. Someone who's walking has `from` and `to`, and anyone else has
// `at`.
data GlimpseView {
  name: Text?,
  cloak: Cloak?,
  lantern: Bool,
  errand: Errand? = none,
  at: Text? = none,
  from: Text? = none,
  to: Text? = none,
}

// Footsteps that aren't `near` a place are `between` the two ends of their lane.
data SoundView { sound: Sound, near: Text? = none, between: List<Text>? = none }

data PrintsView { boots: Boots, from: Text, to: Text }
type ClueView = glimpse(GlimpseView) | sound(SoundView) | footprints(PrintsView)
pub ClueView is Json { tag = :member("kind") }

pub data SightingView { first_minute: Int, last_minute: Int, text: Text, clue: ClueView }

pub data ReportView is Json {
  text: Text,
  walk: WalkView?,
  outcome: Outcome?,
  sightings: List<SightingView>,
}

// `names` has the name of each of the night's walkers.
pub data Narrator { village: read Village, names: [Text], edition: Edition }

pub fn view(village: Village, report: Report) -> ReportView {
  narrator = Narrator { village, names: report.names, edition: report.edition }
  ReportView {
    text: match (report.outing, report.outcome) {
      (some(outing), some(outcome)) => narrator.tell_outing(outing, outcome)
      else => "You stayed in bed."
    },
    walk: report.outing.map(outing => views.of_walk(village, outing)),
    outcome: report.outcome,
    sightings: report.sightings.map(sighting => SightingView {
      first_minute: sighting.first,
      last_minute: sighting.last,
      text: narrator.tell_sighting(sighting),
      clue: narrator.view_clue(sighting.clue),
    }),
  }
}

fn Narrator.mark(self, place: PlaceId) -> Text { @village.label(place).mark }

fn Narrator.name(self, place: PlaceId) -> Text { @village.label(place).name }

fn Narrator.view_clue(self, clue: Clue) -> ClueView {
  match clue {
    :saw(seen) => :glimpse(@view_glimpse(seen))
    :heard(sound, near) => :sound(SoundView { sound, near: @mark(near) })
    :heard_between(one, other) =>
      :sound(SoundView { sound: :footsteps, between: [@mark(one), @mark(other)] })
    :found_prints(boots, leg) =>
      :footprints(PrintsView { boots, from: @mark(leg.from), to: @mark(leg.to) })
  }
}

fn Narrator.view_glimpse(self, seen: Glimpse) -> GlimpseView {
  figure = GlimpseView {
    name: if seen.figure is :face(who) { @names[who] } else { none },
    cloak: if seen.figure is :cloak(color) { color } else { none },
    lantern: seen.has_lantern,
  }

  match seen.activity {
    :walking(leg) => GlimpseView { ..figure, from: @mark(leg.from), to: @mark(leg.to) }
    :working(errand, place) => GlimpseView { ..figure, errand, at: @mark(place) }
    :standing(place) => GlimpseView { ..figure, at: @mark(place) }
  }
}

// Curfew is at midnight.
pub fn clock(minute: Int) -> Text { "{(minute / 60).zero_pad(2)}:{(minute % 60).zero_pad(2)}" }

// What a guard or a thief is said to be at. Its bell may have gone earlier in the night.
fn Narrator.target(self) -> Literal {
  if @edition.says_belfry() { "the belfry" } else { "the bell" }
}

// A thief may yet be foiled, so these words say only what an onlooker would see.
fn Narrator.doing(self, errand: Errand) -> Text {
  match errand {
    :stroll => "taking the air at"
    :knock => "knocking at"
    :watch_door => "watching the door of"
    :guard_bell => "guarding {@target()} at"
    :steal_bell => "creeping about {@target()} at"
    :douse_lamp => "meddling with the lamp at"
  }
}

fn Narrator.ending(self, errand: Errand, outcome: Outcome) -> Text {
  match (errand, outcome) {
    (_, :too_late) => "too little of the night was left for your errand"
    (_, :answered) => "someone answered your knock"
    (_, :unanswered) => "nobody answered your knock"
    (_, :bell_guarded) => "a guard kept you from {@target()}"
    (_, :beaten_to_it) => "another thief got the bell"
    (:watch_door, :done) => "you kept watch on the door"
    (:guard_bell, :done) => "you stood guard over {@target()}"
    (:steal_bell, :done) => "you made off with the bell"
    (:douse_lamp, :done) => "you left the lamp dark"
    (:stroll | :knock, :done) => "you turned for home"
  }
}

fn Narrator.tell_outing(self, outing: Outing, outcome: Outcome) -> Text {
  if outing.walk.leave_at >= outing.dawn and @edition.says_never_left() {
    return "Dawn came before you set out."
  }

  place = @name(outing.walk.destination())
  if outing.arrival() >= outing.dawn { return "Dawn came before you could reach {place}." }
  "You reached {place} at {clock(outing.arrival())}, and {@ending(outing.walk.errand, outcome)}."
}

fn Narrator.tell_sighting(self, sighting: Sighting) -> Text {
  when = if sighting.first == sighting.last {
    "At {clock(sighting.first)}"
  } else {
    "From {clock(sighting.first)} to {clock(sighting.last)}"
  }

  "{when} you {@tell_clue(sighting.clue)}."
}

// The words that follow "you". To have them follow "you would have", pass "seen" as `saw`.
pub fn Narrator.tell_clue(self, clue: Clue, saw: Str = "saw") -> Text {
  match clue {
    :saw(seen) => "{saw} {@tell_figure(seen)} {@tell_activity(seen.activity)}"
    :heard(:footsteps, place) => "heard footsteps near {@name(place)}"
    :heard_between(one, other) => "heard footsteps between {@name(one)} and {@name(other)}"
    :heard(:knocking, house) => "heard knocking at {@name(house)}"
    :heard(:clang, belfry) => "heard the bell at {@name(belfry)} come down with a clang"
    :found_prints(boots, leg) => "found prints of {boots} leading {@tell_leg(leg)}"
  }
}

fn Narrator.tell_figure(self, seen: Glimpse) -> Text {
  figure = match seen.figure {
    :face(who) => @tell_name(who)
    :cloak(color) => "someone in a {color} cloak"
    :shadow => "a shadow"
  }

  if seen.has_lantern { "{figure} with a lantern" } else { figure }
}

// Players choose their names, so without the quotes one could pass for a cloak or a shadow.
fn Narrator.tell_name(self, who: Size) -> Text {
  if @edition.quotes_names() { json.quote(@names[who]) } else { @names[who] }
}

fn Narrator.tell_activity(self, activity: Activity) -> Text {
  match activity {
    :walking(leg) => "going {@tell_leg(leg)}"
    :working(errand, place) => "{@doing(errand)} {@name(place)}"
    :standing(place) => "standing at {@name(place)}"
  }
}

fn Narrator.tell_leg(self, leg: Leg) -> Text { "from {@name(leg.from)} toward {@name(leg.to)}" }
