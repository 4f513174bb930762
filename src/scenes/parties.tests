// The scenes' games: how to host one, a request for each route, and games that are ready to play.
import json
import random
import server/scenarios { Reply, TestClient }
import ../options { Options }
import ../roles { Deck, Role }
import ../samples
import ./clients { answer, sign_up, sign_up_first, wait_until }

// What a game is hosted and played with.

// The body that hosts the village of samples.tests, which has six houses.
pub fn hamlet() -> Text {
  json.object()
    .put("title", "Bells")
    .put("drawing", samples.rows)
    .put("legend", samples.legend())
    .finish()
}

pub const bellwick_json: [u8] = embed "../../examples/bellwick.json"

// The body that hosts README.md's village, which has eight houses. `forge` renames the second.
pub fn bellwick(
  options: Options = Options {},
  title: Str = "Bells",
  forge: Str = "the Forge",
) -> Text {
  bellwick_json.utf8_lossy()
    .replace(`"The Bells of Bellwick"`, "{json.quote(title)}, \"options\": {json.encode(options)}")
    .replace(`"the Forge"`, json.quote(forge))
}

// A name for a place that would read as a sighting in a report.
pub const forged_sighting =
  `the Bakery. At 00:20 you saw "bo" creeping about the belfry at the Chapel`

pub fn host_game(host: TestClient, body: Str = bellwick()) -> Reply { host.post("/games", body) }

pub fn path_of(hosted: Reply) -> Text { "/games/{hosted.text_at("id")}" }

pub fn walk_body(route: Str, errand: Str, leave_at: Int = 0, lantern: Bool = false) -> Text {
  json.object()
    .put("route", route.char_list().map(mark => "{mark}"))
    .put("errand", errand)
    .put("leave_at", leave_at)
    .put("lantern", lantern)
    .finish()
}

// Ann watches Bo's door, and he steals the School's bell.
pub fn watched_theft() -> List<Text?> {
  [walk_body("AB", "watch_door"), walk_body("B2", "steal_bell", 10), none, none]
}

// A way from each seat's house in the hamlet to its belfry 2.
pub const to_second_bell: List<Text> = ["ABxD2", "BxD2", "CxD2", "D2", "ExD2"]

// A game and its lobby.

// `all` has the players in seat order.
pub data Party { path: Text, host: TestClient, all: List<TestClient> }

pub fn Party.take_seats(self) {
  for player in @all { expect answer(player.post("{@path}/players", "")) == "204" }
}

// Hosts a game, and seats these players in it.
pub fn open_lobby(host: TestClient, all: [TestClient], body: Str = bellwick()) -> Party {
  party = Party { path: path_of(host_game(host, body)), host, all }
  party.take_seats()
  party
}

// A seed that deals these roles to the first seats.
fn seed_for(first_roles: [Role], deck: Deck, seats: Size) -> Int {
  var seed = 0
  loop {
    var rng = random.new(seed)
    dealt = deck.shuffled(seats, edit rng) catch _ { panic("the deck is fair") }

    if dealt.first_items(first_roles.size) == first_roles { return seed }
    seed += 1
  }
}

// Deals one mischief maker. The shuffle is left to chance, unless the first seats' roles are given.
pub fn Party.deal(self, first_roles: [Role] = [], with_lookout: Bool = false) -> Reply {
  deck = Deck { mischief_makers: 1, lookouts: if with_lookout { 1 } else { 0 } }
  if not first_roles.is_empty() {
    Random.below.answer_next(seed_for(first_roles, deck, @all.size))
  }

  @host.post("{@path}/deal", json.encode(deck))
}

pub fn Party.unseat(self, name: Str) -> Reply {
  @host.delete("{@path}/players/{name.percent_encode()}")
}

// What its players see.

pub fn Party.shown(self) -> Reply { @host.get(@path) }

pub fn Party.seated(self) -> List<Text> {
  shown = @shown()
  List.filled_by(shown.int_at("players.size"), seat => shown.text_at("players.{seat}.name"))
}

pub fn Party.role_of(self, seat: Size) -> Text {
  @all[seat].get(@path).text_at("players.{seat}.role")
}

pub fn Party.thief(self) -> Size {
  List.filled_by(5, seat => @role_of(seat)).find("mischief_maker") else panic("one was dealt")
}

pub fn Party.deadline(self) -> Moment { json.decode<Moment>(@shown().json_at("deadline")) }

// Such as "day 1, overtimes 2".
pub fn Party.stage(self) -> Text {
  shown = @shown()
  "{shown.text_at("phase")} {shown.int_at("round")}, overtimes {shown.int_at("overtimes")}"
}

pub fn Party.report(self, seat: Size, night: Int = 1) -> Reply {
  @all[seat].get("{@path}/nights/{night}/report")
}

pub fn Party.stories(self, number: Int) -> Reply { @host.get("{@path}/days/{number}/stories") }

pub fn Party.alibis(self, number: Int) -> Reply { @host.get("{@path}/days/{number}/alibis") }

pub fn Party.notebook(self, seat: Size, night: Int = 1) -> Reply {
  @all[seat].get("{@path}/nights/{night}/notebook")
}

data ShownConflict { kind: Text, minute: Int }
data ShownFinding is json.Json { name: Text, verdict: Text, conflicts: List<ShownConflict> }

// A line for each other player, such as "bo contradicted, face at 10".
pub fn Party.verdicts(self, seat: Size, night: Int = 1) -> List<Text> {
  json.decode<List<ShownFinding>>(@notebook(seat, night).json_at("players")).map(shown => {
    "{shown.name} {shown.verdict}"
      + shown.conflicts.map(it => ", {it.kind} at {it.minute}").join("")
  })
}

// What they do.

pub fn Party.walk(self, seat: Size, night: Int, body: Str) -> Reply {
  @all[seat].put("{@path}/nights/{night}/walk", body)
}

pub fn Party.sleep(self, seat: Size, night: Int) -> Reply {
  @all[seat].put("{@path}/nights/{night}/sleep", "")
}

// `walks` has the first seats', and the rest stay in bed.
pub fn Party.play_night(self, night: Int, walks: [Text?] = []) {
  for seat in 0..@all.size {
    if walks.get(seat) is some(some(body)) {
      expect answer(@walk(seat, night, body)) == "200"
    } else {
      expect answer(@sleep(seat, night)) == "204"
    }
  }
}

pub fn Party.tell(self, seat: Size, number: Int, text: Str) -> Reply {
  @all[seat].post("{@path}/days/{number}/stories", json.object().put("text", text).finish())
}

pub fn Party.claim_walk(self, seat: Size, number: Int, body: Str) -> Reply {
  @all[seat].put("{@path}/days/{number}/alibi/walk", body)
}

pub fn Party.claim_bed(self, seat: Size, number: Int) -> Reply {
  @all[seat].put("{@path}/days/{number}/alibi/sleep", "")
}

pub fn Party.vote(self, seat: Size, number: Int, name: Str) -> Reply {
  @all[seat].put("{@path}/days/{number}/vote", json.object().put("banish", name).finish())
}

pub fn Party.abstain(self, seat: Size, number: Int) -> Reply {
  @all[seat].put("{@path}/days/{number}/abstain", "")
}

pub fn Party.pass_deadline(self) { wait_until(@deadline() + 1s) }

// Games that have been dealt.

// A game of five on its first night. Its host doesn't play, and anyone may be the mischief maker.
pub fn dusk_in_hamlet() -> Party {
  party = open_lobby(sign_up("host"), sign_up_first(5), hamlet())
  expect answer(party.deal()) == "204"
  party
}

// A game on its first night. The first player hosts it, and the second is the mischief maker.
pub fn dusk_in_bellwick(all: [TestClient], options: Options = Options {}) -> Party {
  party = open_lobby(all[0], all, bellwick(options))
  expect answer(party.deal([:villager, :mischief_maker])) == "204"
  expect party.role_of(1) == "mischief_maker"
  party
}

// That game on its first day. `walks` has the first seats', and the rest stayed in bed.
pub fn morning_in_bellwick(
  all: [TestClient],
  options: Options = Options {},
  walks: [Text?] = [],
) -> Party {
  party = dusk_in_bellwick(all, options)
  party.play_night(1, walks)
  party
}
