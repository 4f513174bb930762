// Which names are allowed, and whom a name means.
import unicode
import server/scenarios
import ../main { with_server }
import ../options { Options }
import ./clients { answer, sign_up, sign_up_first, try_log_in, try_sign_up, with_key }
import ./parties {
  bellwick, dusk_in_bellwick, dusk_in_hamlet, forged_sighting, host_game, morning_in_bellwick,
  open_lobby, walk_body,
}

with scenarios

test "a member can't take a lookalike name, but can use any one alphabet" {
  with_server(() => {
    _ = sign_up("ann")
    for name in ["\u{430}nn", "b\u{3bf}", "ann\u{200b}", "\u{633}\u{627}\u{200c}\u{631}\u{627}"] {
      expect answer(try_sign_up(name)) == "400 bad_name"
    }

    for name in ["Åsa", "Анна"] { expect answer(try_sign_up(name)) == "200" }
  })
}

test "a place can't have a lookalike name, but can have an accent" {
  with_server(() => {
    ann = sign_up("ann")
    for name in [
      "the Bakery\u{200b}",
      "the B\u{430}kery",
      "the Bakery\u{200e}",
      "the Bakery\n",
      "\u{a0}",
    ] {
      expect answer(host_game(ann, bellwick(forge: name))) == "400 bad_village"
    }

    for name in ["", " "] {
      expect answer(host_game(ann, bellwick(forge: name))) == "400 bad_request"
    }

    expect answer(host_game(ann, bellwick(forge: "the Café"))) == "201"
  })
}

test "a second ann, Kim or Bakery can't be told apart by a blank, a sign or a space" {
  with_server(() => {
    for name in ["Kim", "ann lee", "Åsa", "Анна"] { expect answer(try_sign_up(name)) == "200" }
    ann = sign_up("ann")
    for name in [
      "ann\u{1d159}",
      "ann\u{13441}",
      "ann\u{13442}",
      "\u{1d159}",
      "\u{212a}im",
      "ann  lee",
    ] {
      expect answer(try_sign_up(name)) == "400 bad_name"
    }

    for name in ["the Bakery\u{13441}", "the  Bakery", "the Bakery  ", "the Ba\u{212a}ery"] {
      expect answer(host_game(ann, bellwick(forge: name))) == "400 bad_village"
    }
  })
}

test "a place's name can't have a colon or a double quotation mark" {
  with_server(() => {
    ann = sign_up("ann")
    for name in [forged_sighting, `the "Swan"`, "the “Swan”", "“Swan", "Swan”", "the Forge: east"] {
      expect answer(host_game(ann, bellwick(forge: name))) == "400 bad_village"
    }

    expect ann.get("/games").int_at("games.size") == 0
    for name in ["St. Mary's", "No. 10", "the Dog & Duck"] {
      expect answer(host_game(ann, bellwick(forge: name))) == "201"
    }

    expect answer(host_game(with_key(ann, "k"))) == "201"
    expect answer(host_game(with_key(ann, "k"), bellwick(forge: forged_sighting)))
      == "400 bad_village"
    expect answer(try_sign_up(`flo: "the Swan"`)) == "200"  // Reports quote a member's name.
  })
}

fn logs_in_as(name: Str) -> Text? {
  reply = try_log_in(name)
  if reply.status() == 200 { reply.text_at("name") } else { none }
}

test "a vote finds a player by a spelling that they could log in with" {
  with_server(() => {
    party = dusk_in_hamlet()
    party.play_night(1)
    expect logs_in_as("Bo ") == "bo"
    expect party.vote(0, 1, "Bo ").status() == 204
    expect party.shown().json_at("votes_today") == `[{"by":"ann","banish":"bo"}]`
  })
}

test "naming Strauss never unseats Strauß, or votes against them" {
  with_server(() => {
    (all, strauss, namesake) = (sign_up_first(3), sign_up("Strauss"), sign_up("Strauß"))
    lobby = open_lobby(all[0], [strauss, namesake, all[1]])
    expect answer(lobby.unseat("Strauss")) == "204"
    for name in ["Strauss", "strauss"] { expect answer(lobby.unseat(name)) == "404 no_such_player" }
    expect answer(lobby.unseat("BO")) == "204" and lobby.seated() == ["Strauß"]

    party = morning_in_bellwick(all + [namesake])
    expect answer(party.vote(0, 1, "Strauss")) == "404 no_such_player"
    expect answer(party.vote(0, 1, "STRAUß")) == "204"
    expect party.shown().json_at("votes_today") == `[{"by":"ann","banish":"Strauß"}]`
  })
}

// Each pair is two accounts, with names that are the same if case is ignored in full.
const namesakes: List<List<Text>> = [
  ["Zoë Strauss", "Zoë Strauß"],
  ["\u{fb01}nn", "Finn"],
  ["Ro\u{17f}e", "Rose"],
  ["\u{1fb3}", "\u{3b1}\u{3b9}"],
]

fn spellings_of(name: Str) -> List<Text> {
  cases: List<Text> = [name, unicode.upper(name), unicode.lower(name), unicode.fold_full(name)]
  Set.of(cases.flat_map(it => [it, " {it} ", unicode.nfd(it)].map(typed => typed))).keys()
}

// Whether or not the other has an account, or plays too. Logging in says who a spelling means.
test "in every route, a name means the member that it logs in as, or else the one player it fits" {
  set_time_limit(5m)
  pair = namesakes[each(0..namesakes.size)]
  (own, other) = each((pair[0], pair[1]), (pair[1], pair[0]))
  (is_member, is_playing) = each((false, false), (true, false), (true, true))
  with_server(() => {
    var all = sign_up_first(3) + [sign_up(own)], playing: List<Text> = [own]
    if is_member {
      namesake = sign_up(other)
      if is_playing {
        all.push(namesake)
        playing.push(other)
      }
    }

    // In the game that's over, only the first of the two went out.
    (day_game, over) = (morning_in_bellwick(all), dusk_in_bellwick(all, Options { nights: 1 }))
    expect answer(over.walk(3, 1, walk_body("D", "stroll"))) == "200"
    over.pass_deadline()
    for seat in 0..all.size { expect answer(over.abstain(seat, 1)) == "204" }

    for typed in spellings_of(own) + spellings_of(other) {
      meant: Text? = logs_in_as(typed) else if is_playing { none } else { own }
      for sent in [typed, "{typed}\u{a0}"] {
        lobby = open_lobby(all[0], all[3..])
        (unseated, voted) = (lobby.unseat(sent), day_game.vote(0, 1, sent))
        report = all[0].get("{over.path}/nights/1/reports/{sent.percent_encode()}")
        expect lobby.seated() == playing.filter(name => name != meant)
        if meant is some(name) and playing.has(name) {
          expect answer(voted) == "204" and day_game.shown().text_at("votes_today.0.banish") == name
          expect answer(report) == "200" and report.contains("in bed") == (name != own)
        } else {
          for reply in [unseated, voted, report] { expect answer(reply) == "404 no_such_player" }
        }

        expect answer(lobby.host.delete(lobby.path)) == "204"
      }
    }
  })
}
