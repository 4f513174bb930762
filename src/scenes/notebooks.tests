// Checking the others' alibis against one's own report.
import json
import server/scenarios { TestClient }
import ../main { with_server }
import ./clients { answer, sign_up, sign_up_first }
import ./parties { Party, morning_in_bellwick, walk_body, watched_theft }

with scenarios

data Noted is json.Json { fits: List<Text>, unexplained: Bool }

// For each sighting of the first night, the names that fit it, and "?" if it's unexplained.
fn Party.fits(self, seat: Size) -> List<Text> {
  sightings = json.decode<List<Noted>>(@notebook(seat).json_at("sightings"))
  sightings.map(noted => noted.fits.join(" ") + if noted.unexplained { "?" } else { "" })
}

// A new game with these walks, in which one seat has claimed a walk, or else bed.
fn with_alibi(all: List<TestClient>, walks: [Text?], seat: Size, claimed: Text?) -> Party {
  party = morning_in_bellwick(all, walks: walks)
  if claimed is some(body) {
    expect answer(party.claim_walk(seat, 1, body)) == "200"
  } else {
    expect answer(party.claim_bed(seat, 1)) == "204"
  }

  party
}

fn Party.first_conflict(self, seat: Size, row: Size) -> Text {
  @notebook(seat).text_at("players.{row}.conflicts.0.text")
}

test "a notebook has the report's sightings, and names whoever's alibi fits them" {
  with_server(() => {
    party = morning_in_bellwick(sign_up_first(4), walks: watched_theft())
    expect party.fits(0) == List.filled(7, "?")
    expect party.notebook(0).json_at("sightings").replace(`,"fits":[],"unexplained":true`, "")
      == party.report(0).json_at("sightings")

    expect answer(party.claim_walk(1, 1, walk_body("B2", "steal_bell", 10))) == "200"
    expect party.fits(0) == List.filled(7, "bo") and party.verdicts(0)[0] == "bo possible"
  })
}

test "a notebook needs both alibis to explain two walkers who sounded alike" {
  with_server(() => {
    (bos, cys) = (walk_body("BA", "knock"), walk_body("C1A", "knock"))
    party = morning_in_bellwick(sign_up_first(4), walks: [none, bos, cys, none])
    told = List.filled_by(8, i => party.notebook(0).text_at("sightings.{i}.text"))
    footsteps = told.find("From 00:10 to 00:17 you heard footsteps near the Bakery.")
      else panic("Ann heard them")

    expect answer(party.claim_walk(1, 1, bos)) == "200"
    expect party.fits(0)[footsteps] == "bo?"

    expect answer(party.claim_walk(2, 1, cys)) == "200"
    fits = party.fits(0)
    expect fits[footsteps] == "bo cy" and fits.size == 8 and not fits.join("").contains("?")
  })
}

test "a notebook is refused just when the report is" {
  with_server(() => {
    party = morning_in_bellwick(sign_up_first(4))
    onlooker = sign_up("flo")
    expect answer(onlooker.get("{party.path}/nights/1/notebook")) == "403 not_playing"
    expect answer(party.notebook(0, 2)) == "404 no_such_night"
    for reader in [party.host, onlooker] {
      for night in [Int.min_value(), 0, 1, 2, Int.max_value()] {
        path = "{party.path}/nights/{night}"
        expect answer(reader.get("{path}/notebook")) == answer(reader.get("{path}/report"))
      }
    }
  })
}

test "a notebook contradicts someone who claims bed, if the reader saw their face" {
  with_server(() => {
    party = morning_in_bellwick(sign_up_first(4), walks: watched_theft())
    expect party.verdicts(0) == ["bo no_alibi", "cy no_alibi", "di no_alibi"]

    for seat in [1, 2] { expect answer(party.claim_bed(seat, 1)) == "204" }
    expect party.verdicts(0) == ["bo contradicted, face at 10", "cy possible", "di no_alibi"]
    expect party.first_conflict(0, 0)
      == `At 00:10 you saw "bo" going from the Forge toward the School, which their alibi doesn't fit.`
  })
}

test "a notebook contradicts a guard who was on duty as the bell came down" {
  with_server(() => {
    all = sign_up_first(4)
    party = morning_in_bellwick(all, walks: watched_theft())
    expect party.claim_walk(1, 1, walk_body("B2", "guard_bell", 10)).int_at("arrives_at") == 18
    expect party.verdicts(2)[1] == "bo contradicted, bell at 25" and party.fits(2) == ["?"]
    expect party.first_conflict(2, 1)
      == `At 00:25 you heard the bell at the School come down with a clang, though "bo" claims to have been guarding it.`

    harmless: List<Text?> = [walk_body("B2", "guard_bell", 18), none]
    for claimed in harmless {
      instead = with_alibi(all, watched_theft(), 1, claimed)
      expect instead.verdicts(2)[1] == "bo possible" and instead.fits(2) == ["?"]
    }
  })
}

test "a notebook contradicts an alibi that would have answered a knock differently" {
  with_server(() => {
    all = sign_up_first(4)
    (knocking, guarding) = (walk_body("AB", "knock", 10), walk_body("B2", "guard_bell"))
    was_out = with_alibi(all, [knocking, guarding, none, none], 1, none)
    was_in = with_alibi(all, [knocking, none, none, none], 1, guarding)
    for party in [was_out, was_in] {
      expect party.fits(0).is_empty() and party.verdicts(0)[0] == "bo contradicted, knock at 19"
    }

    expect was_out.first_conflict(0, 0)
      == `At 00:19 nobody answered your knock, though "bo" claims to have been at home.`
    expect was_in.first_conflict(0, 0)
      == `At 00:19 someone answered your knock, though "bo" claims to have been out.`
  })
}

test "a notebook contradicts a walk that went unheard, and ignores the reader's own alibi" {
  with_server(() => {
    party = with_alibi(sign_up_first(4), [none, none, none, none], 1, walk_body("BA", "knock"))
    expect answer(party.claim_walk(2, 1, walk_body("C1", "stroll"))) == "200"
    expect party.verdicts(0) == ["bo contradicted, unnoticed at 2", "cy possible", "di no_alibi"]
    expect party.first_conflict(0, 0)
      == `At 00:02 you would have heard footsteps near the Forge, if "bo" had done as they claim.`

    earlier = party.notebook(0).body
    expect answer(party.claim_walk(0, 1, walk_body("AB", "watch_door"))) == "200"
    expect party.notebook(0).body == earlier
  })
}

test "a notebook allows for a lane being lit or dark, unless the alibi has a lantern" {
  with_server(() => {
    all = sign_up_first(4)
    (anns, dis) = (walk_body("Ax", "stroll", 10), walk_body("Dy", "stroll", 6))
    lit = with_alibi(all, [anns, none, none, dis], 3, dis)
    expect lit.notebook(0).contains("At 00:14 you saw someone in a green cloak")
    expect lit.fits(0) == ["di"] and lit.verdicts(0)[2] == "di possible"

    lied = with_alibi(all, [anns, none, none, dis], 3, walk_body("Dy", "stroll", 10, lantern: true))
    expect lied.fits(0) == ["?"] and lied.verdicts(0)[2] == "di contradicted, unnoticed at 14"

    dark = with_alibi(all, [anns, walk_body("By", "douse_lamp"), none, dis], 3, dis)
    expect dark.fits(0).is_empty() and dark.verdicts(0)[2] == "di possible"
  })
}

test "a notebook says what the reader would have noticed in each lighting" {
  with_server(() => {
    walks: List<Text?> = [walk_body("A", "watch_door", 2), none, none, none]
    expect with_alibi(sign_up_first(4), walks, 1, walk_body("BA", "stroll")).first_conflict(0, 0)
      == `At 00:02 you would have seen someone in a green cloak going from the Forge toward the Bakery, or heard footsteps near the Forge, if "bo" had done as they claim.`
  })
}
