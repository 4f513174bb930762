// Hosting a game, taking seats in it and dealing it.
import json
import tasks
import server/scenarios { anonymous, day, kill, move_clock, start }
import ../main { with_server }
import ../options { Options }
import ./clients { answer, sign_up, sign_up_first, with_key }
import ./parties { bellwick, dusk_in_hamlet, hamlet, host_game, open_lobby, path_of }

with scenarios

test "only a member can host a game, and a retry doesn't make a second one" {
  with_server(() => {
    body = hamlet()
    expect host_game(anonymous(), body).status() == 401

    ann = with_key(sign_up("ann"), "k")
    created = host_game(ann, body)
    expect created.status() == 201
    expect host_game(ann, body).text_at("id") == created.text_at("id")
  })
}

test "any member can see the village that a host drew" {
  with_server(() => {
    (ann, bo) = (sign_up("ann"), sign_up("bo"))
    shown = bo.get(path_of(host_game(ann, hamlet())))
    expect shown.text_at("drawing.0") == "A---B-------1"
    expect shown.json_at("places.0.lanes_to") == `["B","C"]`
    expect bo.get("/games/unknown").status() == 404

    refused = host_game(ann, hamlet().replace("A---B", "A-- B"))
    expect refused.status() == 400 and refused.text_at("error") == "bad_village"
    expect refused.text_at("message").starts_with("row 1, column 3")
  })
}

test "each option is accepted from its least value to its most, and a refusal names it" {
  (option, least, most) =
    each(("minutes_to_dawn", 20, 240), ("nights", 1, 30), ("phase_minutes", 1, 43_200))
  with_server(() => {
    ann = sign_up("ann")
    for value in [least - 1, least, most, most + 1] {
      chosen = json.object().put(option, value).finish()
      reply = host_game(ann, bellwick().replace(json.encode(Options {}), chosen))
      if least <= value <= most {
        expect answer(reply) == "201" and reply.int_at("options.{option}") == value
      } else {
        expect answer(reply) == "400 bad_request" and reply.text_at("field") == "options.{option}"
      }
    }
  })
}

test "a member's list has the games that they host or play in" {
  with_server(() => {
    (ann, bo) = (sign_up("ann"), sign_up("bo"))
    (first, second) = (path_of(host_game(ann, hamlet())), path_of(host_game(ann, hamlet())))
    expect bo.get("/games").int_at("games.size") == 0

    for player in [ann, bo] { expect player.post("{first}/players", "").status() == 204 }
    expect bo.post("{first}/players", "").text_at("error") == "already_seated"
    expect bo.get(first).text_at("players.1.name") == "bo"
    expect bo.get("/games").int_at("games.size") == 1

    page = ann.get("/games?limit=1")
    expect second.ends_with(page.text_at("games.0.id"))
    expect first.ends_with(ann.get("/games?from={page.text_at("next")}").text_at("games.0.id"))

    expect bo.delete("{first}/players/ann").status() == 403
    expect ann.delete("{first}/players/bo").status() == 204
    expect bo.get("/games").int_at("games.size") == 0
  })
}

test "when two members race for the last house, only one gets it" {
  with_server(() => {
    clients = sign_up_first(7)
    path = open_lobby(clients[0], clients[..5], hamlet()).path
    statuses = simulate(only: [], () => {
      tasks.map_index(2, i => clients[5 + i].post("{path}/players", "").status())
    })

    expect statuses.sorted() == [204, 409]
    expect clients[0].get(path).int_at("players.size") == 6
  })
}

test "a member whom the host unseats is turned away from that lobby alone" {
  with_server(() => {
    (ann, bo, ed) = (sign_up("ann"), sign_up("bo"), sign_up("ed"))
    paths = List.filled_by(2, _ => path_of(host_game(ann)))
    seats = "{paths[0]}/players"
    for player in [ann, bo, ed] { expect answer(player.post(seats, "")) == "204" }
    expect answer(ann.delete("{seats}/ed")) == "204"
    expect answer(bo.delete("{seats}/bo")) == "204" and answer(ann.delete("{seats}/ann")) == "204"
    expect answer(ed.post(seats, "")) == "403 turned_away"

    kill()
    start([])
    expect answer(ed.post(seats, "")) == "403 turned_away"
    expect answer(ed.get(paths[0])) == "200" and answer(ed.post("{paths[1]}/players", "")) == "204"
    for player in [ann, bo] { expect answer(player.post(seats, "")) == "204" }

    for i in 0..6 { expect answer(sign_up("guest{i}").post(seats, "")) == "204" }
    expect answer(sign_up("flo").post(seats, "")) == "409 village_full"
    expect answer(ed.post(seats, "")) == "403 turned_away"

    expect answer(ann.post("{paths[0]}/deal", `{"mischief_makers":1}`)) == "204"
    expect answer(ed.post(seats, "")) == "409 already_dealt"
  })
}

test "the host can call a game off, but only before the deal" {
  with_server(() => {
    party = dusk_in_hamlet()
    expect party.host.delete(party.path).text_at("error") == "already_dealt"

    spare = path_of(host_game(party.host, hamlet()))
    expect party.all[0].delete(spare).status() == 403
    expect party.host.delete(spare).status() == 204
    expect party.host.get(spare).status() == 404
  })
}

test "the deal shows each player their role, and the host none" {
  with_server(() => {
    party = dusk_in_hamlet()
    expect List.filled_by(5, seat => party.role_of(seat)).count(role => role == "villager") == 4
    for player in party.all { expect player.get(party.path).body.count(`"role"`) == 1 }

    public = party.shown()
    expect public.text_at("phase") == "night" and public.int_at("deck.mischief_makers") == 1
    expect public.json_at("players.1")
      == `{"name":"bo","home":"B","cloak":"green","boots":"clogs","banished":false}`
    expect not public.contains(`"role"`)
  })
}

test "the same four players can be dealt their roles in every way, and none much more often" {
  set_time_limit(120s)
  with_server(() => {
    all = sign_up_first(4)
    var times = Map<List<Text>, Int>()
    for i in 0..240 {
      if i % 40 == 0 { move_clock(day) }  // Each of them may host ten games a day.
      party = open_lobby(all[i % 4], all, hamlet())
      expect answer(party.deal(with_lookout: true)) == "204"
      times.increment(List.filled_by(4, seat => party.role_of(seat)))
    }

    // Each of the 12 ways should come up about 20 times.
    expect times.size == 12 and times.all((_, count) => count < 50)
  })
}
