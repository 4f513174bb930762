// Telling stories, and what a story or a title has to have in it.
import unicode
import server/scenarios { day, wait }
import ../main { with_server }
import ../samples
import ./clients { answer, saved_play, sign_up_first }
import ./parties { bellwick, dusk_in_hamlet, host_game, morning_in_bellwick, path_of }

with scenarios

test "the living tell stories by day, and anyone can read them in order" {
  with_server(() => {
    party = dusk_in_hamlet()
    square = "{party.path}/days/1/stories"
    story = `{"text":"I saw a red cloak."}`
    expect party.all[0].post(square, story).status() == 409
    expect party.host.get(square).status() == 404

    party.play_night(1)
    for _ in 0..50 { expect party.all[0].post(square, story).status() == 201 }
    expect party.all[0].post(square, story).text_at("message")
      == "You've told enough stories for one day."
    expect party.all[1].post(square, `{"text":"It wasn't mine."}`).status() == 201
    expect party.host.post(square, story).status() == 403

    page = party.host.get(square)
    expect page.int_at("stories.size") == 50 and page.text_at("stories.0.by") == "ann"
    expect party.host.get("{square}?from={page.text_at("next")}").text_at("stories.0.by") == "bo"

    // An innocent is banished, so the game goes on without them.
    innocent = (party.thief() + 1) % 5
    for seat in 0..5 {
      expect party.vote(seat, 1, samples.names[innocent]).status() == 204
    }

    wait(day + 1m)
    for seat, player in party.all {
      expect player.post("{party.path}/days/2/stories", story).status()
        == if seat == innocent { 403 } else { 201 }
    }
  })
}

test "a title or a story of only spaces is refused, and any other keeps its spaces" {
  with_server(() => {
    party = morning_in_bellwick(sign_up_first(4))
    expect answer(host_game(party.host, bellwick(title: "  "))) == "400 bad_request"
    expect answer(party.tell(0, 1, " \n")) == "400 bad_request"
    expect party.host.get("/games").int_at("games.size") == 1

    expect answer(party.tell(0, 1, " hi ")) == "201"
    stories = party.stories(1)
    expect stories.int_at("stories.size") == 1 and stories.text_at("stories.0.text") == " hi "
  })
}

test "a title or a story is refused like an empty one just if it's all white space, of any kind" {
  bounds = unicode.property_ranges("White_Space") else panic("Unicode has this property")
  with_server(() => {
    party = morning_in_bellwick(sign_up_first(4))
    empty = [host_game(party.host, bellwick(title: "")), party.tell(0, 1, "")]
    for range in bounds.chunks(2) {
      for code in range[0]..=range[1] {
        space = Char.of(u32(code)) else panic("it's a character")
        earlier = saved_play()
        for blank in ["{space}", " {space}\n{space}"] {
          for i, reply in [host_game(party.host, bellwick(title: blank)), party.tell(0, 1, blank)] {
            expect answer(reply) == "400 bad_request"
            expect reply.text_at("field") == empty[i].text_at("field")
          }
        }

        expect saved_play() == earlier
        padded = "{space}.{space}"
        game = path_of(host_game(party.host, bellwick(title: padded)))
        expect party.host.get(game).text_at("title") == padded
        expect party.tell(0, 1, padded).text_at("text") == padded
        expect answer(party.host.delete(game)) == "204"
      }
    }
  })
}
