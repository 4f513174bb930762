// Signing up, logging in and logging out.
import json
import server/scenarios { anonymous, as_user, checkpoint, count_writes_containing, kill, start }
import ../main { with_server }
import ./clients { answer, sign_up, try_log_in, try_sign_up }

with scenarios

test "once INVITE is set, signing up needs it, and logging in doesn't" {
  with_server(() => {
    _ = sign_up("ann")
    start(["INVITE=owl-light"])
    expect answer(try_sign_up("flo")) == "403 not_invited"
    expect answer(try_sign_up("flo", "&invite=Owl-light")) == "403 not_invited"
    expect try_sign_up("ann").body == try_sign_up("flo").body

    flo = as_user("flo").with_login(try_sign_up("flo", "&invite=owl-light"))
    expect answer(flo.get("/games")) == "200"
    expect answer(try_sign_up("ann", "&invite=owl-light")) == "409 taken"
    expect answer(try_log_in("ann")) == "200"

    start(["INVITE="])
    expect answer(try_sign_up("gus")) == "200"
    expect answer(try_sign_up("hal", "&invite=anything")) == "200"
  })
}

// The phrase cut short, put in capitals or given another character, at each place in turn.
fn near_misses(phrase: Str) -> List<Text> {
  var misses = List<Text>()
  for at in 0..=phrase.size {
    (head, tail) = (phrase[..at], phrase[at..])
    misses.push(head)
    misses.push(tail)
    misses.push(head + tail.upper_ascii())
    for extra in [" ", "\n", "\u{0}", "\u{200b}"] { misses.push("{head}{extra}{tail}") }
  }

  misses.filter(miss => miss != phrase)
}

test "nothing but INVITE's exact phrase will do, and it's never shown or saved" {
  with_server(() => {
    since = checkpoint()
    start(["INVITE=owl-light"])
    wrong = near_misses("owl-light").map(miss => json.quote(miss))
    for invite in wrong + ["null", "true", "0", `["owl-light"]`, `"owl-light"`] {
      body = `{"name":"flo","password":"a long password","invite":` + invite + "}"
      reply = anonymous().post("/join", body)
      expect answer(reply) == if invite == `"owl-light"` { "200" } else { "403 not_invited" }
      expect not reply.contains("owl-light")
    }

    expect answer(anonymous().post("/join?invite=owl-light", "")) == "403 not_invited"
    expect since.places_reached("owl-light").is_empty()
      and count_writes_containing("owl-light") == 0
  })
}

test "logging out ends one token for good, and the health check needs none" {
  with_server(() => {
    first = sign_up("bo")
    second = as_user("bo").with_login(try_log_in("bo"))
    expect answer(first.post("/logout", "")) == "204"

    kill()
    start([])
    expect first.get("/games").status() == 401 and second.get("/games").status() == 200
    expect anonymous().get("/healthz").status() == 200
  })
}
