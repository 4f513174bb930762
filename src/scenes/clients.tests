// The helpers that aren't about one game: members, their replies, the clock and the store.
import server/scenarios { Reply, TestClient, anonymous, as_user, stored_rows, wait }
import ../samples

// Every member has the same password, so that a name alone says who logs in.
pub fn login_form(name: Str) -> Text { "name={name.percent_encode()}&password=a+long+password" }

// `more` has any other fields of the form.
pub fn try_sign_up(name: Str, more: Str = "") -> Reply {
  anonymous().post("/join", login_form(name) + more, :form)
}

pub fn sign_up(name: Str) -> TestClient { as_user(name).with_login(try_sign_up(name)) }

pub fn sign_up_first(count: Size) -> List<TestClient> {
  (samples.names + ["gus", "hal"])[..count].map(name => sign_up(name))
}

pub fn try_log_in(name: Str) -> Reply { anonymous().post("/login", login_form(name), :form) }

pub fn with_key(client: TestClient, key: Str) -> TestClient {
  client.with_header("idempotency-key", key)
}

// A reply's status, with its code if it's a refusal.
pub fn answer(reply: Reply) -> Text {
  if reply.status() < 400 {
    "{reply.status()}"
  } else {
    "{reply.status()} {reply.text_at("error")}"
  }
}

// One `wait` may fall short by part of a millisecond.
pub fn wait_until(moment: Moment) {
  while Clock.now() < moment { wait(max(moment - Clock.now(), 1ms)) }
}

fn rows_of(name: Str) -> List<Text> { stored_rows(name).map(row => row.value) }

// Every saved game, story and alibi.
pub fn saved_play() -> List<Text> { rows_of("games") + rows_of("stories") + rows_of("alibis") }
