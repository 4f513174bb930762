// These tests run the real server on a simulated network, disk and clock.
import server/scenarios { TestClient, anonymous, as_user }

fn with_server(scenario: fn()) { scenarios.run(main, scenario) }

fn sign_up(name: Str) -> TestClient {
  as_user(name).with_login(anonymous().post("/join", "name={name}&password={name}+password", :form))
}

test "only a member can host a game, and a retry doesn't make a second one" with scenarios {
  with_server(() => {
    body = `{"title":"Bells"}`
    expect anonymous().post("/games", body).status() == 401

    ann = sign_up("ann").with_header("idempotency-key", "k")
    created = ann.post("/games", body)
    expect created.status() == 201
    expect ann.post("/games", body).text_at("id") == created.text_at("id")
  })
}
