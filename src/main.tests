// These tests run the real server on a simulated network, disk and clock.
import json
import server/scenarios { TestClient, anonymous, as_user }
import ./samples

fn with_server(scenario: fn()) { scenarios.run(main, scenario) }

fn sign_up(name: Str) -> TestClient {
  as_user(name).with_login(anonymous().post("/join", "name={name}&password={name}+password", :form))
}

fn new_game() -> Text {
  json.object()
    .put("title", "Bells")
    .put("drawing", samples.rows)
    .put("legend", samples.legend())
    .finish()
}

test "only a member can host a game, and a retry doesn't make a second one" with scenarios {
  with_server(() => {
    body = new_game()
    expect anonymous().post("/games", body).status() == 401

    ann = sign_up("ann").with_header("idempotency-key", "k")
    created = ann.post("/games", body)
    expect created.status() == 201
    expect ann.post("/games", body).text_at("id") == created.text_at("id")
  })
}

test "any member can see the village that a host drew" with scenarios {
  with_server(() => {
    (ann, bo) = (sign_up("ann"), sign_up("bo"))
    shown = bo.get("/games/{ann.post("/games", new_game()).text_at("id")}")
    expect shown.text_at("drawing.0") == "A---B-------1"
    expect shown.json_at("places.0.lanes_to") == `["B","C"]`
    expect bo.get("/games/unknown").status() == 404

    refused = ann.post("/games", new_game().replace("A---B", "A-- B"))
    expect refused.status() == 400 and refused.text_at("error") == "bad_village"
    expect refused.text_at("message").starts_with("row 1, column 3")
  })
}
