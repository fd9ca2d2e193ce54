// These tests run the real server on a simulated network, disk and clock.
import json
import server/scenarios { TestClient, anonymous, as_user }

fn with_server(scenario: fn()) {
  scenarios.run(main, settings: ["ADMIN_NAME=boss", "ADMIN_PASSWORD=boss password"], scenario)
}

fn sign_up(name: Str) -> TestClient {
  as_user(name).with_login(anonymous().post("/join", "name={name}&password={name}+password", :form))
}

fn log_in(name: Str) -> TestClient {
  as_user(name)
    .with_login(anonymous().post("/login", "name={name}&password={name}+password", :form))
}

// The grid's rows are separated by spaces.
fn level(title: Str, grid: Str, solution: Str) -> Text {
  rows: List<Text> = grid.words().map(row => copy row)
  json.object().put("title", title).put("grid", rows).put("solution", solution).finish()
}

test "a level is submitted with its solution" with scenarios {
  with_server(() => {
    reply = log_in("boss").post("/levels", level("First", "@.G ...", "RR"))
    expect reply.status() == 201
    expect reply.json_at("grid") == `["@.G","..."]` and reply.text_at("solution") == "RR"
    expect sign_up("eve").post("/levels", level("First", "@.G", "RR")).status() == 403
  })
}

test "a malformed level is refused, and the reply names the field" with scenarios {
  with_server(() => {
    boss = log_in("boss")
    for (body, field) in [
      (level("", "@.G", "RR"), "title"),
      (level("Ragged", "@.G ..", "RR"), "grid"),
      (level("Typo", "@.G", "RX"), "solution"),
    ] {
      reply = boss.post("/levels", body)
      expect reply.status() == 400 and reply.text_at("field") == field
    }
  })
}
