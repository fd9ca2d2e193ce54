// What the scenes share. A scene runs the real server on a simulated network, disk and clock.
import json
import server/scenarios { Reply, TestClient, anonymous, as_user }
import ../main
import ../samples { mine_json }

// ## The server and its people

pub const admin_settings: [Str] = ["ADMIN_NAME=boss", "ADMIN_PASSWORD=boss password"]

pub fn with_server(scenario: fn()) { scenarios.run(main.main, settings: admin_settings, scenario) }

pub fn sign_up(name: Str) -> TestClient {
  as_user(name).with_login(anonymous().post("/join", "name={name}&password={name}+password", :form))
}

pub fn log_in(name: Str) -> TestClient {
  as_user(name)
    .with_login(anonymous().post("/login", "name={name}&password={name}+password", :form))
}

pub fn member_id(name: Str) -> Text {
  page = log_in("boss").get("/members")
  for i in 0..page.int_at("members.size") {
    if page.text_at("members.{i}.name") == name { return page.text_at("members.{i}.id") }
  }

  panic("nobody has that name")
}

pub fn set_role(by: TestClient, name: Str, role: Str) -> Reply {
  set_role_by_id(by, member_id(name), role)
}

pub fn set_role_by_id(by: TestClient, id: Str, role: Str) -> Reply {
  by.put("/members/{id}/role", json.object().put("role", role).finish())
}

pub fn hire(name: Str, role: Str) -> TestClient {
  client = sign_up(name)
  expect set_role(log_in("boss"), name, role).status() == 204
  client
}

// ## Requests

// The grid's rows are separated by spaces.
pub fn level(title: Str, grid: Str, solution: Str) -> Text {
  rows: List<Text> = grid.words().map(row => copy row)
  json.object().put("title", title).put("grid", rows).put("solution", solution).finish()
}

pub fn proposal(version: Int, ruleset: Str) -> Text {
  "\{\"version\":{version},\"ruleset\":{ruleset}}"
}

// Returns the new level's id.
pub fn submit(author: TestClient, title: Str, grid: Str, solution: Str) -> Text {
  author.post("/levels", level(title, grid, solution)).text_at("id")
}

pub fn delete_all(client: TestClient, ids: [Text]) {
  for id in ids { expect client.delete("/levels/{id}").status() == 204 }
}

pub fn restore(client: TestClient, id: Str) -> Reply { client.post("/levels/{id}/restore", "") }

pub fn solve(client: TestClient, grid: Str, query: Str = "") -> Reply {
  rows: List<Text> = grid.words().map(row => copy row)
  client.post("/solve?{query}", json.object().put("grid", rows).finish())
}

pub fn repair(client: TestClient, id: Str, query: Str = "") -> Reply {
  client.post("/levels/{id}/repair?{query}", "")
}

pub fn preview(lead: TestClient, ruleset: Str, query: Str) -> Reply {
  lead.post("/rules/preview?{query}", proposal(1, ruleset))
}

// Queries that every route which searches has to refuse.
pub const bad_limits: [Str] = [
  "board_limit=0", "board_limit=200001", "board_limit=many", "board_limit=1.5", "board_limit=",
]

// ## Reading what's stored

pub fn is_playable(client: TestClient, id: Str) -> Bool {
  client.get("/levels/{id}").json_at("verdict.playable") == "true"
}

pub fn ids_on(page: Reply) -> List<Text> {
  List.filled_by(page.int_at("levels.size"), i => page.text_at("levels.{i}.id"))
}

pub fn listed_ids(client: TestClient, query: Str) -> List<Text> {
  var ids = List<Text>(), from = ""
  loop {
    page = client.get("/levels?{query}&from={from}")
    ids.append(ids_on(page))
    if page.json_at("next") == "null" { return ids }
    from = page.text_at("next")
  }
}

pub fn deleted_ids(client: TestClient) -> List<Text> { listed_ids(client, "deleted=true") }

// ## The sample studio
// Each `open_` function builds on the one before it, so use the first that has what a scene needs.

// The rules of README.md's example. The player pushes crates, which fall, and collects every gem.
pub const example_rules: Text = mine_json
  .replace(`{"name": "rock", "symbol": "o"},`, "")
  .replace(`"o.", "after": ".o"`, `"C.", "after": ".C"`)

// The same, except that crates can't be pushed.
pub const heavy_crates: Text = example_rules.replace(`".@C"`, `"@C."`)

// Stores the level of README.md's example, and returns its id.
pub fn submit_pit(author: TestClient) -> Text { submit(author, "Pit", "@.C.G ###.#", "RRRR") }

// Returns Lee, a lead who has published the rules as version 1, and Ann, an author.
pub fn open_studio(ruleset: Str = example_rules) -> (TestClient, TestClient) {
  lee = hire("lee", "lead")
  expect lee.put("/rules", proposal(0, ruleset)).status() == 200
  (lee, hire("ann", "author"))
}

pub data Example { lee: TestClient, ann: TestClient, pit: Text, detour: Text, wall: Text }

// Ann has also stored three playable levels.
pub fn open_example() -> Example {
  (lee, ann) = open_studio()
  pit = submit_pit(ann)
  detour = submit(ann, "Detour", "@C. .G.", "RD")
  wall = submit(ann, "Wall", "@#.G ....", "DRRRU")
  expect ann.get("/levels?playable=true").int_at("levels.size") == 3
  Example { lee, ann, pit, detour, wall }
}

// Lee has also published heavy crates as version 2, which breaks Pit and Detour.
pub fn open_broken_example() -> Example {
  example = open_example()
  expect example.lee.put("/rules", proposal(1, heavy_crates)).status() == 200
  example
}
