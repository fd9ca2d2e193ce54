// Fills the built server with 5,000 of the largest grids, and changes 200 rules while an author is
// still saving levels. It's run in an empty folder, with the program's path in PROGRAM, a free port
// in PORT, and its address in URL.
import exec
import json { Json }
import settings
import tasks
import web

data Login is Json { name: Text, password: Text }
data Session is Json { token: Text }
data Submission is Json { title: Text, grid: List<Text>, solution: Text }
data Tile { name: Text, symbol: Text }
data Rule { name: Text, on: Text, direction: Text, before: Text, after: Text }
data Goal { tile: Text, at_most: Int }
data Ruleset { tiles: List<Tile>, rules: List<Rule>, win: List<Goal> }
data Proposal is Json { version: Int, ruleset: Ruleset }

const max_levels = 5_000
const late_levels = 500

const admin = Login { name: "boss", password: "a long password" }

// Starts the server, and waits until it says that it's ready.
fn start() -> exec.Child {
  program = settings.program("PROGRAM") else panic("PROGRAM isn't set")
  options = exec.Start {
    output: :pipe,
    error: :inherit,
    overrides: exec.any_environment(),
    settings: [
      exec.EnvVar { name: "ADMIN_NAME", value: "boss" },
      exec.EnvVar { name: "ADMIN_PASSWORD", value: "a long password" },
    ],
  }

  :started(server) = exec.start(program, options) else panic("the server didn't start")
  if Exec.stream(server, :output)?.next() is none { panic("the server didn't start") }
  server
}

// The player walks about, and has to collect the one gem unless `spare_gems` is 1.
fn proposal(version: Int, spare_gems: Int) -> Proposal {
  var rules = [("@.", ".@"), ("@G", ".@")].map(((before, after)) => {
    Rule { name: "walk", on: "move", direction: "move", before, after }
  })

  idle = Rule { name: "x".repeat(80), on: "chain", direction: "any", before: "G#", after: "#G" }
  rules.grow_to(200, idle)
  tiles = ". @ G #".words().map(symbol => Tile { name: symbol, symbol })
  Proposal {
    version,
    ruleset: Ruleset { tiles, rules, win: [Goal { tile: "G", at_most: spare_gems }] },
  }
}

// A 32 by 32 level that's won by its last move. `moves` is even.
fn level(moves: Int) -> Submission {
  var grid: List<Text> = ["@.G" + ".".repeat(29)]
  grid.grow_to(32, ".".repeat(32))
  Submission { title: "é".repeat(200), grid, solution: "DU".repeat(moves / 2 - 1) + "RR" }
}

fn send<T: Json>(api: web.Client, method: Literal, path: Url, body: T) -> json.Doc {
  json.parse(
    api.request(path, web.Request {
      method,
      body: :json(json.encode(body)),
      max_body: 64 << 20,
    }).body
  )
}

fn submit(api: web.Client, count: Int, moves: Int) {
  for _ in 0..count { _ = send(api, "POST", "/levels", level(moves)) }
}

fn check(holds: Bool, what: Literal) {
  if not holds { panic("expected that {what}") }
}

fn main() {
  url = settings.url("URL") else panic("URL isn't set")
  var api = web.Client { site: web.site(url), timeout: 5m }, server = start()
  token = api.post_json<Session>("/login", json.encode(admin)).token
  api.auth = web.bearer_from_secret(copy token, url)

  _ = send(api, "PUT", "/rules", proposal(0, spare_gems: 0))
  longest = send(api, "POST", "/levels", level(moves: 1_000)).at("id").text()
  replay = json.parse(api.get("/levels/{longest}/replay").body)
  check(replay.at("frames").item(1_000).at("status").text() == "won", "the last move wins")
  submit(api, max_levels - late_levels - 1, moves: 10)

  // With a gem to spare, every level is won before it begins.
  _ = tasks.map_index(2, i => {
    if i == 0 { _ = send(api, "PUT", "/rules", proposal(1, spare_gems: 1)) }
    if i == 1 { submit(api, late_levels, moves: 10) }
  })

  extra = api.send("/levels", web.Request { method: "POST", body: :json(json.encode(level(10))) })
  check(extra is :response(reply) and reply.status == 409, "a level over the quota is refused")

  // The levels and their verdicts are really on the disk.
  _ = exec.stop(server, :kill, 0s)
  server = start()
  playable = json.parse(api.get("/levels?playable=true").body)
  check(playable.at("levels").items().count() == 0, "no level is playable")

  preview = send(api, "POST", "/rules/preview", proposal(2, spare_gems: 0))
  check(
    preview.at("report").at("fixed").items().count() == max_levels,
    "going back fixes every level",
  )
  check(exec.stop(server, :term, 10s) is :exited(0), "the server stops cleanly")
}
