// Fills the built server with 5,000 of the largest grids, and changes 200 rules while an author is
// still saving levels.
import exec
import json
import tasks
import web
import ./walking_game { walking }
import ./workshop {
  check, Proposal, publish, Rule, Ruleset, send, start, status_of, stop, store, Submission,
}

const max_levels = 5_000
const late_levels = 500

// All but two of its 200 rules never match.
fn many_rules(spare_gems: Int) -> Ruleset {
  var game = walking(spare_gems)
  unused = Rule { name: "x".repeat(80), on: "chain", direction: "any", before: "G#", after: "#G" }
  game.rules.grow_to(200, unused)
  game
}

// A 32 by 32 level that's won by its last move. `moves` is even.
fn level(moves: Int) -> Submission {
  var grid: List<Text> = ["@.G" + ".".repeat(29)]
  grid.grow_to(32, ".".repeat(32))
  Submission { title: "é".repeat(200), grid, solution: "DU".repeat(moves / 2 - 1) + "RR" }
}

fn submit(api: web.Client, count: Int, moves: Int) {
  for _ in 0..count { _ = store(api, level(moves)) }
}

fn main() {
  var server = start()
  api = workshop.log_in()

  publish(api, version: 0, many_rules(spare_gems: 0))
  longest = store(api, level(moves: 1_000))
  replay = json.parse(api.get("/levels/{longest}/replay").body)
  check(replay.at("frames").item(1_000).at("status").text() == "won", "the last move wins")
  submit(api, max_levels - late_levels - 1, moves: 10)

  // With a gem to spare, every level is won before it begins.
  _ = tasks.map_index(2, i => {
    if i == 0 { publish(api, version: 1, many_rules(spare_gems: 1)) }
    if i == 1 { submit(api, late_levels, moves: 10) }
  })

  check(status_of(api, "POST", "/levels", level(10)) == 409, "a level over the quota is refused")

  // The levels and their verdicts are really on the disk.
  _ = exec.stop(server, :kill, 0s)
  server = start()
  playable = json.parse(api.get("/levels?playable=true").body)
  check(playable.at("levels").items().count() == 0, "no level is playable")

  preview = send(api, "POST", "/rules/preview", Proposal(2, many_rules(spare_gems: 0)))
  check(
    preview.at("report").at("fixed").items().count() == max_levels,
    "going back fixes every level",
  )
  stop(server)
}
