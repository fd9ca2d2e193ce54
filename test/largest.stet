// Fills the built server with the levels that take the most JSON, and asks for the longest report.
import exec
import tasks
import ./workshop { check, Goal, Proposal, Rule, Ruleset, send, start, Submission, Tile }

const max_levels = 5_000

// The player walks about, and has to collect the one gem unless `spare_gems` is 1.
fn proposal(version: Int, spare_gems: Int) -> Proposal {
  rules = [("@.", ".@"), ("@G", ".@")].map(((before, after)) => {
    Rule { name: "walk", on: "move", direction: "move", before, after }
  })

  tiles = `. @ G "`.words().map(symbol => Tile { name: symbol, symbol })
  Proposal {
    version,
    ruleset: Ruleset { tiles, rules, win: [Goal { tile: "G", at_most: spare_gems }] },
  }
}

// JSON takes six bytes for each character of this title, and two for each of these tiles.
fn level(solution: Str) -> Submission {
  var grid: List<Text> = [".@G" + `"`.repeat(29)]
  grid.grow_to(32, `"`.repeat(32))
  Submission { title: "\u{1}".repeat(200), grid, solution }
}

fn main() {
  var server = start()
  api = workshop.log_in()
  _ = send(api, "PUT", "/rules", proposal(0, spare_gems: 0))
  tasks.each_index(4, _ => {
    for _ in 0..max_levels / 4 { _ = send(api, "POST", "/levels", level("R".repeat(1_000))) }
  })

  // With a gem to spare, every level is won before it begins, so it's in two of the lists.
  report = send(api, "POST", "/rules/preview", proposal(1, spare_gems: 1))
  for list in ["broken", "won_early"] {
    check(report.at("report").at(list).items().count() == max_levels, "every level is listed")
  }

  check(exec.stop(server, :term, 10s) is :exited(0), "the server stops cleanly")
}
