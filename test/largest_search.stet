// Searches the largest grid up to the greatest limit, with over 800 moves to each board, which
// takes more memory than the server library allows by default. It's sent as a preview, since a busy
// machine might not finish it in the 30 s that the other routes have.
import web
import ./walking_game { move_rule, tiles }
import ./workshop {
  check, Goal, Proposal, publish, Rule, Ruleset, send, start, stop, store, Submission,
}

// Any move takes the player along a trail of t. Beyond it, they flip each tile that they leave.
fn trail_game(can_collect: Bool) -> Ruleset {
  var rules = ["right", "left", "down"].map(direction => {
    Rule { name: "follow", on: "move", direction, before: "@t", after: "#@" }
  })

  collect = move_rule("@G", if can_collect { ".@" } else { "@G" })
  rules += [move_rule("@.", "x@"), move_rule("@x", ".@"), collect]
  Ruleset { tiles: tiles(". x t # @ G"), rules, win: [Goal { tile: "G", at_most: 0 }] }
}

// A trail of 832 moves winds down to a room, which has the gem at its far end.
fn level() -> Submission {
  var grid: List<Text> = ["@" + "t".repeat(31)]
  grid.grow_to(26, "t".repeat(32))
  grid += ["t" + "#".repeat(31), ".".repeat(31) + "G"]
  grid.grow_to(32, ".".repeat(32))
  Submission { title: "Long way", grid, solution: "D".repeat(833) + "R".repeat(31) }
}

fn searched_moves(api: web.Client, path: Url) -> Int {
  answer = send(api, "POST", path, Proposal(1, trail_game(can_collect: false)))
  answer.at("report").at("broken").item(0).at("search").at("searched_moves").int()
}

fn main() {
  server = start()
  api = workshop.log_in()
  publish(api, version: 0, trail_game(can_collect: true))
  _ = store(api, level())

  // Strings of up to 844 moves reach 25,422 boards, and each further move gives 2.4 times as many.
  check(searched_moves(api, "/rules/preview?search=true") == 845, "the default limit stops it")
  largest = searched_moves(api, "/rules/preview?search=true&board_limit=200000")
  check(largest == 847, "the greatest limit stops it")
  stop(server)
}
