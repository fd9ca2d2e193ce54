// A game whose searches take a long time, though its levels are quick to save.
import ./workshop { Goal, Proposal, Rule, Ruleset, Submission, Tile }

// The player walks, pushes crates and has to collect the gem. Each move also tries ten rules that
// match almost everywhere and change nothing, which takes about a millisecond.
pub fn proposal(version: Int) -> Proposal {
  var rules = [("@.", ".@"), ("@C.", ".@C"), ("@G", ".@")].map(((before, after)) => {
    Rule { name: "walk", on: "move", direction: "move", before, after }
  })

  anything = "?".repeat(16)
  idle = Rule { name: "idle", on: "chain", direction: "any", before: anything, after: anything }
  rules.grow_by(10, idle)
  tiles = ". @ C G".words().map(symbol => Tile { name: symbol, symbol })
  Proposal { version, ruleset: Ruleset { tiles, rules, win: [Goal { tile: "G", at_most: 0 }] } }
}

// Its solution doesn't win. A search takes seconds to find one that does.
pub fn field(title: Str) -> Submission {
  var grid: List<Text> = ["@" + ".".repeat(31)]
  grid.grow_to(31, ".".repeat(32))
  grid.push("G" + ".".repeat(31))
  Submission { title, grid, solution: "U" }
}

// With crates to push about, a search takes many minutes to reach the greatest limit.
pub fn warehouse() -> Submission {
  var level = field("Warehouse")
  for y in 2..30 by 2 { level.grid[y] = "..C.".repeat(8) }
  level
}
