// A game that's valid, but far too slow to replay within a request's time limit.
import ./workshop { Goal, Proposal, Rule, Ruleset, Submission, Tile }

// The player walks, and has to collect the gem.
pub fn proposal(version: Int, is_slow: Bool) -> Proposal {
  if is_slow { slowed(version, idle_rules: 197) } else { with_chain_rules(version, []) }
}

// They also slide on ice, and every step of that tries rules that match almost everywhere and
// change nothing. Each of those adds about 2 s to a level of 999 moves.
pub fn slowed(version: Int, idle_rules: Size) -> Proposal {
  slide = Rule { name: "slide", on: "chain", direction: "move", before: "@.", after: ".@" }
  anything = "?".repeat(16)
  idle = Rule { name: "idle", on: "chain", direction: "any", before: anything, after: anything }
  with_chain_rules(version, [slide] + List.filled(idle_rules, idle))
}

fn with_chain_rules(version: Int, chain_rules: [Rule]) -> Proposal {
  var rules = [("@.", ".@"), ("@G", ".@")].map(((before, after)) => {
    Rule { name: "walk", on: "move", direction: "move", before, after }
  })

  rules.extend(chain_rules)
  tiles = ". # @ G".words().map(symbol => Tile { name: symbol, symbol })
  Proposal { version, ruleset: Ruleset { tiles, rules, win: [Goal { tile: "G", at_most: 0 }] } }
}

// The player paces the top row, and collects the gem with the last move. `moves` is odd.
pub fn level(title: Str, moves: Int) -> Submission {
  var grid: List<Text> = ["@" + ".".repeat(31), "G" + ".".repeat(31)]
  grid.grow_to(32, ".".repeat(32))
  Submission { title, grid, solution: "RL".repeat(moves / 2) + "D" }
}

// This takes no time to replay under any of these rules.
pub fn tiny(title: Str, row: Str = "@G", solution: Str = "R") -> Submission {
  Submission { title, grid: [row], solution }
}
