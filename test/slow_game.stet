// A game that's valid, but far too slow to replay within a request's time limit.
import ./workshop { Goal, Proposal, Rule, Ruleset, Submission, Tile }

// The player walks, and has to collect the gem. If it's slow, they slide on ice, and every step of
// that tries 197 rules that match almost everywhere and change nothing.
pub fn proposal(version: Int, is_slow: Bool) -> Proposal {
  var rules = [("@.", ".@"), ("@G", ".@")].map(((before, after)) => {
    Rule { name: "walk", on: "move", direction: "move", before, after }
  })

  if is_slow {
    rules.push(Rule { name: "slide", on: "chain", direction: "move", before: "@.", after: ".@" })
    anything = "?".repeat(16)
    rules.grow_to(200, Rule {
      name: "idle",
      on: "chain",
      direction: "any",
      before: anything,
      after: anything,
    })
  }

  tiles = ". @ G".words().map(symbol => Tile { name: symbol, symbol })
  Proposal { version, ruleset: Ruleset { tiles, rules, win: [Goal { tile: "G", at_most: 0 }] } }
}

// The player paces the top row, and collects the gem with the last move. `moves` is odd.
pub fn level(title: Str, moves: Int) -> Submission {
  var grid: List<Text> = ["@" + ".".repeat(31), "G" + ".".repeat(31)]
  grid.grow_to(32, ".".repeat(32))
  Submission { title, grid, solution: "RL".repeat(moves / 2) + "D" }
}
