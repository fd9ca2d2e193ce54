// A game that can be made far too slow to replay within a request's time limit.
import ./walking_game { idle_rule, walking }
import ./workshop { Rule, Ruleset, Submission }

// The player slides on ice, and every step of that tries the idle rules. Each of those adds about
// 2 s to a level of 999 moves.
pub fn sliding(idle_rules: Size) -> Ruleset {
  var game = walking()
  game.rules.push(Rule { name: "slide", on: "chain", direction: "move", before: "@.", after: ".@" })
  game.rules.grow_by(idle_rules, idle_rule())
  game
}

// Any level replays in a moment.
pub fn quickest() -> Ruleset { sliding(idle_rules: 0) }

// A level of 999 moves takes minutes.
pub fn slowest() -> Ruleset { sliding(idle_rules: 197) }

// The player paces the top row, and collects the gem with the last move. `moves` is odd.
pub fn level(title: Str, moves: Int) -> Submission {
  var grid: List<Text> = ["@" + ".".repeat(31), "G" + ".".repeat(31)]
  grid.grow_to(32, ".".repeat(32))
  Submission { title, grid, solution: "RL".repeat(moves / 2) + "D" }
}

// This takes no time to replay under any of these rules.
pub fn tiny(title: Str, row: Str = "@G", solution: Str = "R") -> Submission {
  Submission { title, grid: [row], solution }
}
