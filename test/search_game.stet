// A game whose searches take a long time, though its levels are quick to save.
import ./walking_game { idle_rule, move_rule, tiles, walking }
import ./workshop { Ruleset, Submission }

// The player pushes crates. Each move also tries ten idle rules, which takes about a millisecond.
pub fn pushing() -> Ruleset {
  var game = walking()
  game.tiles += tiles("C")
  game.rules.push(move_rule("@C.", ".@C"))
  game.rules.grow_by(10, idle_rule())
  game
}

// Its solution doesn't win. A search takes seconds to find one that does.
pub fn field(title: Str) -> Submission {
  var grid: List<Text> = ["@" + ".".repeat(31)]
  grid.grow_to(31, ".".repeat(32))
  grid.push("G" + ".".repeat(31))
  Submission { title, grid, solution: "U" }
}

// With crates to push about, a search takes many minutes to reach the greatest limit.
pub fn warehouse() -> Submission {
  var level = field("Warehouse")
  for y in 2..30 by 2 { level.grid[y] = "..C.".repeat(8) }
  level
}
