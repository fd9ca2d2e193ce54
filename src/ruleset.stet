// What the leads define: the kinds of tile, the rewrite rules and the winning conditions.
import json { Json }
import ./board { any_tile, max_side }

pub type Name = Text where 1 <= it.char_count() <= 80

pub type Symbol = Text
  where it.size == 1 and board.is_symbol(it[0]), "must be one visible ASCII character other than ?"

pub data Tile { name: Name, symbol: Symbol }

// A `move` rule runs once for each move. The `chain` rules then run until the board settles.
pub type Trigger = move | chain

// Which way a pattern is laid on the board. `move` is the way that the player moved, and `any` is
// each of the four.
pub type Orientation = move | up | down | left | right | any

// A line of neighboring tiles. A ? matches any tile in `before`, and keeps it in `after`.
pub type Pattern = Text where 1 <= it.size <= max_side

pub data Rule {
  name: Name,
  on: Trigger,
  direction: Orientation = :move,
  before: Pattern,
  after: Pattern,
} where before.size == after.size, "must have a before and an after of the same length"

pub type TileCount = Int where 0 <= it <= max_side * max_side

// A winning condition, on how many of one tile the board has.
pub data Goal { tile: Symbol, at_least: TileCount = 0, at_most: TileCount? = none }

pub type StepLimit = Int where 1 <= it <= 10_000
pub type Rules = List<Rule> where it.size <= 200, "must have at most 200 rules"
pub type Goals = List<Goal> where it.size <= 100, "must have at most 100 conditions"

// A board is won when it meets every goal in `win`.
pub data Ruleset { tiles: List<Tile>, rules: Rules, win: Goals, step_limit: StepLimit = 1_000 }
pub Ruleset is Json

// What a new workshop has. It has no tiles, so no level can be played under it.
pub fn Ruleset.empty() -> Ruleset { Ruleset { tiles: [], rules: [], win: [] } }

pub fn Ruleset.has_tile(self, symbol: u8) -> Bool { @tiles.any(tile => tile.symbol[0] == symbol) }

pub data Mistake { field: Text, problem: Literal }

// Finds the first mistake of the kinds that the fields' types can't rule out.
pub fn Ruleset.mistake(self) -> Mistake? {
  for i, tile in @tiles {
    if @tiles[..i].any(earlier => earlier.symbol == tile.symbol) {
      return Mistake { field: "tiles[{i}].symbol", problem: "is already another tile's symbol" }
    }
  }

  for i, rule in @rules {
    for (side, pattern) in [("before", rule.before[..]), ("after", rule.after[..])] {
      if not pattern.bytes.all(symbol => symbol == any_tile or @has_tile(symbol)) {
        return Mistake { field: "rules[{i}].{side}", problem: "has a symbol that is no tile's" }
      }
    }
  }

  if @win.is_empty() {
    return Mistake { field: "win", problem: "needs a condition" }
  }

  for i, goal in @win {
    if not @has_tile(goal.tile[0]) {
      return Mistake { field: "win[{i}].tile", problem: "is no tile's symbol" }
    }

    if goal.at_least == 0 and goal.at_most is none {
      return Mistake { field: "win[{i}]", problem: "needs an at_most, or an at_least above 0" }
    }

    if goal.at_most is some(most) and most < goal.at_least {
      return Mistake { field: "win[{i}].at_most", problem: "is below at_least" }
    }
  }

  none
}
