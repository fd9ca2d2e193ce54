// The game that the scripts' rulesets start from.
import ./workshop { Goal, Rule, Ruleset, Tile }

// The player walks about, and wins once no more than `spare_gems` gems are left.
pub fn walking(spare_gems: Int = 0) -> Ruleset {
  Ruleset {
    tiles: tiles(". # @ G"),
    rules: [move_rule("@.", ".@"), move_rule("@G", ".@")],
    win: [Goal { tile: "G", at_most: spare_gems }],
  }
}

// The symbols are separated by spaces.
pub fn tiles(symbols: Str) -> List<Tile> {
  symbols.words().map(symbol => Tile { name: symbol, symbol })
}

pub fn move_rule(before: Str, after: Str) -> Rule {
  Rule { name: "walk", on: "move", direction: "move", before, after }
}

// This only takes time. It matches almost everywhere, and changes nothing.
pub fn idle_rule() -> Rule {
  anything = "?".repeat(16)
  Rule { name: "idle", on: "chain", direction: "any", before: anything, after: anything }
}
