// A small game that the tests share.
import json
import ./board { Board, Puzzle }
import ./ruleset { Orientation, Pattern, Rule, Ruleset, Trigger }

// The player, @, pushes crates and has to collect every gem. Rocks fall.
pub const mine_json = """
  \{
    "tiles": [
      \{"name": "floor", "symbol": "."},
      \{"name": "wall", "symbol": "#"},
      \{"name": "player", "symbol": "@"},
      \{"name": "crate", "symbol": "C"},
      \{"name": "rock", "symbol": "o"},
      \{"name": "gem", "symbol": "G"}
    ],
    "rules": [
      \{"name": "walk", "on": "move", "before": "@.", "after": ".@"},
      \{"name": "push", "on": "move", "before": "@C.", "after": ".@C"},
      \{"name": "collect", "on": "move", "before": "@G", "after": ".@"},
      \{"name": "fall", "on": "chain", "direction": "down", "before": "o.", "after": ".o"}
    ],
    "win": [\{"tile": "G", "at_most": 0}]
  }
  """

pub fn mine() -> Ruleset {
  json.decode<Ruleset>(mine_json) catch _ { panic("bad sample") }
}

// The rows are separated by spaces.
pub fn grid(rows: Str) -> Board {
  Board.parse(rows.words().map(row => copy row)) else panic("bad grid")
}

pub fn puzzle(rows: Str, moves: Str) -> Puzzle {
  Puzzle { start: grid(rows), solution: board.parse_moves(moves) else panic("bad moves") }
}

pub fn rule(on: Trigger, direction: Orientation, before: Pattern, after: Pattern) -> Rule {
  Rule { name: "test", on, direction, before, after }
}
