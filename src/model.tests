// A slow, plain version of the game, written from README.md, and random games to compare it on. It
// shares only types with the real code.
import random
import ./board { Board, Direction }
import ./ruleset { Orientation, Rule, Trigger }

const headings = [("up", 0, -1), ("down", 0, 1), ("left", -1, 0), ("right", 1, 0)]

pub fn step(rules: [Rule], on: Trigger, start: Board, move: Direction) -> Board {
  var board = copy start, changed = Set<Int>()
  for rule in rules.filter(rule => rule.on == on) {
    for (heading, dx, dy) in headings {
      wanted = if rule.direction is :move { move.name } else { rule.direction.name }
      if wanted != "any" and wanted != heading { continue }
      for first in 0..board.cells.size {
        line = line_from(board, first, dx, dy, rule.before.size) else continue
        if line.any(cell => changed.has(cell)) { continue }
        found = line.map(cell => board.cells[cell])
        if any i in 0..line.size { rule.before[i] != '?' and rule.before[i] != found[i] } {
          continue
        }

        for i, cell in line {
          if rule.after[i] != '?' and rule.after[i] != found[i] {
            board.cells[cell] = rule.after[i]
            changed.add(cell)
          }
        }
      }
    }
  }

  board
}

// Returns none if the line would leave the board.
fn line_from(board: Board, first: Int, dx: Int, dy: Int, length: Int) -> List<Int>? {
  var x = first % board.width, y = first / board.width, line = List<Int>()
  for _ in 0..length {
    if x < 0 or x >= board.width or y < 0 or y >= board.height { return none }
    line.push(y * board.width + x)
    x += dx
    y += dy
  }

  line
}

fn random_text(edit rng: random.Rng, alphabet: Str, size: Int) -> Text {
  List.filled_by(size, _ => alphabet[rng.below(alphabet.size)]).utf8_lossy()
}

// With only three kinds of tile, random patterns often match and overlap.
pub fn random_board(edit rng: random.Rng, max_side: Int) -> Board {
  (width, height) = (1 + rng.below(max_side), 1 + rng.below(max_side))
  Board { width, height, cells: random_text(edit rng, "abc", width * height).into_bytes() }
}

pub fn random_rule(edit rng: random.Rng) -> Rule {
  size = 1 + rng.below(3)
  Rule {
    name: "random",
    on: Trigger.all[rng.below(2)],
    direction: Orientation.all[rng.below(6)],
    before: random_text(edit rng, "abc?", size),
    after: random_text(edit rng, "abc?", size),
  }
}
