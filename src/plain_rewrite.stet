// What one step of rewriting does, written as plainly as README.md says it. The server never runs
// this. It runs rewrite.stet, which is proved to give the same boards, so change this file first.
// The two share only their types and the table of directions, so few slips could change both.
import ./board { Board, Direction }
import ./ruleset { Rule, Trigger }

pub fn step(rules: [Rule], on: Trigger, board: Board, move: Direction) -> Board {
  claim terminates
  claim never panics

  // A step never resizes the board, or leaves a wildcard or a tile that no rule of its kind writes.
  claim result.width == board.width and result.height == board.height
  claim every at in 0..board.cells.size {
    result.cells[at] == board.cells[at]
      or any rule in rules { rule.on == on and writes(rule, result.cells[at]) }
  }

  var cells = copy board.cells
  for rule in rules {
    if rule.on != on { continue }
    for way in Direction.all {
      if not is_laid(rule, way, move) { continue }

      // The rule is tried at each tile, in reading order.
      for y in 0..board.height {
        for x in 0..board.width {
          if matches(board, rule, x, y, way) { write(board, edit cells, rule, x, y, way) }
        }
      }
    }
  }

  Board { ..board, cells }
}

spec fn writes(rule: Rule, symbol: u8) -> Bool {
  symbol != '?' and any i in 0..rule.after.size { rule.after[i] == symbol }
}

fn is_laid(rule: Rule, way: Direction, move: Direction) -> Bool {
  match (rule.direction, way) {
    (:any, _) | (:up, :up) | (:down, :down) | (:left, :left) | (:right, :right) => true
    (:move, _) => way == move
    else => false
  }
}

// The whole line from (x, y) is on the board, and has the tiles that the rule asks for.
pub fn matches(board: Board, rule: Rule, x: Int, y: Int, way: Direction) -> Bool {
  every i in 0..rule.before.size {
    0 <= x + i * way.dx < board.width
      and 0 <= y + i * way.dy < board.height
      and (rule.before[i] == '?' or rule.before[i] == board.cells[position(board, x, y, way, i)])
  }
}

// A tile that has changed takes no further part in the step, so a line that has one is left alone.
pub fn write(board: Board, edit cells: [u8], rule: Rule, x: Int, y: Int, way: Direction) {
  require cells.size == board.cells.size
  require every i in 0..rule.after.size {
    0 <= x + i * way.dx < board.width and 0 <= y + i * way.dy < board.height
  }

  claim never panics
  claim every at in 0..cells.size { cells[at] == (old cells)[at] or writes(rule, cells[at]) }

  for i in 0..rule.after.size {
    at = position(board, x, y, way, i)
    if cells[at] != board.cells[at] { return }
  }

  for i in 0..rule.after.size {
    if rule.after[i] != '?' { cells[position(board, x, y, way, i)] = rule.after[i] }
  }
}

// Where tile `i` of the line from (x, y) is among the board's cells.
fn position(board: Board, x: Int, y: Int, way: Direction, i: Int) -> Int {
  require 0 <= x + i * way.dx < board.width and 0 <= y + i * way.dy < board.height
  claim 0 <= result < board.cells.size

  (y + i * way.dy) * board.width + x + i * way.dx
}
