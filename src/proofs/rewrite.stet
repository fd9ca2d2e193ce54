// Why the index picks just the lines that the plain version matches.
part of rewrite

spec fn TileIndex.describes(self, board: Board) -> Bool {
  @columns.size == board.height and is_indexed(@columns, @rows, board, 0, board.height)
}

// The index has just the tiles that come before (next_x, next_y) in reading order.
spec fn is_indexed(
  columns: [[u32; 256]],
  rows: [u32; 256],
  board: Board,
  next_x: Int,
  next_y: Int,
) -> Bool {
  columns.size == board.height and every y in 0..board.height {
    every x in 0..board.width {
      every symbol in 0..256 {
        is_there = (y < next_y or (y == next_y and x < next_x))
          and board.cells[y * board.width + x] == symbol
        has_bit32(columns[y][symbol], x) == is_there and if is_there { has_bit32(rows[symbol], y) }
      }
    }
  }
}

spec fn is_within(range: (Int, Int), at: Int) -> Bool { range.0 <= at < range.1 }

proof fn skipped_rows_have_no_match(index: TileIndex, board: Board, rule: Rule, way: Direction) {
  require index.describes(board)
  claim every y in 0..board.height {
    every x in 0..board.width {
      if plain.matches(board, rule, x, y, way) {
        has_bit32(index.possible_rows(rule.before, way), y)
          and is_within(starts_that_fit(board.width, way.dx, rule.before.size), x)
          and is_within(starts_that_fit(board.height, way.dy, rule.before.size), y)
      }
    }
  }
}

proof fn picked_columns_are_the_matches(
  index: TileIndex,
  board: Board,
  rule: Rule,
  way: Direction,
  y: Int,
) {
  require index.describes(board)
  require every i in 0..rule.before.size { 0 <= y + i * way.dy < board.height }
  claim every x in 0..board.width {
    plain.matches(board, rule, x, y, way)
      == (has_bit32(index.matches(rule.before, way, y), x)
        and is_within(starts_that_fit(board.width, way.dx, rule.before.size), x))
  }
}

// The part of a plain step that tries rule `r` in direction `d`.
spec data Pass { rules: List<Rule>, on: Trigger, board: Board, move: Direction, r: Int, d: Int }

spec fn Pass.finds_nothing(self, x: Int, y: Int) -> Bool {
  0 <= @r < @rules.size
    and 0 <= @d < 4
    and 0 <= x < @board.width
    and 0 <= y < @board.height
    and not plain.matches(@board, @rules[@r], x, y, Direction.all[@d])
}

// The plain version changes nothing while it passes tiles where the rule doesn't match.
proof fn idle_tiles(pass: Pass, y: Int, from: Int, to: Int) {
  require 0 <= from <= to <= pass.board.width
  require every x in from..to { pass.finds_nothing(x, y) }
  require plain.step.given(pass.rules, pass.on, pass.board, pass.move)
    .reaches(pass.r, pass.d, y, from)
  claim plain.step.given(pass.rules, pass.on, pass.board, pass.move)
      .after(pass.r, pass.d, y, to).cells
    == plain.step.given(pass.rules, pass.on, pass.board, pass.move)
      .after(pass.r, pass.d, y, from).cells
  decreases to - from

  if from < to { idle_tiles(pass, y, from, to - 1) }
}

proof fn idle_rows(pass: Pass, from: Int, to: Int) {
  require 0 <= from <= to <= pass.board.height
  require every y in from..to {
    every x in 0..pass.board.width { pass.finds_nothing(x, y) }
  }

  require plain.step.given(pass.rules, pass.on, pass.board, pass.move).reaches(pass.r, pass.d, from)
  claim plain.step.given(pass.rules, pass.on, pass.board, pass.move).after(pass.r, pass.d, to).cells
    == plain.step.given(pass.rules, pass.on, pass.board, pass.move)
      .after(pass.r, pass.d, from).cells
  decreases to - from

  if from < to {
    idle_rows(pass, from, to - 1)
    idle_tiles(pass, to - 1, 0, pass.board.width)
  }
}
