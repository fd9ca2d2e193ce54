// One step of rewriting, which is what a move and each link of a chain reaction are made of. This
// is the fast version of plain_rewrite.stet, which says what a step does.
part proofs/rewrite

import ./board { any_tile, Board, Direction, Side }
import ./plain_rewrite as plain
import ./ruleset { Orientation, Pattern, Rule, Trigger }

// Applies each rule that runs `on` this trigger, wherever it matches. Rules go in their order, then
// by direction, and then by where the pattern begins, in reading order. A tile that has changed
// takes no further part in the step, so the earlier match wins and nothing moves twice.
pub fn step(rules: [Rule], on: Trigger, board: Board, move: Direction) -> Board uses nothing {
  claim terminates
  claim never panics
  claim same as plain.step

  index = TileIndex(board)
  var cells = copy board.cells
  for r, rule in rules {
    invariant cells == plain.step.after(r).cells

    if rule.on != on { continue }
    for d, direction in Direction.all {
      invariant cells == plain.step.after(r, d).cells

      if not faces(rule.direction, direction, move) { continue }
      rows = index.possible_rows(rule.before, direction)
      spec pass = Pass { rules, on, board, move, r, d }
      proof skipped_rows_have_no_match(index, board, rule, direction)
      if rows == 0 {
        proof idle_rows(pass, 0, board.height)
        continue
      }

      (left, right) = starts_that_fit(board.width, direction.dx, rule.before.size)
      (top, bottom) = starts_that_fit(board.height, direction.dy, rule.before.size)
      if top >= bottom or left >= right {
        proof idle_rows(pass, 0, board.height)
        continue
      }

      proof idle_rows(pass, 0, top)
      for y in top..bottom {
        invariant cells == plain.step.after(r, d, y).cells

        if (rows >> y) & 1 == 0 {
          proof idle_rows(pass, y, y + 1)
          continue
        }

        columns = index.matches(rule.before, direction, y)
        proof picked_columns_are_the_matches(index, board, rule, direction, y)
        if columns == 0 {
          proof idle_rows(pass, y, y + 1)
          continue
        }

        proof idle_tiles(pass, y, 0, left)
        for x in left..right {
          invariant cells == plain.step.after(r, d, y, x).cells

          if (columns >> x) & 1 == 1 { rewrite_line(board, edit cells, rule, x, y, direction) }
        }

        proof idle_tiles(pass, y, right, board.width)
      }

      proof idle_rows(pass, bottom, board.height)
    }
  }

  Board { ..board, cells }
}

fn faces(orientation: Orientation, direction: Direction, move: Direction) -> Bool {
  match orientation {
    :any => true
    :move => direction == move
    :up => direction is :up
    :down => direction is :down
    :left => direction is :left
    :right => direction is :right
  }
}

// Along one axis, the range where a pattern can begin and still end on the board.
fn starts_that_fit(side: Side, delta: Int, length: Size) -> (Int, Int) {
  if delta < 0 {
    (length - 1, side)
  } else if delta > 0 {
    (0, side - length + 1)
  } else {
    (0, side)
  }
}

// Writes `after` along the line from (x, y), unless one of its tiles is no longer as on `board`.
fn rewrite_line(board: Board, edit cells: [u8], rule: Rule, x: Int, y: Int, way: Direction) {
  proved require cells.size == board.cells.size
  proved require every i in 0..rule.after.size {
    0 <= x + i * way.dx < board.width and 0 <= y + i * way.dy < board.height
  }

  claim same as plain.write

  for i in 0..rule.after.size {
    at = board.cell_at(x + i * way.dx, y + i * way.dy)
    if cells[at] != board.cells[at] { return }
  }

  for i, symbol in rule.after.bytes {
    if symbol != any_tile {
      cells[board.cell_at(x + i * way.dx, y + i * way.dy)] = symbol
    }
  }
}

// Where each kind of tile is, so that a pattern can skip most rows, and be tried on a whole row at
// once. Bit x of `columns[y][symbol]` says whether that symbol is at (x, y), and bit y of
// `rows[symbol]` says whether it's anywhere in row y.
type TileIndex { columns: List<[u32; 256]>, rows: [u32; 256] }

fn TileIndex.new(board: Board) -> TileIndex {
  claim result.describes(board)

  var columns = List.filled(board.height, [u32(0); 256]), rows = [u32(0); 256]
  for y in 0..board.height {
    for x in 0..board.width {
      invariant is_indexed(columns, rows, board, x, y)

      symbol = board.cells[board.cell_at(x, y)]
      columns[y][symbol] |= u32(1) << x
      rows[symbol] |= u32(1) << y
    }
  }

  TileIndex { columns, rows }
}

// Returns a bit for each row where the pattern might begin, going by which rows have its tiles.
fn TileIndex.possible_rows(self, pattern: Pattern, direction: Direction) -> u32 {
  claim every y in 0..32 {
    has_bit32(result, y) == every i in 0..pattern.size {
      pattern[i] == any_tile or has_bit32(@rows[pattern[i]], y + i * direction.dy)
    }
  }

  var rows = u32.max_value()
  for i, symbol in pattern.bytes {
    invariant every y in 0..32 {
      has_bit32(rows, y) == every j in 0..i {
        pattern[j] == any_tile or has_bit32(@rows[pattern[j]], y + j * direction.dy)
      }
    }

    if symbol != any_tile { rows &= moved_back(@rows[symbol], direction.dy, i) }
  }

  rows
}

// Returns a bit for each column of row `y` where the pattern begins, read in this direction. That
// includes those where its wildcards would be off the side of the board.
fn TileIndex.matches(self, pattern: Pattern, direction: Direction, y: Int) -> u32 {
  proved require every i in 0..pattern.size { 0 <= y + i * direction.dy < @columns.size }
  claim every x in 0..32 {
    has_bit32(result, x) == every i in 0..pattern.size {
      pattern[i] == any_tile
        or has_bit32(@columns[y + i * direction.dy][pattern[i]], x + i * direction.dx)
    }
  }

  var columns = u32.max_value()
  for i, symbol in pattern.bytes {
    invariant every x in 0..32 {
      has_bit32(columns, x) == every j in 0..i {
        pattern[j] == any_tile
          or has_bit32(@columns[y + j * direction.dy][pattern[j]], x + j * direction.dx)
      }
    }

    if symbol == any_tile { continue }
    columns &= moved_back(@columns[y + i * direction.dy][symbol], direction.dx, i)
    if columns == 0 { break }
  }

  columns
}

// Along one axis, turns the places where a pattern's tile `i` is into those where it would begin.
fn moved_back(places: u32, delta: Int, i: Int) -> u32 {
  proved require -1 <= delta <= 1 and 0 <= i < 32
  claim every k in 0..32 { has_bit32(result, k) == has_bit32(places, k + i * delta) }

  if delta < 0 { places <<% i } else if delta > 0 { places >> i } else { places }
}
