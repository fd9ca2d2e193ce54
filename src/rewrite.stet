// One step of rewriting, which is what a move and each link of a chain reaction are made of.
import ./board { any_tile, Board, Direction, Side }
import ./ruleset { Orientation, Pattern, Rule, Trigger }

// Applies each rule that runs `on` this trigger, wherever it matches. Rules go in their order, then
// by direction, and then by where the pattern begins, in reading order. A tile that has changed
// takes no further part in the step, so the earlier match wins and nothing moves twice.
pub fn step(rules: [Rule], on: Trigger, board: Board, move: Direction) -> Board uses nothing {
  claim terminates
  claim never panics

  index = TileIndex(board)
  var cells = copy board.cells
  for rule in rules {
    if rule.on != on { continue }
    for direction in Direction.all {
      if not faces(rule.direction, direction, move) { continue }
      rows = index.possible_rows(rule.before, direction)
      if rows == 0 { continue }
      (left, right) = starts_that_fit(board.width, direction.dx, rule.before.size)
      (top, bottom) = starts_that_fit(board.height, direction.dy, rule.before.size)
      for y in top..bottom {
        if (rows >> y) & 1 == 0 { continue }
        columns = index.matches(rule.before, direction, y)
        if columns == 0 { continue }
        for x in left..right {
          if (columns >> x) & 1 == 1 {
            rewrite_line(board, edit cells, rule.after, x, y, direction)
          }
        }
      }
    }
  }

  Board { ..board, cells }
}

fn faces(orientation: Orientation, direction: Direction, move: Direction) -> Bool {
  match orientation {
    :any => true
    :move => direction == move
    :up => direction is :up
    :down => direction is :down
    :left => direction is :left
    :right => direction is :right
  }
}

// Along one axis, the range where a pattern can begin and still end on the board.
fn starts_that_fit(side: Side, delta: Int, length: Size) -> (Int, Int) {
  if delta < 0 {
    (length - 1, side)
  } else if delta > 0 {
    (0, side - length + 1)
  } else {
    (0, side)
  }
}

// Writes `after` along the line from (x, y), unless one of its tiles is no longer as in `original`.
fn rewrite_line(original: Board, edit cells: [u8], after: Pattern, x: Int, y: Int, way: Direction) {
  for i in 0..after.size {
    at = original.cell_at(x + i * way.dx, y + i * way.dy)
    if cells[at] != original.cells[at] { return }
  }

  for i, symbol in after.bytes {
    if symbol != any_tile {
      cells[original.cell_at(x + i * way.dx, y + i * way.dy)] = symbol
    }
  }
}

// Where each kind of tile is, so that a pattern can skip most rows, and be tried on a whole row at
// once. Bit x of `columns[y][symbol]` says whether that symbol is at (x, y), and bit y of
// `rows[symbol]` says whether it's anywhere in row y.
type TileIndex { columns: List<[u32; 256]>, rows: [u32; 256] }

fn TileIndex.new(board: Board) -> TileIndex {
  var columns = List.filled(board.height, [u32(0); 256]), rows = [u32(0); 256]
  for y in 0..board.height {
    for x in 0..board.width {
      symbol = board.cells[board.cell_at(x, y)]
      columns[y][symbol] |= u32(1) << x
      rows[symbol] |= u32(1) << y
    }
  }

  TileIndex { columns, rows }
}

// Returns a bit for each row where the pattern might begin, going by which rows have its tiles.
fn TileIndex.possible_rows(self, pattern: Pattern, direction: Direction) -> u32 {
  var rows = u32.max_value()
  for i, symbol in pattern.bytes {
    if symbol != any_tile { rows &= moved_back(@rows[symbol], direction.dy, i) }
  }

  rows
}

// Returns a bit for each column of row `y` where the pattern begins, read in this direction. That
// includes those where its wildcards would be off the side of the board.
fn TileIndex.matches(self, pattern: Pattern, direction: Direction, y: Int) -> u32 {
  var columns = u32.max_value()
  for i, symbol in pattern.bytes {
    if symbol == any_tile { continue }
    columns &= moved_back(@columns[y + i * direction.dy][symbol], direction.dx, i)
    if columns == 0 { break }
  }

  columns
}

// Along one axis, turns the places where a pattern's tile `i` is into those where it would begin.
fn moved_back(places: u32, delta: Int, i: Int) -> u32 {
  if delta < 0 { places <<% i } else if delta > 0 { places >> i } else { places }
}
