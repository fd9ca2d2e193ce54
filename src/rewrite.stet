// One step of rewriting, which is what a move and each link of a chain reaction are made of.
import ./board { any_tile, Board, Direction, Side }
import ./ruleset { Orientation, Pattern, Rule, Trigger }

// Applies each rule that runs `on` this trigger, wherever it matches. Rules go in their order, then
// by direction, and then by where the pattern begins, in reading order. A tile that has changed
// takes no further part in the step, so the earlier match wins and nothing moves twice.
pub fn step(rules: [Rule], on: Trigger, board: Board, move: Direction) -> Board uses nothing {
  claim terminates
  claim never panics

  index = TileIndex(board)
  var cells = copy board.cells
  for rule in rules {
    if rule.on != on { continue }
    for direction in Direction.all {
      if not faces(rule.direction, direction, move) { continue }
      (left, right) = starts_that_fit(board.width, direction.dx, rule.before.size)
      (top, bottom) = starts_that_fit(board.height, direction.dy, rule.before.size)
      for y in top..bottom {
        columns = index.matches(rule.before, direction, y)
        if columns == 0 { continue }
        for x in left..right {
          if (columns >> x) & 1 == 1 {
            rewrite_line(board, edit cells, rule.after, x, y, direction)
          }
        }
      }
    }
  }

  Board { ..board, cells }
}

fn faces(orientation: Orientation, direction: Direction, move: Direction) -> Bool {
  match orientation {
    :any => true
    :move => direction == move
    :up => direction is :up
    :down => direction is :down
    :left => direction is :left
    :right => direction is :right
  }
}

// Along one axis, the range where a pattern can begin and still end on the board.
fn starts_that_fit(side: Side, delta: Int, length: Size) -> (Int, Int) {
  if delta < 0 {
    (length - 1, side)
  } else if delta > 0 {
    (0, side - length + 1)
  } else {
    (0, side)
  }
}

// Writes `after` along the line from (x, y), unless one of its tiles is no longer as in `original`.
fn rewrite_line(original: Board, edit cells: [u8], after: Pattern, x: Int, y: Int, way: Direction) {
  for i in 0..after.size {
    at = original.cell_at(x + i * way.dx, y + i * way.dy)
    if cells[at] != original.cells[at] { return }
  }

  for i, symbol in after.bytes {
    if symbol != any_tile {
      cells[original.cell_at(x + i * way.dx, y + i * way.dy)] = symbol
    }
  }
}

// Where each kind of tile is, so that a pattern can be tried on a whole row at once. Bit x of
// `rows[y][symbol]` says whether that symbol is at (x, y).
type TileIndex { rows: List<[u32; 256]> }

fn TileIndex.new(board: Board) -> TileIndex {
  var rows = List.filled(board.height, [u32(0); 256])
  for y in 0..board.height {
    for x in 0..board.width { rows[y][board.cells[board.cell_at(x, y)]] |= u32(1) << x }
  }

  TileIndex { rows }
}

// Returns a bit for each column of row `y` where the pattern begins, read in this direction. That
// includes those where its wildcards would be off the side of the board.
fn TileIndex.matches(self, pattern: Pattern, direction: Direction, y: Int) -> u32 {
  var columns = u32.max_value()
  for i, symbol in pattern.bytes {
    if symbol == any_tile { continue }
    found = @rows[y + i * direction.dy][symbol]
    columns &= match direction {
      :up | :down => found
      :left => found <<% i
      :right => found >> i
    }

    if columns == 0 { break }
  }

  columns
}
