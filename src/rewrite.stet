// One step of rewriting, which is what a move and each link of a chain reaction are made of.
import ./board { any_tile, Board, Direction }
import ./ruleset { Orientation, Rule, Trigger }

// Applies each rule that runs `on` this trigger, wherever it matches. Rules go in their order, then
// by direction, and then by where the pattern begins, in reading order. A tile that has changed
// takes no further part in the step, so the earlier match wins and nothing moves twice.
pub fn step(rules: [Rule], on: Trigger, board: Board, move: Direction) -> Board uses nothing {
  claim terminates

  index = TileIndex(board)
  var next = copy board
  for rule in rules {
    if rule.on != on { continue }
    for direction in Direction.all {
      if not faces(rule.direction, direction, move) { continue }
      stride = direction.dy * board.width + direction.dx
      for y in 0..board.height {
        columns = index.matches(rule.before, direction, y)
        if columns == 0 { continue }
        for x in 0..board.width {
          if (columns >> x) & 1 == 1 {
            rewrite_line(board.cells, edit next.cells, rule.after, y * board.width + x, stride)
          }
        }
      }
    }
  }

  next
}

fn faces(orientation: Orientation, direction: Direction, move: Direction) -> Bool {
  match orientation {
    :any => true
    :move => direction == move
    :up => direction is :up
    :down => direction is :down
    :left => direction is :left
    :right => direction is :right
  }
}

// Writes `after` along the line from `first`, unless one of its tiles has changed from `original`.
fn rewrite_line(original: [u8], edit cells: [u8], after: [u8], first: Int, stride: Int) {
  for i in 0..after.size {
    if cells[first + i * stride] != original[first + i * stride] { return }
  }

  for i, symbol in after {
    if symbol != any_tile { cells[first + i * stride] = symbol }
  }
}

// Where each kind of tile is, so that a pattern can be tried on a whole row at once. Bit x of
// `rows[symbol * height + y]` says whether that symbol matches the tile at (x, y).
type TileIndex { height: Int, rows: List<u64> }

const ascii_count = 128

fn TileIndex.new(board: Board) -> TileIndex {
  var rows = List.filled(ascii_count * board.height, u64(0))
  for y in 0..board.height {
    rows[Int(any_tile) * board.height + y] = (u64(1) << board.width) - 1
    for x in 0..board.width {
      rows[Int(board.cells[y * board.width + x]) * board.height + y] |= u64(1) << x
    }
  }

  TileIndex { height: board.height, rows }
}

// Returns a bit for each column of row `y` where the pattern begins, read in this direction.
fn TileIndex.matches(self, pattern: [u8], direction: Direction, y: Int) -> u64 {
  var columns = u64.max_value()
  for i, symbol in pattern {
    row = y + i * direction.dy
    if not (0 <= row < @height) { return 0 }
    found = @rows[Int(symbol) * @height + row]
    columns &= match direction {
      :up | :down => found
      :left => found << i
      :right => found >> i
    }

    if columns == 0 { break }
  }

  columns
}
