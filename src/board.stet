// Boards and moves, and how they're written as text.

pub const max_side = 32
pub const max_moves = 1_000

// In a rule's pattern this stands for any tile, so no tile can have it as its symbol.
pub const any_tile: u8 = '?'

// A tile is written as one visible ASCII character.
pub fn is_symbol(byte: u8) -> Bool { byte is '!'..='~' and byte != any_tile }

pub type Side = Int where 1 <= it <= max_side

// `cells` has each tile's symbol, row by row from the top left.
pub data Board { width: Side, height: Side, cells: List<u8> } where cells.size == width * height

spec fn is_grid(rows: [Text]) -> Bool {
  1 <= rows.size <= 32 and 1 <= rows[0].size <= 32 and every row in rows {
    row.size == rows[0].size and row.bytes.all(byte => byte is '!'..='>' | '@'..='~')
  }
}

// Returns none unless the rows make a rectangle of symbols that's within the size limit.
pub fn Board.parse(rows: [Text]) -> Board? {
  claim (result is not none) == is_grid(rows)
  claim if result is some(board) { board.rows() == rows }

  height = try Side.of(rows.size)
  width = try Side.of(rows[0].size)
  var cells = List<u8>()
  for done, row in rows {
    invariant cells.size == done * width and cells.all(is_symbol)
    invariant every y in 0..done {
      rows[y].size == width and rows[y].bytes == cells[y * width..(y + 1) * width]
    }

    if row.size != width or not row.bytes.all(is_symbol) { return none }
    cells.extend(row)
  }

  Board { width, height, cells }
}

// The position in `cells` of the tile in column x of row y.
pub fn Board.cell_at(self, x: Int, y: Int) -> Int {
  require 0 <= x < @width and 0 <= y < @height
  claim 0 <= result < @cells.size

  y * @width + x
}

pub fn Board.rows(self) -> List<Text> {
  claim never panics
  claim result.size == @height
  claim if @cells.all(is_symbol) {
    every y in 0..@height { result[y].bytes == @cells[y * @width..(y + 1) * @width] }
  }

  List.filled_by(@height, y => @cells[y * @width..(y + 1) * @width].utf8_lossy())
}

pub table Direction | letter: u8 | dx: Int | dy: Int {
  up                | 'U'        | 0       | -1
  down              | 'D'        | 0       | 1
  left              | 'L'        | -1      | 0
  right             | 'R'        | 1       | 0
}

pub type Moves = List<Direction> where it.size <= max_moves

// Reads moves such as "RRUL". Returns none for any other letter, for no moves, or for too many.
pub fn parse_moves(letters: Str) -> Moves? {
  claim (result is not none)
    == (1 <= letters.size <= 1_000 and letters.bytes.all(letter => letter is 'U' | 'D' | 'L' | 'R'))
  claim if result is some(read_moves) { format_moves(read_moves) == letters }

  if not (1 <= letters.size <= max_moves) { return none }
  var moves = List<Direction>()
  for letter in letters.bytes {
    moves.push(try Direction.all.first_where(direction => direction.letter == letter))
  }

  moves
}

pub fn format_moves(moves: [Direction]) -> Text { moves.map(move => move.letter).utf8_lossy() }

// A starting board, and the moves that are meant to win it.
pub data Puzzle { start: Board, solution: Moves }
