test "a board reads back as the rows that it was made from" {
  rows: List<Text> = ["#@.", "$\"\\"]
  expect Board.parse(rows)?.rows() == rows
}

test "a grid is a rectangle of symbols" {
  expect Board.parse([]) is none
  expect Board.parse([""]) is none
  expect Board.parse(["..", "."]) is none
  expect Board.parse([".", ".."]) is none
  expect Board.parse([each(". ", ".?", "é", ".\n")]) is none
}

test "a grid has at most 32 rows and 32 columns" {
  expect Board.parse(List.filled(32, ".".repeat(32))) is not none
  expect Board.parse(List.filled(33, ".".repeat(32))) is none
  expect Board.parse(List.filled(32, ".".repeat(33))) is none
}

test "moves read back as their letters" (first: Direction, rest: List<Direction>) {
  moves = [first] + rest.first_items(max_moves - 1)
  expect parse_moves(format_moves(moves)) == moves
}

test "a solution has 1 to 1,000 of the letters U, D, L and R" {
  expect parse_moves("UDLR") == [:up, :down, :left, :right]
  expect parse_moves("U".repeat(1_000)) is not none
  expect parse_moves("U".repeat(1_001)) is none
  expect parse_moves(each("", "u", "U D")) is none
}
