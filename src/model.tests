// A slow, plain version of the game, written from README.md, and random games to compare it on. It
// shares only types with the real code.
import random
import ./board { Board, Direction, is_symbol, Puzzle }
import ./replay { Frame, Status }
import ./ruleset { Goal, Orientation, Rule, Ruleset, Tile, Trigger }
import ./solver { Finding, Runaway }

const headings = [("up", 0, -1), ("down", 0, 1), ("left", -1, 0), ("right", 1, 0)]

pub fn step(rules: [Rule], on: Trigger, start: Board, move: Direction) -> Board {
  var board = copy start, changed = Set<Int>()
  for rule in rules.filter(rule => rule.on == on) {
    for (heading, dx, dy) in headings {
      wanted = if rule.direction is :move { move.name } else { rule.direction.name }
      if wanted != "any" and wanted != heading { continue }
      for first in 0..board.cells.size {
        line = line_from(board, first, dx, dy, rule.before.size) else continue
        if line.any(cell => changed.has(cell)) { continue }
        found = line.map(cell => board.cells[cell])
        if any i in 0..line.size { rule.before[i] != '?' and rule.before[i] != found[i] } {
          continue
        }

        for i, cell in line {
          if rule.after[i] != '?' and rule.after[i] != found[i] {
            board.cells[cell] = rule.after[i]
            changed.add(cell)
          }
        }
      }
    }
  }

  board
}

// Returns none if the line would leave the board.
fn line_from(board: Board, first: Int, dx: Int, dy: Int, length: Int) -> List<Int>? {
  var x = first % board.width, y = first / board.width, line = List<Int>()
  for _ in 0..length {
    if x < 0 or x >= board.width or y < 0 or y >= board.height { return none }
    line.push(y * board.width + x)
    x += dx
    y += dy
  }

  line
}

pub fn play(ruleset: Ruleset, puzzle: Puzzle) -> List<Frame> {
  var frame = Frame { board: puzzle.start, status: score(ruleset, puzzle.start), chain_steps: 0 }
  for cell in puzzle.start.cells {
    if not ruleset.tiles.any(tile => tile.symbol.has(cell)) { frame.status = :unknown_tile }
  }

  var frames: List<Frame> = [frame]
  for move in puzzle.solution {
    if frame.status is :not_won {
      frame = make_move(ruleset, frame.board, move)
      frames.push(frame)
    }
  }

  frames
}

fn make_move(ruleset: Ruleset, start: Board, move: Direction) -> Frame {
  var boards: List<Board> = [step(ruleset.rules, :move, start, move)]
  loop {
    chain_steps = boards.size - 1
    board = copy boards[chain_steps]
    next = step(ruleset.rules, :chain, board, move)
    if next == board {
      return Frame { board, status: score(ruleset, board), chain_steps }
    }

    if boards.size > ruleset.step_limit { return Frame { board, status: :step_limit, chain_steps } }
    if boards.has(next) {
      return Frame { board: next, status: :repeated_board, chain_steps: chain_steps + 1 }
    }

    boards.push(next)
  }
}

fn score(ruleset: Ruleset, board: Board) -> Status {
  is_won = ruleset.win.all(goal => {
    count = board.cells.utf8_lossy().count(goal.tile)
    goal.at_least <= count <= (goal.at_most else count)
  })

  if is_won { :won } else { :not_won }
}

pub fn first_difference(before: [Frame], after: [Frame]) -> Int? {
  for move in 0..max(before.size, after.size) {
    (old_frame, new_frame) = (before.get(move), after.get(move))
    if old_frame?.board != new_frame?.board or old_frame?.status != new_frame?.status {
      return move
    }
  }

  none
}

// Plays every string, even those that reach the same board. That's four times the work for each
// length, so it returns none if strings of up to `longest` moves don't settle the matter.
pub fn search(ruleset: Ruleset, start: Board, limit: Int, longest: Int) -> Finding? {
  opening = play(ruleset, Puzzle { start, solution: [] })[0]
  if opening.status is :won { return Finding { outcome: :already_won } }
  if opening.status is :unknown_tile { return Finding { outcome: :unknown_tile } }

  var in_play: List<(List<Direction>, Board)> = [([], start)], boards = Set.of([start])
  var wins = List<List<Direction>>(), runaways = List<Runaway>()
  for length in 1..=longest {
    if boards.size > limit {
      return Finding { outcome: :gave_up(length - 1), runaway: runaways.first() }
    }

    known = boards.size
    for (shorter, board) in replace(edit in_play, []) {
      for move in [Direction.up, Direction.down, Direction.left, Direction.right] {
        (moves, frame) = (shorter + [move], make_move(ruleset, board, move))
        match frame.status {
          :won => wins.push(moves)
          :not_won => {
            boards.add(frame.board)
            in_play.push((moves, frame.board))
          }
          else => runaways.push(Runaway { moves, status: frame.status })
        }
      }
    }

    if wins.first() is some(first) {
      return Finding { outcome: :solved(first), runaway: runaways.first() }
    }

    // If a length reaches no new board, no greater one can.
    if boards.size == known {
      return Finding { outcome: :unsolvable, runaway: runaways.first() }
    }
  }

  none
}

fn random_text(edit rng: random.Rng, alphabet: Str, size: Int) -> Text {
  List.filled_by(size, _ => alphabet[rng.below(alphabet.size)]).utf8_lossy()
}

// With only three kinds of tile, random patterns often match and overlap.
pub fn random_board(edit rng: random.Rng, max_side: Int) -> Board {
  (width, height) = (1 + rng.below(max_side), 1 + rng.below(max_side))
  Board { width, height, cells: random_text(edit rng, "abc", width * height).into_bytes() }
}

pub fn random_rule(edit rng: random.Rng) -> Rule {
  size = 1 + rng.below(3)
  Rule {
    name: "random",
    on: Trigger.all[rng.below(2)],
    direction: Orientation.all[rng.below(6)],
    before: random_text(edit rng, "abc?", size),
    after: random_text(edit rng, "abc?", size),
  }
}

// A board of up to the full size, with anything from two kinds of tile to all of them.
pub fn varied_board(edit rng: random.Rng) -> Board {
  var symbols = List.filled_by(128, byte => u8(byte)).filter(is_symbol)
  rng.shuffle(edit symbols)
  alphabet = symbols.first_items([2, 4, 12, symbols.size][rng.below(4)]).utf8_lossy()
  (width, height) = (min(1 + rng.below(40), 32), min(1 + rng.below(40), 32))
  Board { width, height, cells: random_text(edit rng, alphabet, width * height).into_bytes() }
}

// A long random pattern would never match, so this copies a line of the board, of any length, and
// makes some of its tiles wildcards. One in four then has a tile changed, or runs off the board.
pub fn rule_for(edit rng: random.Rng, start: Board, on: Trigger) -> Rule {
  heading = rng.below(4)
  (_, dx, dy) = headings[heading]
  first = rng.below(start.cells.size)
  var room = 1
  while line_from(start, first, dx, dy, room + 1) is not none { room += 1 }
  line = line_from(start, first, dx, dy, min(1 + rng.below(2 * room), room)) else panic("it fits")
  wild = rng.below(4)
  var before = line.map(cell => if rng.below(3) < wild { u8('?') } else { start.cells[cell] })
  tiles = start.cells.utf8_lossy()
  match rng.below(8) {
    0 => before[rng.below(before.size)] = tiles[rng.below(tiles.size)]
    1 => if before.size < 32 { before.push('?') }
    else => {}
  }

  Rule {
    name: "copied",
    on,
    direction: if rng.below(2) == 0 { :any } else { Orientation.all[1 + heading] },
    before: before.utf8_lossy(),
    after: random_text(edit rng, tiles.first_bytes(6) + "??", before.size),
  }
}

// One in ten lacks the tile c.
pub fn random_ruleset(edit rng: random.Rng) -> Ruleset {
  symbols = if rng.below(10) == 0 { "a b" } else { "a b c" }
  at_least = rng.below(4)
  Ruleset {
    tiles: symbols.words().map(symbol => Tile { name: symbol, symbol }),
    rules: List.filled_by(1 + rng.below(8), _ => random_rule(edit rng)),
    win: [Goal { tile: "a", at_least, at_most: at_least + rng.below(2) }],
    step_limit: 1 + rng.below(8),
  }
}

pub fn random_puzzle(edit rng: random.Rng) -> Puzzle {
  solution = List.filled_by(1 + rng.below(6), _ => Direction.all[rng.below(4)])
  Puzzle { start: random_board(edit rng, 4), solution }
}
