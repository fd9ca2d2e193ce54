import random
import ./model
import ./ruleset { Tile }
import ./samples { grid, mine, rule }

fn moves(letters: Str) -> Moves { board.parse_moves(letters) else panic("bad moves") }

fn outcome(rows: Str, limit: BoardLimit = default_board_limit) -> Outcome {
  search(mine(), grid(rows), limit).outcome
}

test "the solution is the shortest, and then the first in the order U, D, L, R" {
  expect outcome("@#.G ....") == :solved(moves("DRRUR"))
  expect outcome("G. .@") == :solved(moves("UL"))
  expect outcome(".@ G.") == :solved(moves("DL"))
  expect outcome("G@G") == :solved(moves("LRR"))
  expect outcome("G @ G") == :solved(moves("UDD"))
}

test "a length is considered only if the shorter strings keep within the limit" {
  expect outcome("@. .G", each(1, 2)) == :gave_up(1)
  expect outcome("@. .G", 3) == :solved(moves("DR"))
  expect outcome("@.#G", 1) == :gave_up(1)
  expect outcome("@.#G", 2) == :unsolvable

  // The boards that the last length reaches don't count.
  expect outcome("... .@G ...", 1) == :solved(moves("R"))
}

test "a grid that's won, or has an unknown tile, isn't searched" {
  expect outcome("@.") == :already_won
  expect outcome(each("@XG", "@X")) == :unknown_tile
}

test "the first runaway is reported, even after the win, unless it's longer" {
  var blinking = mine()
  blinking.tiles += ["S", "A", "B"].map(symbol => Tile { name: symbol, symbol })
  blinking.rules += [
    rule(:move, :move, "@S", "@A"),
    rule(:chain, :right, "A", "B"),
    rule(:chain, :right, "B", "A"),
  ]
  runaway = Runaway { moves: moves("R"), status: :repeated_board }
  expect search(blinking, grid("G@S"), 9) == Finding { outcome: :solved(moves("L")), runaway }
  expect search(blinking, grid("@S#G"), 9) == Finding { outcome: :unsolvable, runaway }
  expect search(blinking, grid("G.@S"), 1) == Finding { outcome: :gave_up(1), runaway }
  expect search(blinking, grid("G@.S"), 9) == Finding { outcome: :solved(moves("L")) }
}

test "a winning board doesn't count if its chain reaction was stopped" {
  runaway = Runaway { moves: moves("R"), status: :step_limit }
  expect search(Ruleset { ..mine(), step_limit: 1 }, grid("o# @G .#"), 9)
    == Finding { outcome: :unsolvable, runaway }
}

// The player has to eat a line of gems that winds through the whole board. Any move takes the next.
fn gem_trail(gems: Int) -> (Ruleset, Board) {
  var cells = List.filled(32 * 32, u8('#'))
  for i in 0..=gems {
    (y, along) = (i / 32, i % 32)
    cells[y * 32 + if y % 2 == 0 { along } else { 31 - along }] = if i == 0 { '@' } else { 'G' }
  }

  rules = [
    rule(:move, :right, "@G", "#@"),
    rule(:move, :left, "@G", "#@"),
    rule(:move, :down, "@G", "#@"),
  ]
  (Ruleset { ..mine(), rules: copy rules }, Board { width: 32, height: 32, cells })
}

test "a search goes up to 1,000 moves, and no further" {
  (ruleset, longest) = gem_trail(1_000)
  expect search(ruleset, longest, 1_000).outcome == :solved(moves("U".repeat(1_000)))
  expect search(ruleset, longest, 999).outcome == :gave_up(999)

  // It's over the limit once it has considered 1,000 moves, but that isn't what stops it.
  expect search(ruleset, gem_trail(1_001).1, each(1_000, 2_000)).outcome == :unsolvable
}

test "a search agrees with playing every string" (seed: u64) {
  var rng = random.new(seed)
  for _ in 0..10 {
    (ruleset, start, limit) = random_search(edit rng)
    expected = model.search(ruleset, start, limit, longest: 5) else continue
    expect search(ruleset, start, limit) == expected
  }
}

fn random_search(edit rng: random.Rng) -> (Ruleset, Board, BoardLimit) {
  (model.random_ruleset(edit rng), model.random_board(edit rng, 4), 1 + rng.below(20))
}

test "the random searches reach every outcome after several moves, with and without a runaway" {
  var rng = random.new(1), seen = Set<(Text, Bool)>()
  for _ in 0..2_000 {
    (ruleset, start, limit) = random_search(edit rng)
    found = model.search(ruleset, start, limit, longest: 5) else continue
    kind = match found.outcome {
      :solved(solution) if solution.size > 2 => "solved"
      :gave_up(searched) if searched > 2 => "gave up"
      :unsolvable => "unsolvable"
      else => continue
    }

    seen.add((kind, found.runaway is none))
  }

  expect seen.size == 6
}
