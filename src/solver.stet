// The search for a grid's shortest solution.
part proofs/solver

import ./board { Board, Direction, max_moves, Moves }
import ./replay { first_frame, next_frame, Status }
import ./ruleset { Ruleset }
import ./search_spec { are_all, are_reached, length_of, misses_nothing, played, rank }

pub type BoardLimit = Int where 1 <= it <= 200_000
pub const default_board_limit: BoardLimit = 50_000

// The memory for a request that searches. A board and the moves to it may take over 2 KB.
pub const max_memory = 1 << 30

// `gave_up` has the greatest length that was considered.
pub type Outcome = solved(Moves) | unsolvable | gave_up(Int) | already_won | unknown_tile

// Moves whose last one has its chain reaction stopped, and the reason.
pub data Runaway { moves: Moves, status: Status }

pub data Finding { outcome: Outcome, runaway: Runaway? = none }

// Considers move strings by length, and then by letter, until a length has a win. It gives up
// before a length if the shorter strings reach more than `limit` boards that are still in play.
pub fn search(ruleset: Ruleset, start: Board, limit: BoardLimit) -> Finding uses nothing {
  claim terminates
  claim never panics
  claim (result.outcome is :already_won) == (played(ruleset, start, []).status is :won)
  claim (result.outcome is :unknown_tile) == (played(ruleset, start, []).status is :unknown_tile)

  // What it reports does happen.
  claim if result.outcome is :solved(solution) { played(ruleset, start, solution).status is :won }
  claim if result.runaway is some(runaway) {
    runaway.moves.size <= length_of(result)
      and runaway.status is :repeated_board | :step_limit
      and played(ruleset, start, runaway.moves).status == runaway.status
  }

  // It overlooks nothing, and no shorter string wins.
  claim if result.outcome is not :already_won {
    every moves: Moves {
      if moves.size <= length_of(result) { misses_nothing(result, ruleset, start, moves) }
    }
  }

  claim if result.outcome is :solved(solution) {
    every moves: Moves {
      if moves.size < solution.size { played(ruleset, start, moves).status is not :won }
    }
  }

  // It gives up just when the limit says to.
  claim if result.outcome is :gave_up(searched) {
    searched < 1_000 and any lines: Map<Board, Moves> {
      lines.size > limit and are_reached(lines, ruleset, start, searched)
    }
  }

  claim if length_of(result) > 0 {
    any lines: Map<Board, Moves> {
      lines.size <= limit and are_all(lines, ruleset, start, length_of(result) - 1)
    }
  }

  status = first_frame(ruleset, start).status
  if status is :won { return Finding { outcome: :already_won } }
  if status is :unknown_tile { return Finding { outcome: :unknown_tile } }

  problem = Problem { ruleset, start, limit }
  var progress = Progress { lines: Map() }
  progress.lines[start] = []
  for searched in 0..max_moves {
    invariant progress.has_considered(problem, searched) and progress.win is none
    invariant if searched > 0 {
      any lines: Map<Board, Moves> {
        lines.size <= limit and are_all(lines, ruleset, start, searched - 1)
      }
    }

    if progress.lines.size > limit {
      return Finding { outcome: :gave_up(searched), runaway: progress.runaway }
    }

    prove are_all(progress.lines, ruleset, start, searched)
    progress.lengthen(problem, searched)
    if progress.win is some(solution) {
      prove solution.size == searched + 1
      return Finding { outcome: :solved(solution), runaway: progress.runaway }
    }
  }

  Finding { outcome: :unsolvable, runaway: progress.runaway }
}

data Problem { ruleset: Ruleset, start: Board, limit: BoardLimit }

// `lines` has each board that's still in play, with the first string that reaches it, in the order
// of those strings. Any later string plays on just as that one does, so it needn't be followed. The
// first `followed` of them have had every move tried.
type Progress {
  lines: Map<Board, Moves>,
  followed: Size = 0,
  win: Moves? = none,
  runaway: Runaway? = none,
}

// Considers the next length. It goes on after a win, since a later string may be the first runaway.
// Only the proof uses `searched`, the length that has been considered so far.
fn Progress.lengthen(edit self, problem: Problem, searched: Int) {
  proved require 0 <= searched < max_moves and @lines.size <= problem.limit
  proved require @has_considered(problem, searched)
  claim terminates
  claim @has_considered(problem, searched + 1)

  end = @lines.size
  for at in @followed..end {
    invariant @is_sound(problem, searched + 1) and @extends(old self) and @has_followed(problem, at)

    @follow(problem, at, searched)
  }

  @followed = end
  prove every moves: Moves {
    if moves.size <= searched + 1 { @covers(problem, moves) }
  } by {
    one_more_move(old self, self, problem, searched, moves)
  }
}

// Tries each move after the line at this position.
fn Progress.follow(edit self, problem: Problem, at: Int, searched: Int) {
  proved require 0 <= at < @lines.size and @lines.value_at(at).size <= searched < max_moves
  proved require @is_sound(problem, searched + 1) and @has_followed(problem, at)
  claim terminates
  claim @is_sound(problem, searched + 1) and @extends(old self) and @has_followed(problem, at + 1)

  spec line = @lines.value_at(at)
  for tried, move in Direction.all {
    invariant @is_sound(problem, searched + 1) and @extends(old self)
    invariant @is_before(4 * rank(line) + 1 + tried)
    invariant every earlier: Direction {
      if Int(earlier) < tried { @covers(problem, line + [earlier]) }
    }

    spec before = self
    @try_move(problem, at, move, searched)
    prove every earlier: Direction {
      if Int(earlier) < tried { @covers(problem, line + [earlier]) }
    } by {
      stays_covered(before, self, problem, line + [earlier])
    }
  }

  // Nothing is forgotten about the lines that were followed earlier.
  prove every i in 0..at {
    every move: Direction { @covers(problem, @lines.value_at(i) + [move]) }
  } by {
    stays_covered(old self, self, problem, @lines.value_at(i) + [move])
  }
}

fn Progress.try_move(edit self, problem: Problem, at: Int, move: Direction, searched: Int) {
  proved require 0 <= at < @lines.size and @lines.value_at(at).size <= searched < max_moves
  proved require @is_sound(problem, searched + 1) and @is_before(rank(@lines.value_at(at) + [move]))
  claim terminates
  claim @is_sound(problem, searched + 1) and @extends(old self)
  claim @is_before(rank((old @lines).value_at(at) + [move]) + 1)
  claim @covers(problem, (old @lines).value_at(at) + [move])

  frame = next_frame(problem.ruleset, @lines.key_at(at), move)
  prove frame == played(problem.ruleset, problem.start, @lines.value_at(at) + [move])
  if frame.status is :not_won {
    // One board over the limit is enough to give up on, so no more are kept.
    if @lines.size <= problem.limit and not @lines.has(frame.board) {
      @lines[frame.board] = and_then(@lines.value_at(at), move)
    }
  } else if frame.status is :won {
    if @win is none { @win = and_then(@lines.value_at(at), move) }
  } else if @runaway is none {
    @runaway = Runaway { moves: and_then(@lines.value_at(at), move), status: frame.status }
  }
}

// `moves + [move]` would leave room for as many again, which adds 200 MB to the largest search.
fn and_then(moves: Moves, move: Direction) -> Moves {
  claim result == moves + [move]

  var longer = List<Direction>()
  longer.reserve(moves.size + 1)
  longer.extend(moves)
  longer.push(move)
  longer
}
