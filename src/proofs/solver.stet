// Why following only the first string to each board finds what playing every string would.
part of solver

spec fn Problem.after(self, moves: [Direction]) -> replay.Frame { played(@ruleset, @start, moves) }

// All that it has noted is true, and takes at most `length` moves. The lines are in order.
spec fn Progress.is_sound(self, problem: Problem, length: Int) -> Bool {
  are_reached(@lines, problem.ruleset, problem.start, length)
    and (every j in 0..@lines.size {
      every i in 0..j { rank(@lines.value_at(i)) < rank(@lines.value_at(j)) }
    })
    and (if @win is some(moves) { moves.size <= length and problem.after(moves).status is :won })
    and if @runaway is some(first) {
      first.moves.size <= length
        and first.status is :repeated_board | :step_limit
        and problem.after(first.moves).status == first.status
    }
}

// Every string that it has noted comes before this rank.
spec fn Progress.is_before(self, bound: Int) -> Bool {
  (every i in 0..@lines.size { rank(@lines.value_at(i)) < bound })
    and (if @win is some(moves) { rank(moves) < bound })
    and if @runaway is some(first) { rank(first.moves) < bound }
}

// It has noted how this string ends, for it or for an earlier one, unless it's over the limit.
spec fn Progress.covers(self, problem: Problem, moves: [Direction]) -> Bool {
  frame = problem.after(moves)
  match frame.status {
    :not_won => @lines.size > problem.limit or any i in 0..@lines.size {
      @lines.key_at(i) == frame.board and rank(@lines.value_at(i)) <= rank(moves)
    }
    :won => @win is some(first) and rank(first) <= rank(moves)
    :repeated_board | :step_limit => @runaway is some(first) and rank(first.moves) <= rank(moves)
    :unknown_tile => true
  }
}

// It still has all that `earlier` had noted.
spec fn Progress.extends(self, earlier: Progress) -> Bool {
  @lines.size >= earlier.lines.size
    and (every i in 0..earlier.lines.size {
      @lines.key_at(i) == earlier.lines.key_at(i)
        and @lines.value_at(i) == earlier.lines.value_at(i)
    })
    and (earlier.win is none or @win == earlier.win)
    and (earlier.runaway is none or @runaway == earlier.runaway)
}

// It has tried every move after the first `count` lines, and none after the others.
spec fn Progress.has_followed(self, problem: Problem, count: Int) -> Bool {
  0 <= count <= @lines.size
    and (every i in 0..count {
      every move: Direction { @covers(problem, @lines.value_at(i) + [move]) }
    })
    and if count < @lines.size { @is_before(4 * rank(@lines.value_at(count)) + 1) }
}

spec fn Progress.has_considered(self, problem: Problem, length: Int) -> Bool {
  @is_sound(problem, length) and @has_followed(problem, @followed) and every moves: Moves {
    if moves.size <= length { @covers(problem, moves) }
  }
}

proof fn stays_covered(before: Progress, after: Progress, problem: Problem, moves: [Direction]) {
  require after.extends(before) and before.covers(problem, moves)
  claim after.covers(problem, moves)
}

// Without its last move, a string has ended, or is at the board of a line that has been followed.
proof fn one_more_move(
  before: Progress,
  after: Progress,
  problem: Problem,
  length: Int,
  moves: Moves,
) {
  require before.has_considered(problem, length) and before.lines.size <= problem.limit
  require after.extends(before) and after.has_followed(problem, before.lines.size)
  require 0 <= length and moves.size <= length + 1
  claim after.covers(problem, moves)

  if moves.size > 0 {
    shorter: Moves = moves[..moves.size - 1]
    last = moves[moves.size - 1]

    // If it has ended, its last move is ignored.
    stays_covered(before, after, problem, shorter)
    prove every i in 0..before.lines.size {
      if problem.after(shorter).status is :not_won
          and before.lines.key_at(i) == problem.after(shorter).board
          and rank(before.lines.value_at(i)) <= rank(shorter) {
        after.covers(problem, moves)
      }
    } by {
      line = before.lines.value_at(i)
      prove after.covers(problem, line + [last])

      // The same move after that line ends in the same way, and comes no later.
      prove problem.after(line + [last]) == problem.after(moves)
        and rank(line + [last]) <= rank(moves)
    }
  }
}
