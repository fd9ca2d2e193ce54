// What a search has to find, in terms of every move string. The server never runs any of this.
import ./board { Board, Direction, Moves, Puzzle }
import ./replay { first_frame, Frame, frame_after, judge, next_frame }
import ./ruleset { Ruleset }
import ./solver { Finding }

// The game after these moves. Once it has ended, the moves that are left are ignored.
pub spec fn played(ruleset: Ruleset, start: Board, moves: [Direction]) -> Frame {
  last = moves.last() else return first_frame(ruleset, start)
  before = played(ruleset, start, moves[..moves.size - 1])
  if before.status is :not_won { next_frame(ruleset, before.board, last) } else { before }
}

// A string's place in the order of a search: U is 1, D is 2, L is 3, R is 4, UU is 5, and so on.
pub spec fn rank(moves: [Direction]) -> Int {
  claim result >= 0

  last = moves.last() else return 0
  4 * rank(moves[..moves.size - 1]) + match last {
    :up => 1
    :down => 2
    :left => 3
    :right => 4
  }
}

// The greatest length that the search considered.
pub spec fn length_of(finding: Finding) -> Int {
  match finding.outcome {
    :solved(solution) => solution.size
    :gave_up(searched) => searched
    :unsolvable => 1_000
    :already_won | :unknown_tile => 0
  }
}

// Of the strings that were considered, it has the first that wins and the first that runs away.
pub spec fn misses_nothing(
  finding: Finding,
  ruleset: Ruleset,
  start: Board,
  moves: [Direction],
) -> Bool {
  match played(ruleset, start, moves).status {
    :won => finding.outcome is :solved(first) and rank(first) <= rank(moves)
    :repeated_board | :step_limit =>
      finding.runaway is some(first) and rank(first.moves) <= rank(moves)
    :not_won | :unknown_tile => true
  }
}

// Each of these boards is still in play after its moves, of which there are at most `length`.
pub spec fn are_reached(
  lines: Map<Board, Moves>,
  ruleset: Ruleset,
  start: Board,
  length: Int,
) -> Bool {
  every i in 0..lines.size {
    lines.value_at(i).size <= length
      and played(ruleset, start, lines.value_at(i)).status is :not_won
      and played(ruleset, start, lines.value_at(i)).board == lines.key_at(i)
  }
}

// No string of up to `length` moves leaves any other board in play.
pub spec fn are_all(lines: Map<Board, Moves>, ruleset: Ruleset, start: Board, length: Int) -> Bool {
  every moves: Moves {
    if moves.size <= length and played(ruleset, start, moves).status is :not_won {
      lines.has(played(ruleset, start, moves).board)
    }
  }
}

// A string is played here just as it would be as a level's solution.
pub proof fn played_as_in_a_replay(ruleset: Ruleset, puzzle: Puzzle) {
  claim played(ruleset, puzzle.start, puzzle.solution).status == judge(ruleset, puzzle).status

  end = judge(ruleset, puzzle).moves_played
  prove every n in 0..puzzle.solution.size + 1 {
    played(ruleset, puzzle.start, puzzle.solution[..n]) == frame_after(ruleset, puzzle, min(n, end))
  }
}
