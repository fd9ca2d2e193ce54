// Plays a level's solution through, and says how it came out.
import json { Json }
import ./board { Board, Direction, Puzzle }
import ./chain
import ./rewrite { step }
import ./ruleset { Goal, Ruleset }

// Play goes on only while it's `not_won`.
pub type Status = not_won | won | unknown_tile | repeated_board | step_limit
pub Status is Json

// The game at its start, or after one move and that move's chain reaction.
pub data Frame { board: Board, status: Status, chain_steps: Int }

spec fn meets(goals: [Goal], board: Board) -> Bool {
  every goal in goals {
    board.cells.count(cell => cell == goal.tile[0]) >= goal.at_least
      and if goal.at_most is some(most) { board.cells.count(cell => cell == goal.tile[0]) <= most }
  }
}

fn won_or_not(goals: [Goal], board: Board) -> Status {
  claim result == if meets(goals, board) { Status.won } else { Status.not_won }

  for goal in goals {
    count = board.cells.count(cell => cell == goal.tile[0])
    if count < goal.at_least or (goal.at_most is some(most) and count > most) { return :not_won }
  }

  :won
}

spec fn has_unknown_tile(ruleset: Ruleset, board: Board) -> Bool {
  any cell in board.cells {
    every tile in ruleset.tiles { tile.symbol[0] != cell }
  }
}

// The status says that the move's chain reaction was stopped just if it was, and gives the reason.
spec fn reports_chain(status: Status, ruleset: Ruleset, board: Board, move: Direction) -> Bool {
  moved = step(ruleset.rules, :move, board, move)
  (status is :repeated_board) == chain.repeats(ruleset, moved, move)
    and (status is :step_limit) == chain.overruns(ruleset, moved, move)
}

pub fn first_frame(ruleset: Ruleset, start: Board) -> Frame {
  claim result.board == start and result.chain_steps == 0
  claim result.status
    == if has_unknown_tile(ruleset, start) {
      Status.unknown_tile
    } else if meets(ruleset.win, start) {
      Status.won
    } else {
      Status.not_won
    }

  is_known = start.cells.all(symbol => ruleset.has_tile(symbol))
  status = if is_known { won_or_not(ruleset.win, start) } else { Status.unknown_tile }
  Frame { board: start, status, chain_steps: 0 }
}

pub fn next_frame(ruleset: Ruleset, board: Board, move: Direction) -> Frame {
  claim result.board
    == chain.after(ruleset, step(ruleset.rules, :move, board, move), move, result.chain_steps)

  // A board is judged just when it has settled, so a chain that was stopped never wins.
  claim (result.status is :won | :not_won)
    == (step(ruleset.rules, :chain, result.board, move) == result.board)
  claim if result.status is :won { meets(ruleset.win, result.board) }
  claim if result.status is :not_won { not meets(ruleset.win, result.board) }
  claim reports_chain(result.status, ruleset, board, move) and result.status is not :unknown_tile

  reaction = chain.react(ruleset, step(ruleset.rules, :move, board, move), move)
  status: Status = match reaction.ending {
    :settled => won_or_not(ruleset.win, reaction.board)
    :repeated_board => :repeated_board
    :step_limit => :step_limit
  }

  Frame { board: reaction.board, status, chain_steps: reaction.steps }
}

// The game after the solution's first `n` moves. It depends on nothing but the rules, the starting
// board and those moves.
pub spec fn frame_after(ruleset: Ruleset, puzzle: Puzzle, n: Int) -> Frame {
  if n <= 0 or n > puzzle.solution.size { return first_frame(ruleset, puzzle.start) }
  next_frame(ruleset, frame_after(ruleset, puzzle, n - 1).board, puzzle.solution[n - 1])
}

// Returns the starting frame, and then one for each move until the game or the solution ends.
pub fn play(ruleset: Ruleset, puzzle: Puzzle) -> List<Frame> uses nothing {
  claim terminates
  claim 1 <= result.size <= puzzle.solution.size + 1
  claim every n in 0..result.size { result[n] == frame_after(ruleset, puzzle, n) }
  claim every n in 0..result.size - 1 { result[n].status is :not_won }
  claim if result[result.size - 1].status is :not_won { result.size == puzzle.solution.size + 1 }
  claim every frame in result {
    if frame.status is :won { meets(ruleset.win, frame.board) }
  }

  var frames: List<Frame> = [first_frame(ruleset, puzzle.start)]
  for played, move in puzzle.solution {
    invariant frames.size == played + 1

    if frames[played].status is not :not_won { break }
    frames.push(next_frame(ruleset, frames[played].board, move))
  }

  frames
}

// How a solution came out: the status that play ended with, and how many moves that took.
pub data Verdict { status: Status, moves_played: Size }

pub fn Verdict.of(frames: [Frame]) -> Verdict {
  require frames.size >= 1

  Verdict { status: frames[frames.size - 1].status, moves_played: frames.size - 1 }
}

// A level that's won before its first move has nothing to play.
pub fn Verdict.is_playable(self) -> Bool { @status is :won and @moves_played >= 1 }

pub fn Verdict.is_won_early(self, puzzle: Puzzle) -> Bool {
  @status is :won and @moves_played < puzzle.solution.size
}

// The solution's move `n` leaves a board that meets every goal, and the game hadn't ended before.
pub spec fn wins_at(ruleset: Ruleset, puzzle: Puzzle, n: Int) -> Bool {
  1 <= n <= puzzle.solution.size
    and frame_after(ruleset, puzzle, n).status is :won
    and meets(ruleset.win, frame_after(ruleset, puzzle, n).board)
    and every earlier in 0..n { frame_after(ruleset, puzzle, earlier).status is :not_won }
}

pub fn judge(ruleset: Ruleset, puzzle: Puzzle) -> Verdict {
  claim terminates
  claim never panics
  claim if result.is_playable() { wins_at(ruleset, puzzle, result.moves_played) }
  claim every n: Int {
    if wins_at(ruleset, puzzle, n) { result.is_playable() }
  }

  // Play goes on to the first frame that ends it, or to the last move, and has that frame's status.
  claim result.moves_played <= puzzle.solution.size
  claim result.status == frame_after(ruleset, puzzle, result.moves_played).status
  claim every n in 0..result.moves_played { frame_after(ruleset, puzzle, n).status is :not_won }
  claim if result.status is :not_won { result.moves_played == puzzle.solution.size }

  // No move's chain reaction is stopped unless the verdict says so, with that move and the reason.
  claim every n in 0..result.moves_played {
    reports_chain(
      if n + 1 == result.moves_played { result.status } else { Status.not_won },
      ruleset,
      frame_after(ruleset, puzzle, n).board,
      puzzle.solution[n],
    )
  }

  claim if result.status is :repeated_board | :step_limit { result.moves_played >= 1 }
  claim (result.status is :unknown_tile) == has_unknown_tile(ruleset, puzzle.start) by {
    // Only the starting frame can have this status.
    prove (frame_after(ruleset, puzzle, 0).status is :unknown_tile)
      == has_unknown_tile(ruleset, puzzle.start)
  }

  Verdict.of(play(ruleset, puzzle))
}
