// The search for a grid's shortest solution.
import ./board { Board, Direction, max_moves, Moves }
import ./replay { first_frame, next_frame, Status }
import ./ruleset { Ruleset }

pub type BoardLimit = Int where 1 <= it <= 200_000
pub const default_board_limit: BoardLimit = 50_000

// The memory for a request that searches. A board and the moves to it may take over 2 KB.
pub const max_memory = 1 << 30

// `gave_up` has the greatest length that was considered.
pub type Outcome = solved(Moves) | unsolvable | gave_up(Int) | already_won | unknown_tile

// Moves whose last one has its chain reaction stopped, and the reason.
pub data Runaway { moves: Moves, status: Status }

pub data Finding { outcome: Outcome, runaway: Runaway? = none }

// Considers move strings by length, and then by letter, until a length has a win. It gives up
// before a length if the shorter strings reach more than `limit` boards that are still in play.
pub fn search(ruleset: Ruleset, start: Board, limit: BoardLimit) -> Finding uses nothing {
  status = first_frame(ruleset, start).status
  if status is :won { return Finding { outcome: :already_won } }
  if status is :unknown_tile { return Finding { outcome: :unknown_tile } }

  var progress = Progress { lines: Map() }
  progress.lines[start] = []
  for searched in 0..max_moves {
    if progress.lines.size > limit {
      return Finding { outcome: :gave_up(searched), runaway: progress.runaway }
    }

    progress.lengthen(ruleset, limit)
    if progress.win is some(solution) {
      return Finding { outcome: :solved(solution), runaway: progress.runaway }
    }
  }

  Finding { outcome: :unsolvable, runaway: progress.runaway }
}

// `lines` has each board that's still in play, with the first string that reaches it, in the order
// of those strings. Any later string plays on just as that one does, so it needn't be followed. The
// first `followed` of them have had every move tried.
type Progress {
  lines: Map<Board, Moves>,
  followed: Size = 0,
  win: Moves? = none,
  runaway: Runaway? = none,
}

// Considers the next length. It goes on after a win, since a later string may be the first runaway.
fn Progress.lengthen(edit self, ruleset: Ruleset, limit: BoardLimit) {
  end = @lines.size
  for at in @followed..end {
    for move in Direction.all { @try_move(ruleset, limit, at, move) }
  }

  @followed = end
}

fn Progress.try_move(edit self, ruleset: Ruleset, limit: BoardLimit, at: Int, move: Direction) {
  frame = next_frame(ruleset, @lines.key_at(at), move)
  if frame.status is :not_won {
    // One board over the limit is enough to give up on, so no more are kept.
    if @lines.size <= limit and not @lines.has(frame.board) {
      @lines[frame.board] = and_then(@lines.value_at(at), move)
    }
  } else if frame.status is :won {
    if @win is none { @win = and_then(@lines.value_at(at), move) }
  } else if @runaway is none {
    @runaway = Runaway { moves: and_then(@lines.value_at(at), move), status: frame.status }
  }
}

// `moves + [move]` would leave room for as many again, which adds 200 MB to the largest search.
fn and_then(moves: Moves, move: Direction) -> Moves {
  var longer = List<Direction>()
  longer.reserve(moves.size + 1)
  longer.extend(moves)
  longer.push(move)
  longer
}
