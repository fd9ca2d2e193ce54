// Chain reactions, and how one that would never end is stopped.
import ./board { Board, Direction }
import ./rewrite { step }
import ./ruleset { Ruleset }

pub type Ending = settled | repeated_board | step_limit

// `steps` counts the steps that changed the board, and `board` is where they left it.
pub data Reaction { board: Board, steps: Int, ending: Ending }

// The board after `n` steps of a chain reaction that nothing stops.
pub spec fn after(ruleset: Ruleset, start: Board, move: Direction, n: Int) -> Board {
  if n <= 0 {
    start
  } else {
    step(ruleset.rules, :chain, after(ruleset, start, move, n - 1), move)
  }
}

// Each of the first `n` steps changes the board.
spec fn keeps_going(ruleset: Ruleset, start: Board, move: Direction, n: Int) -> Bool {
  every i in 0..n {
    after(ruleset, start, move, i + 1) != after(ruleset, start, move, i)
  }
}

// Without having settled, it returns to one of its own boards within the step limit.
pub spec fn repeats(ruleset: Ruleset, start: Board, move: Direction) -> Bool {
  any j in 1..ruleset.step_limit + 1 {
    keeps_going(ruleset, start, move, j) and any i in 0..j {
      after(ruleset, start, move, i) == after(ruleset, start, move, j)
    }
  }
}

// It needs more steps than the limit, and hasn't repeated a board by then.
pub spec fn overruns(ruleset: Ruleset, start: Board, move: Direction) -> Bool {
  keeps_going(ruleset, start, move, ruleset.step_limit + 1) and not repeats(ruleset, start, move)
}

// Runs the chain rules until a step changes nothing, returns to an earlier board, or would be one
// more than the limit allows.
pub fn react(ruleset: Ruleset, start: Board, move: Direction) -> Reaction {
  claim terminates
  claim 0 <= result.steps <= ruleset.step_limit
  claim result.board == after(ruleset, start, move, result.steps)

  // It doesn't go on past a repeat, and it reports one just when the last board is one.
  claim every j in 0..result.steps {
    every i in 0..j {
      after(ruleset, start, move, i) != after(ruleset, start, move, j)
    }
  }

  claim (result.ending is :repeated_board)
    == any i in 0..result.steps { after(ruleset, start, move, i) == result.board }

  // It's called settled just when nothing more would happen, and isn't stopped before the limit.
  claim (result.ending is :settled)
    == (step(ruleset.rules, :chain, result.board, move) == result.board)
  claim if result.ending is :step_limit { result.steps == ruleset.step_limit }

  // The reason that's given for stopping it is the true one.
  claim (result.ending is :repeated_board) == repeats(ruleset, start, move)
  claim (result.ending is :step_limit) == overruns(ruleset, start, move)

  var board = copy start, steps = 0, earlier = Set<Board>()
  loop {
    decreases ruleset.step_limit - steps
    invariant 0 <= steps <= ruleset.step_limit and board == after(ruleset, start, move, steps)
    invariant every i in 0..steps { earlier.has(after(ruleset, start, move, i)) }
    invariant every seen in earlier {
      any i in 0..steps { after(ruleset, start, move, i) == seen }
    }

    invariant every seen in earlier { step(ruleset.rules, :chain, seen, move) != seen }

    if earlier.has(board) { return Reaction { board, steps, ending: :repeated_board } }
    next = step(ruleset.rules, :chain, board, move)
    if next == board { return Reaction { board, steps, ending: :settled } }
    if steps == ruleset.step_limit { return Reaction { board, steps, ending: :step_limit } }
    earlier.add(board)
    board = next
    steps += 1
  }
}
