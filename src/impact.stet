// What a change of rules does to one level.
import ./board { Puzzle }
import ./replay { Frame, frame_after, judge, play, Verdict }
import ./ruleset { Ruleset }

// `move` counts from 1, and is 0 if the level differs before any move is made.
pub data Difference { move: Int, before: Frame, after: Frame }

// `before` is under the current rules, and `after` is under the proposed ones.
pub data Impact { before: Verdict, after: Verdict, first_difference: Difference? }

spec fn agree_after(current: Ruleset, proposed: Ruleset, puzzle: Puzzle, n: Int) -> Bool {
  frame_after(current, puzzle, n).board == frame_after(proposed, puzzle, n).board
    and frame_after(current, puzzle, n).status == frame_after(proposed, puzzle, n).status
}

pub fn assess(current: Ruleset, proposed: Ruleset, puzzle: Puzzle) -> Impact {
  claim terminates
  claim never panics
  claim result.before == judge(current, puzzle) and result.after == judge(proposed, puzzle)

  // The move that's named does differ, and no earlier one does.
  claim if result.first_difference is some(first) {
    0 <= first.move <= min(result.before.moves_played, result.after.moves_played)
      and first.before == frame_after(current, puzzle, first.move)
      and first.after == frame_after(proposed, puzzle, first.move)
      and not agree_after(current, proposed, puzzle, first.move)
      and every n in 0..first.move { agree_after(current, proposed, puzzle, n) }
  }

  // If no move is named, nothing differs. So a level never breaks without one.
  claim if result.first_difference is none {
    result.before == result.after
      and every n in 0..=result.before.moves_played { agree_after(current, proposed, puzzle, n) }
  }

  (before, after) = (play(current, puzzle), play(proposed, puzzle))
  Impact {
    before: Verdict.of(before),
    after: Verdict.of(after),
    first_difference: first_difference(before, after),
  }
}

// A replay only ends sooner than another by a different status, so their common part is enough.
fn first_difference(before: [Frame], after: [Frame]) -> Difference? {
  for move in 0..min(before.size, after.size) {
    if before[move].board != after[move].board or before[move].status != after[move].status {
      return Difference { move, before: before[move], after: after[move] }
    }
  }

  none
}

pub fn Impact.breaks(self) -> Bool { @before.is_playable() and not @after.is_playable() }

pub fn Impact.fixes(self) -> Bool { @after.is_playable() and not @before.is_playable() }

// An early win that the current rules already give, at the same move, isn't the change's doing.
pub fn Impact.wins_early(self, puzzle: Puzzle) -> Bool {
  @after.is_won_early(puzzle) and @after != @before
}
