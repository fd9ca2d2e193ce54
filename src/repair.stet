// A new solution for a level that isn't playable. It's searched for before a change to the store
// begins, so it's kept with all that it came from, and can't be saved once any of that has changed.
import ./board { Puzzle }
import ./prepared { Playthrough }
import ./replay { judge }
import ./ruleset { Ruleset }
import ./search_spec
import ./solver { BoardLimit, Finding }
import ./state { Level, State }

// `played` is the level with the solution that was found, if there is one.
pub type Repair {
  version: Int,
  ruleset: Ruleset,
  level: Level,
  pub readonly limit: BoardLimit,
  pub readonly finding: Finding,
  played: Playthrough?,
}
  claim not @level.verdict.is_playable()
  claim @finding == solver.search(@ruleset, @level.puzzle.start, @limit)
  claim match (@finding.outcome, @played) {
    (:solved(solution), some(replayed)) => replayed.puzzle == Puzzle { ..@level.puzzle, solution }
      and judge(@ruleset, replayed.puzzle).is_playable()
    (:solved(_), none) | (_, some(_)) => false
    else => true
  }

pub fn Repair.new(version: Int, ruleset: Ruleset, level: Level, limit: BoardLimit) -> Repair {
  proved require not level.verdict.is_playable()

  finding = solver.search(ruleset, level.puzzle.start, limit)
  played = if finding.outcome is :solved(solution) {
    proof search_spec.played_as_in_a_replay(ruleset, Puzzle { ..level.puzzle, solution })
    some(Playthrough(ruleset, Puzzle { ..level.puzzle, solution }))
  } else {
    none
  }

  Repair { version, ruleset, level, limit, finding, played }
}

// The rules and this level are still as they were when the search began.
pub fn Repair.is_current(self, state: State, id: Str) -> Bool {
  state.version == @version and state.ruleset == @ruleset and state.levels.get(id) == @level
}

// It searched the level as it was `before`, which wasn't playable. If it found a solution, the
// level now has that and is playable. Nothing else has changed.
pub spec fn Repair.is_carried_out(self, before: State, after: State, id: Str) -> Bool {
  before.version == @version
    and before.levels.row(id) is some(was)
    and was == @level
    and not was.verdict.is_playable()
    and @finding == solver.search(before.ruleset, was.puzzle.start, @limit)
    and if @finding.outcome is :solved(solution) {
      after.levels.row(id) is some(now)
        and now == Level { ..was, puzzle: Puzzle { ..was.puzzle, solution }, verdict: now.verdict }
        and now.verdict.is_playable()
        and after.has_other_levels_of(before, id)
        and after.version == before.version
        and after.ruleset == before.ruleset
    } else {
      identical(after, before)
    }
}

pub fn Repair.save(self, edit state: State, id: Str) {
  proved require @is_current(state, id)
  claim @is_carried_out(old state, state, id)

  // allow(slow-guard): it only looks up one id among the 100 deleted levels.
  if @played is some(played) { state.save_level(id, @level.title, @level.author, played) }
}
