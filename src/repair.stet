// A new solution for a level that isn't playable. It's searched for before a change to the store
// begins, so it's kept with all that it came from, and can't be saved once any of that has changed.
import ./board { Puzzle }
import ./prepared { Playthrough }
import ./ruleset { Ruleset }
import ./solver { BoardLimit, Finding }
import ./state { Level, State }

// `played` is the level with the solution that was found, if there is one.
pub type Repair {
  version: Int,
  ruleset: Ruleset,
  level: Level,
  pub readonly finding: Finding,
  played: Playthrough?,
}

pub fn Repair.new(version: Int, ruleset: Ruleset, level: Level, limit: BoardLimit) -> Repair {
  proved require not level.verdict.is_playable()

  finding = solver.search(ruleset, level.puzzle.start, limit)
  played = if finding.outcome is :solved(solution) {
    some(Playthrough(ruleset, Puzzle { ..level.puzzle, solution }))
  } else {
    none
  }

  Repair { version, ruleset, level, finding, played }
}

// The rules and this level are still as they were when the search began.
pub fn Repair.is_current(self, state: State, id: Str) -> Bool {
  state.version == @version and state.ruleset == @ruleset and state.levels.get(id) == @level
}

pub fn Repair.save(self, edit state: State, id: Str) {
  proved require @is_current(state, id)

  if @played is some(played) { state.save_level(id, @level.title, @level.author, played) }
}
