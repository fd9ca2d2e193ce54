// Replays that are done before a change to the store begins, since other writers wait for a change.
// The rules or a level may be edited in between. So each result is kept with all that it came from,
// and is worked out again if any of that is different when it's used.
import ./board { Puzzle }
import ./impact { assess, Impact }
import ./replay { judge, Verdict }
import ./ruleset { Ruleset }

// One level, played ahead of saving it.
pub type Playthrough { ruleset: Ruleset, pub readonly puzzle: Puzzle, verdict: Verdict }
  claim @verdict == judge(@ruleset, @puzzle)

pub fn Playthrough.new(ruleset: Ruleset, puzzle: Puzzle) -> Playthrough {
  Playthrough { ruleset, puzzle, verdict: judge(ruleset, puzzle) }
}

pub fn Playthrough.verdict_under(self, current: Ruleset) -> Verdict {
  claim result == judge(current, @puzzle)

  if current == @ruleset { @verdict } else { judge(current, @puzzle) }
}

data Assessed { puzzle: Puzzle, impact: Impact }

// A proposed ruleset, tried on the levels ahead of publishing it.
pub type Trial { current: Ruleset, pub readonly proposed: Ruleset, by_id: Map<Text, Assessed> }
  claim every _, done in @by_id { done.impact == assess(@current, @proposed, done.puzzle) }

pub fn Trial.new(current: Ruleset, proposed: Ruleset) -> Trial {
  Trial { current, proposed, by_id: Map() }
}

// Replays the level, unless the trial already has it as it is now.
pub fn Trial.add(edit self, id: Str, puzzle: Puzzle) {
  if @by_id.get(id) is some(done) and done.puzzle == puzzle { return }
  @by_id[id] = Assessed { puzzle, impact: assess(@current, @proposed, puzzle) }
}

pub fn Trial.impact(self, current: Ruleset, id: Str, puzzle: Puzzle) -> Impact {
  claim result == assess(current, @proposed, puzzle)

  if @by_id.get(id) is some(done) and done.puzzle == puzzle and current == @current {
    return done.impact
  }

  assess(current, @proposed, puzzle)
}
