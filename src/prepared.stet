// Replays that are done before a change to the store begins, since other writers wait for a change.
// Each result is kept with all that it came from, and can't be used once any of that has changed.
// turns.stet is how a route keeps that from happening.
import ./board { Puzzle }
import ./impact { assess, Impact }
import ./replay { judge, Verdict }
import ./ruleset { Ruleset }

// One level, played ahead of saving it.
pub type Playthrough { ruleset: Ruleset, pub readonly puzzle: Puzzle, verdict: Verdict }
  claim @verdict == judge(@ruleset, @puzzle)

pub fn Playthrough.new(ruleset: Ruleset, puzzle: Puzzle) -> Playthrough {
  Playthrough { ruleset, puzzle, verdict: judge(ruleset, puzzle) }
}

pub fn Playthrough.is_under(self, current: Ruleset) -> Bool { current == @ruleset }

pub fn Playthrough.verdict_under(self, current: Ruleset) -> Verdict {
  require @is_under(current)
  claim result == judge(current, @puzzle)

  @verdict
}

data Assessed { puzzle: Puzzle, impact: Impact }

// A proposed ruleset, tried on the levels ahead of publishing it.
pub type Trial { current: Ruleset, pub readonly proposed: Ruleset, by_id: Map<Text, Assessed> }
  claim every _, done in @by_id { done.impact == assess(@current, @proposed, done.puzzle) }

pub fn Trial.new(current: Ruleset, proposed: Ruleset) -> Trial {
  Trial { current, proposed, by_id: Map() }
}

pub fn Trial.is_under(self, current: Ruleset) -> Bool { current == @current }

pub fn Trial.has(self, id: Str, puzzle: Puzzle) -> Bool {
  @by_id.get(id) is some(done) and done.puzzle == puzzle
}

// Replays the level, unless the trial already has it as it is now.
pub fn Trial.add(edit self, id: Str, puzzle: Puzzle) {
  if @has(id, puzzle) { return }
  @by_id[id] = Assessed { puzzle, impact: assess(@current, @proposed, puzzle) }
}

pub fn Trial.impact(self, current: Ruleset, id: Str, puzzle: Puzzle) -> Impact {
  require @is_under(current) and @has(id, puzzle)
  claim result == assess(current, @proposed, puzzle)

  (@by_id.get(id) else panic("the trial has this level")).impact
}
