// The stored data, and the changes to it. state_rules.stet has the rules that those follow.
part state_rules

import server/saved_state { Tx }
import server/store
import ./access { Role }
import ./board { Puzzle }
import ./prepared { Playthrough, Trial }
import ./replay { judge, Verdict }
import ./ruleset { Ruleset }

pub type Title = Text where 1 <= it.char_count() <= 200

// `author` is the id of the member who submitted it, and `verdict` is under the current rules.
pub data Level { title: Title, author: Text, puzzle: Puzzle, verdict: Verdict }

// A level that can still be restored. It has no verdict, so a change of rules needn't replay it.
// `deletion` is how many deletions came before its own.
pub data DeletedLevel { title: Title, author: Text, puzzle: Puzzle, deletion: Int }

pub fn DeletedLevel.with_verdict(self, verdict: Verdict) -> Level {
  Level { title: @title, author: @author, puzzle: @puzzle, verdict }
}

pub const max_levels = 5_000
pub const no_room: Literal = "The workshop already has 5,000 levels."

// The claims and the store's rules write out 100 on purpose, so that a slip here fails them.
const max_deleted = 100

// `version` counts the rulesets that have been published. `judged_by` is the id of the build that
// worked out the verdicts, if that's known.
pub type State {
  pub readonly version: Int = 0,
  pub readonly ruleset: Ruleset = Ruleset.empty(),
  pub readonly levels: store.Table<Text, Level> = store.Table(),
  pub readonly judged_by: Int? = none,
  pub readonly deleted: store.Table<Text, DeletedLevel> = store.Table(),
  pub readonly deletion_count: Int = 0,
}

pub State is store.Tables

pub fn State.new() -> State { State {} }

pub const database = saved_state.Database<State>.new()

// Every stored verdict is what a replay would give now. `State.rules` has each change prove this.
pub spec fn State.is_up_to_date(self) -> Bool {
  every id: Text {
    if @levels.row(id) is some(level) { level.verdict == judge(@ruleset, level.puzzle) }
  }
}

pub proof fn new_state_is_up_to_date() { claim State {}.is_up_to_date() }

// There are at most 100 deleted levels, none is in both lists, and no two share a place in the
// order of deletions. `State.rules` has each change prove this too.
pub spec fn State.has_orderly_deletions(self) -> Bool {
  @deleted.size() <= 100 and every id: Text {
    if @deleted.row(id) is some(kept) {
      @levels.row(id) is none and kept.deletion < @deletion_count and every other: Text {
        if other != id and @deleted.row(other) is some(another) {
          another.deletion != kept.deletion
        }
      }
    }
  }
}

pub proof fn new_state_has_orderly_deletions() { claim State {}.has_orderly_deletions() }

// Adds a level, or replaces the one with this id.
pub fn State.save_level(edit self, id: Str, title: Title, author: Str, played: Playthrough) {
  require not @deleted.has(id)
  claim if (old self).is_up_to_date() { @is_up_to_date() }
  claim @levels.row(id) is some(saved)
    and saved == Level { title, author, puzzle: played.puzzle, verdict: saved.verdict }
  claim @has_other_levels_of(old self, id)

  level = Level { title, author, puzzle: played.puzzle, verdict: played.verdict_under(@ruleset) }
  @levels.put(id, level)
}

// Moves a level among the deleted. If that makes one too many, the oldest is gone for good.
pub fn State.remove_level(edit self, id: Str) {
  claim @levels.row(id) is none and @has_other_levels_of(old self, id)
  claim (old self).levels.row(id) is some(was)
    and @deleted.row(id) is some(kept)
    and (kept.title, kept.author, kept.puzzle) == (was.title, was.author, was.puzzle)

  // It's now the latest to be deleted, and it pushes out one level at most.
  claim if (old self).has_orderly_deletions() {
    @deleted.size() == min((old self).deleted.size() + 1, 100) and every other: Text {
      if other != id and @deleted.row(other) is some(earlier) {
        (old self).deleted.row(other) == earlier
          and @deleted.row(id) is some(latest)
          and earlier.deletion < latest.deletion
      }
    }
  }

  Level { title, author, puzzle, .. } = @levels.get(id) else panic("only a stored level is deleted")
  if @deleted.size() >= max_deleted { @deleted.remove(@deleted_longest_ago()) }
  @levels.remove(id)
  @deleted.insert(id, DeletedLevel { title, author, puzzle, deletion: @deletion_count })
  @deletion_count += 1
}

// This copies no levels, since a deletion has to work when memory is short.
fn State.deleted_longest_ago(self) -> Text {
  ids = @deleted.keys_in(:all)
  ids.min_by(id => @deletion_of(id)) else panic("some levels are deleted")
}

fn State.deletion_of(self, id: Str) -> Int {
  (@deleted.get(id) else panic("the id came from this table")).deletion
}

// The level is among the deleted, and this is how it plays under the current rules.
pub fn State.can_restore(self, id: Str, played: Playthrough) -> Bool {
  @deleted.get(id) is some(kept) and kept.puzzle == played.puzzle and played.is_under(@ruleset)
}

pub fn State.restore_level(edit self, id: Str, played: Playthrough) {
  require @can_restore(id, played)
  claim @has_restored(old self, id)

  kept = @deleted.get(id) else panic("the level is among the deleted")
  @deleted.remove(id)
  @levels.insert(id, kept.with_verdict(played.verdict_under(@ruleset)))
}

// The level is back as it was in `earlier`, with the verdict that a replay gives now. No other
// level has changed, in either list.
pub spec fn State.has_restored(self, earlier: State, id: Str) -> Bool {
  earlier.deleted.row(id) is some(was)
    and @levels.row(id) is some(now)
    and (now.title, now.author, now.puzzle) == (was.title, was.author, was.puzzle)
    and now.verdict == judge(@ruleset, was.puzzle)
    and @deleted.row(id) is none
    and @has_other_levels_of(earlier, id)
    and every other: Text {
      other == id or @deleted.row(other) == earlier.deleted.row(other)
    }
}

// This finds a level in either list.
pub fn State.author_of(self, id: Str) -> Text? {
  @levels.get(id)?.author else @deleted.get(id)?.author
}

// Every level but this one is just as it was in `earlier`.
pub spec fn State.has_other_levels_of(self, earlier: State, id: Str) -> Bool {
  every other: Text {
    other == id or @levels.row(other) == earlier.levels.row(other)
  }
}

// Replays the levels under the current and the proposed rules. It skips those that an `earlier`
// trial of the same two rulesets has already seen.
pub fn State.try_rules(self, proposed: Ruleset, take earlier: Trial? = none) -> Trial {
  claim result.proposed == proposed

  var trial = match take earlier {
    some(begun) if begun.is_under(@ruleset) and begun.proposed == proposed => begun
    else => Trial(@ruleset, proposed)
  }

  for row in @levels.all() { trial.add(row.key(), row.value().puzzle) }

  trial
}

// It has the same levels as `earlier`, and only their verdicts may be different.
pub spec fn State.has_levels_of(self, earlier: State) -> Bool {
  every id: Text {
    match (earlier.levels.row(id), @levels.row(id)) {
      (some(was), some(now)) => now == Level { ..was, verdict: now.verdict }
      (none, none) => true
      else => false
    }
  }
}

// Replaces the rules, and every level's verdict along with them.
pub fn State.publish(edit self, trial: Trial) {
  claim @is_up_to_date() and @has_levels_of(old self)
  claim @ruleset == trial.proposed and @version == old @version + 1

  ids = @levels.keys_in(:all)
  for done, id in ids {
    invariant @has_levels_of(old self)
    invariant every i in 0..done {
      @levels.row(ids[i]) is some(earlier)
        and earlier.verdict == judge(trial.proposed, earlier.puzzle)
    }

    level = @levels.get(id) else panic("the id came from this table")
    verdict = trial.impact(@ruleset, id, level.puzzle).after
    if verdict != level.verdict { @levels.put(id, Level { ..level, verdict }) }
  }

  @ruleset = trial.proposed
  @version += 1
}

// Replays every level. This relies on none of the stored verdicts, since another build may have
// played the game differently.
pub fn State.judge_again(edit self, build: Int?) {
  claim @is_up_to_date() and @has_levels_of(old self)
  claim @judged_by == build and @ruleset == old @ruleset and @version == old @version

  ids = @levels.keys_in(:all)
  for done, id in ids {
    invariant @has_levels_of(old self)
    invariant every i in 0..done {
      @levels.row(ids[i]) is some(earlier) and earlier.verdict == judge(@ruleset, earlier.puzzle)
    }

    level = @levels.get(id) else panic("the id came from this table")
    verdict = judge(@ruleset, level.puzzle)
    if verdict != level.verdict { @levels.put(id, Level { ..level, verdict }) }
  }

  @judged_by = build
}
