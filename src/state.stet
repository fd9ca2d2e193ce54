// The stored data, and the rules that every change to it follows.
import server/saved_state { Tx }
import server/store
import ./access { Role }
import ./board { Puzzle }
import ./ruleset { Ruleset }

pub type Title = Text where 1 <= it.char_count() <= 200

// `author` is the id of the member who submitted it.
pub data Level { title: Title, author: Text, puzzle: Puzzle }

// `version` counts the rulesets that have been published.
pub type State {
  pub version: Int = 0,
  pub ruleset: Ruleset = Ruleset.empty(),
  pub levels: store.Table<Text, Level> = store.Table(),
}

pub State is store.Tables

pub const database = saved_state.Database<State>.new()

pub State is saved_state.Stored {
  keeps_members = true

  fn rules(before: State, after: State, edit tx: Tx) {
    // A new field won't compile until it's listed here.
    State { version, ruleset, levels } = after

    if version != before.version or ruleset != before.ruleset {
      tx.guard_rule("only a lead changes the rules", tx.role >= Role.lead.rank)
      tx.guard_rule("new rules get the next version", version - 1 == before.version)
    }

    true_author =
      levels.all_new_values(before.levels, level => level.author, id => id == tx.user_id)
    tx.guard_rule("a level's author is the member who submitted it", true_author)
  }
}
