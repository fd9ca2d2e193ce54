// The stored data, and the rules that every change to it follows.
import server/saved_state { Tx }
import server/store
import ./board { Puzzle }

pub type Title = Text where 1 <= it.char_count() <= 200

// `author` is the id of the member who submitted it.
pub data Level { title: Title, author: Text, puzzle: Puzzle }

pub type State { pub levels: store.Table<Text, Level> = store.Table() }
pub State is store.Tables

pub const database = saved_state.Database<State>.new()

pub State is saved_state.Stored {
  keeps_members = true

  fn rules(before: State, after: State, edit tx: Tx) {
    State { levels } = after  // A new table won't compile until it's listed here.

    true_author =
      levels.all_new_values(before.levels, level => level.author, id => id == tx.user_id)
    tx.guard_rule("a level's author is the member who submitted it", true_author)
  }
}
