// What a build does before it serves data that another one has saved.
import runtime
import server/rules
import ./state { database }

// Any other build may have played the game differently, so its verdicts aren't trusted. A build's
// id is a hash of its code, so nobody has to notice that an edit has changed the game.
pub fn replay_if_new_build() {
  build = runtime.read(:build_id)
  if build is not none and database.state().judged_by == build { return }
  Log.line("replaying {database.state().levels.size()} levels, since this build hasn't judged them")
  database.change(rules.no_caller(), (state, tx) => {
    tx.allow_when_full()
    state.judge_again(build)
  })
}
