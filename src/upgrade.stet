// What a build does before it serves data that another one has saved.
import runtime
import server/rules
import server/saved_state
import ./state { database, State }

// Any other build may have played the game differently, so its verdicts aren't trusted. A build's
// id is a hash of its code, so nobody has to notice that an edit has changed the game.
pub fn replay_if_new_build() {
  // It only returns if the verdicts were this build's, or it has saved new ones.
  claim if succeeds {
    is_judged_by returned true
      or (State.judge_again called and saved_state.Database.change returned _)
  }

  build = runtime.read(:build_id)
  if is_judged_by(database.state(), build) { return }
  Log.line("replaying {database.state().levels.size()} levels, since this build hasn't judged them")
  database.change(rules.no_caller(), (state, tx) => {
    tx.allow_when_full()
    state.judge_again(build)
  })
}

fn is_judged_by(state: State, build: Int?) -> Bool {
  claim if result { build is some(id) and state.judged_by == id }

  build is not none and state.judged_by == build
}
