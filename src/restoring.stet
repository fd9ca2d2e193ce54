// The route that brings back a deleted level.
import server/http { Request, Response }
import server/verbs { Verbs }
import ./access { Author }
import ./level_checks { check_room, level_to_restore }
import ./levels
import ./prepared { Playthrough }
import ./repeats { unless_repeat }
import ./state { database, State }
import ./turns
import ./views { LevelView }

pub fn add_routes(edit router: http.Router<Text>) {
  // A change of rules can leave a level that takes almost as long to replay as that change may.
  router.with(http.Options { time_limit: 10m }, group => {
    group.write("POST /levels/:id/restore", restore)
  })
}

fn restore(author: Author, request: Request, id: Str) -> Response {
  claim never uses State.restore_level except [finish_restore]

  unless_repeat(request, author.caller, () => play_and_restore(author, request, id))
}

// Plays the level, again if it or the rules change meanwhile, and restores it while they can't.
fn play_and_restore(author: Author, request: Request, id: Str) -> Response {
  loop {
    played = database.read(request, state => play_deleted(state, author, id))
    saved = turns.in_turn(() => {
      if not database.state().can_restore(id, played) { return none }

      database.write(request, author.caller, (state, tx) => {
        _ = level_to_restore(state, access.in_write(tx), id)
        http.json_of(200, finish_restore(edit state, id, played))
      })
    })

    if saved is some(response) { return response }
  }
}

// Nobody waits for the replay of a level that they can't restore.
fn play_deleted(state: State, by: Author, id: Str) -> Playthrough {
  kept = level_to_restore(state, access.on_arrival(by), id)
  check_room(state)
  Playthrough(state.ruleset, kept.puzzle)
}

fn finish_restore(edit state: State, id: Str, played: Playthrough) -> LevelView {
  claim succeeds
  claim if succeeds {
    state.has_restored(old state, id) and result.id == id and result.is_stored_in(state)
  }

  state.restore_level(id, played)
  levels.stored_level(state, id)
}
