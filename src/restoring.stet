// The route that brings back a deleted level.
import server/http { Request, Response }
import server/verbs { Verbs }
import ./access { Author }
import ./level_checks { check_room, level_to_restore }
import ./levels
import ./prepared { Playthrough }
import ./saving { play_and_save }
import ./state { State }
import ./views { LevelView, stored_level }

pub fn add_routes(edit router: http.Router<Text>) {
  // A change of rules can leave a level that takes almost as long to replay as that change may.
  router.with(http.Options { time_limit: 10m }, group => {
    group.write("POST /levels/:id/restore", restore)
  })
}

fn restore(author: Author, request: Request, id: Str) -> Response {
  claim never uses State.restore_level except [finish_restore]

  play_and_save(
    author,
    request,
    play: state => {
      kept = level_to_restore(state, access.on_arrival(author), id)
      check_room(state)
      Playthrough(state.ruleset, kept.puzzle)
    },
    is_current: (state, played) => state.can_restore(id, played),
    save: (state, tx, played) => {
      _ = level_to_restore(state, access.in_write(tx), id)
      http.json_of(200, finish_restore(edit state, id, played))
    },
  )
}

fn finish_restore(edit state: State, id: Str, played: Playthrough) -> LevelView {
  claim succeeds
    and state.has_restored(old state, id)
    and result.id == id
    and result.is_stored_in(state)

  // allow(slow-guard): it only compares one puzzle and one ruleset, whose sizes are limited.
  state.restore_level(id, played)
  stored_level(state, id)
}
