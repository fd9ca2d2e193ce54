// The refusals that the routes for levels share. A change that replays or searches looks for its
// level twice: with `access.on_arrival`, so that nobody waits for work that can't be saved, and
// with `access.in_write`, since the level or their role may have changed by then.
import error
import ./access { Requester }
import ./board { Board }
import ./state { DeletedLevel, Level, max_levels, no_room, State }

pub fn check_grid(rows: [Text]) -> Board {
  error.check_field(
    "grid",
    Board.parse(rows),
    "must be 1 to 32 equally long rows of 1 to 32 visible ASCII characters other than ?",
  )
}

pub fn check_room(state: State) {
  if state.levels.size() >= max_levels { fail error.conflict("{no_room}") }
}

pub fn level_to_change(state: State, by: Requester, id: Str) -> Level {
  level = error.found(state.levels.get(id))
  check_may_change(by, level.author)
  level
}

pub fn level_to_restore(state: State, by: Requester, id: Str) -> DeletedLevel {
  check_may_change(by, error.found(state.author_of(id)))
  state.deleted.get(id) else fail error.conflict("the level isn't deleted", code: "not_deleted")
}

fn check_may_change(by: Requester, author_id: Str) {
  if not by.may_change_level(author_id) {
    fail error.forbidden("only its author or a lead can change a level", code: "not_yours")
  }
}
