// The way to a save for a level that's submitted, revised or restored.
import error
import server/http { Request, Response }
import server/saved_state { Tx }
import ./access { Author }
import ./prepared { Playthrough }
import ./repeats { unless_repeat }
import ./state { database, State }
import ./turns

// Replays the level, takes a turn, and saves it, or starts again if the replay is out of date.
// - `play` does the replay, and first refuses what it can, so that nobody waits for a refusal.
// - `is_current` says whether that replay is still good. It's asked once the turn has begun.
// - `save` makes the change and its reply. Deleting takes no turn, so the level may be gone.
pub fn play_and_save(
  author: Author,
  request: Request,
  play: pure fn(State) -> Playthrough fails error.Error,
  is_current: pure fn(State, Playthrough) -> Bool,
  save: pure fn(edit State, edit Tx, Playthrough) -> Response fails error.Error,
) -> Response {
  unless_repeat(request, author.caller, () => {
    loop {
      played = database.read(request, play)
      saved = turns.in_turn(() => {
        if not is_current(database.state(), played) { return none }
        database.write(request, author.caller, (state, tx) => save(edit state, edit tx, played))
      })

      if saved is some(response) { return response }
    }
  })
}
