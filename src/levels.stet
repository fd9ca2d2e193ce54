// The routes that submit, show, revise and delete one level.
import error
import json { Json }
import server/http { Created, Reply, Request, Response }
import server/verbs { Verbs }
import ./access { Author }
import ./board { Puzzle }
import ./level_checks { check_grid, check_room, level_to_change }
import ./prepared { Playthrough }
import ./saving { play_and_save }
import ./state { database, Title }
import ./views { LevelView, stored_level }

pub fn add_routes(edit router: http.Router<Text>) {
  router.write("POST /levels", create)
  router.read("GET /levels/:id", show)
  router.write("PUT /levels/:id", revise)
  router.write("DELETE /levels/:id", delete)
}

data Submission is Json { title: Title, grid: List<Text>, solution: Text }

fn Submission.puzzle(self) -> Puzzle {
  start = check_grid(@grid)
  solution = error.check_field(
    "solution",
    board.parse_moves(@solution),
    "must be 1 to 1000 of the letters U, D, L and R",
  )
  Puzzle { start, solution }
}

fn create(author: Author, request: Request, submission: Submission) -> Response {
  puzzle = submission.puzzle()
  play_and_save(
    author,
    request,
    play: state => {
      check_room(state)
      Playthrough(state.ruleset, puzzle)
    },
    is_current: (state, played) => played.is_under(state.ruleset),
    save: (state, tx, played) => {
      id = tx.new_id()

      // allow(slow-guard): it only looks up one id among the 100 deleted levels.
      state.save_level(id, submission.title, tx.user_id, played)
      Created(stored_level(state, id)).respond()
    },
  )
}

fn show(_: Author, id: Str) -> LevelView { stored_level(database.state(), id) }

fn revise(author: Author, request: Request, id: Str, submission: Submission) -> Response {
  puzzle = submission.puzzle()
  play_and_save(
    author,
    request,
    play: state => {
      _ = level_to_change(state, access.on_arrival(author), id)
      Playthrough(state.ruleset, puzzle)
    },
    is_current: (state, played) => played.is_under(state.ruleset),
    save: (state, tx, played) => {
      earlier = level_to_change(state, access.in_write(tx), id)

      // allow(slow-guard): it only looks up one id among the 100 deleted levels.
      state.save_level(id, submission.title, earlier.author, played)
      http.json_of(200, stored_level(state, id))
    },
  )
}

fn delete(author: Author, request: Request, id: Str) -> Response {
  database.write(request, author.caller, (state, tx) => {
    _ = level_to_change(state, access.in_write(tx), id)
    tx.allow_when_full()  // It adds a row, but only in place of the one that it removes.
    state.remove_level(id)
    http.empty(204)
  })
}
