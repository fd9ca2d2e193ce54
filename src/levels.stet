// The routes for levels.
import error
import json { Json }
import server/http { Created, Reply, Request, Response }
import server/verbs { Verbs }
import ./access { Author }
import ./board { Board, Puzzle }
import ./state { database, Title }
import ./views { LevelView }

pub fn add_routes(edit router: http.Router<Text>) {
  router.write("POST /levels", create)
  router.read("GET /levels/:id", show)
}

data Submission is Json { title: Title, grid: List<Text>, solution: Text }

fn Submission.puzzle(self) -> Puzzle {
  start = error.check_field(
    "grid",
    Board.parse(@grid),
    "must be 1 to 32 equally long rows of 1 to 32 visible ASCII characters other than ?",
  )
  solution = error.check_field(
    "solution",
    board.parse_moves(@solution),
    "must be 1 to 1000 of the letters U, D, L and R",
  )
  Puzzle { start, solution }
}

fn create(author: Author, request: Request, submission: Submission) -> Response {
  puzzle = submission.puzzle()
  database.write(request, author.caller, (state, tx) => {
    id = tx.new_id()
    level = state.save_level(id, submission.title, tx.user_id, puzzle)
    Created(LevelView(id, level)).respond()
  })
}

fn show(_: Author, id: Str) -> LevelView {
  LevelView(id, error.found(database.state().levels.get(id)))
}
