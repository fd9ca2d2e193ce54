// The routes that search for a grid's shortest solution.
import error
import json { Json }
import server/http { Request }
import server/saved_state
import server/verbs { Verbs }
import ./access { Author }
import ./board { Board }
import ./levels
import ./solver { BoardLimit, default_board_limit }
import ./state { database, State }
import ./views { SearchView }

pub fn add_routes(edit router: http.Router<Text>) {
  router.with(http.Options { time_limit: 30s, cpu: 5s, memory: solver.max_memory }, group => {
    group.read("POST /solve", solve_grid)
    group.read("GET /levels/:id/solve", solve_level)
  })
}

data Effort is http.Query { board_limit: BoardLimit = default_board_limit }
data Sketch is Json { grid: List<Text> }
data Solved is Json { rules_version: Int, search: SearchView }

fn solve_grid(_: Author, request: Request, effort: Effort, sketch: Sketch) -> Solved {
  claim never uses saved_state.Store except [saved_state.Database.state]

  solve(request, database.state(), levels.check_grid(sketch.grid), effort.board_limit)
}

fn solve_level(_: Author, request: Request, id: Str, effort: Effort) -> Solved {
  claim never uses saved_state.Store except [saved_state.Database.state]

  state = database.state()
  solve(request, state, error.found(state.levels.get(id)).puzzle.start, effort.board_limit)
}

fn solve(request: Request, state: State, start: Board, limit: BoardLimit) -> Solved {
  ruleset = state.ruleset
  finding = request.compute(() => solver.search(ruleset, start, limit))
  Solved { rules_version: state.version, search: SearchView(finding) }
}
