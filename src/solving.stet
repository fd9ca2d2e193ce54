// The routes that search for a grid's shortest solution, and repair a level with it.
import error
import json { Json }
import server/http { Request, Response }
import server/saved_state
import server/verbs { Verbs }
import ./access { Author }
import ./board { Board }
import ./level_checks { check_grid, level_to_change }
import ./levels
import ./repair { Repair }
import ./repeats { unless_repeat }
import ./replay
import ./search_slots { in_slot }
import ./solver { BoardLimit, default_board_limit }
import ./state { database, State }
import ./turns
import ./views { LevelView, SearchView, stored_level }

pub fn add_routes(edit router: http.Router<Text>) {
  router.with(http.Options { time_limit: 30s, cpu: 5s, memory: solver.max_memory }, group => {
    group.read("POST /solve", solve_grid)
    group.read("GET /levels/:id/solve", solve_level)
    group.write("POST /levels/:id/repair", repair_level)
  })
}

data Effort is http.Query { board_limit: BoardLimit = default_board_limit }
data Sketch is Json { grid: List<Text> }
data Solved is Json { rules_version: Int, search: SearchView }

fn solve_grid(_: Author, request: Request, effort: Effort, sketch: Sketch) -> Solved {
  claim never uses saved_state.Store except [saved_state.Database.state]

  solve(request, database.state(), check_grid(sketch.grid), effort.board_limit)
}

fn solve_level(_: Author, request: Request, id: Str, effort: Effort) -> Solved {
  claim never uses saved_state.Store except [saved_state.Database.state]

  state = database.state()
  solve(request, state, error.found(state.levels.get(id)).puzzle.start, effort.board_limit)
}

fn solve(request: Request, state: State, start: Board, limit: BoardLimit) -> Solved {
  claim if succeeds {
    result.rules_version == state.version
      and result.search.shows(solver.search(state.ruleset, start, limit))
  }

  ruleset = state.ruleset
  finding = in_slot(() => request.compute(() => solver.search(ruleset, start, limit)))
  Solved { rules_version: state.version, search: SearchView(finding) }
}

data Repaired is Json { level: LevelView, search: SearchView }

fn repair_level(author: Author, request: Request, id: Str, effort: Effort) -> Response {
  claim never uses State.save_level except [finish_repair]

  unless_repeat(request, author.caller, () => {
    repair = search_for_repair(author, request, id, effort.board_limit)
    turns.in_turn(() => {
      database.write(request, author.caller, (state, tx) => {
        _ = level_to_change(state, access.in_write(tx), id)
        http.json_of(200, finish_repair(edit state, id, repair))
      })
    })
  })
}

// Nobody waits for the search of a level that they can't repair.
fn search_for_repair(author: Author, request: Request, id: Str, limit: BoardLimit) -> Repair {
  state = database.state()
  level = level_to_change(state, access.on_arrival(author), id)
  if level.verdict.is_playable() {
    fail error.conflict("the level is already playable", code: "already_playable")
  }

  (version, ruleset) = (state.version, state.ruleset)
  in_slot(() => request.compute(() => Repair(version, ruleset, level, limit)))
}

fn finish_repair(edit state: State, id: Str, repair: Repair) -> Repaired {
  claim succeeds == repair.is_current(old state, id)
  claim if fails { identical(state, old state) }
  claim if succeeds {
    repair.is_carried_out(old state, state, id)
      and result.level.id == id
      and result.level.is_stored_in(state)
      and result.search.shows(repair.finding)
  }

  // Whatever the verdict said, no solution that won is lost.
  claim if (old state).is_up_to_date() {
    every other: Text {
      if (old state).levels.row(other) is some(was)
          and any n: Int { replay.wins_at((old state).ruleset, was.puzzle, n) } {
        state.levels.row(other) == was
      }
    }
  }

  if not repair.is_current(state, id) {
    fail error.conflict("the level or the rules changed during the search", code: "changed")
  }

  repair.save(edit state, id)
  Repaired { level: stored_level(state, id), search: SearchView(repair.finding) }
}
