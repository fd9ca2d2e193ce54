// The route that shows a level's replay, board by board.
import error
import json { Json }
import server/http { Request }
import server/verbs { Verbs }
import ./access { Author }
import ./replay
import ./state { database, State }
import ./views { FrameView, VerdictView }

pub fn add_routes(edit router: http.Router<Text>) {
  router.read("GET /levels/:id/replay", show_replay)
}

data ReplayView is Json { rules_version: Int, verdict: VerdictView, frames: List<FrameView> }

fn show_replay(_: Author, request: Request, id: Str) -> ReplayView {
  database.read(request, state => stored_replay(state, id))
}

fn stored_replay(state: State, id: Str) -> ReplayView {
  claim succeeds == (state.levels.row(id) is not none)
  claim if succeeds and state.levels.row(id) is some(stored) {
    result.verdict.shows(stored.verdict, stored.puzzle)
      and result.frames.size == replay.judge(state.ruleset, stored.puzzle).moves_played + 1
      and every n, view in result.frames {
        view.shows(replay.frame_after(state.ruleset, stored.puzzle, n))
      }
  }

  level = error.found(state.levels.get(id))
  ReplayView {
    rules_version: state.version,
    verdict: VerdictView(level.verdict, level.puzzle),
    frames: replay.play(state.ruleset, level.puzzle).map(frame => FrameView(frame)),
  }
}
