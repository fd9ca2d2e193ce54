// The routes for levels.
import error
import json { Json }
import server/http { Created, Reply, Request, Response }
import server/verbs { Verbs }
import ./access { Author }
import ./board { Board, Puzzle }
import ./flag { Flag }
import ./level_checks { check_grid, check_room, level_to_change }
import ./paging { PageSize }
import ./prepared { Playthrough }
import ./replay
import ./saving { play_and_save }
import ./state { database, Level, max_levels, no_room, State, Title }
import ./views { FrameView, LevelView, UnjudgedView, VerdictView }

pub fn add_routes(edit router: http.Router<Text>) {
  router.write("POST /levels", create)
  router.read("GET /levels", list)
  router.read("GET /levels/:id", show)
  router.read("GET /levels/:id/replay", show_replay)
  router.write("PUT /levels/:id", revise)
  router.write("DELETE /levels/:id", delete)
}

data Submission is Json { title: Title, grid: List<Text>, solution: Text }

fn Submission.puzzle(self) -> Puzzle {
  start = check_grid(@grid)
  solution = error.check_field(
    "solution",
    board.parse_moves(@solution),
    "must be 1 to 1000 of the letters U, D, L and R",
  )
  Puzzle { start, solution }
}

fn create(author: Author, request: Request, submission: Submission) -> Response {
  puzzle = submission.puzzle()
  play_and_save(
    author,
    request,
    play: state => {
      check_room(state)
      Playthrough(state.ruleset, puzzle)
    },
    is_current: (state, played) => played.is_under(state.ruleset),
    save: (state, tx, played) => {
      id = tx.new_id()
      state.save_level(id, submission.title, tx.user_id, played)
      Created(stored_level(state, id)).respond()
    },
  )
}

fn show(_: Author, id: Str) -> LevelView { stored_level(database.state(), id) }

pub fn stored_level(state: State, id: Str) -> LevelView {
  claim succeeds == (state.levels.row(id) is not none)
  claim if succeeds { result.id == id and result.is_stored_in(state) }

  LevelView(id, error.found(state.levels.get(id)))
}

// `playable` keeps only the levels that are, or aren't.
data Search is http.Query {
  from: Text = "",
  limit: PageSize = 50,
  playable: Bool?,
  deleted: Flag = flag.off,
  verdicts: Flag = flag.on,
}

fn Search.wants(self, level: Level) -> Bool {
  @playable is none or @playable == level.verdict.is_playable()
}

data Page<View> { rules_version: Int, levels: List<View>, next: Text? }
Page<View: Json> is Json { writes_null = true }

fn list(_: Author, request: Request, search: Search) -> Response {
  if not search.verdicts.is_on {
    if not search.deleted.is_on or search.playable is not none {
      fail error.with_field(
        error.bad_request("can only be false with deleted=true, and without playable"),
        "verdicts",
      )
    }

    return http.json_of(200, database.read(request, state => unjudged_page(state, search)))
  }

  page = database.read(request, state => {
    if search.deleted.is_on { deleted_page(state, search) } else { stored_page(state, search) }
  })

  http.json_of(200, page)
}

fn stored_page(state: State, search: Search) -> Page<LevelView> {
  claim result.rules_version == state.version
  claim every view in result.levels {
    view.is_stored_in(state)
      and if search.playable is some(wanted) { view.verdict.playable == wanted }
  }

  page = state.levels.all().page(search.from, search.limit, (id, level) => {
    if not search.wants(level) { return none }
    (id, level)
  })

  levels = page.items.map(((id, level)) => LevelView(id, level))
  Page { rules_version: state.version, levels, next: page.next }
}

// Deleted levels have no stored verdicts, so this replays each one that it looks at.
fn deleted_page(state: State, search: Search) -> Page<LevelView> {
  claim result.rules_version == state.version
  claim every view in result.levels {
    view.is_deleted_in(state)
      and if search.playable is some(wanted) { view.verdict.playable == wanted }
  }

  // Nothing is replayed once the page is full.
  claim before replay.judge {
    Search.wants.calls.count(call => call.result == true) < search.limit
  }

  var levels = List<LevelView>(), next: Text? = search.from
  while levels.size < search.limit {
    // The store looks past the end of a page, so it isn't given the replay to filter by.
    room = search.limit - levels.size
    rows = state.deleted.all().page(next else break, room, (id, kept) => (id, kept))
    for (id, kept) in rows.items {
      level = kept.with_verdict(replay.judge(state.ruleset, kept.puzzle))
      if search.wants(level) { levels.push(LevelView(id, level)) }
    }

    next = rows.next
  }

  Page { rules_version: state.version, levels, next }
}

// The deleted levels without verdicts, which no rules can slow down.
fn unjudged_page(state: State, search: Search) -> Page<UnjudgedView> {
  claim never uses replay.play
  claim result.rules_version == state.version
  claim every view in result.levels { view.is_deleted_in(state) }

  page = state.deleted.all().page(search.from, search.limit, (id, kept) => (id, kept))
  levels = page.items.map(((id, kept)) => UnjudgedView(id, kept))
  Page { rules_version: state.version, levels, next: page.next }
}

data ReplayView is Json { rules_version: Int, verdict: VerdictView, frames: List<FrameView> }

fn show_replay(_: Author, request: Request, id: Str) -> ReplayView {
  database.read(request, state => stored_replay(state, id))
}

fn stored_replay(state: State, id: Str) -> ReplayView {
  claim succeeds == (state.levels.row(id) is not none)
  claim if succeeds and state.levels.row(id) is some(stored) {
    result.verdict.shows(stored.verdict, stored.puzzle)
      and result.frames.size == replay.judge(state.ruleset, stored.puzzle).moves_played + 1
      and every n, view in result.frames {
        view.shows(replay.frame_after(state.ruleset, stored.puzzle, n))
      }
  }

  level = error.found(state.levels.get(id))
  ReplayView {
    rules_version: state.version,
    verdict: VerdictView(level.verdict, level.puzzle),
    frames: replay.play(state.ruleset, level.puzzle).map(frame => FrameView(frame)),
  }
}

fn revise(author: Author, request: Request, id: Str, submission: Submission) -> Response {
  puzzle = submission.puzzle()
  play_and_save(
    author,
    request,
    play: state => {
      _ = level_to_change(state, access.on_arrival(author), id)
      Playthrough(state.ruleset, puzzle)
    },
    is_current: (state, played) => played.is_under(state.ruleset),
    save: (state, tx, played) => {
      earlier = level_to_change(state, access.in_write(tx), id)
      state.save_level(id, submission.title, earlier.author, played)
      http.json_of(200, stored_level(state, id))
    },
  )
}

fn delete(author: Author, request: Request, id: Str) -> Response {
  database.write(request, author.caller, (state, tx) => {
    _ = level_to_change(state, access.in_write(tx), id)
    tx.allow_when_full()  // It adds a row, but only in place of the one that it removes.
    state.remove_level(id)
    http.empty(204)
  })
}
