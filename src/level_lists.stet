// The route that lists levels, with its three kinds of page.
import error
import json { Json }
import server/http { Request, Response }
import server/verbs { Verbs }
import ./access { Author }
import ./flag { Flag }
import ./paging { PageSize }
import ./replay
import ./state { database, Level, State }
import ./views { LevelView, UnjudgedView }

pub fn add_routes(edit router: http.Router<Text>) { router.read("GET /levels", list) }

// `playable` keeps only the levels that are, or aren't.
data Search is http.Query {
  from: Text = "",
  limit: PageSize = 50,
  playable: Bool?,
  deleted: Flag = flag.off,
  verdicts: Flag = flag.on,
}

fn Search.wants(self, level: Level) -> Bool {
  @playable is none or @playable == level.verdict.is_playable()
}

data Page<View> { rules_version: Int, levels: List<View>, next: Text? }
Page<View: Json> is Json { writes_null = true }

fn list(_: Author, request: Request, search: Search) -> Response {
  if not search.verdicts.is_on {
    if not search.deleted.is_on or search.playable is not none {
      fail error.with_field(
        error.bad_request("can only be false with deleted=true, and without playable"),
        "verdicts",
      )
    }

    return http.json_of(200, database.read(request, state => unjudged_page(state, search)))
  }

  page = database.read(request, state => {
    if search.deleted.is_on { deleted_page(state, search) } else { stored_page(state, search) }
  })

  http.json_of(200, page)
}

fn stored_page(state: State, search: Search) -> Page<LevelView> {
  claim result.rules_version == state.version
  claim every view in result.levels {
    view.is_stored_in(state)
      and if search.playable is some(wanted) { view.verdict.playable == wanted }
  }

  page = state.levels.all().page(search.from, search.limit, (id, level) => {
    if not search.wants(level) { return none }
    (id, level)
  })

  levels = page.items.map(((id, level)) => LevelView(id, level))
  Page { rules_version: state.version, levels, next: page.next }
}

// Deleted levels have no stored verdicts, so this replays each one that it looks at.
fn deleted_page(state: State, search: Search) -> Page<LevelView> {
  claim result.rules_version == state.version
  claim every view in result.levels {
    view.is_deleted_in(state)
      and if search.playable is some(wanted) { view.verdict.playable == wanted }
  }

  // Nothing is replayed once the page is full.
  claim before replay.judge {
    Search.wants.calls.count(call => call.result == true) < search.limit
  }

  var levels = List<LevelView>(), next: Text? = search.from
  while levels.size < search.limit {
    // The store looks past the end of a page, so it isn't given the replay to filter by.
    room = search.limit - levels.size
    rows = state.deleted.all().page(next else break, room, (id, kept) => (id, kept))
    for (id, kept) in rows.items {
      level = kept.with_verdict(replay.judge(state.ruleset, kept.puzzle))
      if search.wants(level) { levels.push(LevelView(id, level)) }
    }

    next = rows.next
  }

  Page { rules_version: state.version, levels, next }
}

// The deleted levels without verdicts, which no rules can slow down.
fn unjudged_page(state: State, search: Search) -> Page<UnjudgedView> {
  claim never uses replay.play
  claim result.rules_version == state.version
  claim every view in result.levels { view.is_deleted_in(state) }

  page = state.deleted.all().page(search.from, search.limit, (id, kept) => (id, kept))
  levels = page.items.map(((id, kept)) => UnjudgedView(id, kept))
  Page { rules_version: state.version, levels, next: page.next }
}
