// The route that lists levels, with its three kinds of page.
import error
import json { Json }
import server/http { Request }
import server/verbs { Verbs }
import ./access { Author }
import ./flag { Flag }
import ./paging { default_page_size, first_page, PageSize }
import ./replay
import ./state { database, Level, State }
import ./views { LevelView }

pub fn add_routes(edit router: http.Router<Text>) { router.read("GET /levels", list) }

// `playable` keeps only the levels that are, or aren't. `from` and `limit` are as in Paging. Taking
// a Paging as well, or flattening one here, would change which of two bad fields a 400 names.
data Listing is http.Query {
  from: Text = first_page,
  limit: PageSize = default_page_size,
  playable: Bool?,
  deleted: Flag = flag.off,
  verdicts: Flag = flag.on,
}

type PageKind = stored | deleted | unjudged

fn Listing.page_kind(self) -> PageKind {
  match (@deleted.is_on, @verdicts.is_on, @playable) {
    (false, true, _) => :stored
    (true, true, _) => :deleted
    (true, false, none) => :unjudged
    else => fail error.with_field(
      error.bad_request("can only be false with deleted=true, and without playable"),
      "verdicts",
    )
  }
}

fn Listing.wants(self, level: Level) -> Bool {
  @playable is none or @playable == level.verdict.is_playable()
}

data Page { rules_version: Int, levels: List<LevelView>, next: Text? }
Page is Json { writes_null = true }

fn list(_: Author, request: Request, listing: Listing) -> Page {
  kind = listing.page_kind()
  database.read(request, state => match kind {
    :stored => stored_page(state, listing)
    :deleted => deleted_page(state, listing)
    :unjudged => unjudged_page(state, listing)
  })
}

fn stored_page(state: State, listing: Listing) -> Page {
  claim result.rules_version == state.version
  claim every view in result.levels {
    view.is_stored_in(state)
      and if listing.playable is some(wanted) { view.verdict?.playable == wanted }
  }

  page = state.levels.all().page(listing.from, listing.limit, (id, level) => {
    if not listing.wants(level) { return none }
    (id, level)
  })

  levels = page.items.map(((id, level)) => LevelView(id, level))
  Page { rules_version: state.version, levels, next: page.next }
}

// Deleted levels have no stored verdicts, so this replays each one that it looks at.
fn deleted_page(state: State, listing: Listing) -> Page {
  claim result.rules_version == state.version
  claim every view in result.levels {
    view.is_deleted_in(state)
      and if listing.playable is some(wanted) { view.verdict?.playable == wanted }
  }

  // Nothing is replayed once the page is full.
  claim before replay.judge {
    Listing.wants.calls.count(call => call.result == true) < listing.limit
  }

  var levels = List<LevelView>(), next: Text? = listing.from
  while levels.size < listing.limit {
    // The store looks past the end of a page, so it isn't given the replay to filter by.
    room = listing.limit - levels.size
    rows = state.deleted.all().page(next else break, room, (id, kept) => (id, kept))
    for (id, kept) in rows.items {
      level = kept.with_verdict(replay.judge(state.ruleset, kept.puzzle))
      if listing.wants(level) { levels.push(LevelView(id, level)) }
    }

    next = rows.next
  }

  Page { rules_version: state.version, levels, next }
}

// The deleted levels without verdicts, which no rules can slow down.
fn unjudged_page(state: State, listing: Listing) -> Page {
  claim never uses replay.play
  claim result.rules_version == state.version
  claim every view in result.levels { view.is_unjudged_in(state) }

  page = state.deleted.all().page(listing.from, listing.limit, (id, kept) => (id, kept))
  levels =
    page.items.map(((id, kept)) => LevelView.unjudged(id, kept.title, kept.author, kept.puzzle))
  Page { rules_version: state.version, levels, next: page.next }
}
