// The report on a change of rules, as it's sent to the lead.
import json { Json }
import ./comparison { Comparison, Comparisons }
import ./impact { assess, Difference, Impact }
import ./prepared { Trial }
import ./ruleset { Ruleset }
import ./solver { BoardLimit }
import ./state { Level, State }
import ./views { FrameView, SearchView, VerdictView }
import ./board

// `direction` is left out for move 0.
pub data DifferenceView { move: Int, direction: Text?, before: FrameView, after: FrameView }

pub data Entry {
  id: Text,
  title: Text,
  author: Text,
  before: VerdictView,
  after: VerdictView,
  first_difference: DifferenceView,
  search: SearchView? = none,
}

// It has this level's two verdicts, its first different move, and the boards after that move.
spec fn Entry.describes(self, level: Level, impact: Impact) -> Bool {
  shown = @first_difference
  @title == level.title
    and @author == level.author
    and @before.shows(impact.before, level.puzzle)
    and @after.shows(impact.after, level.puzzle)
    and impact.first_difference is some(first)
    and shown.move == first.move
    and shown.before.shows(first.before)
    and shown.after.shows(first.after)
    and match level.puzzle.solution.get(first.move - 1) {
      some(way) => shown.direction is some(letter) and letter.bytes == [way.letter]
      none => shown.direction is none
    }
}

fn Entry.new(id: Str, level: Level, impact: Impact, first: Difference) -> Entry {
  direction = level.puzzle.solution.get(first.move - 1)
  Entry {
    id,
    title: level.title,
    author: level.author,
    before: VerdictView(impact.before, level.puzzle),
    after: VerdictView(impact.after, level.puzzle),
    first_difference: DifferenceView {
      move: first.move,
      direction: direction.map(way => board.format_moves([way])),
      before: FrameView(first.before),
      after: FrameView(first.after),
    },
  }
}

// A level may be in `won_early` as well as in `broken` or `fixed`. `changed` has the levels that
// behave differently but are in none of those. The last two lists are only there if the lead asked
// for searches.
pub data Report is Json {
  levels_replayed: Int,
  broken: List<Entry> = [],
  won_early: List<Entry> = [],
  fixed: List<Entry> = [],
  changed: List<Entry> = [],
  shortcuts: List<Comparison>? = none,
  undecided: List<Comparison>? = none,
}

spec type Heading = broken | won_early | fixed | changed

spec fn Report.under(self, heading: Heading) -> [Entry] {
  match heading {
    :broken => @broken
    :won_early => @won_early
    :fixed => @fixed
    :changed => @changed
  }
}

// This spells out what each list is for, so that a slip in a method of Impact fails the proof.
spec fn belongs(heading: Heading, level: Level, impact: Impact) -> Bool {
  (before, after) = (impact.before, impact.after)
  was_playable = before.status is :won and before.moves_played >= 1
  is_playable = after.status is :won and after.moves_played >= 1
  is_same_win = before.status is :won and before.moves_played == after.moves_played
  is_early =
    after.status is :won and after.moves_played < level.puzzle.solution.size and not is_same_win
  match heading {
    :broken => was_playable and not is_playable
    :won_early => is_early
    :fixed => is_playable and not was_playable
    :changed => impact.first_difference is not none and was_playable == is_playable and not is_early
  }
}

// Each list has just the stored levels that belong in it, once each, and describes them truly.
pub spec fn Report.is_exact(self, state: State, proposed: Ruleset) -> Bool {
  @levels_replayed == state.levels.size() and every heading: Heading {
    entries = @under(heading)
    (every entry in entries {
      state.levels.row(entry.id) is some(level)
        and belongs(heading, level, assess(state.ruleset, proposed, level.puzzle))
        and entry.describes(level, assess(state.ruleset, proposed, level.puzzle))
    })
      and (every id: Text {
        if state.levels.row(id) is some(level)
            and belongs(heading, level, assess(state.ruleset, proposed, level.puzzle)) {
          any entry in entries { entry.id == id }
        }
      })
      and every j in 0..entries.size {
        every i in 0..j { entries[i].id != entries[j].id }
      }
  }
}

pub fn Report.new(state: State, trial: Trial) -> Report {
  claim result.is_exact(state, trial.proposed)

  levels = state.levels.all().to_list()
  var report = Report { levels_replayed: levels.size }
  for done, (id, level) in levels {
    // What's listed belongs there.
    invariant every heading: Heading {
      every entry in report.under(heading) {
        state.levels.row(entry.id) is some(listed)
          and belongs(heading, listed, assess(state.ruleset, trial.proposed, listed.puzzle))
          and entry.describes(listed, assess(state.ruleset, trial.proposed, listed.puzzle))
      }
    }

    // Of the levels so far, what belongs is listed.
    invariant every heading: Heading {
      every i in 0..done {
        if belongs(
          heading,
          levels[i].1,
          assess(state.ruleset, trial.proposed, levels[i].1.puzzle),
        ) {
          any entry in report.under(heading) { entry.id == levels[i].0 }
        }
      }
    }

    // No level that's still to come is listed yet, so none will be listed twice.
    invariant every heading: Heading {
      every entry in report.under(heading) {
        every i in done..levels.size { entry.id != levels[i].0 }
      }
    }

    report.add(id, level, trial.impact(state.ruleset, id, level.puzzle))
  }

  report
}

fn Report.add(edit self, id: Str, level: Level, impact: Impact) {
  proved require impact.first_difference is not none or impact.before == impact.after
  claim @levels_replayed == old @levels_replayed
  claim every heading: Heading {
    (earlier, now) = ((old self).under(heading), @under(heading))
    if belongs(heading, level, impact) {
      now.last() is some(added)
        and now == earlier + [added]
        and added.id == id
        and added.describes(level, impact)
    } else {
      now == earlier
    }
  }

  first = impact.first_difference else return
  entry = Entry(id, level, impact, first)
  wins_early = impact.wins_early(level.puzzle)
  if wins_early { @won_early.push(entry) }
  if impact.breaks() {
    @broken.push(entry)
  } else if impact.fixes() {
    @fixed.push(entry)
  } else if not wins_early {
    @changed.push(entry)
  }
}

// Each broken level has its search under the proposed rules, and the two lists are exact.
pub spec fn Report.has_searches(self, state: State, proposed: Ruleset, limit: BoardLimit) -> Bool {
  (every entry in @broken { entry.has_search(state, proposed, limit) })
    and @shortcuts is some(shortcuts)
    and @undecided is some(undecided)
    and Comparisons { shortcuts, undecided }.is_exact(state, proposed, limit)
}

spec fn Entry.has_search(self, state: State, proposed: Ruleset, limit: BoardLimit) -> Bool {
  state.levels.row(@id) is some(level)
    and @search is some(shown)
    and shown.shows(solver.search(proposed, level.puzzle.start, limit))
}

// Searches each broken level under the proposed rules, and those that stay playable under both.
pub fn Report.add_searches(edit self, state: State, trial: Trial, limit: BoardLimit) {
  proved require @is_exact(state, trial.proposed)
  claim @is_exact(state, trial.proposed) and @has_searches(state, trial.proposed, limit)

  for done, edit entry in @broken {
    invariant @broken.size == (old @broken).size
    invariant every i in 0..@broken.size {
      @broken[i] == Entry { ..(old @broken)[i], search: @broken[i].search }
    }

    invariant every i in 0..done { @broken[i].has_search(state, trial.proposed, limit) }

    level = state.levels.get(entry.id) else panic("a report lists only stored levels")
    entry.search = SearchView(solver.search(trial.proposed, level.puzzle.start, limit))
  }

  Comparisons { shortcuts, undecided } = take Comparisons(state, trial, limit)
  @shortcuts = shortcuts
  @undecided = undecided
}
