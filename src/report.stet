// The report on a change of rules, as it's sent to the lead.
import json { Json }
import ./impact { assess, Difference, Impact }
import ./prepared { Trial }
import ./state { Level, State }
import ./views { FrameView, VerdictView }
import ./board

// `direction` is left out for move 0.
pub data DifferenceView { move: Int, direction: Text?, before: FrameView, after: FrameView }

pub data Entry {
  id: Text,
  title: Text,
  author: Text,
  before: VerdictView,
  after: VerdictView,
  first_difference: DifferenceView,
}

fn Entry.new(id: Str, level: Level, impact: Impact, first: Difference) -> Entry {
  direction = level.puzzle.solution.get(first.move - 1)
  Entry {
    id,
    title: level.title,
    author: level.author,
    before: VerdictView(impact.before, level.puzzle),
    after: VerdictView(impact.after, level.puzzle),
    first_difference: DifferenceView {
      move: first.move,
      direction: direction.map(way => board.format_moves([way])),
      before: FrameView(first.before),
      after: FrameView(first.after),
    },
  }
}

// A level may be in `won_early` as well as in `broken` or `fixed`. `changed` has the levels that
// behave differently but are in none of those.
pub data Report is Json {
  levels_replayed: Int,
  broken: List<Entry> = [],
  won_early: List<Entry> = [],
  fixed: List<Entry> = [],
  changed: List<Entry> = [],
}

spec fn names(entries: [Entry], id: Text, impact: Impact) -> Bool {
  any entry in entries {
    entry.id == id and impact.first_difference?.move == entry.first_difference.move
  }
}

// If the level breaks or is now won early, it's listed as such, with its first different move.
// This spells those out, so that a slip in `Impact.breaks` or `Impact.wins_early` fails the proof.
spec fn Report.covers(self, id: Text, level: Level, impact: Impact) -> Bool {
  (before, after) = (impact.before, impact.after)
  is_early = after.status is :won and after.moves_played < level.puzzle.solution.size
  is_same_win = before.status is :won and before.moves_played == after.moves_played
  (if before.is_playable() and not after.is_playable() { names(@broken, id, impact) })
    and (if is_early and not is_same_win { names(@won_early, id, impact) })
}

pub fn Report.new(state: State, trial: Trial) -> Report {
  claim every id: Text {
    if state.levels.row(id) is some(level) {
      result.covers(id, level, assess(state.ruleset, trial.proposed, level.puzzle))
    }
  }

  levels = state.levels.all().to_list()
  var report = Report { levels_replayed: levels.size }
  for done, (id, level) in levels {
    invariant every i in 0..done {
      report.covers(
        levels[i].0,
        levels[i].1,
        assess(state.ruleset, trial.proposed, levels[i].1.puzzle),
      )
    }

    report.add(id, level, trial.impact(state.ruleset, id, level.puzzle))
  }

  report
}

fn Report.add(edit self, id: Str, level: Level, impact: Impact) {
  first = impact.first_difference else return
  entry = Entry(id, level, impact, first)
  wins_early = impact.wins_early(level.puzzle)
  if wins_early { @won_early.push(entry) }
  if impact.breaks() {
    @broken.push(entry)
  } else if impact.fixes() {
    @fixed.push(entry)
  } else if not wins_early {
    @changed.push(entry)
  }
}
