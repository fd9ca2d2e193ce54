// What searching says about the levels that stay playable through a change of rules.
import ./prepared { Trial }
import ./solver { BoardLimit, Finding, search }
import ./state { Level, State }
import ./views { SearchView }

// `before` is under the current rules, and `after` is under the proposed ones.
pub data Comparison { id: Text, title: Text, author: Text, before: SearchView, after: SearchView }

pub data Comparisons { shortcuts: List<Comparison> = [], undecided: List<Comparison> = [] }

pub fn Comparisons.new(state: State, trial: Trial, limit: BoardLimit) -> Comparisons {
  var lists = Comparisons {}
  for (id, level) in state.levels.all().to_list() {
    impact = trial.impact(state.ruleset, id, level.puzzle)
    if impact.before.is_playable() and impact.after.is_playable() {
      start = level.puzzle.start
      lists.add(
        id,
        level,
        search(state.ruleset, start, limit),
        search(trial.proposed, start, limit),
      )
    }
  }

  lists
}

fn Comparisons.add(edit self, id: Str, level: Level, before: Finding, after: Finding) {
  entry = Comparison {
    id,
    title: level.title,
    author: level.author,
    before: SearchView(before),
    after: SearchView(after),
  }

  match (before.outcome, after.outcome) {
    (:gave_up(_), _) | (_, :gave_up(_)) => @undecided.push(entry)
    (:solved(was), :solved(now)) if now.size < was.size => @shortcuts.push(entry)
    else => {}
  }
}
