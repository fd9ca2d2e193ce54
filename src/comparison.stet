// What searching says about the levels that stay playable through a change of rules.
import ./prepared { Trial }
import ./replay { judge }
import ./ruleset { Ruleset }
import ./solver { BoardLimit, Finding, search }
import ./state { Level, State }
import ./views { SearchView }

// `before` is under the current rules, and `after` is under the proposed ones.
pub data Comparison { id: Text, title: Text, author: Text, before: SearchView, after: SearchView }

pub data Comparisons { shortcuts: List<Comparison> = [], undecided: List<Comparison> = [] }

spec type Heading = shortcuts | undecided

spec fn Comparisons.under(self, heading: Heading) -> [Comparison] {
  if heading is :shortcuts { @shortcuts } else { @undecided }
}

spec fn calls_for(heading: Heading, before: Finding, after: Finding) -> Bool {
  match heading {
    :shortcuts =>
      before.outcome is :solved(was) and after.outcome is :solved(now) and now.size < was.size
    :undecided => before.outcome is :gave_up(_) or after.outcome is :gave_up(_)
  }
}

spec fn belongs(
  heading: Heading,
  level: Level,
  current: Ruleset,
  proposed: Ruleset,
  limit: BoardLimit,
) -> Bool {
  start = level.puzzle.start
  judge(current, level.puzzle).is_playable()
    and judge(proposed, level.puzzle).is_playable()
    and calls_for(heading, search(current, start, limit), search(proposed, start, limit))
}

spec fn Comparison.describes(self, level: Level, before: Finding, after: Finding) -> Bool {
  @title == level.title
    and @author == level.author
    and @before.shows(before)
    and @after.shows(after)
}

// It's the true entry of a stored level that belongs under this heading.
spec fn Comparison.is_right(
  self,
  heading: Heading,
  state: State,
  proposed: Ruleset,
  limit: BoardLimit,
) -> Bool {
  state.levels.row(@id) is some(level)
    and belongs(heading, level, state.ruleset, proposed, limit)
    and @describes(
      level,
      search(state.ruleset, level.puzzle.start, limit),
      search(proposed, level.puzzle.start, limit),
    )
}

// Each list has just the stored levels that belong in it, once each, and describes them truly.
pub spec fn Comparisons.is_exact(self, state: State, proposed: Ruleset, limit: BoardLimit) -> Bool {
  every heading: Heading {
    entries = @under(heading)
    (every entry in entries { entry.is_right(heading, state, proposed, limit) })
      and (every id: Text {
        if state.levels.row(id) is some(level)
            and belongs(heading, level, state.ruleset, proposed, limit) {
          any entry in entries { entry.id == id }
        }
      })
      and every j in 0..entries.size {
        every i in 0..j { entries[i].id != entries[j].id }
      }
  }
}

pub fn Comparisons.new(state: State, trial: Trial, limit: BoardLimit) -> Comparisons {
  claim result.is_exact(state, trial.proposed, limit)

  levels = state.levels.all().to_list()
  var lists = Comparisons {}
  for done, (id, level) in levels {
    // What's listed belongs there.
    invariant every heading: Heading {
      every entry in lists.under(heading) { entry.is_right(heading, state, trial.proposed, limit) }
    }

    // Of the levels so far, what belongs is listed.
    invariant every heading: Heading {
      every i in 0..done {
        if belongs(heading, levels[i].1, state.ruleset, trial.proposed, limit) {
          any entry in lists.under(heading) { entry.id == levels[i].0 }
        }
      }
    }

    // No level that's still to come is listed yet, so none will be listed twice.
    invariant every heading: Heading {
      every entry in lists.under(heading) {
        every i in done..levels.size { entry.id != levels[i].0 }
      }
    }

    impact = trial.impact(state.ruleset, id, level.puzzle)
    if impact.before.is_playable() and impact.after.is_playable() {
      start = level.puzzle.start
      lists.add(
        id,
        level,
        search(state.ruleset, start, limit),
        search(trial.proposed, start, limit),
      )
    }
  }

  lists
}

fn Comparisons.add(edit self, id: Str, level: Level, before: Finding, after: Finding) {
  claim every heading: Heading {
    (earlier, now) = ((old self).under(heading), @under(heading))
    if calls_for(heading, before, after) {
      now.last() is some(added)
        and now == earlier + [added]
        and added.id == id
        and added.describes(level, before, after)
    } else {
      now == earlier
    }
  }

  entry = Comparison {
    id,
    title: level.title,
    author: level.author,
    before: SearchView(before),
    after: SearchView(after),
  }

  match (before.outcome, after.outcome) {
    (:gave_up(_), _) | (_, :gave_up(_)) => @undecided.push(entry)
    (:solved(was), :solved(now)) if now.size < was.size => @shortcuts.push(entry)
    else => {}
  }
}
