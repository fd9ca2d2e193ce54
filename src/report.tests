import random
import ./model
import ./prepared { Playthrough }
import ./ruleset { Rule }

type Listing = List<(Text, Int)>

fn listing(entries: [Entry]) -> Listing {
  entries.map(entry => (copy entry.id, entry.first_difference.move))
}

test "a report and the verdicts after it agree with the plain model" (seed: u64) {
  var rng = random.new(seed), state = State()
  (current, proposed) = (model.random_ruleset(edit rng), model.random_ruleset(edit rng))
  state.publish(state.try_rules(current))
  for i in 10..50 {
    state.save_level("{i}", "Level", "ann", Playthrough(current, model.random_puzzle(edit rng)))
  }

  trial = state.try_rules(proposed)
  report = Report(state, trial)
  state.publish(trial)

  var broken = Listing(), won_early = Listing(), fixed = Listing(), changed = Listing()
  for (id, level) in state.levels.all().to_list() {
    (before, after) = (model.play(current, level.puzzle), model.play(proposed, level.puzzle))
    old_win = before.find_where(frame => frame.status is :won)
    new_win = after.find_where(frame => frame.status is :won)
    (was_playable, is_playable) = ((old_win else 0) > 0, (new_win else 0) > 0)
    expect level.verdict.is_playable() == is_playable

    move = model.first_difference(before, after) else continue
    is_early = new_win is some(at) and at < level.puzzle.solution.size and new_win != old_win
    if was_playable and not is_playable { broken.push((id, move)) }
    if is_playable and not was_playable { fixed.push((id, move)) }
    if is_early { won_early.push((id, move)) }
    if was_playable == is_playable and not is_early { changed.push((id, move)) }
  }

  expect report.levels_replayed == 40
  expect listing(report.broken) == broken and listing(report.won_early) == won_early
  expect listing(report.fixed) == fixed and listing(report.changed) == changed
}

// Random levels are seldom playable, so this gives most of them a solution that wins.
fn random_workshop(edit rng: random.Rng, ruleset: Ruleset) -> State {
  var state = State()
  state.publish(state.try_rules(ruleset))
  for i in 10..50 {
    var puzzle = model.random_puzzle(edit rng)
    if rng.below(4) > 0 and solver.search(ruleset, puzzle.start, 30).outcome is :solved(solution) {
      puzzle.solution = solution
    }

    state.save_level("{i}", "Level", "ann", Playthrough(ruleset, puzzle))
  }

  state
}

fn wins(ruleset: Ruleset, level: Level) -> Bool {
  (model.play(ruleset, level.puzzle).find_where(frame => frame.status is :won) else 0) > 0
}

// Checks the searches of a random report, and returns how many levels are broken, have a shortcut,
// and are undecided. solver.tests checks the searches themselves.
fn check_searches(edit rng: random.Rng) -> [Int; 3] {
  current = model.random_ruleset(edit rng)
  var proposed = copy current
  for _ in 0..3 {
    proposed.rules.push(Rule { ..model.random_rule(edit rng), on: :move })
  }

  (state, limit) = (random_workshop(edit rng, current), 1 + rng.below(12))
  trial = state.try_rules(proposed)
  var report = Report(state, trial), expected = copy report
  report.add_searches(state, trial, limit)

  var shortcuts = List<Comparison>(), undecided = List<Comparison>()
  for (id, level) in state.levels.all().to_list() {
    before = SearchView(solver.search(current, level.puzzle.start, limit))
    after = SearchView(solver.search(proposed, level.puzzle.start, limit))
    if edit expected.broken.first_where(entry => entry.id == id) is some(broken) {
      broken.search = after
    }

    if not (wins(current, level) and wins(proposed, level)) { continue }
    entry = Comparison { id, title: "Level", author: "ann", before, after }
    if before.outcome is :gave_up or after.outcome is :gave_up { undecided.push(entry) }
    if before.solution is some(was) and after.solution is some(now) and now.size < was.size {
      shortcuts.push(entry)
    }
  }

  expect report == Report { ..expected, shortcuts, undecided }
  [report.broken.size, shortcuts.size, undecided.size]
}

test "a report's searches are of the right levels, under the right rules" (seed: u64) {
  var rng = random.new(seed)
  _ = check_searches(edit rng)
}

test "the random reports have entries in each list that's searched" {
  var rng = random.new(1)
  sizes = List.filled_by(200, _ => check_searches(edit rng))
  for list in 0..3 { expect sizes.any(size => size[list] > 1) }
}
