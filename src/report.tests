import random
import ./model
import ./prepared { Playthrough }

type Listing = List<(Text, Int)>

fn listing(entries: [Entry]) -> Listing {
  entries.map(entry => (copy entry.id, entry.first_difference.move))
}

test "a report and the verdicts after it agree with the plain model" (seed: u64) {
  var rng = random.new(seed), state = State()
  (current, proposed) = (model.random_ruleset(edit rng), model.random_ruleset(edit rng))
  state.publish(state.try_rules(current))
  for i in 10..50 {
    state.save_level("{i}", "Level", "ann", Playthrough(current, model.random_puzzle(edit rng)))
  }

  trial = state.try_rules(proposed)
  report = Report(state, trial)
  state.publish(trial)

  var broken = Listing(), won_early = Listing(), fixed = Listing(), changed = Listing()
  for (id, level) in state.levels.all().to_list() {
    (before, after) = (model.play(current, level.puzzle), model.play(proposed, level.puzzle))
    old_win = before.find_where(frame => frame.status is :won)
    new_win = after.find_where(frame => frame.status is :won)
    (was_playable, is_playable) = ((old_win else 0) > 0, (new_win else 0) > 0)
    expect level.verdict.is_playable() == is_playable

    move = model.first_difference(before, after) else continue
    is_early = new_win is some(at) and at < level.puzzle.solution.size and new_win != old_win
    if was_playable and not is_playable { broken.push((id, move)) }
    if is_playable and not was_playable { fixed.push((id, move)) }
    if is_early { won_early.push((id, move)) }
    if was_playable == is_playable and not is_early { changed.push((id, move)) }
  }

  expect report.levels_replayed == 40
  expect listing(report.broken) == broken and listing(report.won_early) == won_early
  expect listing(report.fixed) == fixed and listing(report.changed) == changed
}
