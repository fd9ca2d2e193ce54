import ./samples { mine, puzzle }

fn save(edit state: State, id: Str, title: Str, rows: Str, moves: Str) {
  state.save_level(id, title, "ann", Playthrough(state.ruleset, puzzle(rows, moves)))
}

test "a repair is only good for the level and the rules that it saw" {
  var state = State()
  state.publish(state.try_rules(mine()))
  save(edit state, "a", "Walk", "@G", "L")
  repair = Repair(state.version, state.ruleset, state.levels.get("a") else panic("it's saved"), 9)

  // Neither another level nor an edit that changes nothing gets in its way.
  save(edit state, "b", "Other", "@G", "R")
  save(edit state, "a", "Walk", "@G", "L")
  expect repair.is_current(state, "a")

  match each(0..6) {
    0 => save(edit state, "a", "Run", "@G", "L")
    1 => save(edit state, "a", "Walk", "@.G", "L")
    2 => save(edit state, "a", "Walk", "@G", "U")
    3 => state.remove_level("a")
    4 => state.publish(state.try_rules(mine()))
    else => repair.save(edit state, "a")
  }

  expect not repair.is_current(state, "a")
}
