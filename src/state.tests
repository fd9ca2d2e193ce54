// These tests break each rule in `State.rules` on purpose. The routes never do, so nothing else
// would notice if a rule were weakened or removed.
import server/members
import ./samples { mine, puzzle }

fn add_level(edit state: State, id: Str, author: Str) {
  state.save_level(id, "Walk", author, Playthrough(state.ruleset, puzzle("@G", "R")))
}

// Returns whether the rules allow this edit, starting from a State with one level, by Ann.
fn is_allowed(user_id: Str, role: Role, make_edit: fn(edit State)) -> Bool {
  var before = State {}
  add_level(edit before, "first", "ann")
  is_allowed_from(before, user_id, role, make_edit)
}

fn is_allowed_from(before: State, user_id: Str, role: Role, make_edit: fn(edit State)) -> Bool {
  var after = copy before, tx = saved_state.fake_tx(user_id, Moment.epoch(), role.rank)
  make_edit(edit after)
  saved_state.run_rules(before, after, edit tx)
  tx.broken_rule is none
}

test "not even an admin changes their own role" {
  var tx = saved_state.fake_tx("ada", Moment.epoch(), Role.admin.rank)
  id = members.add_account(edit tx, "boss", members.no_password(), database).id
  is_own = each(false, true)
  if is_own { saved_state.act_as(edit tx, id) }
  members.set_role(edit tx, id, Role.lead.rank, members.allowed_by_app(), database)
  saved_state.run_rules(State {}, State {}, edit tx)
  expect (tx.broken_rule is none) == not is_own
}

test "only a lead changes the rules, and they get the next version" {
  expect is_allowed("lee", :lead, state => state.publish(state.try_rules(mine())))
  expect not is_allowed("ann", :author, state => state.publish(state.try_rules(mine())))
  expect not is_allowed("lee", :lead, state => state.ruleset = mine())
}

test "a level's author is the member who submitted it" {
  expect is_allowed("bo", :author, state => add_level(edit state, "second", "bo"))
  expect not is_allowed("lee", :lead, state => add_level(edit state, "second", "ann"))
}

test "only its author or a lead changes a level" {
  expect is_allowed("ann", :author, state => state.remove_level("first"))
  expect is_allowed("lee", :lead, state => state.remove_level("first"))
  expect not is_allowed("ann", :outsider, state => state.remove_level("first"))
  expect not is_allowed("bo", :author, state => state.remove_level("first"))
  expect not is_allowed("bo", :author, state => add_level(edit state, "first", "bo"))
  expect not is_allowed("eve", :outsider, state => add_level(edit state, "second", "eve"))
}

test "the workshop has at most 5,000 levels" {
  expect is_allowed(
    "ann",
    :author,
    state => for i in 1..5_000 { add_level(edit state, "{i}", "ann") },
  )
  expect not is_allowed(
    "ann",
    :author,
    state => for i in 0..5_000 { add_level(edit state, "{i}", "ann") },
  )
}

test "trying rules again catches up with new levels and with new rules" {
  var state = State {}
  add_level(edit state, "first", "ann")
  var trial = state.try_rules(mine())
  add_level(edit state, "second", "ann")
  trial = state.try_rules(mine(), earlier: trial)
  expect trial.impact(state.ruleset, "second", puzzle("@G", "R")).fixes()

  state.publish(trial)
  expect not state.try_rules(mine(), earlier: trial)
    .impact(mine(), "first", puzzle("@G", "R"))
    .fixes()
}

// Marks every level as playable, as a build with another idea of the game might have.
pub fn misjudge(edit state: State) {
  for (id, level) in state.levels.all().to_list() {
    state.levels.put(id, Level { ..level, verdict: Verdict { status: :won, moves_played: 1 } })
  }
}

test "the server may correct a verdict, but not otherwise change a level" {
  expect is_allowed("", :outsider, state => state.judge_again(7))
  expect not is_allowed("lee", :lead, state => state.judge_again(7))
  expect is_allowed("", :outsider, misjudge)
  expect not is_allowed("bo", :author, misjudge)
  expect not is_allowed("", :outsider, state => state.remove_level("first"))
  expect not is_allowed("", :outsider, state => add_level(edit state, "second", ""))
  expect not is_allowed("", :outsider, state => {
    _ = state.levels.update("first", level => { level.title = "Run" })
  })
}

// Ann has the level "first". Bo has deleted this many of his, counting down to "1", so that the one
// deleted longest ago doesn't have the first id.
fn with_deleted(count: Int) -> State {
  var state = State {}
  add_level(edit state, "first", "ann")
  for i in reverse 1..=count {
    add_level(edit state, "{i}", "bo")
    state.remove_level("{i}")
  }

  state
}

test "the last 100 levels to be deleted are kept" {
  count = each(1, 99, 100, 101, 250)
  state = with_deleted(count)
  expect state.levels.size() == 1 and state.deleted.size() == min(count, 100)
  for i in 1..=count { expect state.deleted.has("{i}") == (i <= 100) }
}

test "anyone's deletion may push out the level that was deleted longest ago" {
  expect is_allowed_from(with_deleted(100), "ann", :author, state => state.remove_level("first"))
}

test "not even a lead loses, alters or makes up a deleted level" {
  before = with_deleted(each(2, 100))
  sample = before.deleted.get("1") else panic("it's deleted")
  fault = each(0..7)
  expect not is_allowed_from(before, "lee", :lead, state => match fault {
    0 => state.levels.remove("first")
    1 => state.deleted.remove("2")
    2 => state.deleted.put("1", DeletedLevel { ..sample, title: "Run" })
    3 => state.deleted.put("new", sample)
    4 => state.levels.put("1", sample.with_verdict(judge(state.ruleset, sample.puzzle)))
    5 => {
      state.remove_level("first")
      _ = state.deleted.update("first", level => { level.title = "Run" })
    }
    else => {
      state.remove_level("first")
      _ = state.deleted.update("first", level => { level.deletion = 0 })
    }
  })
}

test "a deletion has to make room, and only by losing the oldest" {
  before = with_deleted(100)
  oldest = before.deleted.get("100") else panic("it's deleted")
  loses_another = each(false, true)
  expect not is_allowed_from(before, "lee", :lead, state => {
    state.remove_level("first")
    state.deleted.put("100", oldest)
    if loses_another { state.deleted.remove("99") }
  })
}

fn restore(edit state: State, id: Str) {
  state.restore_level(id, Playthrough(state.ruleset, puzzle("@G", "R")))
}

test "only its author or a lead restores a level, and only as it was" {
  before = with_deleted(2)
  expect is_allowed_from(before, "bo", :author, state => restore(edit state, "1"))
  expect is_allowed_from(before, "lee", :lead, state => restore(edit state, "1"))
  for (user_id, role) in [("ann", Role.author), ("bo", :outsider), ("", :outsider)] {
    expect not is_allowed_from(before, user_id, role, state => restore(edit state, "1"))
  }

  fault = each(0..3)
  expect not is_allowed_from(before, "lee", :lead, state => {
    restore(edit state, "1")
    _ = state.levels.update("1", level => match fault {
      0 => level.title = "Run"
      1 => level.author = "lee"
      else => level.puzzle = puzzle("@G", "RR")
    })
  })
}

test "a replay for a restore is only good for the level and the rules that it saw" {
  var state = with_deleted(1)
  played = Playthrough(state.ruleset, puzzle("@G", "R"))
  expect state.can_restore("1", played)

  match each(0..3) {
    0 => state.publish(state.try_rules(mine()))
    1 => restore(edit state, "1")
    else => {
      restore(edit state, "1")
      state.save_level("1", "Walk", "bo", Playthrough(state.ruleset, puzzle("@G", "L")))
      state.remove_level("1")
    }
  }

  expect not state.can_restore("1", played)
}
