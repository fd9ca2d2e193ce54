import random
import ./model
import ./ruleset { Pattern }
import ./samples { grid, mine, rule }

fn moved(rows: Str, move: Direction) -> Text {
  step(mine().rules, :move, grid(rows), move).rows().join(" ")
}

fn rewritten(rows: Str, direction: Orientation, before: Pattern, after: Pattern) -> Text {
  step([rule(:chain, direction, before, after)], :chain, grid(rows), :up).rows().join(" ")
}

test "a pattern is laid the way that the player moves" {
  expect moved("... .@. ...", :up) == ".@. ... ..."
  expect moved("... .@. ...", :down) == "... ... .@."
  expect moved("... .@. ...", :left) == "... @.. ..."
  expect moved("... .@. ...", :right) == "... ..@ ..."
  expect moved(".C@", :left) == "C@."
  expect moved("#C@", :left) == "#C@"
}

test "a pattern never reaches past an edge, even with a wildcard" {
  expect moved(".@ ..", :right) == ".@ .."
  expect moved(".. @.", :left) == ".. @."
  expect rewritten("a", :any, "a?", "b?") == "a"
  expect rewritten("a", :any, "?a", "?b") == "a"
}

test "a tile changes at most once in a step" {
  expect moved("@...", :right) == ".@.."
  expect rewritten("aaa", :right, "aa", "bc") == "bca"
  expect rewritten("aaa", :left, "aa", "bc") == "cba"
}

test "a tile that stays the same can take part in several matches" {
  expect rewritten("... .F. ...", :any, "F.", "FF") == ".F. FFF .F."
  expect rewritten("FF.", :right, "F?", "?F") == "FFF"
}

test "the earlier rule wins a tile that two rules want" {
  rules = [rule(:move, :left, "a.", ".a"), rule(:move, :right, "a.", ".a")]
  expect step(rules, :move, grid(".a."), :up) == grid("a..")
}

test "a move doesn't run the chain rules" { expect moved("o .", :down) == "o ." }

test "the longest pattern fits the widest and the tallest board" {
  (before, after) = ("a" + "?".repeat(31), "?".repeat(31) + "b")
  expect rewritten("a".repeat(32), :any, before, after) == "b" + "a".repeat(31)
  expect rewritten("a".repeat(32), :right, before, after) == "a".repeat(31) + "b"
  expect rewritten("a ".repeat(32), :down, before, after) == "a ".repeat(31) + "b"
}

test "a step agrees with the plain model" (seed: u64, on: Trigger, move: Direction) {
  var rng = random.new(seed)
  for max_side in [3, 6, 32] {
    start = model.random_board(edit rng, max_side)
    rules = List.filled_by(6, _ => model.random_rule(edit rng))
    expect step(rules, on, start, move) == model.step(rules, on, start, move)
  }
}

test "a step agrees with the plain model on long patterns and on every symbol" (
  seed: u64,
  on: Trigger,
  move: Direction,
) {
  var rng = random.new(seed)
  start = model.varied_board(edit rng)
  rules = List.filled_by(4, _ => model.rule_for(edit rng, start, on))
  expect step(rules, on, start, move) == model.step(rules, on, start, move)
}

test "the copied rules rewrite lines of every length" {
  var rng = random.new(1), lengths = Set<Int>()
  for _ in 0..1_000 {
    start = model.varied_board(edit rng)
    copied = model.rule_for(edit rng, start, :move)
    if step([copied], :move, start, :up) != start { lengths.add(copied.before.size) }
  }

  expect lengths.size == 32
}
