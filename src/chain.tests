import ./ruleset { Rule, StepLimit }
import ./samples { grid, mine, rule }

fn reaction(rules: [Rule], step_limit: StepLimit, rows: Str) -> Reaction {
  react(Ruleset { ..mine(), rules: copy rules, step_limit }, grid(rows), :right)
}

fn ended(rows: Str, steps: Int, ending: Ending) -> Reaction {
  Reaction { board: grid(rows), steps, ending }
}

test "a rock falls until it lands" {
  expect reaction(mine().rules, 100, "o . . #") == ended(". . o #", 2, :settled)
  expect reaction(mine().rules, 100, "o #") == ended("o #", 0, :settled)
}

test "a chain rule can follow the player's move, as on ice" {
  expect reaction([rule(:chain, :move, "@.", ".@")], 100, ".@..#") == ended("...@#", 2, :settled)
}

test "a chain may take exactly as many steps as the limit, and no more" {
  expect reaction(mine().rules, 3, "o . . .") == ended(". . . o", 3, :settled)
  expect reaction(mine().rules, 2, "o . . .") == ended(". . o .", 2, :step_limit)
}

test "a chain is stopped at the first board that it repeats" {
  blink = [rule(:chain, :up, "a", "b"), rule(:chain, :up, "b", "c"), rule(:chain, :up, "c", "b")]
  expect reaction(blink, 100, "b") == ended("b", 2, :repeated_board)
  expect reaction(blink, 100, "a") == ended("b", 3, :repeated_board)
  expect reaction(blink, 3, "a") == ended("b", 3, :repeated_board)
  expect reaction(blink, 2, "a") == ended("c", 2, :step_limit)
}

test "a rule that matches but changes nothing isn't a loop" {
  expect reaction([rule(:chain, :any, "?", "a")], 1, "ab") == ended("aa", 1, :settled)
}

test "a chain that never repeats is stopped at the highest limit" {
  // A binary counter, in which c is a digit with a carry.
  counter = [("S0", "S1"), ("S1", "Sc"), ("c0", "01"), ("c1", "0c")]
  rules = counter.map(((before, after)) => rule(:chain, :right, before, after))
  stopped = reaction(rules, 10_000, "S" + "0".repeat(31))
  expect stopped.ending is :step_limit and stopped.steps == 10_000
}
