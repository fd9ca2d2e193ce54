import random
import ./model
import ./samples { grid, mine, puzzle, rule }

fn outcome(ruleset: Ruleset, rows: Str, moves: Str) -> (Status, Int) {
  verdict = judge(ruleset, puzzle(rows, moves))
  (verdict.status, verdict.moves_played)
}

test "each move gives a board, once its chain reaction has settled" {
  frames = play(mine(), puzzle("o.. @.G ...", "RR"))
  expect frames == [
    Frame { board: grid("o.. @.G ..."), status: :not_won, chain_steps: 0 },
    Frame { board: grid("... .@G o.."), status: :not_won, chain_steps: 2 },
    Frame { board: grid("... ..@ o.."), status: :won, chain_steps: 0 },
  ]
}

test "a solution that runs out hasn't won, and a blocked move still counts" {
  expect outcome(mine(), "@.G", "R") == (:not_won, 1)
  expect outcome(mine(), "@.G", "LRR") == (:won, 3)
}

test "play stops at the first win" {
  early = puzzle("@G.", "RR")
  verdict = judge(mine(), early)
  expect verdict.moves_played == 1 and verdict.is_playable() and verdict.is_won_early(early)

  exact = puzzle("@.G", "RR")
  expect not judge(mine(), exact).is_won_early(exact)
}

test "a level that starts out won isn't playable" {
  expect outcome(mine(), "@..", "R") == (:won, 0)
  expect not judge(mine(), puzzle("@..", "R")).is_playable()
}

test "a grid with an unknown tile isn't played" {
  expect outcome(mine(), "@GX", "R") == (:unknown_tile, 0)
  expect outcome(Ruleset.empty(), "@G", "R") == (:unknown_tile, 0)
}

test "a stopped chain reaction doesn't win, even on a winning board" {
  expect outcome(Ruleset { ..mine(), step_limit: 1 }, "@Go ##. ##.", "R") == (:step_limit, 1)

  var blinking = mine()
  blinking.rules += [rule(:chain, :up, "C", "#"), rule(:chain, :up, "#", "C")]
  expect outcome(blinking, "@GC", "RR") == (:repeated_board, 1)
}

test "every goal has to be met" {
  win = [Goal { tile: "G", at_most: 0 }, Goal { tile: "C", at_least: 2, at_most: 2 }]
  picky = Ruleset { ..mine(), win: copy win }
  expect outcome(picky, "@GCC", "R") == (:won, 1)
  expect outcome(picky, each("@GC", "@GCCC"), "R") == (:not_won, 1)
}

test "a replay agrees with the plain model" (seed: u64) {
  var rng = random.new(seed)
  for _ in 0..50 {
    (rules, level) = (model.random_ruleset(edit rng), model.random_puzzle(edit rng))
    expect play(rules, level) == model.play(rules, level)
  }
}

test "the random games reach every ending" {
  var rng = random.new(1), seen = Set<Status>()
  for _ in 0..1_000 {
    verdict = judge(model.random_ruleset(edit rng), model.random_puzzle(edit rng))
    if verdict.moves_played > 1 or verdict.status is :unknown_tile { seen.add(verdict.status) }
  }

  expect seen.size == Status.all.size
}
