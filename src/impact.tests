import ./ruleset { Goal, Rule }
import ./samples { grid, mine, puzzle, rule }

// The sample game, with one more rule that goes ahead of the others.
fn mine_with(first: Rule) -> Ruleset { Ruleset { ..mine(), rules: [first] + mine().rules } }

fn ice() -> Ruleset { mine_with(rule(:chain, :move, "@.", ".@")) }

test "the same rules make no difference" {
  impact = assess(mine(), mine(), puzzle("@.G", "RR"))
  expect impact.first_difference is none and not impact.breaks() and not impact.fixes()
}

test "a broken level is traced to the first move that differs, not to where it's lost" {
  impact = assess(mine(), ice(), puzzle("@### .... #G##", "DRD"))
  first = impact.first_difference else panic("it differs")
  expect impact.breaks() and first.move == 2
  expect first.before.board == grid(".### .@.. #G##")
  expect first.after.board == grid(".### ...@ #G##")
  expect assess(ice(), mine(), puzzle("@### .... #G##", "DRD")).fixes()
}

test "a level that is won sooner is won early, and isn't broken" {
  level = puzzle("@...G", "RRRR")
  impact = assess(mine(), ice(), level)
  expect impact.wins_early(level) and not impact.breaks() and impact.after.moves_played == 2
  expect not assess(ice(), ice(), level).wins_early(level)
  expect not assess(ice(), mine(), level).wins_early(level)
}

test "a change of goal differs at a move whose board is the same" {
  one_is_enough = Ruleset { ..mine(), win: [Goal { tile: "G", at_most: 1 }] }
  expect assess(mine(), one_is_enough, puzzle("@.GG", "RRR")).first_difference?.move == 2

  // This one is won before it begins.
  level = puzzle("@G", "R")
  impact = assess(mine(), one_is_enough, level)
  expect impact.breaks() and impact.wins_early(level) and impact.first_difference?.move == 0
}

test "removing a tile breaks a level that has it, at move 0" {
  no_walls = Ruleset { ..mine(), tiles: mine().tiles.filter(tile => tile.name != "wall") }
  impact = assess(mine(), no_walls, puzzle("@G#", "R"))
  expect impact.breaks() and impact.after.status is :unknown_tile
  expect impact.first_difference?.move == 0
}

test "a shorter chain to the same board is no difference" {
  fast_rocks = mine_with(rule(:chain, :down, "o..", "..o"))
  expect assess(mine(), fast_rocks, puzzle("@Go ##. ##.", "R")).first_difference is none
}
