import ./samples { mine, puzzle }

test "a playthrough is done again if the rules have changed" {
  playthrough = Playthrough(mine(), puzzle("@G", "R"))
  expect playthrough.verdict_under(mine()).is_playable()
  expect playthrough.verdict_under(Ruleset.empty()).status is :unknown_tile
}

test "a trial is done again for a level or for rules that it didn't see" {
  (winning, losing) = (puzzle("@G", "R"), puzzle("@G", "L"))
  var trial = Trial(Ruleset.empty(), mine())
  trial.add("old", winning)
  expect trial.impact(Ruleset.empty(), "old", winning).fixes()
  expect trial.impact(Ruleset.empty(), "new", winning).fixes()
  expect not trial.impact(Ruleset.empty(), "old", losing).fixes()
  expect not trial.impact(mine(), "old", winning).fixes()
}
