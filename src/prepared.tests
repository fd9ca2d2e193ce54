import ./samples { mine, puzzle }

test "a playthrough is only good for the rules that it was played under" {
  playthrough = Playthrough(mine(), puzzle("@G", "R"))
  expect playthrough.verdict_under(mine()).is_playable()
  expect not playthrough.is_under(Ruleset.empty())
}

test "a trial is only good for the levels and the rules that it saw" {
  (winning, losing) = (puzzle("@G", "R"), puzzle("@G", "L"))
  var trial = Trial(Ruleset.empty(), mine())
  trial.add("old", winning)
  expect trial.impact(Ruleset.empty(), "old", winning).fixes()
  expect not trial.has("new", winning) and not trial.has("old", losing)
  expect not trial.is_under(mine())

  trial.add("old", losing)
  expect not trial.impact(Ruleset.empty(), "old", losing).fixes()
}
