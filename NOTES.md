# Notes

## Open questions about the spec
- **Is a level that is won early still playable?** Here it is: its solution wins, and the moves left
  over are ignored. It is flagged `won_early`. A level that is won before its first move isn't
  playable, since its solution wins nothing.
- **May a rule change be published if it breaks levels?** Here it may. Those levels stop being
  playable in the same save, and the reply lists them.
- **Does "behaves differently" look inside a chain reaction?** Here it doesn't. It compares the board
  and the status that each move ends with, so another route to the same board is no difference.
- **Is there one game or several?** Here one server has one set of rules, for one studio.

## Rules that must always hold
1. A level is marked playable only if its stored solution wins under the current rules.
2. The same rules, grid and moves always produce exactly the same boards.
3. A chain reaction that repeats a board or passes the step limit is stopped and reported, and no
   other chain reaction is cut short.
4. The report on a rule change names every level that it breaks, the first move where each behaves
   differently, and every level that is now won early.
5. Proposing a rule change alters nothing. Publishing one is all or nothing, and never overwrites
   rules that its lead hasn't seen.
6. Only a lead changes the rules, only its author or a lead changes a level, and nobody outside the
   studio sees either.
