# Notes

## Rules that must always hold
1. A level is marked playable only if its stored solution wins under the current rules, as the
   running build plays them.
2. The same rules, grid and moves always produce exactly the same boards.
3. A chain reaction that repeats a board or passes the step limit is stopped and reported, and no
   other chain reaction is cut short.
4. The report on a rule change names every level that it breaks, the first move where each behaves
   differently, and every level that is now won early. It lists no level wrongly, and none twice
   in one list.
5. Proposing a rule change alters nothing. Publishing one is all or nothing, and never overwrites
   rules that its lead hasn't seen.
6. Only a lead changes the rules, only its author or a lead changes a level, and nobody outside the
   studio sees either.
7. A search never misleads. Its solution wins, and none is shorter. It says `unsolvable` only if no
   string of up to 1,000 moves wins, and when it gives up, none of `searched_moves` or fewer wins.
   The same rules, grid and limit always give the same result.
8. A repair changes only one level's solution and verdict. It never replaces a winning solution, or
   undoes anyone's edit.
9. Solving and previewing save nothing.
10. A restored level has the id, title, grid, solution and author that it had when it was deleted.
    Restoring changes no other level.
11. No level is in both lists. A deleted level is lost only when it's the one deleted longest ago of
    101, and never by a crash or a refused request.
12. Only an admin changes an admin's role, and no request leaves the studio without an admin.
13. A repeat of a change that went through changes nothing, and never waits for a replay or a
    search.
14. Every deleted level that's kept can be found, whatever the rules.

## Other rules
- One server has one set of rules, for one studio.
- Anyone may join, under any free name, even one that looks just like a colleague's.
- A level that is won early is still playable, and the moves left over are ignored. It is flagged
  `won_early`. A level that is won before its first move isn't playable.
- A rule change may be published even if it breaks levels. They stop being playable in the same
  save, and the reply lists them.
- "Behaves differently" compares the board and the status that each move ends with, so another route
  through a chain reaction to the same board is no difference.
- Only each chain reaction has a limit on its work, and a whole level has none. Once the stored
  levels take over 10 minutes to replay, no rule change goes through until some are deleted. No
  preview, publishing or new build replays a deleted level.
- One member's requests with the same idempotency key go one at a time, so a repeat that comes early
  waits for its first request to end. That counts toward its time limit. If the first didn't go
  through, the repeat is then handled as a new request.
- No report is kept. A lead who loses the reply to a publishing can repeat its idempotency key, but
  a reply of over 1 MiB (about 400 large levels) is then 409 `already_done`.
- A level whose solution doesn't win, or whose grid has an unknown tile, is still stored, as not
  playable. A later rule change may fix it.
- A tile is known by its symbol, and its name is only a label. Giving it another symbol breaks the
  levels that use the old one.
- A new workshop is at version 0 and has no tiles, so nothing is playable until rules are published.
- The starting grid doesn't settle before the first move. A move that matches no rule still counts,
  and still runs the chain rules.
- A report leaves a level out of `won_early` if the current rules already win it at the same move.
- Publishing reports on the levels as they are then, which may differ from an earlier preview.
- Earlier versions of the rules and of a level aren't kept. Of two edits to a level, the later wins.
- Saving, replaying, solving or repairing one level may take 30 s, and a preview or a publishing 10
  minutes. A page of the deleted list may take 30 s. A restore may take 10 minutes, since a rule
  change can leave a level that takes over 30 s. Past that the request gets a 5xx and saves nothing,
  so a machine's speed never decides a verdict or a search's result. A save that has begun is waited
  for, however slow the disk is.
- A change that can't go ahead when it arrives is refused without waiting for a replay, a search or
  a publishing. That goes for a missing level, another author's, a full workshop, another `version`,
  `already_playable` and `not_deleted`.
- A preview that runs out of time gets only a 5xx, and reports nothing of what it had found.
- A search doesn't hold up other people's saves or logins. One request for each core, and at least
  two, may search at once. The others wait, which counts toward their time limit, so a quick search
  can run out of time behind long ones. For a repair, the wait also counts as part of its search.
- A repair gets 409 `changed` whatever its search found, if the level is no longer as it was, even
  in its title, or if any rules were published, even the same ones. An edit that leaves the level
  just as it was is no change, and nor is deleting and restoring it.
- `search` is exactly `true` or `false`. A bad `board_limit` on a preview gets 400 even without
  `search=true`. Publishing ignores both.
- A level that's in both `broken` and `won_early` has its `search` only in `broken`.
- Publishing ends by replaying the levels that were saved while it ran. A level that's submitted or
  revised then waits for it, and is played again under the new rules. Both count toward its 30 s.
  A restore does the same. A repair waits too, and then gets 409 `changed`.
- The deleted list and a restore give a level's verdict under the current rules, which may not be
  the one that it had when it was deleted.
- `deleted` and `verdicts` are exactly `true` or `false`. An empty `playable` is no filter, even
  with `verdicts=false`.
- One list's `next` gets the first page of the other. The deleted list's works with or without
  verdicts.
- "Deleted longest ago" goes by the order of each level's latest deletion, and not by the clock.
  Anyone's deletion may push out anyone's level.
- When a different build starts, it replays every level before it listens, with no time limit. It
  corrects their verdicts with no report or new version, and doesn't start if it can't save them.
- A lead can give roles up to lead, but only to those below them, so it takes an admin to demote a
  lead. Levels stay when their author loses access, and so do the roles that an admin gave.
- A title has 1 to 200 characters, a tile's or a rule's name 1 to 80, and a pattern 1 to 32 tiles.
