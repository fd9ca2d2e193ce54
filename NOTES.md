# Notes

## Rules that must always hold
1. A level is marked playable only if its stored solution wins under the current rules, as the
   running build plays them.
2. The same rules, grid and moves always produce exactly the same boards. The same rules, grid and
   limit always give a search the same result.
3. A chain reaction that repeats a board or passes the step limit is stopped and reported, and no
   other chain reaction is cut short.
4. The report on a rule change names every level that it breaks, the first move where each behaves
   differently, and every level that is now won early. It lists no level wrongly, and none twice
   in one list.
5. Previewing and solving alter nothing.
6. Publishing a rule change is all or nothing, and never overwrites rules that its lead hasn't seen.
7. Only a lead changes the rules, only its author or a lead changes a level, and nobody outside the
   studio sees either.
8. Only an admin changes an admin's role, and no request leaves the studio without an admin.
9. A search never misleads. Its solution wins, and none is shorter. It says `unsolvable` only if no
   string of up to 1,000 moves wins, and when it gives up, none of `searched_moves` or fewer wins.
10. A repair changes only one level's solution and verdict. It never replaces a winning solution, or
    undoes anyone's edit.
11. A restored level has the id, title, grid, solution and author that it had when it was deleted.
    Restoring changes no other level, and no level is ever in both lists.
12. A deleted level is lost only when it's the one deleted longest ago of 101, and never by a crash
    or a refused request. Until then it can be found, whatever the rules.
13. A repeat of a change that went through changes nothing, and never waits for a replay or a
    search.

## Other rules
These are the ones that neither SPEC.md nor README.md gives.

**Playing**
- One server has one set of rules, for one studio. A new workshop has no tiles, so nothing is
  playable until rules are published.
- A tile is known by its symbol, and its name is only a label. Giving it another symbol breaks the
  levels that use the old one.
- The starting grid doesn't settle before the first move. A move that matches no rule still counts,
  and still runs the chain rules.
- A level that is won early is still playable, and the moves left over are ignored. A level that is
  won before its first move isn't playable.

**Levels**
- A title has 1 to 200 characters, a tile's or a rule's name 1 to 80, and a pattern 1 to 32 tiles.
- A level whose solution doesn't win, or whose grid has an unknown tile, is still stored, as not
  playable. A later rule change may fix it.
- Earlier versions of the rules and of a level aren't kept. Of two edits to a level, the later wins.
- A repair's 409 `changed` comes whatever its search found. Even a new title is a change, and so is
  publishing the same rules again. An edit that leaves the level just as it was is no change, and
  nor is deleting and restoring it.
- "Deleted longest ago" goes by the order of each level's latest deletion, and not by the clock.
  Anyone's deletion may push out anyone's level.
- A different build's first replay has no time limit, and leaves out the deleted levels. It corrects
  verdicts with no report or new version, and the server doesn't start if it can't save them.

**Reports**
- "Behaves differently" compares the board and the status that each move ends with, so another route
  through a chain reaction to the same board is no difference.
- A report leaves a level out of `won_early` if the current rules already win it at the same move.
- A level that's in both `broken` and `won_early` has its `search` only in `broken`.
- Publishing reports on the levels as they are then, which may differ from an earlier preview.
- No report is kept, except as the reply to a repeat. About 400 large levels make one too big.

**Queries**
- `search`, `deleted` and `verdicts` are exactly `true` or `false`. An empty `playable` is no
  filter, even with `verdicts=false`.
- A bad `board_limit` on a preview gets 400 even without `search=true`. Publishing ignores both.
- One list's `next` gets the first page of the other. The deleted list's works with or without
  verdicts.

**Waiting**
- A request that runs out of time reports nothing of what it had found, so a machine's speed never
  decides a verdict or a search's result. A save that has begun is waited for, however slow the disk
  is.
- Only each chain reaction has a limit on its work, and a whole level has none. Once the stored
  levels take over 10 minutes to replay, no rule change goes through until some are deleted.
- A change that can't go ahead when it arrives is refused without waiting for a replay, a search or
  a publishing. That goes for a missing level, another author's, a full workshop, another `version`,
  `already_playable` and `not_deleted`.
- Each of these waits counts toward the request's time limit:
  - One member's requests with the same idempotency key go one at a time, so a repeat that comes
    early waits for its first request to end. If that didn't go through, the repeat is then handled
    as a new request.
  - A search waits while too many others are running, so a quick one can run out of time behind long
    ones. A repair's wait counts as part of its search.
  - Publishing ends by replaying the levels that were saved while it ran. A level that's submitted,
    revised or restored then waits for it, and is played again under the new rules. A repair waits
    too, and then gets 409 `changed`.
