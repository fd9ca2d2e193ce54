# Puzzle Tile Workshop

At a puzzle studio, adjusting one tile can quietly ruin fifty levels. This HTTP service shows which
ones, before the change is made. Lead designers describe how tiles behave, as small before-and-after
rules, and level authors store grids with their solutions. When a lead proposes new rules, the
workshop replays every solution. Its report names the levels that break, the first move where each
behaves differently, and the levels that are now won early.

Start with the example below. The last section says
[what's proved, and what's only tested](#whats-proved-and-whats-tested). NOTES.md has the rules that
must always hold and the finer points, and AGENTS.md is a guide to the code.

## Trying a rule change

Build the server and start it. Its first admin comes from the environment.

    stet build
    ADMIN_NAME=boss ADMIN_PASSWORD='a long password' tmp/main

In another shell, log in, and define a command that calls the server.

    TOKEN=$(curl -s 127.0.0.1:8080/login --json '{"name": "boss", "password": "a long password"}' |
      sed 's/.*"token":"\([^"]*\)".*/\1/')
    api() { curl -s -X "$1" "127.0.0.1:8080$2" -H "Authorization: Bearer $TOKEN" --json @-; echo; }

Publish a game in which the player pushes crates, crates fall, and every gem has to be collected.
The `version` is that of the rules which are being replaced, and a new workshop is at version 0.

    RULES='{
      "tiles": [
        {"name": "floor", "symbol": "."}, {"name": "wall", "symbol": "#"},
        {"name": "player", "symbol": "@"}, {"name": "crate", "symbol": "C"},
        {"name": "gem", "symbol": "G"}
      ],
      "rules": [
        {"name": "walk", "on": "move", "before": "@.", "after": ".@"},
        {"name": "push", "on": "move", "before": "@C.", "after": ".@C"},
        {"name": "collect", "on": "move", "before": "@G", "after": ".@"},
        {"name": "fall", "on": "chain", "direction": "down", "before": "C.", "after": ".C"}
      ],
      "win": [{"tile": "G", "at_most": 0}]
    }'
    echo "{\"version\": 0, \"ruleset\": $RULES}" | api PUT /rules

Store a level. The player moves right four times, pushing the crate into the pit on the way.

    echo '{"title": "Pit", "grid": ["@.C.G", "###.#"], "solution": "RRRR"}' | api POST /levels

Now ask what would break if crates couldn't be pushed.

    echo "{\"version\": 1, \"ruleset\": $RULES}" | sed 's/"\.@C"/"@C."/' | api POST /rules/preview

The reply says that Pit would break, and that it first goes wrong at move 2. Here it's laid out on
several lines, with the ids left out.

    {"version": 1, "report": {
      "levels_replayed": 1,
      "broken": [{
        "id": "...", "title": "Pit", "author": "...",
        "before": {"playable": true, "won_early": false, "status": "won", "moves_played": 4},
        "after": {"playable": false, "won_early": false, "status": "not_won", "moves_played": 4},
        "first_difference": {
          "move": 2, "direction": "R",
          "before": {"board": ["..@.G", "###C#"], "status": "not_won", "chain_steps": 1},
          "after": {"board": [".@C.G", "###.#"], "status": "not_won", "chain_steps": 0}
        }
      }],
      "won_early": [], "fixed": [], "changed": []
    }}

A preview saves nothing. Sending the same body to `PUT /rules` would publish the change, return the
same report, and mark Pit as no longer playable.

## Reading a report

A report sorts the levels that behave differently into four lists.

| List | The levels in it |
|-|-|
| `broken` | They're no longer playable |
| `won_early` | They're now won with moves to spare |
| `fixed` | They're playable again |
| `changed` | They're different in some other way |

Each entry has the level's verdict `before` and `after` the change. Its `first_difference` gives the
move, and the board that each ruleset leaves after it. Move 0 means that the level differs before
any move is made.

To learn whether a broken level could still be won, use `POST /rules/preview?search=true`. Each
`broken` entry then also has a [`search`](#how-a-search-works) under the proposed rules. The report
also gains two lists, of levels that are playable under both rulesets. A level is in `shortcuts` if
the proposed rules give it a shorter solution, and in `undecided` if either search gave up. Their
entries have the level's `id`, `title` and `author`, and its searches `before` and `after`.

## How a level is played

- **Tiles.** Each is one visible ASCII character other than `?`. A grid is a list of rows, and a
  solution is a string of `U`, `D`, `L` and `R`.
- **Rules.** `before` and `after` are equally long lines of neighboring tiles. A `?` matches any tile
  in `before`, and keeps it in `after`. `direction` says which way the line is laid: `move` (the way
  the player moved, which is the default), `up`, `down`, `left`, `right`, or `any` for those four in
  that order. The whole line has to be on the board.
- **A step** applies rules wherever they match: in the order they're listed, then by direction, then
  by where the line begins, in reading order. A tile that has changed takes no further part in the
  step, so the earlier match wins.
- **A move** is one step of the `"on": "move"` rules, and then steps of the `"on": "chain"` rules
  until one changes nothing. That chain reaction is stopped if it returns to one of its own boards,
  or needs more than the ruleset's `step_limit` steps (1,000 by default).
- **Winning.** Each condition in `win` bounds the count of one tile, by `at_least`, `at_most` or
  both. All have to hold. They're tested at the start and whenever a move has settled.

Play ends with a `status`: `won`, `not_won` (the moves ran out), `repeated_board`, `step_limit` or
`unknown_tile` (the grid has a tile that the rules don't define). A level's `verdict` has that
status, `moves_played`, `playable` and `won_early`.

## How a search works

A search looks for a grid's shortest solution. It considers move strings of length 1, then 2, up to
1,000, in the order `U`, `D`, `L`, `R`, and stops after the first length that has a win. It considers
a length only if the shorter strings reach at most `board_limit` different boards that are still in
play, counting the starting board. That's a query parameter from 1 to 200,000, by default 50,000.

| `outcome` | Means |
|-|-|
| `solved` | `solution` is the first string that wins |
| `unsolvable` | No string of up to 1,000 moves wins |
| `gave_up` | The limit stopped it. No string of up to `searched_moves` moves wins |
| `already_won`, `unknown_tile` | The starting grid is won, or has a tile that the rules don't define |

If the last move of a string that was considered has its chain reaction stopped, the result also has
`runaway`, with the `moves` and the `status` of the first such string.

## Routes

| Route | Who | What |
|-|-|-|
| `POST /join`, `POST /login` | anyone | Takes `{name, password}`, and returns a bearer `token` |
| `POST /logout` | signed in | Ends the session |
| `GET /members` | author | Lists the accounts |
| `PUT /members/:id/role` | lead | Takes `{role}` |
| `GET /rules` | author | Returns `{version, ruleset}` |
| `POST /rules/preview` | lead | Takes `{version, ruleset}`, returns a report, and saves nothing |
| `PUT /rules` | lead | The same, but publishes the rules and updates every level's verdict |
| `POST /levels` | author | Takes `{title, grid, solution}`, and returns the level with its verdict |
| `GET /levels`, `GET /levels/:id` | author | `?playable=true` or `false` filters the list, and `?deleted=true` lists the deleted levels instead, with no verdicts if `&verdicts=false` |
| `GET /levels/:id/replay` | author | Returns the board at the start and after each move |
| `PUT /levels/:id`, `DELETE /levels/:id` | its author, or a lead | Replaces or deletes it |
| `POST /levels/:id/restore` | its author, or a lead | Brings back a deleted level, and returns it |
| `POST /solve` | author | Takes `{grid}`, searches it, and returns `{rules_version, search}` |
| `GET /levels/:id/solve` | author | The same, for a stored level's grid |
| `POST /levels/:id/repair` | its author, or a lead | Searches, saves the solution if one is found, and returns `{level, search}` |
| `GET /healthz` | anyone | A readiness check |

Lists take `?limit=`, which is from 1 to 200 and by default 50, and `?from=`, which is the previous
page's `next`. A proposal's `version` is the one that it was based on, and it gets 409 if the rules
have moved on since.

**A publishing goes ahead even if its lead hangs up.** The earlier rules aren't kept, so preview
first, and save the reply to `GET /rules` if you may want to go back.

### Members and roles

Anyone may join, as an `outsider` who sees nothing until a lead gives them a role. The roles above
that are `author`, `lead` and `admin`, and each includes those before it. A lead can give roles up
to lead, but only to those below them, so it takes an admin to demote a lead. When someone loses
access, their levels stay, and so do the roles that they gave.

**Leads: give a role by the id that your colleague tells you,** and not by a name in the list of
members. A stranger can join under a name that looks just like theirs.

Nobody can change their own role, and no password can be changed. **To shut out an account** whose
owner has left, or whose password has leaked, make it an `outsider`, which also stops the tokens that
it has. An admin can do that to anyone else, and a restart doesn't give the role back. If it's the
only admin:
1. Restart the server with an `ADMIN_NAME` that no account has ever had, and a new `ADMIN_PASSWORD`.
   Keep others from reaching it until you've finished, since the old admin could demote the new one.
2. Log in as that new admin, and make the old one an `outsider`.
3. Look in `GET /members` for any roles that the old admin shouldn't have given, and take them away.

### Repairing a level

A repair replaces a solution that doesn't win with the shortest one that does, if a search finds
one. It gets 409 `already_playable` if the level doesn't need it. It gets 409 `changed` if the level
or the rules changed during its search, and 404 if the level was deleted.

### Deleting and restoring

The last 100 levels to be deleted are kept. They take no part in previews or reports, and don't
count toward the limit of 5,000 levels. Their ids get 404, except for a restore, which puts a level
back in its old place in the list. That gets 409 `not_deleted` if the level isn't deleted, 404 if
it's gone for good, and the same 409 as a new level if the workshop is full. The deleted list and a
restore replay their levels, so their verdicts are under the current rules.

A page of the deleted list replays no level after its last. So a full one has a `next` just when any
deleted level follows it, even one that doesn't match `playable`, and the last page may be empty.

**If a page of the deleted list gets 504,** the levels up to its end are too slow under the current
rules. Try a lower `limit`, or ask for `GET /levels?deleted=true&verdicts=false`, which replays
nothing. That gives the same levels in the same order and pages, each without its `verdict`, and you
can restore one by its `id`. `verdicts=false` gets 400 with `playable`, or on the ordinary list.

### Repeating a request safely

A change to the levels or the rules may have an `Idempotency-Key` header. For a day after it has gone
through, the same request with the same key promptly gets the first reply, and changes nothing. It
gets 409 `already_done` if that reply was over 1 MiB. If the caller has been demoted since, it gets
403, or 409 `role_lowered` if they may still use the route. Another request with that key gets 409
`key_reused`.

## Running the server

It listens on 127.0.0.1:8080 and keeps its data in data/. `HOST`, `PORT` and `DATA` change those.

**Stop the server before you replace its data,** as when you put back a backup. Otherwise a save
that got 201 can go missing.

The first time that a different build starts on the data, it replays every level before it listens.
Once a level has been deleted, a build from before levels could be restored refuses the data.

### Limits and timings

The limits are 5,000 levels, 32 by 32 tiles, 1,000 moves, 200 rules, 100 winning conditions and a
`step_limit` of 10,000.

A preview, a publishing or a restore may take 10 minutes. Saving, replaying, solving or repairing
one level may take 30 s, and so may a page of the deleted list. Past that, the request gets a 5xx
and saves nothing.

With the first four sizes at their limits, a rule change took 150 s and 165 MB, and a new build's
first start took 50 s. Listing 100 of the largest deleted levels took 1.5 s with 200 rules.

With a few rules and the largest grid, a search took 1 s and up to 125 MB at the default limit, and
5 s and up to 460 MB at the greatest. One request for each core, and at least two, can search at
once, so allow that much memory for each.

## What's proved, and what's tested

What's proved holds for every input, and `stet prove --thorough` checks it. What's only tested held
in the cases that `stet test --thorough --scripts` tries.

### Proved, for all rules and levels

Three things are left out of every rule below.
- **That a request goes through.** The proofs say what's saved and shown when it does. That a good
  request isn't wrongly refused, and has the time and memory that it needs, is only tested.
- **The routes' own code.** That each route hands the request to the proved code, and sends its
  answer, is only tested. Stet's libraries for HTTP, JSON and the store are trusted.
- **Repeats.** A request that repeats an idempotency key gets its first reply, if that was within
  1 MiB. The verdicts in it may since have changed.

**Playing**
- A step gives the same board as a plain version that tries each rule at each tile
  (src/plain_rewrite.stet). That the plain version does what this page says is only tested, and so
  is which way `U`, `D`, `L` and `R` move.
- A step never resizes the board, and changes a tile only to one that a rule writes.
- A replay always ends and never panics. In one build, each of its boards depends only on the rules,
  the grid and the moves up to it.
- A chain reaction stops at its first repeated board or at the step limit, and otherwise runs until
  it settles. One that was stopped never counts as a win.
- A verdict says `repeated_board` or `step_limit` just when that stopped a move's chain reaction,
  and `moves_played` is that move. It says `unknown_tile` just when the grid has one.
- A level is playable just when one of its solution's moves meets every winning condition, and the
  game hadn't ended before that move.

**Levels**
- Every well-formed grid and solution is read as it was written, and no other is accepted.
- Whichever route makes a change, each stored verdict stays what a replay under the current rules
  gives. A new level's author is the member who submitted it.
- Before it serves anything, the server replays every level whose verdict came from another build.
  That changes only verdicts. Telling one build from another is only tested.
- A level in a reply is the stored one, with its stored verdict, so `playable` there means that its
  solution wins. A replay shows the game's boards.
- In both the ordinary and the deleted list, every level shown matches the `playable` filter. Each
  list's order, and that its pages leave out no level, are only tested.
- Saving or deleting a level changes no other level in the ordinary list.
- A change to the levels or the rules only replays, searches or waits for its turn inside the check
  for a repeat (src/repeats.stet). That this check answers a repeat first is only tested.

**Deleting and restoring**
- A deleted level is kept, with its id, title, grid, solution and author, until it's restored or
  100 more recently deleted levels are kept. No route can change it or lose it sooner.
- At most 100 deleted levels are kept, and no level is in both lists. That a new level's id isn't a
  deleted one's is checked on every save.
- A restored level has the id, title, grid, solution and author that it had, and its verdict under
  the current rules. Restoring changes no other level in either list.
- The deleted list shows only levels that are kept, as they were kept. Any verdicts in it are under
  the current rules.
- A page of the deleted list replays nothing once it's full, and nothing at all without verdicts.
  When it has a `next`, and that the pages without verdicts reach every level, are only tested.

**Changing the rules**
- Each of a report's four lists has exactly the levels that belong in it, once each. Every entry has
  the level's true verdicts, its first different move, and the boards after that move.
- A preview alters nothing. The compiler checks that it can only read the store.
- Publishing goes ahead only if the proposal's `version` is the current one, and every change of
  rules gets the next version. So a proposal never overwrites rules that are newer than it.
- Publishing puts in the proposed rules, and changes nothing about a level but its verdict. No other
  route can publish.
- A preview or a publishing replays no levels if its `version` is out of date.
- No request replays a level while it's writing to the store, where it would hold up logins.

**Searching**
- A search always ends and never panics. In one build, its result depends only on the rules, the
  grid and the limit.
- Its solution wins, none is shorter, and none as short comes before it. It says `unsolvable` only if
  no string of up to 1,000 moves wins, and when it gives up, none of `searched_moves` or fewer wins.
  A string wins here just when it would as a level's solution.
- It gives up only when it has reached more than `board_limit` boards that are still in play, and
  then tries no longer strings. It says `already_won` or `unknown_tile` just when that's so of the
  starting grid.
- Its `runaway` is the first string that it considered whose chain reaction was stopped. It has none
  only if there was no such string.
- A reply shows what the search found. Solving alters nothing, and publishing never searches.
- A repair that goes through saves the solution that its search found, and the level is then
  playable. It changes nothing else, and nothing at all if it found none.
- A repair is refused if the level or the rules are no longer as they were when its search began. It
  never replaces a solution that wins.
- With `search=true`, each broken level has its search under the proposed rules. `shortcuts` and
  `undecided` have exactly the levels that belong in them, once each, with their true searches. The
  order of the lists is only tested, and so is that other reports have no searches.
- No search runs while its request is writing to the store, and each first waits for a free slot.
  That this keeps saves and logins from waiting is only tested.

### Only tested
- Steps, replays and reports agree with a second, separate model, on random games. The steps include
  patterns of every length, every symbol and the largest boards. Searches agree with playing every
  string in that model.
- JSON is read and written correctly, and a ruleset with a mistake is refused.
- Each route admits just the roles that it should, and no reply to an outsider depends on the rules
  or the levels.
- Each role changes just the roles that it may, and one admin is left when two demote each other at
  once.
- The data stays right with simultaneous writers, even of slow levels, and with edits during a
  repair's search. It survives crashes and disk faults while publishing, repairing, deleting or
  restoring, and while a new build starts.
- A deleted level gets 404 from the other routes, and doesn't slow down a rule change.
- Every kind of repeat, and of refusal for what's stored, comes promptly under slow rules, behind a
  publishing and behind searches. Requests with one key make one change, even at once or across a
  crash.
- Saves and logins go on while many searches are running.
- The largest rulesets, levels, searches and reports fit the server's limits.
- A request that passes its time limit saves nothing. test/time_limit.stet does that for a
  level, and test/search_crowd.stet for solving and repairing. The script for a rule change takes 10
  minutes, so it's run by hand, as are slow/search_time_limit.stet for a preview's searches, and
  slow/deleted_time_limit.stet, where the deleted list is stopped at 30 s and a restore isn't:

      stet build && stet build slow/rule_change_time_limit.stet --dev -o tmp/slow
      (TOP=$PWD; cd "$(mktemp -d)" &&
        PROGRAM=$TOP/tmp/main PORT=8099 URL=http://127.0.0.1:8099 "$TOP/tmp/slow")

### Checked at run time, on every save
- Nobody changes their own role.
- Only a lead changes the rules.
- Only its author or a lead changes or restores a level, except that the server may correct a
  verdict. Anyone's deletion may push out the oldest deleted level.
- There are at most 5,000 levels.
- The replays that a save uses were of the rules and levels as they are now. If they weren't, the
  request would get 500 and save nothing, even with the current `version`. That taking turns
  (src/turns.stet) always prevents this is only tested.
