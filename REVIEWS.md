# Reviews

## 2027-01-07, at 1db20a7

### What was tried
All of this was against the built server. It found the one bug below, and no lost level, wrong
verdict, access hole or panic.
- 150 random rule changes over 600 small levels, against a separate model written from README.md:
  verdicts, all six lists of a report, searches, repairs, deleting past 100, restoring, and pages.
- 16 callers deleting, restoring, replacing, repairing and publishing at once, with 15 `kill -9`s.
- Strangers, outsiders, other authors, repeated idempotency keys, and losing a role in mid-request.
- Odd titles, JSON, rulesets and query values.
- 5,000 of the largest levels, 20 restores racing for five places, and saves beside many searches
  and slow restores.
- Deleting with memory full, a second server on the same data, and a data file cut in half.

Starting a different build on old data wasn't tried.

### Bug: a page of the deleted list times out because of levels that aren't on it
Both inputs start from the same rules and level.
- The tiles are `.`, `@` and `G`, and `win` is at most 0 `G`. The move rules are `@.` to `.@` and
  `@G` to `.@`, and the chain rule is `@.` to `.@`.
- An *idle rule* is a chain rule with direction `any`, and 16 `?` as both `before` and `after`.
- *Long* is 32 by 32 `.`, but for `@` at the top left and `G` below it. Its solution is `RL` 499
  times and then `D`.

**With one slow level.** Store Quick (`["@G"]`, `R`) and then Long, and delete both. Publish the
rules with 197 idle rules added. Ask for `GET /levels?deleted=true&limit=1`.
- Right: 200, with Quick and a `next`. Quick replays at once, and comes before Long. NOTES.md says
  that a lower `limit` helps, except "past" a level that takes 30 s alone.
- Seen: 504 after 30 s. No request lists Quick, so someone who doesn't have its id can't restore it.

**With a filter, and no level that's slow alone.** Store Stuck (`["@G"]`, `L`) and then 30 of Long,
and delete them all. Publish the rules with one idle rule added, so that each Long takes about 2 s.
Ask for `GET /levels?deleted=true&playable=false&limit=1`.
- Right: 200, with Stuck, which is first in the list and replays at once. The ticket gives this list
  the ordinary one's paging and filter, and NOTES.md says that a lower `limit` helps.
- Seen: 504 after 30 s. Without the filter, `limit=1` gave Stuck in 2 s.

### For the owner to decide
These are as the notes or the ticket say, but could hurt a user.
- **One slow deleted level hides every later one** (the open question in NOTES.md). With 197 idle
  rules, no page could show Long or another author's quick level after it, and their ids can't be
  found any other way. Deleting slow levels is also the notes' cure for a rule change that times out,
  so following that advice can lead here. Should the list show such a level without a verdict?
- **One author can wipe out everyone's deleted levels.** bob stored and deleted 100 drafts in 0.1 s,
  and restoring ann's level then got 404. A script that cleans up after itself would do the same,
  with no warning. Is one pool of 100 for the whole studio enough?

These were settled earlier, and still happen.
- With 50 of Long saved under 8 idle rules, publishing the quick rules again got 503 after 10
  minutes. The reply doesn't say which levels are slow.
- A stranger joined as `bоb`, with a Cyrillic `о`, beside `bob`.
- Repeating the idempotency key of a publishing that reported on 5,000 levels got 409, and no report.
- Behind five searching previews on four cores, solving `["@G"]` took 25 s of its 30.
