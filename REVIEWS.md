# Reviews

## 2027-01-07, at 1db20a7

### What was tried
All of this was against the built server. It found the one bug below, and no lost level, wrong
verdict, access hole or panic.
- 150 random rule changes over 600 small levels, against a separate model written from README.md:
  verdicts, all six lists of a report, searches, repairs, deleting past 100, restoring, and pages.
- 16 callers deleting, restoring, replacing, repairing and publishing at once, with 15 `kill -9`s.
- Strangers, outsiders, other authors, repeated idempotency keys, and losing a role in mid-request.
- Odd titles, JSON, rulesets and query values.
- 5,000 of the largest levels, 20 restores racing for five places, and saves beside many searches
  and slow restores.
- Deleting with memory full, a second server on the same data, and a data file cut in half.

Starting a different build on old data wasn't tried.

### Bug: a page of the deleted list times out because of levels that aren't on it
Both inputs start from the same rules and level.
- The tiles are `.`, `@` and `G`, and `win` is at most 0 `G`. The move rules are `@.` to `.@` and
  `@G` to `.@`, and the chain rule is `@.` to `.@`.
- An *idle rule* is a chain rule with direction `any`, and 16 `?` as both `before` and `after`.
- *Long* is 32 by 32 `.`, but for `@` at the top left and `G` below it. Its solution is `RL` 499
  times and then `D`.

**With one slow level.** Store Quick (`["@G"]`, `R`) and then Long, and delete both. Publish the
rules with 197 idle rules added. Ask for `GET /levels?deleted=true&limit=1`.
- Right: 200, with Quick and a `next`. Quick replays at once, and comes before Long. NOTES.md says
  that a lower `limit` helps, except "past" a level that takes 30 s alone.
- Seen: 504 after 30 s. No request lists Quick, so someone who doesn't have its id can't restore it.

**With a filter, and no level that's slow alone.** Store Stuck (`["@G"]`, `L`) and then 30 of Long,
and delete them all. Publish the rules with one idle rule added, so that each Long takes about 2 s.
Ask for `GET /levels?deleted=true&playable=false&limit=1`.
- Right: 200, with Stuck, which is first in the list and replays at once. The ticket gives this list
  the ordinary one's paging and filter, and NOTES.md says that a lower `limit` helps.
- Seen: 504 after 30 s. Without the filter, `limit=1` gave Stuck in 2 s.

### For the owner to decide
These are as the notes or the ticket say, but could hurt a user.
- **One slow deleted level hides every later one** (the open question in NOTES.md). With 197 idle
  rules, no page could show Long or another author's quick level after it, and their ids can't be
  found any other way. Deleting slow levels is also the notes' cure for a rule change that times out,
  so following that advice can lead here. Should the list show such a level without a verdict?
- **One author can wipe out everyone's deleted levels.** bob stored and deleted 100 drafts in 0.1 s,
  and restoring ann's level then got 404. A script that cleans up after itself would do the same,
  with no warning. Is one pool of 100 for the whole studio enough?

These were settled earlier, and still happen.
- With 50 of Long saved under 8 idle rules, publishing the quick rules again got 503 after 10
  minutes. The reply doesn't say which levels are slow.
- A stranger joined as `bоb`, with a Cyrillic `о`, beside `bob`.
- Repeating the idempotency key of a publishing that reported on 5,000 levels got 409, and no report.
- Behind five searching previews on four cores, solving `["@G"]` took 25 s of its 30.

## 2027-01-07, at f3549d1

### What was tried
This looked where the review above didn't, all against the built server. It found two small bugs, and
no wrong verdict, access hole or panic. The bug above wasn't tried again, and no code has changed.
- Data from the builds at 970aa28, f3c028c and bc465e4, with its sessions, cursors and idempotency
  keys, and going back to each. An old build either served the same levels or refused to start.
- 5,000 levels from a build that plays differently, with the first start killed three times. Every
  verdict was then corrected, in both lists.
- A long preview beside steady reads and saves. Logins and saves beside 40 previews, on one core and
  on four. 200 slow saves or replays at once, and the largest searches in 512 MB.
- Data that can't grow, is behind a link, has a flipped bit, or is removed or replaced while in use.
- SIGTERM and a hang-up during a publishing, twin and late repeats of a key, removing an admin,
  misspelled fields, and odd paths and names.

Both bugs use the rules, *idle rule* and *Long* of the review above.

### Bug: a repeat of a save that went through gets 503, and not its first reply
README.md says that a request that repeats an idempotency key gets its first reply, if that was
within 1 MiB. NOTES.md does allow a 5xx after 30 s, but says that the request then saves nothing. So
a client that lost the first reply is led to think that its saved level wasn't saved.

**After a rule change.** Send `POST /levels` with Long and an `Idempotency-Key`, which gets 201 in
0.1 s. Publish the rules with 30 idle rules added, which takes a minute. Send the same request again.
- Right: the first 201, with the level's id, as a repeat got before the publishing.
- Seen: 503 `unavailable` after 30 s, though the level is stored. A repeated `PUT /levels/:id` did
  the same.

**Behind searches, with no slow level.** Under the README's rules, store `["@#G"]` with `R`, and
repair it with a key, which gets 200 and `unsolvable`. Keep every search slot busy for over 30 s, as
with four previews with `search=true` on four cores, and repeat the repair.
- Right: the first 200, as a repeat got while the slots were free.
- Seen: 503 `busy` after 30 s.

### Bug: replacing a deleted level can get 503 after 30 s, and not 404
Store Long, publish the rules with 30 idle rules added, and delete Long. Send `PUT /levels/:id` with
its id, and Long as the body.
- Right: 404. The ticket's case 2 says that replacing a deleted level gets 404, whatever the rules.
- Seen: 503 `unavailable` after 30 s, which invites a retry that can never work. An id that never
  existed got the same. Nothing was changed.

### For the owner to decide
- **An admin can never be removed, and no password can be changed.** Demoting an admin got 403 from
  another admin, from themselves, and from a new one added by `ADMIN_NAME`. Restarting with another
  `ADMIN_PASSWORD` left the old one working and the new one refused. So an admin who leaves, or whose
  password leaks, can change the rules and delete levels for good. Should there be a way out?
- **A lead can't call off a publishing.** The client hung up after 2 s. The rules went in 55 s later
  and broke 4,950 levels, and nobody got the report. The earlier rules aren't kept, so undoing it takes
  the lead's own copy. Should a hang-up cancel it, or the previous rules be kept?
- **`/healthz` stays 200 while nothing can be saved.** With the data folder or its files replaced by
  copies, saves got 503 and the check still passed, for the 30 s that it was watched. Just after the
  folder was swapped, one or two saves got 201 but went to the old folder, so they were missing after
  a restart. Should README.md say to stop the server before putting back a backup?
- **The end of a publishing can fail everyone's saves,** as NOTES.md allows. Ten of Long were stored
  while rules with 3 idle rules were being published. Saving `["@G"]` then got 503 after 30 s.
