// The rules that the store checks on every change. They're written apart from the methods that make
// the changes, so that one slip can't get into both.
part of state

pub State is saved_state.Stored {
  keeps_members = true

  fn rules(before: State, after: State, edit tx: Tx) {
    // A new field won't compile until it's listed here.
    State { version, ruleset, levels, judged_by, deleted, deletion_count: _ } = after

    // Roles. Only an admin can demote another, so this leaves the studio with one.
    tx.guard_rule("nobody changes their own role", keeps_own_role(tx))

    // Versions.
    if version != before.version or ruleset != before.ruleset {
      tx.guard_rule("only a lead changes the rules", tx.role >= Role.lead.rank)
      kept_version = tx.keeps_rule("new rules get the next version", version - 1 == before.version)
      proved require kept_version
    }

    // Authors.
    true_author = has_true_authors(before, after, tx)
    kept_true_author = tx.keeps_rule("a level's author is the member who submitted it", true_author)
    proved require kept_true_author
    tx.guard_rule("only its author or a lead changes a level", is_permitted(before, after, tx))

    // Builds.
    if judged_by != before.judged_by {
      kept_build =
        tx.keeps_rule("only the server says which build gave the verdicts", access.is_by_server(tx))
      proved require kept_build
    }

    // Size. Each rule change replays every level, so this bounds its work.
    fits = levels.size() <= max_levels
    tx.guard_rule("the workshop has at most 5,000 levels", fits, message: no_room)

    // Deletions.
    (is_in_one_list, is_kept) = (keeps_lists_apart(before, after), keeps_deleted(before, after))
    tx.guard_rule("a level that's saved or deleted is in just one list", is_in_one_list)
    tx.guard_rule("a deleted level is kept as it was, or lost only to make room", is_kept)
    tx.guard_rule("at most 100 deleted levels are kept", deleted.size() <= 100)

    // What every change has to prove. package.stet keeps routes from skipping this.
    if not tx.skips_proof {
      proved require if before.is_up_to_date() { after.is_up_to_date() }
      proved require if judged_by != before.judged_by { after.is_up_to_date() }
      proved require if before.has_orderly_deletions() { after.has_orderly_deletions() }
      proved require if before.has_orderly_deletions() { is_in_one_list and is_kept }
    }
  }
}

fn keeps_own_role(tx: Tx) -> Bool { tx.members.new_roles().all(new => new.id != tx.user_id) }

// Each level that's saved is the caller's, or has the author that it had.
fn has_true_authors(before: State, after: State, tx: Tx) -> Bool {
  after.levels.all_changes(before.levels, (id, _, new_level) => {
    level = new_level else return true
    level.author == tx.user_id or level.author == before.author_of(id)
  })
}

// The caller may change each level that changed. The server itself may only correct a verdict.
fn is_permitted(before: State, after: State, tx: Tx) -> Bool {
  after.levels.all_changes(before.levels, (_, old_level, new_level) => {
    level = old_level else new_level else return true
    if access.is_by_server(tx) and old_level is some(was) and new_level is some(now) {
      return now == Level { ..was, verdict: now.verdict }
    }

    access.in_write(tx).may_change_level(level.author)
  })
}

fn keeps_lists_apart(before: State, after: State) -> Bool {
  after.levels.all_changes(before.levels, (id, _, _) => {
    after.levels.has(id) != after.deleted.has(id)
  })
}

// A level enters and leaves the deleted list unchanged, unless it's pushed out as the oldest.
fn keeps_deleted(before: State, after: State) -> Bool {
  after.deleted.all_changes(before.deleted, (id, old_row, new_row) => {
    match (old_row, new_row) {
      (none, some(kept)) => kept.deletion == before.deletion_count < after.deletion_count
        and before.levels.get(id) is some(level)
        and kept.is_copy_of(level)
        and not after.levels.has(id)
      (some(gone), none) => match after.levels.get(id) {
        some(restored) => gone.is_copy_of(restored)
        none => after.has_no_room_for(gone)
      }
      else => false
    }
  })
}

fn DeletedLevel.is_copy_of(self, level: Level) -> Bool { @with_verdict(level.verdict) == level }

// It keeps 100 levels that were all deleted after this one.
fn State.has_no_room_for(self, lost: DeletedLevel) -> Bool {
  @deleted.size() == 100 and @deleted.all().all(row => lost.deletion < row.value().deletion)
}
