// Scenes about deleting levels and bringing them back.
import tasks
import server/scenarios { anonymous, kill, power_loss, start, stored_rows }
import ./studio {
  delete_all, deleted_ids, Example, example_rules, heavy_crates, hire, is_playable, level,
  listed_ids, member_id, open_example, preview, proposal, repair, restore, sign_up, submit,
  with_server,
}

// ## One request at a time

test "a deleted level is kept, but is out of the way" with scenarios {
  with_server(() => {
    Example { lee, ann, pit, detour, .. } = open_example()
    path = "/levels/{pit}"
    expect ann.delete(path).status() == 204 and stored_rows("deleted").size == 1
    for reply in [
      ann.get(path),
      ann.get("{path}/replay"),
      ann.get("{path}/solve"),
      repair(ann, pit),
      ann.put(path, level("Pit", "@G", "R")),
      ann.delete(path),
    ] {
      expect reply.status() == 404
    }

    for reply in [
      preview(lee, heavy_crates, ""),
      preview(lee, heavy_crates, "search=true"),
      lee.put("/rules", proposal(1, heavy_crates)),
    ] {
      expect reply.int_at("report.levels_replayed") == 2 and not reply.contains(pit)
      expect reply.int_at("report.broken.size") == 1
        and reply.text_at("report.broken.0.id") == detour
    }
  })
}

test "a deleted level comes back as it was, in its old place" with scenarios {
  with_server(() => {
    Example { ann, pit, detour, wall, .. } = open_example()
    (shown, listed) = (ann.get("/levels/{detour}").body, ann.get("/levels").body)
    delete_all(ann, [detour])
    expect listed_ids(ann, "") == [pit, wall]
    expect ann.get("/levels?deleted=true").json_at("levels") == "[{shown}]"

    power_loss()
    start([])
    reply = restore(ann, detour)
    expect reply.status() == 200 and reply.body == shown
    expect listed_ids(ann, "") == [pit, detour, wall] and ann.get("/levels").body == listed
    expect deleted_ids(ann).is_empty()

    again = restore(ann, detour)
    expect again.status() == 409 and again.text_at("error") == "not_deleted"
  })
}

test "a restored level is judged by the current rules" with scenarios {
  with_server(() => {
    Example { lee, ann, detour, .. } = open_example()
    for i, (ruleset, playable) in [(heavy_crates, false), (example_rules, true)] {
      delete_all(ann, [detour])
      expect lee.put("/rules", proposal(1 + i, ruleset)).status() == 200
      expect restore(ann, detour).json_at("verdict.playable") == "{playable}"
      expect is_playable(ann, detour) == playable
    }
  })
}

test "only its author or a lead restores a level, whoever deleted it" with scenarios {
  with_server(() => {
    Example { lee, ann, pit, detour, wall } = open_example()
    (bo, eve) = (hire("bo", "author"), sign_up("eve"))
    delete_all(lee, [pit, wall])
    expect deleted_ids(bo) == [pit, wall]
    for id in [pit, detour, wall] { expect restore(bo, id).status() == 403 }
    for (client, status) in [(eve, 403), (anonymous(), 401)] {
      expect client.get("/levels?deleted=true").status() == status
      for id in [pit, detour, "nothing"] { expect restore(client, id).status() == status }
    }

    expect restore(ann, "nothing").status() == 404 and restore(lee, detour).status() == 409
    expect restore(ann, pit).status() == 200
    expect restore(lee, wall).text_at("author") == member_id("ann")
  })
}

test "a level that's deleted twice comes back as it last was" with scenarios {
  with_server(() => {
    Example { ann, wall, .. } = open_example()
    delete_all(ann, [wall])
    expect restore(ann, wall).status() == 200
    expect ann.put("/levels/{wall}", level("Fence", "@#.G ....", "DRRUR")).status() == 200
    delete_all(ann, [wall])
    expect deleted_ids(ann) == [wall]

    reply = restore(ann, wall)
    expect reply.text_at("title") == "Fence" and reply.text_at("solution") == "DRRUR"
  })
}

test "the 101st deletion pushes out the level that was deleted longest ago" with scenarios {
  with_server(() => {
    Example { ann, pit, wall, .. } = open_example()
    more = List.filled_by(99, _ => submit(ann, "More", "@G", "R"))

    // Only a level's latest deletion counts.
    delete_all(ann, [pit])
    expect restore(ann, pit).status() == 200

    delete_all(ann, [wall, pit] + more[..98])
    expect deleted_ids(ann) == [pit, wall] + more[..98]

    // Neither a restart nor a refused request changes that.
    kill()
    start([])
    expect hire("bo", "author").delete("/levels/{more[98]}").status() == 403
    expect ann.delete("/levels/{pit}").status() == 404 and deleted_ids(ann).has(wall)

    delete_all(ann, [more[98]])
    expect restore(ann, wall).status() == 404 and restore(ann, pit).status() == 200
    expect deleted_ids(ann) == more
  })
}

// ## Limits, races and faults

// Deletes Pit and then 99 new levels, and returns their ids.
fn fill_deleted(example: Example) -> List<Text> {
  more = List.filled_by(99, _ => submit(example.ann, "More", "@G", "R"))
  delete_all(example.ann, [example.pit] + more)
  more
}

test "a full workshop refuses a restore as it does a new level" with scenarios {
  set_time_limit(5m)
  with_server(() => {
    Example { ann, pit, wall, .. } = open_example()
    delete_all(ann, [pit])
    more = level("More", "@G", "R")
    for _ in 2..5_000 { expect ann.post("/levels", more).status() == 201 }

    (stored, restored) = (ann.post("/levels", more), restore(ann, pit))
    expect stored.status() == 409 and restored.status() == 409 and restored.body == stored.body
    expect deleted_ids(ann) == [pit]

    delete_all(ann, [wall])
    expect restore(ann, pit).status() == 200 and deleted_ids(ann) == [wall]

    // Both of these find room when they arrive, but only one gets it.
    delete_all(ann, [pit])
    replies = tasks.map_index(2, _ => ann.post("/levels", more)).sorted_by(reply => reply.status())
    expect replies[0].status() == 201 and replies[1].status() == 409
    expect replies[1].body == stored.body
  })
}

// This runs many times, with the server's tasks in a different order each time.
test "a restore is right whatever others do at the same time" with scenarios {
  with_server(() => {
    Example { lee, ann, pit, detour, wall } = open_example()
    delete_all(ann, [detour])
    other = each("restore", "delete", "publish")
    replies = simulate(only: [], () => tasks.map_index(2, i => {
      if i == 0 { return restore(ann, detour) }
      match other {
        "restore" => restore(lee, detour)
        "delete" => lee.delete("/levels/{detour}")
        else => lee.put("/rules", proposal(1, heavy_crates))
      }
    }))

    statuses = replies.map(reply => reply.status())
    match other {
      "restore" => expect statuses.sorted() == [200, 409]
      "delete" => expect statuses is [200, 204 | 404]
      else => {
        expect statuses == [200, 200] and not is_playable(ann, detour)

        // If Ann was told that it's playable, it's reported as broken.
        expect replies[1].json_at("report.broken").contains(detour)
          == (replies[0].json_at("verdict.playable") == "true")
      }
    }

    if statuses[1] == 204 {
      expect listed_ids(ann, "") == [pit, wall] and deleted_ids(ann) == [detour]
    } else {
      expect listed_ids(ann, "") == [pit, detour, wall] and deleted_ids(ann).is_empty()
    }
  })
}

// This runs many times, with the server's tasks in a different order each time.
test "a level that's restored as its room is needed is either back or gone" with scenarios {
  set_time_limit(5m)
  with_server(() => {
    example = open_example()
    Example { lee, ann, pit, detour, wall } = example
    more = fill_deleted(example)
    statuses = simulate(only: [], () => tasks.map_index(2, i => {
      if i == 0 { restore(ann, pit).status() } else { lee.delete("/levels/{wall}").status() }
    }))

    expect statuses is [200 | 404, 204] and deleted_ids(ann) == [wall] + more
    expect listed_ids(ann, "") == if statuses[0] == 200 { [pit, detour] } else { [detour] }
  })
}

// This runs many times, with a crash, a power loss or a disk fault at each write in turn.
test "whatever fails, a deletion and the room that it makes happen together" with scenarios {
  set_time_limit(5m)
  with_server(() => {
    example = open_example()
    Example { ann, pit, detour, wall, .. } = example
    more = fill_deleted(example)
    reply = simulate(() => ann.delete("/levels/{wall}"))

    if reply.end is :status(204) or ann.get("/levels/{wall}").status() == 404 {
      expect listed_ids(ann, "") == [detour] and deleted_ids(ann) == [wall] + more
    } else {
      expect listed_ids(ann, "") == [detour, wall] and deleted_ids(ann) == [pit] + more
    }
  })
}

// This runs many times, with a crash, a power loss or a disk fault at each write in turn.
test "whatever fails in a restore, the level is in just one list" with scenarios {
  with_server(() => {
    Example { ann, pit, detour, wall, .. } = open_example()
    listed = ann.get("/levels").body
    delete_all(ann, [detour])
    reply = simulate(() => restore(ann, detour))

    if reply.end is not :status(200) and not deleted_ids(ann).is_empty() {
      expect listed_ids(ann, "") == [pit, wall] and restore(ann, detour).status() == 200
    }

    expect ann.get("/levels").body == listed and deleted_ids(ann).is_empty()
  })
}
