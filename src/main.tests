// These tests run the real server on a simulated network, disk and clock.
import tasks
import server/access_test { Customer }
import server/request_search
import server/scenarios { anonymous, kill, power_loss, start, stored_rows }
import server/two_worlds
import ./ruleset { Orientation, Trigger }
import ./scenes/studio {
  bad_limits, delete_all, deleted_ids, Example, example_rules, heavy_crates, hire, is_playable,
  level, listed_ids, member_id, open_broken_example, open_example, open_studio, preview, proposal,
  repair, restore, set_role, sign_up, solve, submit, with_server,
}

// This runs with and without the studio's work, and compares all that the others are sent.
test "nobody outside the studio can tell what's in it, even if they once worked there"
    with scenarios {
  two_worlds.run(with_server, worlds => {
    (lee, eve, leaver) = (hire("lee", "lead"), sign_up("eve"), hire("bo", "author"))
    _ = submit(leaver, "Old work", "@G", "R")
    expect set_role(lee, "bo", "outsider").status() == 204

    outsiders = [eve, leaver, anonymous()]
    _ = worlds.secretly(owner: lee, outsiders, () => lee.put("/rules", proposal(0, example_rules)))
    finale = worlds.secretly(
      owner: lee,
      outsiders,
      () => lee.post("/levels", level("Finale", "@.G", "RR")),
    )

    id = finale.text_at("id")
    for outsider in outsiders { _ = repair(outsider, id) }
    _ = worlds.secretly(owner: lee, outsiders, () => lee.delete("/levels/{id}"))
    for outsider in outsiders {
      _ = outsider.get("/levels?deleted=true")
      _ = outsider.get("/levels?deleted=true&verdicts=false")
      _ = restore(outsider, id)
    }
  })
}

// The access test says that it hasn't tried these, whatever its set-up sends. The rulesets that it
// makes up for them have a winning condition with no bound, which the server rightly refuses.
test "only a lead previews or publishes a rule, of any trigger and direction" with scenarios {
  with_server(() => {
    (lee, ann) = open_studio()
    refused = [(anonymous(), 401), (sign_up("eve"), 403), (ann, 403)]
    for on in Trigger.all {
      for direction in Orientation.all {
        kind = "\"on\": \"{on.name}\", \"direction\": \"{direction.name}\""
        version = lee.get("/rules").int_at("version")
        body = proposal(version, example_rules.replace(`"on": "chain", "direction": "down"`, kind))
        for (client, status) in refused {
          expect client.post("/rules/preview", body).status() == status
          expect client.post("/rules/preview?search=true&board_limit=9", body).status() == status
          expect client.put("/rules", body).status() == status
        }

        expect lee.post("/rules/preview", body).int_at("version") == version
        expect lee.put("/rules", body).int_at("version") == version + 1

        published = ann.get("/rules")
        expect published.text_at("ruleset.rules.3.on") == on.name
        expect published.text_at("ruleset.rules.3.direction") == direction.name
      }
    }
  })
}

test "solving a level gives its shortest solution, and saves nothing" with scenarios {
  with_server(() => {
    Example { ann, wall, .. } = open_example()
    saved = stored_rows()
    for reply in [ann.get("/levels/{wall}/solve"), solve(ann, "@#.G ....")] {
      expect reply.body == `{"rules_version":1,"search":{"outcome":"solved","solution":"DRRUR"}}`
    }

    expect ann.get("/levels/{wall}/solve?board_limit=5").json_at("search")
      == `{"outcome":"gave_up","searched_moves":4}`
    expect stored_rows() == saved and ann.get("/levels/{wall}").text_at("solution") == "DRRRU"
  })
}

test "a search's result has only the fields that apply" with scenarios {
  with_server(() => {
    ann = open_example().ann
    for (grid, query, search) in [
      ("@. .G", "board_limit=1", `{"outcome":"gave_up","searched_moves":1}`),
      ("@. .G", "board_limit=2", `{"outcome":"gave_up","searched_moves":1}`),
      ("@. .G", "board_limit=3", `{"outcome":"solved","solution":"DR"}`),
      ("@. .G", "board_limit=200000", `{"outcome":"solved","solution":"DR"}`),
      ("@.#G", "board_limit=1", `{"outcome":"gave_up","searched_moves":1}`),
      ("@.#G", "board_limit=2", `{"outcome":"unsolvable"}`),
      ("@.", "", `{"outcome":"already_won"}`),
      ("@XG", "", `{"outcome":"unknown_tile"}`),
    ] {
      expect solve(ann, grid, query).json_at("search") == search
    }
  })
}

test "a search reports its first runaway chain reaction" with scenarios {
  with_server(() => {
    Example { lee, ann, .. } = open_example()
    tiles =
      `{"name": "S", "symbol": "S"}, {"name": "A", "symbol": "A"}, {"name": "B", "symbol": "B"},`
    rules = `{"name": "press", "on": "move", "before": "@S", "after": "@A"},`
      + `{"name": "on", "on": "chain", "direction": "right", "before": "A", "after": "B"},`
      + `{"name": "off", "on": "chain", "direction": "right", "before": "B", "after": "A"},`
    blinking = example_rules
      .replace(`"tiles": [`, `"tiles": [` + tiles)
      .replace(`"rules": [`, `"rules": [` + rules)
    expect lee.put("/rules", proposal(1, blinking)).status() == 200

    runaway = `"runaway":{"moves":"R","status":"repeated_board"}}`
    expect solve(ann, "G@S").json_at("search") == `{"outcome":"solved","solution":"L",` + runaway
    expect solve(ann, "@S#G").json_at("search") == `{"outcome":"unsolvable",` + runaway
    expect solve(ann, "@S#G").int_at("rules_version") == 2
  })
}

test "solving refuses bad input, and anyone who isn't an author" with scenarios {
  with_server(() => {
    Example { ann, wall, .. } = open_example()
    for query in bad_limits {
      expect solve(ann, "@G", query).status() == 400
      expect ann.get("/levels/{wall}/solve?{query}").status() == 400
    }

    ragged = solve(ann, "@. G")
    expect ragged.status() == 400 and ragged.text_at("field") == "grid"
    expect ann.get("/levels/nothing/solve").status() == 404

    for (client, status) in [
      (hire("bo", "author"), 200),
      (sign_up("eve"), 403),
      (anonymous(), 401),
    ] {
      expect solve(client, "@G").status() == status
      expect client.get("/levels/{wall}/solve").status() == status
      if status != 200 {
        expect client.get("/levels/nothing/solve").status() == status
      }
    }
  })
}

test "a repair gives a level its shortest solution, and changes nothing else" with scenarios {
  with_server(() => {
    Example { ann, detour, .. } = open_broken_example()
    expected = ann.get("/levels").body.replace(
      `"RD","verdict":{"playable":false,"won_early":false,"status":"not_won"`,
      `"DR","verdict":{"playable":true,"won_early":false,"status":"won"`,
    )

    reply = repair(ann, detour)
    expect reply.status() == 200
    expect reply.json_at("search") == `{"outcome":"solved","solution":"DR"}`
    expect reply.text_at("level.solution") == "DR" and is_playable(ann, detour)

    power_loss()
    start([])
    expect ann.get("/levels").body == expected
    expect ann.get("/levels/{detour}").body == reply.json_at("level")
  })
}

test "a repair leaves a level alone if it's playable, or if no solution is found" with scenarios {
  with_server(() => {
    Example { ann, pit, detour, wall, .. } = open_broken_example()
    (won, unknown) = (submit(ann, "Won", "@.", "R"), submit(ann, "Unknown", "@XG", "R"))
    saved = stored_rows()
    for (id, query, outcome) in [
      (pit, "", "unsolvable"),
      (detour, "board_limit=1", "gave_up"),
      (won, "", "already_won"),
      (unknown, "", "unknown_tile"),
    ] {
      reply = repair(ann, id, query)
      expect reply.status() == 200 and reply.text_at("search.outcome") == outcome
      expect reply.json_at("level") == ann.get("/levels/{id}").body and not is_playable(ann, id)
    }

    expect stored_rows() == saved and ann.get("/levels/{pit}").text_at("solution") == "RRRR"
    expect repair(ann, detour).status() == 200
    for id in [detour, wall] {
      reply = repair(ann, id)
      expect reply.status() == 409 and reply.text_at("error") == "already_playable"
    }

    expect ann.get("/levels/{wall}").text_at("solution") == "DRRRU"
  })
}

test "only its author or a lead repairs a level, and bad input is refused" with scenarios {
  with_server(() => {
    Example { lee, ann, detour, wall, .. } = open_broken_example()
    bo = hire("bo", "author")
    expect bo.get("/levels/{detour}/solve").text_at("search.solution") == "DR"
    expect repair(bo, detour).status() == 403 and repair(bo, wall).status() == 403
    for (client, status) in [(sign_up("eve"), 403), (anonymous(), 401)] {
      expect repair(client, detour).status() == status
      expect repair(client, "nothing").status() == status
    }

    expect repair(ann, "nothing").status() == 404
    for query in bad_limits { expect repair(ann, detour, query).status() == 400 }
    expect not is_playable(ann, detour)
    expect repair(lee, detour).text_at("level.author") == member_id("ann")
    expect is_playable(ann, detour)
  })
}

// This runs many times, with the server's tasks in a different order each time.
test "a repair never undoes what others do at the same time" with scenarios {
  with_server(() => {
    Example { lee, ann, detour, .. } = open_broken_example()
    (path, other) = ("/levels/{detour}", each("revise", "delete", "publish", "repair"))
    replies = simulate(only: [], () => tasks.map_index(2, i => {
      if i == 0 { return repair(ann, detour) }
      match other {
        "revise" => lee.put(path, level("Revised", "@C. .G.", "DUDR"))
        "delete" => lee.delete(path)
        "publish" => lee.put("/rules", proposal(2, example_rules))
        else => repair(lee, detour)
      }
    }))

    (statuses, now) = (replies.map(reply => reply.status()), ann.get(path))
    match other {
      "revise" => {
        expect statuses is [200 | 409, 200] and now.body == replies[1].body
      }
      "delete" => expect statuses is [200 | 404, 204] and now.status() == 404
      "publish" => {
        expect statuses is [200 | 409, 200] and is_playable(ann, detour)
        expect now.text_at("solution") == if statuses[0] == 200 { "DR" } else { "RD" }
      }
      else => expect statuses.sorted() == [200, 409] and now.text_at("solution") == "DR"
    }
  })
}

// This runs many times, with a crash, a power loss or a disk fault at each write in turn.
test "whatever fails, a repair's solution and verdict change together" with scenarios {
  with_server(() => {
    Example { ann, detour, .. } = open_broken_example()
    reply = simulate(() => repair(ann, detour))

    solution = ann.get("/levels/{detour}").text_at("solution")
    expect solution == if is_playable(ann, detour) { "DR" } else { "RD" }
    if reply.end is :status(200) { expect solution == "DR" }
  })
}

test "a deleted level is kept, but is out of the way" with scenarios {
  with_server(() => {
    Example { lee, ann, pit, detour, .. } = open_example()
    path = "/levels/{pit}"
    expect ann.delete(path).status() == 204 and stored_rows("deleted").size == 1
    for reply in [
      ann.get(path),
      ann.get("{path}/replay"),
      ann.get("{path}/solve"),
      repair(ann, pit),
      ann.put(path, level("Pit", "@G", "R")),
      ann.delete(path),
    ] {
      expect reply.status() == 404
    }

    for reply in [
      preview(lee, heavy_crates, ""),
      preview(lee, heavy_crates, "search=true"),
      lee.put("/rules", proposal(1, heavy_crates)),
    ] {
      expect reply.int_at("report.levels_replayed") == 2 and not reply.contains(pit)
      expect reply.int_at("report.broken.size") == 1
        and reply.text_at("report.broken.0.id") == detour
    }
  })
}

test "a deleted level comes back as it was, in its old place" with scenarios {
  with_server(() => {
    Example { ann, pit, detour, wall, .. } = open_example()
    (shown, listed) = (ann.get("/levels/{detour}").body, ann.get("/levels").body)
    delete_all(ann, [detour])
    expect listed_ids(ann, "") == [pit, wall]
    expect ann.get("/levels?deleted=true").json_at("levels") == "[{shown}]"

    power_loss()
    start([])
    reply = restore(ann, detour)
    expect reply.status() == 200 and reply.body == shown
    expect listed_ids(ann, "") == [pit, detour, wall] and ann.get("/levels").body == listed
    expect deleted_ids(ann).is_empty()

    again = restore(ann, detour)
    expect again.status() == 409 and again.text_at("error") == "not_deleted"
  })
}

test "a restored level is judged by the current rules" with scenarios {
  with_server(() => {
    Example { lee, ann, detour, .. } = open_example()
    for i, (ruleset, playable) in [(heavy_crates, false), (example_rules, true)] {
      delete_all(ann, [detour])
      expect lee.put("/rules", proposal(1 + i, ruleset)).status() == 200
      expect restore(ann, detour).json_at("verdict.playable") == "{playable}"
      expect is_playable(ann, detour) == playable
    }
  })
}

test "only its author or a lead restores a level, whoever deleted it" with scenarios {
  with_server(() => {
    Example { lee, ann, pit, detour, wall } = open_example()
    (bo, eve) = (hire("bo", "author"), sign_up("eve"))
    delete_all(lee, [pit, wall])
    expect deleted_ids(bo) == [pit, wall]
    for id in [pit, detour, wall] { expect restore(bo, id).status() == 403 }
    for (client, status) in [(eve, 403), (anonymous(), 401)] {
      expect client.get("/levels?deleted=true").status() == status
      for id in [pit, detour, "nothing"] { expect restore(client, id).status() == status }
    }

    expect restore(ann, "nothing").status() == 404 and restore(lee, detour).status() == 409
    expect restore(ann, pit).status() == 200
    expect restore(lee, wall).text_at("author") == member_id("ann")
  })
}

test "a level that's deleted twice comes back as it last was" with scenarios {
  with_server(() => {
    Example { ann, wall, .. } = open_example()
    delete_all(ann, [wall])
    expect restore(ann, wall).status() == 200
    expect ann.put("/levels/{wall}", level("Fence", "@#.G ....", "DRRUR")).status() == 200
    delete_all(ann, [wall])
    expect deleted_ids(ann) == [wall]

    reply = restore(ann, wall)
    expect reply.text_at("title") == "Fence" and reply.text_at("solution") == "DRRUR"
  })
}

test "the 101st deletion pushes out the level that was deleted longest ago" with scenarios {
  with_server(() => {
    Example { ann, pit, wall, .. } = open_example()
    more = List.filled_by(99, _ => submit(ann, "More", "@G", "R"))

    // Only a level's latest deletion counts.
    delete_all(ann, [pit])
    expect restore(ann, pit).status() == 200

    delete_all(ann, [wall, pit] + more[..98])
    expect deleted_ids(ann) == [pit, wall] + more[..98]

    // Neither a restart nor a refused request changes that.
    kill()
    start([])
    expect hire("bo", "author").delete("/levels/{more[98]}").status() == 403
    expect ann.delete("/levels/{pit}").status() == 404 and deleted_ids(ann).has(wall)

    delete_all(ann, [more[98]])
    expect restore(ann, wall).status() == 404 and restore(ann, pit).status() == 200
    expect deleted_ids(ann) == more
  })
}

test "a full workshop refuses a restore as it does a new level" with scenarios {
  set_time_limit(5m)
  with_server(() => {
    Example { ann, pit, wall, .. } = open_example()
    delete_all(ann, [pit])
    more = level("More", "@G", "R")
    for _ in 2..5_000 { expect ann.post("/levels", more).status() == 201 }

    (stored, restored) = (ann.post("/levels", more), restore(ann, pit))
    expect stored.status() == 409 and restored.status() == 409 and restored.body == stored.body
    expect deleted_ids(ann) == [pit]

    delete_all(ann, [wall])
    expect restore(ann, pit).status() == 200 and deleted_ids(ann) == [wall]

    // Both of these find room when they arrive, but only one gets it.
    delete_all(ann, [pit])
    replies = tasks.map_index(2, _ => ann.post("/levels", more)).sorted_by(reply => reply.status())
    expect replies[0].status() == 201 and replies[1].status() == 409
    expect replies[1].body == stored.body
  })
}

// This runs many times, with the server's tasks in a different order each time.
test "a restore is right whatever others do at the same time" with scenarios {
  with_server(() => {
    Example { lee, ann, pit, detour, wall } = open_example()
    delete_all(ann, [detour])
    other = each("restore", "delete", "publish")
    replies = simulate(only: [], () => tasks.map_index(2, i => {
      if i == 0 { return restore(ann, detour) }
      match other {
        "restore" => restore(lee, detour)
        "delete" => lee.delete("/levels/{detour}")
        else => lee.put("/rules", proposal(1, heavy_crates))
      }
    }))

    statuses = replies.map(reply => reply.status())
    match other {
      "restore" => expect statuses.sorted() == [200, 409]
      "delete" => expect statuses is [200, 204 | 404]
      else => {
        expect statuses == [200, 200] and not is_playable(ann, detour)

        // If Ann was told that it's playable, it's reported as broken.
        expect replies[1].json_at("report.broken").contains(detour)
          == (replies[0].json_at("verdict.playable") == "true")
      }
    }

    if statuses[1] == 204 {
      expect listed_ids(ann, "") == [pit, wall] and deleted_ids(ann) == [detour]
    } else {
      expect listed_ids(ann, "") == [pit, detour, wall] and deleted_ids(ann).is_empty()
    }
  })
}

// Deletes Pit and then 99 new levels, and returns their ids.
fn fill_deleted(example: Example) -> List<Text> {
  more = List.filled_by(99, _ => submit(example.ann, "More", "@G", "R"))
  delete_all(example.ann, [example.pit] + more)
  more
}

// This runs many times, with the server's tasks in a different order each time.
test "a level that's restored as its room is needed is either back or gone" with scenarios {
  set_time_limit(5m)
  with_server(() => {
    example = open_example()
    Example { lee, ann, pit, detour, wall } = example
    more = fill_deleted(example)
    statuses = simulate(only: [], () => tasks.map_index(2, i => {
      if i == 0 { restore(ann, pit).status() } else { lee.delete("/levels/{wall}").status() }
    }))

    expect statuses is [200 | 404, 204] and deleted_ids(ann) == [wall] + more
    expect listed_ids(ann, "") == if statuses[0] == 200 { [pit, detour] } else { [detour] }
  })
}

// This runs many times, with a crash, a power loss or a disk fault at each write in turn.
test "whatever fails, a deletion and the room that it makes happen together" with scenarios {
  set_time_limit(5m)
  with_server(() => {
    example = open_example()
    Example { ann, pit, detour, wall, .. } = example
    more = fill_deleted(example)
    reply = simulate(() => ann.delete("/levels/{wall}"))

    if reply.end is :status(204) or ann.get("/levels/{wall}").status() == 404 {
      expect listed_ids(ann, "") == [detour] and deleted_ids(ann) == [wall] + more
    } else {
      expect listed_ids(ann, "") == [detour, wall] and deleted_ids(ann) == [pit] + more
    }
  })
}

// This runs many times, with a crash, a power loss or a disk fault at each write in turn.
test "whatever fails in a restore, the level is in just one list" with scenarios {
  with_server(() => {
    Example { ann, pit, detour, wall, .. } = open_example()
    listed = ann.get("/levels").body
    delete_all(ann, [detour])
    reply = simulate(() => restore(ann, detour))

    if reply.end is not :status(200) and not deleted_ids(ann).is_empty() {
      expect listed_ids(ann, "") == [pit, wall] and restore(ann, detour).status() == 200
    }

    expect ann.get("/levels").body == listed and deleted_ids(ann).is_empty()
  })
}

// The next two tests find each route by themselves, starting from these people and requests.
fn set_up_team(name: Str) -> Customer {
  admin = hire("{name}-admin", "admin")
  (lead, author) = (hire("{name}-lead", "lead"), hire("{name}-author", "author"))
  expect lead.put("/rules", proposal(lead.get("/rules").int_at("version"), example_rules)).status()
    == 200

  // These have every optional field too.
  rules = lead.get("/rules").body
  expect lead.post("/rules/preview", rules).status() == 200
  expect lead.post("/rules/preview?search=true&board_limit=9", rules).status() == 200
  expect lead.put("/rules", rules).status() == 200

  leaver = hire("{name}-leaver", "author")
  _ = submit(leaver, "{name}'s old level", "@G", "R")
  expect set_role(lead, "{name}-leaver", "outsider").status() == 204

  id = submit(author, "{name}'s level", "@G", "R")
  expect author.put("/levels/{id}", level("{name}'s level", "@.G", "RR")).status() == 200
  expect solve(author, "@.G", "board_limit=9").status() == 200
  expect repair(author, submit(author, "{name}'s draft", "@G", "L")).status() == 200
  _ = submit(author, "{name}'s lost level", "@#G", "R")
  mistake = submit(author, "{name}'s restored level", "@G", "R")
  delete_all(author, [mistake, submit(author, "{name}'s deleted level", "@G", "R")])
  expect author.get("/levels?deleted=true").status() == 200
  expect author.get("/levels?deleted=true&verdicts=false").status() == 200
  expect restore(author, mistake).status() == 200
  Customer {
    people: [admin, lead, author],
    refused: [
      (author, "PUT POST /rules/*"),
      (author, "PUT /members/*"),
      (leaver, "/* except /join /login /logout /healthz"),
    ],
  }
}

// Everyone in the studio shares its work, so this only tests the roles.
test "each route refuses those without the role for it" with scenarios {
  set_time_limit(5m)
  access_test.run(with_server, set_up_team, [:shared("/*")])
}

test "no sequence of requests breaks a rule, panics or gets a 500" (seed: request_search.Seed)
    with scenarios {
  set_time_limit(5m)
  request_search.run(with_server, seed, set_up_team)
}
