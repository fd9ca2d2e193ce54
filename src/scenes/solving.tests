// Scenes about searching for a solution, and repairing a level with it.
import tasks
import server/scenarios { anonymous, power_loss, start, stored_rows }
import ./studio {
  bad_limits, Example, example_rules, hire, is_playable, level, member_id, open_broken_example,
  open_example, proposal, repair, sign_up, solve, submit, with_server,
}

// ## Solving

test "solving a level gives its shortest solution, and saves nothing" with scenarios {
  with_server(() => {
    Example { ann, wall, .. } = open_example()
    saved = stored_rows()
    for reply in [ann.get("/levels/{wall}/solve"), solve(ann, "@#.G ....")] {
      expect reply.body == `{"rules_version":1,"search":{"outcome":"solved","solution":"DRRUR"}}`
    }

    expect ann.get("/levels/{wall}/solve?board_limit=5").json_at("search")
      == `{"outcome":"gave_up","searched_moves":4}`
    expect stored_rows() == saved and ann.get("/levels/{wall}").text_at("solution") == "DRRRU"
  })
}

test "a search's result has only the fields that apply" with scenarios {
  with_server(() => {
    ann = open_example().ann
    for (grid, query, search) in [
      ("@. .G", "board_limit=1", `{"outcome":"gave_up","searched_moves":1}`),
      ("@. .G", "board_limit=2", `{"outcome":"gave_up","searched_moves":1}`),
      ("@. .G", "board_limit=3", `{"outcome":"solved","solution":"DR"}`),
      ("@. .G", "board_limit=200000", `{"outcome":"solved","solution":"DR"}`),
      ("@.#G", "board_limit=1", `{"outcome":"gave_up","searched_moves":1}`),
      ("@.#G", "board_limit=2", `{"outcome":"unsolvable"}`),
      ("@.", "", `{"outcome":"already_won"}`),
      ("@XG", "", `{"outcome":"unknown_tile"}`),
    ] {
      expect solve(ann, grid, query).json_at("search") == search
    }
  })
}

test "a search reports its first runaway chain reaction" with scenarios {
  with_server(() => {
    Example { lee, ann, .. } = open_example()
    tiles =
      `{"name": "S", "symbol": "S"}, {"name": "A", "symbol": "A"}, {"name": "B", "symbol": "B"},`
    rules = `{"name": "press", "on": "move", "before": "@S", "after": "@A"},`
      + `{"name": "on", "on": "chain", "direction": "right", "before": "A", "after": "B"},`
      + `{"name": "off", "on": "chain", "direction": "right", "before": "B", "after": "A"},`
    blinking = example_rules
      .replace(`"tiles": [`, `"tiles": [` + tiles)
      .replace(`"rules": [`, `"rules": [` + rules)
    expect lee.put("/rules", proposal(1, blinking)).status() == 200

    runaway = `"runaway":{"moves":"R","status":"repeated_board"}}`
    expect solve(ann, "G@S").json_at("search") == `{"outcome":"solved","solution":"L",` + runaway
    expect solve(ann, "@S#G").json_at("search") == `{"outcome":"unsolvable",` + runaway
    expect solve(ann, "@S#G").int_at("rules_version") == 2
  })
}

test "solving refuses bad input, and anyone who isn't an author" with scenarios {
  with_server(() => {
    Example { ann, wall, .. } = open_example()
    for query in bad_limits {
      expect solve(ann, "@G", query).status() == 400
      expect ann.get("/levels/{wall}/solve?{query}").status() == 400
    }

    ragged = solve(ann, "@. G")
    expect ragged.status() == 400 and ragged.text_at("field") == "grid"
    expect ann.get("/levels/nothing/solve").status() == 404

    for (client, status) in [
      (hire("bo", "author"), 200),
      (sign_up("eve"), 403),
      (anonymous(), 401),
    ] {
      expect solve(client, "@G").status() == status
      expect client.get("/levels/{wall}/solve").status() == status
      if status != 200 {
        expect client.get("/levels/nothing/solve").status() == status
      }
    }
  })
}

// ## Repairing

test "a repair gives a level its shortest solution, and changes nothing else" with scenarios {
  with_server(() => {
    Example { ann, detour, .. } = open_broken_example()
    expected = ann.get("/levels").body.replace(
      `"RD","verdict":{"playable":false,"won_early":false,"status":"not_won"`,
      `"DR","verdict":{"playable":true,"won_early":false,"status":"won"`,
    )

    reply = repair(ann, detour)
    expect reply.status() == 200
    expect reply.json_at("search") == `{"outcome":"solved","solution":"DR"}`
    expect reply.text_at("level.solution") == "DR" and is_playable(ann, detour)

    power_loss()
    start([])
    expect ann.get("/levels").body == expected
    expect ann.get("/levels/{detour}").body == reply.json_at("level")
  })
}

test "a repair leaves a level alone if it's playable, or if no solution is found" with scenarios {
  with_server(() => {
    Example { ann, pit, detour, wall, .. } = open_broken_example()
    (won, unknown) = (submit(ann, "Won", "@.", "R"), submit(ann, "Unknown", "@XG", "R"))
    saved = stored_rows()
    for (id, query, outcome) in [
      (pit, "", "unsolvable"),
      (detour, "board_limit=1", "gave_up"),
      (won, "", "already_won"),
      (unknown, "", "unknown_tile"),
    ] {
      reply = repair(ann, id, query)
      expect reply.status() == 200 and reply.text_at("search.outcome") == outcome
      expect reply.json_at("level") == ann.get("/levels/{id}").body and not is_playable(ann, id)
    }

    expect stored_rows() == saved and ann.get("/levels/{pit}").text_at("solution") == "RRRR"
    expect repair(ann, detour).status() == 200
    for id in [detour, wall] {
      reply = repair(ann, id)
      expect reply.status() == 409 and reply.text_at("error") == "already_playable"
    }

    expect ann.get("/levels/{wall}").text_at("solution") == "DRRRU"
  })
}

test "only its author or a lead repairs a level, and bad input is refused" with scenarios {
  with_server(() => {
    Example { lee, ann, detour, wall, .. } = open_broken_example()
    bo = hire("bo", "author")
    expect bo.get("/levels/{detour}/solve").text_at("search.solution") == "DR"
    expect repair(bo, detour).status() == 403 and repair(bo, wall).status() == 403
    for (client, status) in [(sign_up("eve"), 403), (anonymous(), 401)] {
      expect repair(client, detour).status() == status
      expect repair(client, "nothing").status() == status
    }

    expect repair(ann, "nothing").status() == 404
    for query in bad_limits { expect repair(ann, detour, query).status() == 400 }
    expect not is_playable(ann, detour)
    expect repair(lee, detour).text_at("level.author") == member_id("ann")
    expect is_playable(ann, detour)
  })
}

// This runs many times, with the server's tasks in a different order each time.
test "a repair never undoes what others do at the same time" with scenarios {
  with_server(() => {
    Example { lee, ann, detour, .. } = open_broken_example()
    (path, other) = ("/levels/{detour}", each("revise", "delete", "publish", "repair"))
    replies = simulate(only: [], () => tasks.map_index(2, i => {
      if i == 0 { return repair(ann, detour) }
      match other {
        "revise" => lee.put(path, level("Revised", "@C. .G.", "DUDR"))
        "delete" => lee.delete(path)
        "publish" => lee.put("/rules", proposal(2, example_rules))
        else => repair(lee, detour)
      }
    }))

    (statuses, now) = (replies.map(reply => reply.status()), ann.get(path))
    match other {
      "revise" => {
        expect statuses is [200 | 409, 200] and now.body == replies[1].body
      }
      "delete" => expect statuses is [200 | 404, 204] and now.status() == 404
      "publish" => {
        expect statuses is [200 | 409, 200] and is_playable(ann, detour)
        expect now.text_at("solution") == if statuses[0] == 200 { "DR" } else { "RD" }
      }
      else => expect statuses.sorted() == [200, 409] and now.text_at("solution") == "DR"
    }
  })
}

// This runs many times, with a crash, a power loss or a disk fault at each write in turn.
test "whatever fails, a repair's solution and verdict change together" with scenarios {
  with_server(() => {
    Example { ann, detour, .. } = open_broken_example()
    reply = simulate(() => repair(ann, detour))

    solution = ann.get("/levels/{detour}").text_at("solution")
    expect solution == if is_playable(ann, detour) { "DR" } else { "RD" }
    if reply.end is :status(200) { expect solution == "DR" }
  })
}
