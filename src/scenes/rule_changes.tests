// Scenes about previewing and publishing rules.
import tasks
import server/scenarios { stored_rows }
import ../samples { mine_json }
import ./studio {
  bad_limits, Example, example_rules, heavy_crates, hire, is_playable, level, log_in, member_id,
  open_example, open_studio, preview, proposal, submit, submit_pit, with_server,
}

// ## Publishing

test "a lead publishes rules, and authors read them" with scenarios {
  with_server(() => {
    (lee, ann) = (hire("lee", "lead"), hire("ann", "author"))
    expect ann.put("/rules", proposal(0, example_rules)).status() == 403
    expect ann.get("/rules").int_at("version") == 0
    expect lee.put("/rules", proposal(0, example_rules)).int_at("version") == 1

    published = ann.get("/rules")
    expect published.text_at("ruleset.rules.1.before") == "@C."
    expect lee.put("/rules", published.body).int_at("version") == 2
  })
}

test "rules with a mistake are refused, and the reply names the field" with scenarios {
  with_server(() => {
    (lee, body) = (hire("lee", "lead"), proposal(0, example_rules.replace("@C.", "@X.")))
    for reply in [lee.post("/rules/preview", body), lee.put("/rules", body)] {
      expect reply.status() == 400 and reply.text_at("field") == "ruleset.rules[1].before"
    }
  })
}

test "a proposal for any other version is refused, even if those rules were the same"
    with scenarios {
  with_server(() => {
    (lee, ann) = open_studio()
    _ = submit(ann, "Push", "@C. #G#", "RD")
    expect lee.put("/rules", proposal(1, heavy_crates)).status() == 200
    expect lee.put("/rules", proposal(2, example_rules)).status() == 200

    saved = stored_rows()
    for version in [-1, 0, 1, 2, 4, Int.max_value()] {
      body = proposal(version, heavy_crates)
      for reply in [lee.post("/rules/preview", body), lee.put("/rules", body)] {
        expect reply.status() == 409 and reply.contains("stale_version")
      }
    }

    expect stored_rows() == saved
  })
}

test "publishing rules replays every level" with scenarios {
  with_server(() => {
    (lee, ann) = open_studio()
    (walk, push) = (submit(ann, "Walk", "@.G", "RR"), submit(ann, "Push", "@C. #G#", "RD"))
    expect is_playable(ann, walk) and is_playable(ann, push)
    expect lee.put("/rules", proposal(1, heavy_crates)).status() == 200
    expect is_playable(ann, walk) and not is_playable(ann, push)
    expect lee.put("/rules", proposal(2, example_rules)).status() == 200
    expect is_playable(ann, walk) and is_playable(ann, push)
  })
}

test "a tile's name is only a label, and publishing ignores a search's query" with scenarios {
  with_server(() => {
    (_, ann) = open_studio()
    path = "/levels/{submit_pit(ann)}"
    shown = ann.get(path).body
    renamed = proposal(1, example_rules.replace("crate", "barrel"))

    reply = log_in("boss").put("/rules?search=maybe&board_limit=0", renamed)
    expect reply.status() == 200 and reply.int_at("version") == 2
    expect reply.json_at("report")
      == `{"levels_replayed":1,"broken":[],"won_early":[],"fixed":[],"changed":[]}`
    expect ann.get("/rules").contains("barrel") and ann.get(path).body == shown
  })
}

// ## Previews

test "a preview reports what would break, changes nothing, and matches the publishing"
    with scenarios {
  with_server(() => {
    (lee, ann) = open_studio()
    push = submit(ann, "Push", "@.C. ##G#", "RRD")
    _ = submit(ann, "Walk", "@.G", "RR")
    expect ann.post("/rules/preview", proposal(1, heavy_crates)).status() == 403
    expect lee.post("/rules/preview", proposal(0, heavy_crates)).status() == 409

    saved = stored_rows()
    preview = lee.post("/rules/preview", proposal(1, heavy_crates))
    expect stored_rows() == saved and stored_rows("levels").size == 2
    expect preview.int_at("report.levels_replayed") == 2
    expect preview.int_at("report.broken.size") == 1
      and preview.text_at("report.broken.0.id") == push
    expect preview.int_at("report.broken.0.first_difference.move") == 2
    expect preview.text_at("report.broken.0.first_difference.direction") == "R"
    expect preview.text_at("report.broken.0.first_difference.before.board.0") == "..@C"
    expect preview.text_at("report.broken.0.first_difference.after.board.0") == ".@C."
    expect ann.get("/rules").int_at("version") == 1 and is_playable(ann, push)

    published = lee.put("/rules", proposal(1, heavy_crates))
    expect published.json_at("report") == preview.json_at("report")
  })
}

test "a preview reports early wins and runaway chain reactions" with scenarios {
  with_server(() => {
    (lee, ann) = open_studio(mine_json)  // This game has rocks too.
    (early, endless) =
      (submit(ann, "Two gems", "@GG", "RR"), submit(ann, "Rock", "@G.G oC##", "RRR"))
    ruleset = mine_json
      .replace(`"at_most": 0`, `"at_most": 1`)
      .replace(`"down", "before": "o.", "after": ".o"`, `"any", "before": "oC", "after": "Co"`)

    preview = lee.post("/rules/preview", proposal(1, ruleset))
    expect preview.int_at("report.won_early.size") == 1
    expect preview.text_at("report.won_early.0.id") == early
    expect preview.int_at("report.won_early.0.after.moves_played") == 1
    expect preview.text_at("report.broken.0.id") == endless
    expect preview.text_at("report.broken.0.after.status") == "repeated_board"
  })
}

test "a preview refuses rules that are just over a limit" with scenarios {
  with_server(() => {
    lee = open_example().lee
    rule = `{"name": "wait", "on": "move", "before": "@", "after": "@"},`
    goal = `{"tile": "G", "at_most": 0},`
    for (part, enlarged, field) in [
      (`"win"`, `"step_limit": 0, "win"`, "ruleset.step_limit"),
      (`"win"`, `"step_limit": 10001, "win"`, "ruleset.step_limit"),
      (`"rules": [`, `"rules": [` + rule.repeat(201 - 4), "ruleset.rules"),
      (`"win": [`, `"win": [` + goal.repeat(101 - 1), "ruleset.win"),
    ] {
      reply = preview(lee, example_rules.replace(part, enlarged), "")
      expect reply.status() == 400 and reply.text_at("field") == field
    }
  })
}

// ## Previews that search

test "a preview that searches says whether each broken level is lost" with scenarios {
  with_server(() => {
    Example { lee, pit, detour, .. } = open_example()
    saved = stored_rows()
    reply = preview(lee, heavy_crates, "search=true")
    expect stored_rows() == saved and reply.int_at("report.broken.size") == 2
    expect reply.text_at("report.broken.0.id") == pit
    expect reply.json_at("report.broken.0.search") == `{"outcome":"unsolvable"}`
    expect reply.text_at("report.broken.1.id") == detour
    expect reply.json_at("report.broken.1.search") == `{"outcome":"solved","solution":"DR"}`

    // That and the two lists are all that it adds, and only when it's asked to.
    plain = reply.json_at("report")
      .replace(`,"search":{"outcome":"unsolvable"}`, "")
      .replace(`,"search":{"outcome":"solved","solution":"DR"}`, "")
      .replace(`,"shortcuts":[],"undecided":[]`, "")
    expect reply.contains(`"shortcuts":[],"undecided":[]`)
    for query in ["", "search=false", "board_limit=5"] {
      expect preview(lee, heavy_crates, query).json_at("report") == plain
    }

    published = lee.put("/rules?search=true", proposal(1, heavy_crates))
    expect published.json_at("report") == plain
  })
}

test "a level that's both broken and won early has its search only in broken" with scenarios {
  with_server(() => {
    (_, ann) = open_studio()
    pit = submit_pit(ann)
    spare_gem = example_rules.replace(`"at_most": 0`, `"at_most": 1`)
    reply = preview(log_in("boss"), spare_gem, "search=true")
    for list in ["broken", "won_early"] {
      expect reply.int_at("report.{list}.size") == 1 and reply.text_at("report.{list}.0.id") == pit
      expect reply.int_at("report.{list}.0.first_difference.move") == 0
      expect not reply.json_at("report.{list}.0.first_difference").contains(`"direction"`)
    }

    expect reply.json_at("report.broken.0.search") == `{"outcome":"already_won"}`
    expect not reply.json_at("report.won_early.0").contains(`"search"`)
    for list in ["fixed", "changed", "shortcuts", "undecided"] {
      expect reply.json_at("report.{list}") == "[]"
    }
  })
}

test "a preview that searches lists shortcuts, and the levels that it gave up on" with scenarios {
  with_server(() => {
    Example { lee, wall, .. } = open_example()
    jump = `{"name": "jump", "on": "move", "before": "@#.", "after": ".#@"}, {"name": "fall"`
    jumping = example_rules.replace(`{"name": "fall"`, jump)
    old_lists = `{"levels_replayed":3,"broken":[],"won_early":[],"fixed":[],"changed":[],`
    entry = `[{"id":"` + wall + `","title":"Wall","author":"` + member_id("ann") + `","before":`
    after = `,"after":{"outcome":"solved","solution":"RR"}}]`

    shortcut = entry + `{"outcome":"solved","solution":"DRRUR"}` + after
    expect preview(lee, jumping, "search=true").json_at("report")
      == old_lists + `"shortcuts":` + shortcut + `,"undecided":[]}`

    undecided = entry + `{"outcome":"gave_up","searched_moves":4}` + after
    expect preview(lee, jumping, "search=true&board_limit=5").json_at("report")
      == old_lists + `"shortcuts":[],"undecided":` + undecided + "}"
  })
}

test "a preview refuses a bad search or limit, and another version" with scenarios {
  with_server(() => {
    lee = open_example().lee
    for query in ["search=maybe", "search=", "search=1", "search=on", "search=TRUE"] {
      expect preview(lee, example_rules, query).status() == 400
    }

    for query in bad_limits {
      expect preview(lee, example_rules, query).status() == 400
      expect preview(lee, example_rules, "search=true&{query}").status() == 400
    }

    expect lee.post("/rules/preview?search=true", proposal(0, example_rules)).status() == 409
  })
}

// ## Races and faults

test "when two leads change the same version at once, only one succeeds" with scenarios {
  with_server(() => {
    leads = [hire("lee", "lead"), hire("liz", "lead")]
    rulesets = [copy example_rules, heavy_crates]
    statuses = simulate(only: [], () => {
      tasks.map_index(2, i => leads[i].put("/rules", proposal(0, rulesets[i])).status())
    })

    expect statuses.has(200) and statuses.has(409)

    published = leads[0].get("/rules")
    expect published.int_at("version") == 1
    expect published.text_at("ruleset.rules.1.after")
      == if statuses[0] == 200 { ".@C" } else { "@C." }
  })
}

// This runs many times, with the server's tasks in a different order each time.
test "levels that are saved while the rules change are judged by the new rules" with scenarios {
  with_server(() => {
    (lee, ann) = open_studio()
    revised = submit(ann, "Walk", "@.G", "RR")
    push = level("Push", "@C. #G#", "RD")
    replies = simulate(only: [], () => tasks.map_index(3, i => match i {
      0 => ann.post("/levels", push)
      1 => lee.put("/rules", proposal(1, heavy_crates))
      else => ann.put("/levels/{revised}", push)
    }))

    expect replies.map(reply => reply.status()) == [201, 200, 200]
    expect ann.get("/levels?playable=false").int_at("levels.size") == 2

    // An author who was told that a level is playable has it reported as broken.
    for saved in [replies[0], replies[2]] {
      expect replies[1].json_at("report.broken").contains(saved.text_at("id"))
        == (saved.json_at("verdict.playable") == "true")
    }
  })
}

// This runs many times, with the server's tasks in a different order each time.
test "a proposal for the version that's being published is judged against that version"
    with scenarios {
  with_server(() => {
    (lee, ann) = open_studio()
    push = submit(ann, "Push", "@C. #G#", "RD")
    bodies = [proposal(2, example_rules), proposal(1, heavy_crates)]
    replies = simulate(only: [], () => tasks.map_index(2, i => lee.put("/rules", bodies[i])))

    expect replies[1].text_at("report.broken.0.id") == push
    if replies[0].status() == 409 {
      expect not is_playable(ann, push)
    } else {
      expect replies[0].text_at("report.fixed.0.id") == push and is_playable(ann, push)
    }
  })
}

// This runs many times, with a crash, a power loss or a disk fault at each write in turn.
test "whatever fails, the rules and the verdicts change together" with scenarios {
  with_server(() => {
    (lee, ann) = open_studio()
    ids = List.filled_by(3, _ => submit(ann, "Push", "@C. #G#", "RD"))
    reply = simulate(() => lee.put("/rules", proposal(1, heavy_crates)))

    version = ann.get("/rules").int_at("version")
    if reply.end is :status(200) { expect version == 2 }
    for id in ids { expect is_playable(ann, id) == (version == 1) }
  })
}
