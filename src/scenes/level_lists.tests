// Scenes about GET /levels.
import server/scenarios { Reply, anonymous }
import ./studio {
  delete_all, deleted_ids, Example, example_rules, heavy_crates, ids_on, listed_ids,
  open_broken_example, open_example, open_studio, proposal, sign_up, submit, submit_pit,
  with_server,
}

// ## The ordinary list

test "levels are listed in pages, and by whether they're playable" with scenarios {
  with_server(() => {
    (_, ann) = open_studio()
    ids = ["R", "L", "R"].map(solution => submit(ann, "Level", "@G", solution))
    first = ann.get("/levels?limit=2")
    expect first.int_at("levels.size") == 2 and first.text_at("levels.0.id") == ids[0]

    second = ann.get("/levels?limit=2&from={first.text_at("next")}")
    expect second.text_at("levels.0.id") == ids[2] and second.json_at("next") == "null"
    expect ann.get("/levels?playable=true").int_at("levels.size") == 2

    broken = ann.get("/levels?playable=false")
    expect broken.int_at("levels.size") == 1 and broken.text_at("levels.0.id") == ids[1]
  })
}

// ## Both lists

test "a list's pages have each level that it asks for, once" (wins: [Bool; 9]) with scenarios {
  with_server(() => {
    (_, ann) = open_studio()
    ids = wins.map(is_won => submit(ann, "Level", "@G", if is_won { "R" } else { "L" }))
    for deleted in ["", "&deleted=true"] {
      if deleted != "" { delete_all(ann, ids.reversed()) }
      for filter in ["", "true", "false"] {
        var wanted = List<Text>()
        for i, id in ids {
          if filter == "" or filter == "{wins[i]}" { wanted.push(id) }
        }

        for limit in 1..=4 {
          expect listed_ids(ann, "limit={limit}&playable={filter}{deleted}") == wanted
        }
      }
    }
  })
}

test "a page has 50 levels by default" with scenarios {
  with_server(() => {
    (_, ann) = open_studio()
    ids = List.filled_by(51, _ => submit_pit(ann))
    for i, query in ["", "deleted=true", "deleted=true&verdicts=false&playable="] {
      if i == 1 { delete_all(ann, ids) }
      first = ann.get("/levels?{query}")
      expect ids_on(first) == ids[..50]

      second = ann.get("/levels?{query}&from={first.text_at("next")}")
      expect ids_on(second) == ids[50..] and second.json_at("next") == "null"
    }
  })
}

test "every list refuses a limit outside 1 to 200" with scenarios {
  with_server(() => {
    ann = open_example().ann
    for list in [
      "/members?",
      "/levels?",
      "/levels?deleted=true&",
      "/levels?deleted=true&verdicts=false&",
    ] {
      for limit in [0, 201] {
        reply = ann.get("{list}limit={limit}")
        expect reply.status() == 400 and reply.text_at("field") == "limit"
      }
    }
  })
}

test "of two bad fields, a 400 names one that can't be decoded, and otherwise the limit"
    with scenarios {
  with_server(() => {
    ann = open_example().ann
    for (query, field) in [
      ("deleted=%ff", "deleted"),
      ("deleted=maybe", "limit"),
      ("verdicts=false", "limit"),
    ] {
      reply = ann.get("/levels?{query}&limit=0")
      expect reply.status() == 400 and reply.text_at("field") == field
    }
  })
}

// ## The deleted list

test "deleted levels are listed as the others are" with scenarios {
  with_server(() => {
    Example { ann, pit, detour, wall, .. } = open_example()
    stuck = submit(ann, "Stuck", "@#G", "R")
    delete_all(ann, [stuck, wall, pit])
    expect deleted_ids(ann) == [pit, wall, stuck]
    expect listed_ids(ann, "deleted=true&playable=false") == [stuck]

    first = ann.get("/levels?deleted=true&limit=2")
    expect first.int_at("levels.size") == 2
    expect first.text_at("levels.0.id") == pit and first.text_at("levels.1.id") == wall

    second = ann.get("/levels?deleted=true&limit=2&from={first.text_at("next")}")
    expect second.text_at("levels.0.id") == stuck and second.json_at("next") == "null"
    expect listed_ids(ann, "deleted=false") == [detour] and listed_ids(ann, "") == [detour]
    expect ann.get("/levels?from={first.text_at("next")}").text_at("levels.0.id") == detour
    for value in ["maybe", "", "1", "TRUE"] {
      reply = ann.get("/levels?deleted={value}")
      expect reply.status() == 400
      expect reply.text_at("message") == "deleted: it must be true or false"
    }
  })
}

test "the deleted list has verdicts under the current rules" with scenarios {
  with_server(() => {
    Example { lee, ann, pit, detour, wall } = open_broken_example()
    shown = ann.get("/levels").body
    delete_all(ann, [pit, detour, wall])
    expect ann.get("/levels?deleted=true").body == shown

    for version, (ruleset, unplayable) in [(example_rules, 0), (heavy_crates, 2)] {
      expect lee.put("/rules", proposal(2 + version, ruleset)).status() == 200
      expect listed_ids(ann, "deleted=true&playable=false") == [pit, detour][..unplayable]
      expect listed_ids(ann, "deleted=true&playable=true") == [pit, detour, wall][unplayable..]
    }

    expect ann.get("/levels?deleted=true").body
      == shown.replace(`"rules_version":2`, `"rules_version":4`)
  })
}

test "a deleted page's next doesn't depend on the verdicts after it" (wins: [Bool; 7])
    with scenarios {
  with_server(() => {
    (_, ann) = open_studio()
    ids = wins.map(is_won => submit(ann, "Level", "@G", if is_won { "R" } else { "L" }))
    delete_all(ann, ids)
    for filter in ["", "true", "false"] {
      for limit in 1..=4 {
        var wanted = List<Text>(), from = ""
        for i, id in ids {
          if filter == "" or filter == "{wins[i]}" { wanted.push(id) }
          is_last = i == ids.size - 1
          if wanted.size < limit and not is_last { continue }

          page = ann.get("/levels?deleted=true&limit={limit}&playable={filter}&from={from}")
          expect ids_on(page) == wanted and (page.json_at("next") == "null") == is_last
          if not is_last { from = page.text_at("next") }
          wanted.clear()
        }
      }
    }
  })
}

// ## The deleted list without verdicts

fn without_verdicts(page: Reply) -> Text {
  var body = copy page.body
  for i in 0..page.int_at("levels.size") {
    body = body.replace(`,"verdict":` + page.json_at("levels.{i}.verdict"), "")
  }

  body
}

test "without verdicts, the deleted list has the same levels and pages" (deletes: [Bool; 7])
    with scenarios {
  with_server(() => {
    (_, ann) = open_studio()
    var deleted = List<Text>()
    for i, is_deleted in deletes {
      id = submit(ann, "Level {i}", "@G" + ".".repeat(i), "R".repeat(i + 1))
      if is_deleted { deleted.push(id) }
    }

    delete_all(ann, deleted.reversed())
    for limit in 1..=4 {
      expect listed_ids(ann, "deleted=true&verdicts=false&limit={limit}") == deleted

      var from = ""
      loop {
        path = "/levels?deleted=true&limit={limit}&from={from}"
        page = ann.get(path)
        expect ann.get("{path}&verdicts=true").body == page.body
        expect ann.get("{path}&verdicts=false").body == without_verdicts(page)
        if page.json_at("next") == "null" { break }
        from = page.text_at("next")
      }
    }
  })
}

test "verdicts are only left out of the whole deleted list, and only for the studio"
    with scenarios {
  with_server(() => {
    ann = open_example().ann
    for query in [
      "deleted=true&verdicts=no",
      "deleted=true&verdicts=",
      "deleted=true&verdicts=0",
      "deleted=true&verdicts=FALSE",
      "deleted=true&verdicts=false&playable=true",
      "deleted=true&verdicts=false&playable=false",
      "deleted=false&verdicts=false",
      "verdicts=false",
      "verdicts=no",
    ] {
      reply = ann.get("/levels?{query}")
      expect reply.status() == 400 and reply.text_at("field") == "verdicts"
    }

    expect ann.get("/levels?verdicts=true&playable=true").body == ann.get("/levels").body
    expect sign_up("eve").get("/levels?deleted=true&verdicts=false").status() == 403
    expect anonymous().get("/levels?deleted=true&verdicts=false").status() == 401
  })
}
