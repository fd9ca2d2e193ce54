// Scenes about submitting, showing and revising one level.
import tasks
import server/scenarios { kill, set_disk_fault, start }
import ../samples { mine_json }
import ./studio {
  hire, is_playable, level, log_in, member_id, open_studio, proposal, sign_up, submit, with_server,
}

test "a level is submitted with its solution" with scenarios {
  with_server(() => {
    reply = hire("ann", "author").post("/levels", level("First", "@.G ...", "RR"))
    expect reply.status() == 201
    expect reply.json_at("grid") == `["@.G","..."]` and reply.text_at("solution") == "RR"
    expect sign_up("eve").post("/levels", level("First", "@.G", "RR")).status() == 403
  })
}

test "a malformed level is refused, and the reply names the field" with scenarios {
  with_server(() => {
    boss = log_in("boss")
    for (body, field) in [
      (level("", "@.G", "RR"), "title"),
      (level("Ragged", "@.G ..", "RR"), "grid"),
      (level("Typo", "@.G", "RX"), "solution"),
    ] {
      reply = boss.post("/levels", body)
      expect reply.status() == 400 and reply.text_at("field") == field
    }
  })
}

test "a title has up to 200 characters, however many bytes they take" with scenarios {
  with_server(() => {
    (_, ann) = open_studio()
    expect ann.post("/levels", level("é".repeat(200), "@G", "R")).status() == 201

    reply = ann.post("/levels", level("é".repeat(201), "@G", "R"))
    expect reply.status() == 400 and reply.text_at("field") == "title"
  })
}

test "a level is playable only if its solution wins, and is kept either way" with scenarios {
  with_server(() => {
    (_, ann) = open_studio()
    for (grid, solution, verdict) in [
      ("@.G", "RR", `{"playable":true,"won_early":false,"status":"won","moves_played":2}`),
      ("@G.", "RR", `{"playable":true,"won_early":true,"status":"won","moves_played":1}`),
      ("@..", "RR", `{"playable":false,"won_early":true,"status":"won","moves_played":0}`),
      ("@.G", "RL", `{"playable":false,"won_early":false,"status":"not_won","moves_played":2}`),
      ("@XG", "R", `{"playable":false,"won_early":false,"status":"unknown_tile","moves_played":0}`),
    ] {
      expect ann.get("/levels/{submit(ann, "Level", grid, solution)}").json_at("verdict") == verdict
    }

    expect ann.get("/levels/nothing").status() == 404
  })
}

test "every reply about a level says why its chain reaction was stopped" with scenarios {
  with_server(() => {
    (lee, ann) = open_studio(mine_json)  // This game has rocks too.
    restless = mine_json
      .replace(`"win"`, `"step_limit": 2, "win"`)
      .replace(
        `{"name": "fall"`,
        `{"name": "swap", "on": "chain", "direction": "any", "before": "C#", "after": "#C"}, `
          + `{"name": "fall"`,
      )
    expect lee.put("/rules", proposal(1, restless)).status() == 200

    for i, (grid, status) in [("@GC#", "repeated_board"), ("@Go ##. ##. ##.", "step_limit")] {
      created = ann.post("/levels", level("Endless", grid, "RR"))
      path = "/levels/{created.text_at("id")}"
      for verdict in [
        created.json_at("verdict"),
        ann.put(path, level("Still endless", grid, "RRR")).json_at("verdict"),
        ann.get(path).json_at("verdict"),
        ann.get("{path}/replay").json_at("verdict"),
        ann.get("/levels?playable=false").json_at("levels.{i}.verdict"),
      ] {
        expect verdict
          == `{"playable":false,"won_early":false,"status":"` + status + `","moves_played":1}`
      }

      expect ann.get("{path}/replay").text_at("frames.1.status") == status
    }
  })
}

test "a replay shows each board, and is the same after a restart" with scenarios {
  with_server(() => {
    (_, ann) = open_studio(mine_json)  // This game has rocks too.
    id = submit(ann, "Rock", "o.. @.G ...", "RR")
    replay = ann.get("/levels/{id}/replay")
    expect replay.int_at("frames.size") == 3
    expect replay.json_at("frames.1")
      == `{"board":["...",".@G","o.."],"status":"not_won","chain_steps":2}`

    kill()
    start([])
    expect ann.get("/levels/{id}/replay").body == replay.body
  })
}

test "a revised level is played again" with scenarios {
  with_server(() => {
    (_, ann) = open_studio()
    id = submit(ann, "Walk", "@G", "R")
    expect ann.put("/levels/{id}", level("Longer walk", "@.G", "R")).status() == 200
    expect not is_playable(ann, id)
    expect ann.put("/levels/{id}", level("Longer walk", "@.G", "RR")).status() == 200
    expect is_playable(ann, id) and ann.get("/levels/{id}").text_at("title") == "Longer walk"
    expect ann.put("/levels/nothing", level("Walk", "@G", "R")).status() == 404
  })
}

test "only its author or a lead changes a level" with scenarios {
  with_server(() => {
    (lee, ann) = open_studio()
    bo = hire("bo", "author")
    (path, revision) = ("/levels/{submit(ann, "Walk", "@G", "R")}", level("Mine", "G@", "L"))
    expect bo.put(path, revision).status() == 403 and bo.delete(path).status() == 403
    expect lee.put(path, revision).text_at("author") == member_id("ann")
    expect ann.delete(path).status() == 204 and ann.get(path).status() == 404
    expect lee.delete("/levels/{submit(bo, "Walk", "@G", "R")}").status() == 204
  })
}

test "a save that has begun outlasts its time limit, and one that's waiting for it saves nothing"
    with scenarios {
  with_server(() => {
    (_, ann) = open_studio()
    patient = ann.with_timeout(10m)
    set_disk_fault(:slow(40s))
    statuses = tasks.map_index(2, _ => patient.post("/levels", level("Walk", "@G", "R")).status())
    set_disk_fault(:ok)

    expect statuses.sorted() == [201, 503] and ann.get("/levels").int_at("levels.size") == 1
    expect is_playable(ann, submit(ann, "Later", "@G", "R"))
  })
}
