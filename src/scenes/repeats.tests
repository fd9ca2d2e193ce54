// Scenes about requests that repeat an idempotency key.
import tasks
import server/scenarios { set_disk_fault }
import ./studio {
  delete_all, deleted_ids, Example, example_rules, hire, level, listed_ids, log_in, member_id,
  open_broken_example, open_example, open_studio, proposal, repair, restore, set_role,
  set_role_by_id, submit_pit, with_server,
}

test "a publishing that's sent again with its idempotency key gets the first reply" with scenarios {
  with_server(() => {
    lee = hire("lee", "lead").with_header("idempotency-key", "k")
    for _ in 0..2 {
      expect lee.put("/rules", proposal(0, example_rules)).int_at("version") == 1
    }
  })
}

test "a repair that's sent again with its idempotency key gets the first reply" with scenarios {
  with_server(() => {
    Example { ann, detour, .. } = open_broken_example()
    with_key = ann.with_header("idempotency-key", "k")
    first = repair(with_key, detour)
    expect first.status() == 200 and repair(with_key, detour).body == first.body
  })
}

test "a restore that's sent again with its idempotency key gets the first reply" with scenarios {
  with_server(() => {
    Example { ann, pit, .. } = open_example()
    delete_all(ann, [pit])
    with_key = ann.with_header("idempotency-key", "k")
    first = restore(with_key, pit)
    expect first.status() == 200 and restore(with_key, pit).body == first.body
  })
}

test "a late repeat of a restore doesn't bring back a level that was deleted again" with scenarios {
  with_server(() => {
    (_, ann) = open_studio()
    (pit, with_key) = (submit_pit(ann), ann.with_header("idempotency-key", "k"))
    delete_all(ann, [pit])
    first = restore(with_key, pit)
    delete_all(ann, [pit])

    repeat = restore(with_key, pit)
    expect first.status() == 200 and repeat.status() == 200 and repeat.body == first.body
    expect ann.get("/levels/{pit}").status() == 404 and deleted_ids(ann) == [pit]
  })
}

test "a key is one member's, for a day, and only once its change has gone through" with scenarios {
  with_server(() => {
    (lee, ann) = open_studio()
    (with_key, body) = (ann.with_header("idempotency-key", "k"), level("Walk", "@G", "R"))
    expect with_key.put("/levels/nothing", body).status() == 404
    first = with_key.post("/levels", body)
    expect first.status() == 201
    expect lee.with_header("idempotency-key", "k").post("/levels", body).text_at("id")
      != first.text_at("id")

    expect with_key.put("/levels/nothing", body).text_at("error") == "key_reused"
    expect with_key.post("/levels", level("Walk", "", "R")).status() == 400

    scenarios.wait(23h)
    expect with_key.post("/levels", body).body == first.body
    scenarios.wait(2h)
    expect with_key.post("/levels", body).text_at("id") != first.text_at("id")
  })
}

test "a repeat by a lead who is now an author isn't shown its first reply" with scenarios {
  with_server(() => {
    (lee, _) = open_studio()
    (with_key, body) = (lee.with_header("idempotency-key", "k"), level("Walk", "@G", "R"))
    id = with_key.post("/levels", body).text_at("id")
    expect set_role(log_in("boss"), "lee", "author").status() == 204

    repeat = with_key.post("/levels", body)
    expect repeat.status() == 409 and repeat.text_at("error") == "role_lowered"
    expect listed_ids(lee, "") == [id]
  })
}

test "a lead who is demoted as their repeat of a publishing arrives isn't shown its report"
    with scenarios {
  with_server(() => {
    (boss, lee) = (log_in("boss"), hire("lee", "lead").with_header("idempotency-key", "k"))
    (lee_id, body) = (member_id("lee"), proposal(0, example_rules))
    expect lee.put("/rules", body).status() == 200

    // The repeat is let in while the demotion is on its way to the disk.
    set_disk_fault(:slow(2s))
    replies = tasks.map_index(2, i => {
      if i == 0 { return set_role_by_id(boss, lee_id, "author") }
      scenarios.wait(1s)
      lee.put("/rules", body)
    })

    expect replies[0].status() == 204
    expect replies[1].status() == 403 and replies[1].text_at("error") == "right_ended"
  })
}

// This runs many times, with the server's tasks in a different order each time.
test "requests that are sent at once with one key make one change, and get one reply"
    with scenarios {
  with_server(() => {
    Example { lee, pit, detour, wall, .. } = open_broken_example()
    delete_all(lee, [pit])
    (with_key, change) = (lee.with_header("idempotency-key", "k"), each(0..5))
    replies = simulate(only: [], () => tasks.map_index(3, _ => match change {
      0 => with_key.post("/levels", level("Walk", "@G", "R"))
      1 => with_key.put("/levels/{wall}", level("Walk", "@G", "R"))
      2 => restore(with_key, pit)
      3 => repair(with_key, detour)
      else => with_key.put("/rules", proposal(2, example_rules))
    }))

    for reply in replies {
      expect reply.status() == if change == 0 { 201 } else { 200 }
      expect reply.body == replies[0].body
    }

    expect listed_ids(lee, "").size == if change is 0 | 2 { 3 } else { 2 }
    expect lee.get("/rules").int_at("version") == if change == 4 { 3 } else { 2 }
  })
}

// This runs many times, with a crash, a power loss or a disk fault at each write in turn.
test "whatever fails, a level that's sent again with its key is stored once" with scenarios {
  with_server(() => {
    (_, ann) = open_studio()
    (with_key, body) = (ann.with_header("idempotency-key", "k"), level("Walk", "@G", "R"))
    first = simulate(() => with_key.post("/levels", body))

    repeat = with_key.post("/levels", body)
    expect repeat.status() == 201 and listed_ids(ann, "") == [repeat.text_at("id")]
    if first.end is :status(201) { expect repeat.body == first.body }
  })
}
