// Scenes in which another build, which plays the game differently, has saved the data.
import runtime
import server/rules
import server/saved_state
import server/scenarios { TestClient, checkpoint, power_loss, send_sigterm, start, start_build }
import ../main
import ../state { database }
import ./studio {
  admin_settings, delete_all, is_playable, listed_ids, open_studio, restore, submit,
}

// With GAME=lenient, this stands for a release in which every level is won by its first move.
fn either_release() -> u8 {
  if Env.get("GAME") == "lenient" {
    misjudge_stored_levels() catch _ { return 1 }
  }

  main.main()
}

fn misjudge_stored_levels() {
  build = runtime.read(:build_id)
  with saved_state.Store = database.open() {
    database.change(rules.no_caller(), (stored, _) => {
      stored.judge_again(build)
      state.misjudge(edit stored)
    })

    database.close()
  }
}

// Leaves a level that wins and one that doesn't, with the server stopped and both marked playable.
fn save_lenient_verdicts() -> (TestClient, Text, Text) {
  (_, ann) = open_studio()
  (winning, losing) = (submit(ann, "Walk", "@.G", "RR"), submit(ann, "Wall", "@#G", "RR"))
  send_sigterm()
  start_build(1, ["GAME=lenient"])
  expect is_playable(ann, winning) and is_playable(ann, losing)
  send_sigterm()
  (ann, winning, losing)
}

test "a newer or an older build replays the levels before it serves them" with scenarios {
  scenarios.run(either_release, settings: admin_settings, () => {
    (ann, winning, losing) = save_lenient_verdicts()
    upgraded = checkpoint()
    start_build(each(0, 2), ["GAME=real"])
    expect upgraded.was_logged("replaying 2 levels")
    expect is_playable(ann, winning) and not is_playable(ann, losing)
    expect ann.get("/levels/{winning}").int_at("verdict.moves_played") == 2
    expect ann.get("/rules").int_at("version") == 1

    // The same build doesn't do it twice.
    restarted = checkpoint()
    power_loss()
    start([])
    expect not restarted.was_logged("replaying") and not is_playable(ann, losing)
  })
}

test "a deleted level doesn't keep another build's verdict" with scenarios {
  scenarios.run(either_release, settings: admin_settings, () => {
    (ann, _, losing) = save_lenient_verdicts()
    start([])
    expect is_playable(ann, losing)
    delete_all(ann, [losing])
    send_sigterm()

    start_build(2, ["GAME=real"])
    expect listed_ids(ann, "deleted=true&playable=false") == [losing]
    expect restore(ann, losing).json_at("verdict.playable") == "false"
  })
}

// This runs many times, with a crash, a power loss or a disk fault at each write in turn.
test "whatever fails as a new build starts, it never serves the old verdicts" with scenarios {
  scenarios.run(either_release, settings: admin_settings, () => {
    (ann, winning, losing) = save_lenient_verdicts()
    reply = simulate(() => {
      start_build(2, ["GAME=real"])
      ann.get("/levels/{losing}")
    })

    if reply.end is :status(200) { expect reply.json_at("verdict.playable") == "false" }
    expect is_playable(ann, winning) and not is_playable(ann, losing)
  })
}
