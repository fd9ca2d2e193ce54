// Saves levels while the rules change, when each level takes seconds to replay. That's more than a
// change to the store may take. Work takes no time in a scene, so this is a script.
import json
import tasks
import web
import ./slow_game { level, quickest, slowest, tiny }
import ./workshop {
  call, check, delete, Goal, Proposal, publish, send, start, status_of, stop, store,
}

fn count_playable(api: web.Client) -> Int {
  json.parse(api.get("/levels?playable=true").body).at("levels").items().count()
}

// Leaves a level that takes no time to replay, so that the next change of rules is quick.
fn shrink(api: web.Client, id: Str) { _ = send(api, "PUT", "/levels/{id}", tiny("Tiny")) }

// An author keeps revising a level for as long as the lead is publishing.
fn save_during_publishing(api: web.Client, id: Str, moves: Int) {
  _ = tasks.map_index(2, i => {
    if i == 0 {
      check(status_of(api, "PUT", "/rules", Proposal(2, slowest())) == 200, "it's published")
      return
    }

    var edited = level("Revised", moves)
    while json.parse(api.get("/rules").body).at("version").int() == 2 {
      edited.solution.add("U")
      check(status_of(api, "PUT", "/levels/{id}", edited) == 200, "each revision is saved")
      _ = tasks.sleep(100ms)
    }
  })

  check(count_playable(api) == 1, "the level is still playable")
}

// The rules change while a new level and a revised one are being played under the old ones.
fn publish_during_saves(api: web.Client, id: Str, moves: Int) {
  var unwinnable = Proposal(3, slowest())
  unwinnable.ruleset.win = [Goal { tile: "@", at_most: 0 }]
  statuses = tasks.map_index(3, i => match i {
    0 => status_of(api, "POST", "/levels", level("New", moves))
    1 => status_of(api, "PUT", "/levels/{id}", level("Revised", moves))
    else => {
      _ = tasks.sleep(300ms)
      status_of(api, "PUT", "/rules", unwinnable)
    }
  })

  check(statuses == [201, 200, 200], "both levels and the rules are saved")
  check(count_playable(api) == 0, "the levels are judged by the new rules")
}

// The rules change back while a deleted level is being played under the old ones.
fn publish_during_restore(api: web.Client, id: Str) {
  delete(api, id)
  statuses = tasks.map_index(2, i => {
    if i == 0 { return call(api, "POST", "/levels/{id}/restore").status }
    _ = tasks.sleep(300ms)
    status_of(api, "PUT", "/rules", Proposal(4, quickest()))
  })

  check(statuses == [200, 200], "the level is restored, and the rules are saved")
  check(count_playable(api) == 2, "the restored level is judged by the new rules")
}

fn main() {
  server = start()
  api = workshop.log_in()
  publish(api, version: 0, slowest())

  // Builds and machines differ, so this finds how many moves take about 2 s.
  began = Clock.monotonic()
  id = store(api, level("First", moves: 1))
  moves = 2 * (1_000 / (Clock.monotonic() - began).ms()) + 1

  shrink(api, id)
  publish(api, version: 1, quickest())
  _ = send(api, "PUT", "/levels/{id}", level("First", moves))
  save_during_publishing(api, id, moves)

  shrink(api, id)
  publish_during_saves(api, id, moves)

  // With the other level made small, the rules change before the restore's replay ends.
  shrink(api, json.parse(api.get("/levels").body).at("levels").item(1).at("id").text())
  publish_during_restore(api, id)
  stop(server)
}
