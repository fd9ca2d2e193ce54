// Changes a level or the rules while a repair is searching for a solution that it would save. Work
// takes no time in a scene, so this is a script.
import json
import tasks
import web
import ./search_game { field, pushing }
import ./workshop { call, check, Proposal, publish, start, status_of, stop, store }

// `change` returns its request's status. This returns the repair's, and its error code.
fn repair_during(api: web.Client, id: Str, change: concurrent fn() -> Int) -> Text {
  tasks.map_index(2, i => {
    if i == 1 {
      _ = tasks.sleep(300ms)
      check(change() < 300, "the change is saved")
      return ""
    }

    reply = call(api, "POST", "/levels/{id}/repair")
    "{reply.status} {json.parse(reply.body).at("error").opt_text() else "repaired"}"
  })[0]
}

fn main() {
  server = start()
  api = workshop.log_in()
  publish(api, version: 0, pushing())
  (kept, deleted) = (store(api, field("First")), store(api, field("Second")))

  var answer =
    repair_during(api, kept, () => status_of(api, "PUT", "/levels/{kept}", field("Renamed")))
  check(answer == "409 changed", "an edit stops the repair")

  answer = repair_during(api, kept, () => status_of(api, "PUT", "/rules", Proposal(1, pushing())))
  check(answer == "409 changed", "a publishing stops it, even of the same rules")

  level = json.parse(api.get("/levels/{kept}").body)
  check(
    level.at("title").text() == "Renamed" and level.at("solution").text() == "U",
    "nothing is saved",
  )

  answer = repair_during(api, deleted, () => call(api, "DELETE", "/levels/{deleted}").status)
  check(answer == "404 not_found", "a deleted level isn't found")
  check(call(api, "GET", "/levels/{deleted}").status == 404, "it stays deleted")

  answer = repair_during(api, kept, () => status_of(api, "POST", "/levels", field("Third")))
  check(answer == "200 repaired", "another level's save doesn't stop it")
  stop(server)
}
