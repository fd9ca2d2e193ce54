// Deletes a level that would take minutes to replay under new rules. Only the deleted list and a
// restore may replay it. Work takes no time in a scene, so this is a script.
import exec
import web
import ./slow_game { level, quickest, slowest }
import ./workshop { call, check, Proposal, publish, send, start, status_of }

fn main() {
  var server = start()
  api = web.Client { ..workshop.log_in(), timeout: 20s }
  publish(api, version: 0, quickest())
  id = send(api, "POST", "/levels", level("Long", moves: 999)).at("id").text()
  shown = api.get("/levels/{id}").body
  check(call(api, "DELETE", "/levels/{id}").status == 204, "the level is deleted")

  slow = Proposal(1, slowest())
  check(status_of(api, "POST", "/rules/preview", slow) == 200, "it doesn't hold up a preview")
  check(status_of(api, "PUT", "/rules", slow) == 200, "it doesn't hold up a publishing")

  publish(api, version: 2, quickest())
  check(call(api, "POST", "/levels/{id}/restore").body == shown, "it comes back as it was")
  check(exec.stop(server, :term, 10s) is :exited(0), "the server stops cleanly")
}
