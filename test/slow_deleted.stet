// Deletes a level that would take minutes to replay under new rules. Only the deleted list and a
// restore may replay it. Work takes no time in a scene, so this is a script.
import exec
import web
import ./slow_game { level, proposal }
import ./workshop { call, check, send, start, status_of }

fn main() {
  var server = start()
  api = web.Client { ..workshop.log_in(), timeout: 20s }
  _ = send(api, "PUT", "/rules", proposal(0, is_slow: false))
  id = send(api, "POST", "/levels", level("Long", moves: 999)).at("id").text()
  shown = api.get("/levels/{id}").body
  check(call(api, "DELETE", "/levels/{id}").status == 204, "the level is deleted")

  slow = proposal(1, is_slow: true)
  check(status_of(api, "POST", "/rules/preview", slow) == 200, "it doesn't hold up a preview")
  check(status_of(api, "PUT", "/rules", slow) == 200, "it doesn't hold up a publishing")

  _ = send(api, "PUT", "/rules", proposal(2, is_slow: false))
  check(call(api, "POST", "/levels/{id}/restore").body == shown, "it comes back as it was")
  check(exec.stop(server, :term, 10s) is :exited(0), "the server stops cleanly")
}
