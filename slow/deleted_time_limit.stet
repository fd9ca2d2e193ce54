// Lists and restores a deleted level that takes about a minute to replay. That's too long for the
// list, but not for a restore. README.md says how to run this.
import exec
import ../test/slow_game { level, proposal }
import ../test/workshop { call, check, send, start }

fn main() {
  var server = start()
  api = workshop.log_in()
  _ = send(api, "PUT", "/rules", proposal(0, is_slow: true))

  // Builds and machines differ, so this finds how many moves take that long.
  began = Clock.monotonic()
  id = send(api, "POST", "/levels", level("Short", moves: 11)).at("id").text()
  moves = 2 * (11 * 30_000 / (Clock.monotonic() - began).ms()) + 1

  _ = send(api, "PUT", "/rules", proposal(1, is_slow: false))
  _ = send(api, "PUT", "/levels/{id}", level("Long", moves))
  check(call(api, "DELETE", "/levels/{id}").status == 204, "the level is deleted")
  _ = send(api, "PUT", "/rules", proposal(2, is_slow: true))

  check(call(api, "GET", "/levels?deleted=true").status == 504, "the list is stopped")
  check(call(api, "POST", "/levels/{id}/restore").status == 200, "the level is restored")
  check(exec.stop(server, :term, 10s) is :exited(0), "the server stops cleanly")
}
