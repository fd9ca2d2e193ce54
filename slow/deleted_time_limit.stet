// Lists and restores a deleted level that takes about a minute to replay. That's too long for the
// list, but not for a restore. README.md says how to run this.
import exec
import ../test/slow_game { level, quickest, slowest }
import ../test/workshop { call, check, publish, send, start }

fn main() {
  var server = start()
  api = workshop.log_in()
  publish(api, version: 0, slowest())

  // Builds and machines differ, so this finds how many moves take that long.
  began = Clock.monotonic()
  id = send(api, "POST", "/levels", level("Short", moves: 11)).at("id").text()
  moves = 2 * (11 * 30_000 / (Clock.monotonic() - began).ms()) + 1

  publish(api, version: 1, quickest())
  _ = send(api, "PUT", "/levels/{id}", level("Long", moves))
  check(call(api, "DELETE", "/levels/{id}").status == 204, "the level is deleted")
  publish(api, version: 2, slowest())

  check(call(api, "GET", "/levels?deleted=true").status == 504, "the list is stopped")
  check(call(api, "POST", "/levels/{id}/restore").status == 200, "the level is restored")
  check(exec.stop(server, :term, 10s) is :exited(0), "the server stops cleanly")
}
