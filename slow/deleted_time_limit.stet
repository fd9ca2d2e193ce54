// Lists and restores a deleted level that takes about a minute to replay. That's too long for the
// list, but not for a restore. README.md says how to run this.
import ../test/slow_game { level, quickest, slowest }
import ../test/workshop { call, check, delete, publish, send, start, stop, store }

fn main() {
  server = start()
  api = workshop.log_in()
  publish(api, version: 0, slowest())

  // Builds and machines differ, so this finds how many moves take that long.
  began = Clock.monotonic()
  id = store(api, level("Short", moves: 11))
  moves = 2 * (11 * 30_000 / (Clock.monotonic() - began).ms()) + 1

  publish(api, version: 1, quickest())
  _ = send(api, "PUT", "/levels/{id}", level("Long", moves))
  delete(api, id)
  publish(api, version: 2, slowest())

  check(call(api, "GET", "/levels?deleted=true").status == 504, "the list is stopped")
  check(call(api, "POST", "/levels/{id}/restore").status == 200, "the level is restored")
  stop(server)
}
