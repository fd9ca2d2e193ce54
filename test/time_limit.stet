// Submits and revises a level that takes minutes to replay. The requests pass their limit of 30 s,
// and none may save anything, then or later. Work takes no time in a scene, so this is a script.
import tasks
import ./slow_game { level, slowest }
import ./workshop { check, publish, start, status_of, stop, store, with_key }

fn main() {
  var server = start()
  api = workshop.log_in()
  publish(api, version: 0, slowest())
  id = store(api, level("Short", moves: 1))
  saved = api.get("/levels").body

  long = level("Long", moves: 999)
  statuses = tasks.map_index(3, i => match i {
    0 => status_of(api, "POST", "/levels", long)
    1 => status_of(api, "PUT", "/levels/{id}", long)
    else => status_of(with_key(api, "long"), "POST", "/levels", long)
  })

  check(statuses == [503, 503, 503], "each request is stopped, with or without a key")
  check(api.get("/levels").body == saved, "nothing has changed")

  // The key is free again, though its request was stopped.
  check(
    status_of(with_key(api, "long"), "PUT", "/levels/nothing", level("Short", moves: 1)) == 404,
    "the key is unused",
  )

  stop(server, "the replays have really ended")
  server = start()
  check(api.get("/levels").body == saved, "nothing has reached the disk")
  check(
    status_of(api, "POST", "/levels", level("Short", moves: 1)) == 201,
    "a short level is saved",
  )
  stop(server)
}
