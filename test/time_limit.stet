// Submits and revises a level that takes minutes to replay. Both requests pass their limit of 30 s,
// and neither may save anything, then or later. Work takes no time in a scene, so this is a script.
import exec
import tasks
import ./slow_game { level, proposal }
import ./workshop { check, send, start, status_of }

fn main() {
  var server = start()
  api = workshop.log_in()
  _ = send(api, "PUT", "/rules", proposal(0, is_slow: true))
  id = send(api, "POST", "/levels", level("Short", moves: 1)).at("id").text()
  saved = api.get("/levels").body

  long = level("Long", moves: 999)
  statuses = tasks.map_index(2, i => {
    if i == 0 {
      status_of(api, "POST", "/levels", long)
    } else {
      status_of(api, "PUT", "/levels/{id}", long)
    }
  })

  check(statuses == [503, 503], "both requests are stopped")
  check(api.get("/levels").body == saved, "nothing has changed")

  // A clean stop waits for any work that's still going on.
  check(exec.stop(server, :term, 10s) is :exited(0), "the replays have really ended")
  server = start()
  check(api.get("/levels").body == saved, "nothing has reached the disk")
  check(
    status_of(api, "POST", "/levels", level("Short", moves: 1)) == 201,
    "a short level is saved",
  )
  check(exec.stop(server, :term, 10s) is :exited(0), "the server stops cleanly")
}
