// Previews and publishes rules under which the stored levels take hours to replay. Both requests
// pass their limit of 10 minutes, and nothing may be saved. README.md says how to run this.
import tasks
import ../test/slow_game { level, quickest, slowest }
import ../test/workshop { check, Proposal, publish, start, status_of, stop, store }

fn main() {
  var server = start()
  api = workshop.log_in()
  publish(api, version: 0, quickest())
  for _ in 0..50 { _ = store(api, level("Long", moves: 999)) }
  (rules, levels) = (api.get("/rules").body, api.get("/levels").body)

  slow = Proposal(1, slowest())
  statuses = tasks.map_index(2, i => {
    if i == 0 {
      status_of(api, "PUT", "/rules", slow)
    } else {
      status_of(api, "POST", "/rules/preview", slow)
    }
  })

  check(statuses == [503, 504], "both requests are stopped")
  stop(server, "the replays have really ended")
  server = start()
  check(
    api.get("/rules").body == rules and api.get("/levels").body == levels,
    "nothing has changed",
  )
  check(
    status_of(api, "PUT", "/rules", Proposal(1, quickest())) == 200,
    "other rules are published",
  )
  stop(server)
}
