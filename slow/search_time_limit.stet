// Previews rules with searches that take hours, though the replays are quick. The request passes
// its limit of 10 minutes, and nothing may be saved. README.md says how to run this.
import ../test/search_game { pushing, warehouse }
import ../test/workshop { check, Proposal, publish, start, status_of, stop, store, Submission }

fn main() {
  server = start()
  api = workshop.log_in()
  publish(api, version: 0, pushing())
  playable = Submission { ..warehouse(), solution: "D".repeat(31) }
  for _ in 0..50 { _ = store(api, playable) }
  (rules, levels) = (api.get("/rules").body, api.get("/levels").body)

  began = Clock.monotonic()
  status =
    status_of(api, "POST", "/rules/preview?search=true&board_limit=200000", Proposal(1, pushing()))
  check(status == 504 and 599s < Clock.monotonic() - began < 11m, "it's stopped at its limit")
  check(
    api.get("/rules").body == rules and api.get("/levels").body == levels,
    "nothing has changed",
  )
  stop(server, "the search has really ended")
}
