// Sends far more searches than there are cores, each too long for its limit of 30 s. Saves and
// logins have to go on meanwhile. Work takes no time in a scene, so this is a script.
import tasks
import web
import ./search_game { field, pushing, warehouse }
import ./workshop { check, Proposal, publish, Sketch, start, status_of, stop, store, Submission }

const searches = 60

fn search(api: web.Client, id: Str, route: Int) -> Int {
  sketch = Sketch { grid: warehouse().grid }
  match route {
    0 => status_of(api, "POST", "/solve?board_limit=200000", sketch)
    1 => workshop.call(api, "GET", "/levels/{id}/solve?board_limit=200000").status
    else => workshop.call(api, "POST", "/levels/{id}/repair?board_limit=200000").status
  }
}

// The level has enough moves for its replay to need one of the threads that searches use.
fn keep_working(api: web.Client) {
  for _ in 0..4 {
    _ = tasks.sleep(2s)
    began = Clock.monotonic()
    _ = store(workshop.log_in(), Submission { ..field("New"), solution: "RL".repeat(100) })

    check(Clock.monotonic() - began < 10s, "a login and a save don't wait for the searches")
  }

  // Nor does a request that's refused.
  began = Clock.monotonic()
  check(search(api, "nothing", 1) == 404 and search(api, "nothing", 2) == 404, "it isn't found")
  stale = status_of(api, "POST", "/rules/preview?search=true", Proposal(0, pushing()))
  check(stale == 409 and Clock.monotonic() - began < 10s, "a refusal doesn't wait")
}

fn main() {
  server = start()
  api = workshop.log_in()
  publish(api, version: 0, pushing())
  id = store(api, warehouse())
  saved = api.get("/levels/{id}").body

  tasks.each_index(searches + 1, i => {
    if i == searches { return keep_working(api) }
    began = Clock.monotonic()
    check(search(api, id, i % 3) == if i % 3 == 2 { 503 } else { 504 }, "each search is stopped")
    check(Clock.monotonic() - began < 45s, "it's stopped at its time limit")
  })

  check(api.get("/levels/{id}").body == saved, "nothing has changed")
  check(
    status_of(api, "POST", "/solve", Sketch { grid: ["@G"] }) == 200,
    "the slots are free again",
  )
  stop(server, "the searches have really ended")
}
