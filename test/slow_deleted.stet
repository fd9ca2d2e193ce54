// Deletes a level that would take minutes to replay under new rules. Only the deleted list and a
// restore may replay it. Work takes no time in a scene, so this is a script.
import ./slow_game { level, quickest, slowest }
import ./workshop {
  call, check, delete, impatient, Proposal, publish, start, status_of, stop, store,
}

fn main() {
  server = start()
  api = impatient(workshop.log_in())
  publish(api, version: 0, quickest())
  id = store(api, level("Long", moves: 999))
  shown = api.get("/levels/{id}").body
  delete(api, id)

  slow = Proposal(1, slowest())
  check(status_of(api, "POST", "/rules/preview", slow) == 200, "it doesn't hold up a preview")
  check(status_of(api, "PUT", "/rules", slow) == 200, "it doesn't hold up a publishing")

  publish(api, version: 2, quickest())
  check(call(api, "POST", "/levels/{id}/restore").body == shown, "it comes back as it was")
  stop(server)
}
