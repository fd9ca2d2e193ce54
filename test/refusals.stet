// Sends changes that can't go ahead, when their work would take too long. Each has to be refused
// without it. Work takes no time in a scene, so this is a script.
import exec
import web
import ./slow_game { level, slowed, tiny }
import ./workshop { check, delete, hire_author, send, start, status_of, store, Submission }

data Studio { ann: web.Client, bob: web.Client, quick: Text, later: Text }

fn Studio.check_replacements(self) {
  (long, shown) = (level("Long", moves: 999), @ann.get("/levels/{@quick}").body)
  check(status_of(@ann, "PUT", "/levels/{@later}", long) == 404, "a deleted level isn't found")
  check(status_of(@ann, "PUT", "/levels/nothing", long) == 404, "nor is an unknown one")
  check(status_of(@bob, "PUT", "/levels/{@quick}", long) == 403, "another author is refused")
  check(@ann.get("/levels/{@quick}").body == shown, "the level stays as it was")

  malformed = Submission { ..long, grid: [] }
  check(status_of(@ann, "PUT", "/levels/nothing", malformed) == 400, "a bad body comes first")
}

fn main() {
  var server = start()
  boss = workshop.log_in()
  _ = send(boss, "PUT", "/rules", slowed(0, idle_rules: 0))
  (ann, bob) = (hire_author(boss, "ann"), hire_author(boss, "bob"))
  studio = Studio { ann, bob, quick: store(ann, tiny("Quick")), later: store(ann, tiny("Later")) }
  delete(studio.ann, studio.later)

  _ = send(boss, "PUT", "/rules", slowed(1, idle_rules: 197))
  studio.check_replacements()
  check(exec.stop(server, :term, 10s) is :exited(0), "the server stops cleanly")
}
