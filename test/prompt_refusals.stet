// Sends changes that can't go ahead, when their work would take too long. Each has to be refused
// without it. Work takes no time in a scene, so this is a script.
import exec
import tasks
import web
import ./crowds { behind_publishing, behind_searches }
import ./slow_game { level, quickest, slowest, tiny }
import ./workshop {
  call, check, delete, delete_all_but, hire_author, impatient, Proposal, publish, start, status_of,
  stop, store, Submission, with_key,
}

// The levels are all Ann's. `later` and `long` are deleted, and `shut` isn't playable.
data Studio {
  boss: web.Client,
  ann: web.Client,
  bob: web.Client,
  quick: Text,
  shut: Text,
  later: Text,
  long: Text,
}

fn Studio.check_replacements(self) {
  (long, shown) = (level("Long", moves: 999), @ann.get("/levels/{@quick}").body)
  check(status_of(@ann, "PUT", "/levels/{@later}", long) == 404, "a deleted level isn't found")
  check(status_of(@ann, "PUT", "/levels/nothing", long) == 404, "nor is an unknown one")
  check(status_of(@bob, "PUT", "/levels/{@quick}", long) == 403, "another author is refused")
  check(@ann.get("/levels/{@quick}").body == shown, "the level stays as it was")

  malformed = Submission { ..long, grid: [] }
  check(status_of(@ann, "PUT", "/levels/nothing", malformed) == 400, "a bad body comes first")
}

// Every way in which a change can be refused for what's stored, with and without a key.
fn Studio.check_refusals(self) {
  keyed = Studio {
    ..self,
    boss: with_key(@boss, "k"),
    ann: with_key(@ann, "k"),
    bob: with_key(@bob, "k"),
  }

  for studio in [copy self, keyed] {
    Studio { boss, ann, bob, quick, shut, later, long } = studio
    studio.check_replacements()
    for (api, id, status) in [
      (ann, later, 404),
      (bob, shut, 403),
      (bob, quick, 403),
      (ann, quick, 409),
    ] {
      check(call(api, "POST", "/levels/{id}/repair").status == status, "the repair is refused")
    }

    for (api, id, status) in [
      (ann, "nothing", 404),
      (bob, long, 403),
      (bob, quick, 403),
      (ann, quick, 409),
    ] {
      check(call(api, "POST", "/levels/{id}/restore").status == status, "the restore is refused")
    }

    for (api, id, status) in [(ann, later, 404), (bob, quick, 403)] {
      check(call(api, "DELETE", "/levels/{id}").status == status, "the deletion is refused")
    }

    stale = Proposal(0, slowest())
    check(status_of(boss, "PUT", "/rules", stale) == 409, "another version is refused")
  }
}

// Two levels are stored already.
fn Studio.check_full_workshop(self) {
  tasks.each_index(4, first => {
    for _ in 2 + first..5_000 by 4 { _ = store(@ann, tiny("More")) }
  })

  check(status_of(@ann, "POST", "/levels", level("Long", moves: 999)) == 409, "there's no room")
  check(call(@ann, "POST", "/levels/{@long}/restore").status == 409, "nor for a deleted level")
  check(status_of(@ann, "PUT", "/levels/{@quick}", tiny("Quick")) == 200, "a replacement fits")
}

// Tries every refusal behind each thing that can hold a change up.
fn every_refusal() {
  var server = start("every_refusal")
  boss = workshop.log_in()
  publish(boss, version: 0, quickest())
  ann = hire_author(boss, "ann")
  studio = Studio {
    boss: impatient(workshop.log_in()),
    ann: copy ann,
    bob: hire_author(boss, "bob"),
    quick: store(ann, tiny("Quick")),
    shut: store(ann, tiny("Shut", "@#G")),
    later: store(ann, tiny("Later")),
    long: store(ann, level("Long", moves: 999)),
  }

  for id in [studio.later, studio.long] { delete(ann, id) }
  behind_publishing(boss, version: 1, () => studio.check_refusals())
  _ = exec.stop(server, :kill, 0s)
  server = start("every_refusal")

  delete_all_but(boss, [studio.quick, studio.shut])
  publish(boss, version: 1, slowest())
  studio.check_refusals()
  behind_searches(boss, () => studio.check_refusals())
  studio.check_full_workshop()
  stop(server)
}

// The version is older or newer than the current one, and a stored level would take minutes.
fn other_versions() {
  server = start("other_versions")
  api = impatient(workshop.log_in())
  publish(api, version: 0, slowest())
  publish(api, version: 1, quickest())
  _ = store(api, level("Long", moves: 999))

  for version in [1, 3] {
    stale = Proposal(version, slowest())
    check(status_of(api, "POST", "/rules/preview", stale) == 409, "its preview is refused")
    check(status_of(api, "PUT", "/rules", stale) == 409, "another version is refused")
  }

  stop(server)
}

fn main() {
  every_refusal()
  other_versions()
}
