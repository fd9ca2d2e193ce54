// Repeats changes that went through, when doing them again would take too long. Work takes no time
// in a scene, so this is a script.
import json
import web
import ./crowds { behind_searches }
import ./slow_game { level, quickest, slowest, tiny }
import ./workshop {
  call, check, delete, error_code, hire_author, publish, reply_to, set_role, start, status_of, stop,
  store, with_key,
}

fn check_same(repeat: web.Response, first: web.Response) {
  check(repeat.status == first.status and repeat.body == first.body, "it gets its first reply")
}

fn repeat_after_rule_change(boss: web.Client) {
  ann = hire_author(boss, "ann")
  (storing, replacing) = (with_key(ann, "first"), with_key(ann, "second"))
  (long, longer) = (level("Long", moves: 999), level("Longer", moves: 999))
  stored = reply_to(storing, "POST", "/levels", long)
  id = copy json.parse(stored.body).at("id").text()
  replaced = reply_to(replacing, "PUT", "/levels/{id}", longer)
  check(stored.status == 201 and replaced.status == 200, "it's stored and replaced")
  delete(ann, id)
  publish(boss, version: 1, slowest())

  check_same(reply_to(storing, "POST", "/levels", long), stored)
  check_same(reply_to(replacing, "PUT", "/levels/{id}", longer), replaced)
  check(json.parse(ann.get("/levels").body).at("levels").items().count() == 0, "nothing is stored")

  reused = reply_to(storing, "POST", "/levels", tiny("Quick"))
  code = error_code(reused)
  check(reused.status == 409 and code == "key_reused", "another request can't use the key")

  twice = web.Client { ..ann, headers: storing.headers + replacing.headers }
  odd = json.parse(reply_to(twice, "POST", "/levels", long).body)
  check(odd.at("error").text() == "odd_key", "a request can't have two keys")

  set_role(boss, "ann", "outsider")
  check(status_of(storing, "POST", "/levels", long) == 403, "an outsider can't repeat a save")
  check(status_of(replacing, "PUT", "/levels/{id}", longer) == 403, "nor a replacement")
}

fn repeat_behind_searches(boss: web.Client) {
  bob = hire_author(boss, "bob")
  (id, repairing) = (store(bob, tiny("Shut", "@#G")), with_key(bob, "repair"))
  first = call(repairing, "POST", "/levels/{id}/repair")
  outcome = copy json.parse(first.body).at("search").at("outcome").text()
  check(first.status == 200 and outcome == "unsolvable", "it can't be repaired")
  behind_searches(boss, () => check_same(call(repairing, "POST", "/levels/{id}/repair"), first))
}

fn main() {
  server = start()
  boss = workshop.log_in()
  publish(boss, version: 0, quickest())
  repeat_after_rule_change(boss)
  repeat_behind_searches(boss)
  stop(server)
}
