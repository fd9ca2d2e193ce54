// Repeats changes that went through, when doing them again would take too long. Each has to be
// answered without that. Work takes no time in a scene, so this is a script.
import exec
import json
import tasks
import web
import ./crowds { behind_publishing, behind_searches }
import ./slow_game { level, quickest, sliding, slowest, tiny }
import ./workshop {
  call, check, delete, delete_all_but, error_code, hire_author, impatient, Proposal, publish,
  reply_to, send, set_role, start, status_of, stop, store, with_key,
}

// ## Every kind of change

type Change = publish | create | revise | delete | restore | repair

data Levels { long: Text, shut: Text }

fn make(boss: web.Client, change: Change, ids: Levels) -> (u16, List<u8>) {
  api = impatient(with_key(boss, change.name))
  reply = match change {
    :publish => reply_to(api, "PUT", "/rules", Proposal(0, quickest()))
    :create => reply_to(api, "POST", "/levels", level("New", moves: 999))
    :revise => reply_to(api, "PUT", "/levels/{ids.long}", level("Longer", moves: 999))
    :delete => call(api, "DELETE", "/levels/{ids.long}")
    :restore => call(api, "POST", "/levels/{ids.long}/restore")
    :repair => call(api, "POST", "/levels/{ids.shut}/repair")
  }

  check(reply.status < 300, "the change goes through, or went through")
  (reply.status, reply.body)
}

fn check_repeats(boss: web.Client, ids: Levels, first_replies: [(u16, List<u8>)]) {
  before = boss.get("/levels").body
  check(
    Change.all.map(change => make(boss, change, ids)) == first_replies,
    "each reply is the same",
  )
  check(boss.get("/levels").body == before, "nothing has changed")
}

// The repeat is sent while the first request is being played, and the rules are slowed as soon as
// that has gone through.
fn repeat_too_soon(boss: web.Client) {
  api = with_key(boss, "twin")
  replies = tasks.map_index(2, i => {
    if i == 1 { _ = tasks.sleep(1s) }
    reply = reply_to(api, "POST", "/levels", level("Twin", moves: 999))
    if i == 0 {
      delete(boss, json.parse(reply.body).at("id").text())
      publish(boss, version: 2, slowest())
    }

    (reply.status, reply.body)
  })

  check(replies[0] == replies[1], "an early repeat gets the first reply")
}

// Makes every kind of change, and repeats them all behind each thing that can hold one up.
fn every_change() {
  var server = start("every_change")
  boss = workshop.log_in()
  ids = Levels {
    long: store(boss, level("Long", moves: 999)),
    shut: store(boss, tiny("Shut", "@#G")),
  }

  first_replies = Change.all.map(change => make(boss, change, ids))

  delete_all_but(boss, [ids.shut])
  behind_publishing(boss, version: 1, () => check_repeats(boss, ids, first_replies))
  _ = exec.stop(server, :kill, 0s)
  server = start("every_change")

  delete_all_but(boss, [ids.shut])
  publish(boss, version: 1, sliding(idle_rules: 1))
  repeat_too_soon(boss)
  check_repeats(boss, ids, first_replies)
  behind_searches(boss, () => check_repeats(boss, ids, first_replies))
  stop(server)
}

// ## Particular repeats

fn check_same(repeat: web.Response, first: web.Response) {
  check(repeat.status == first.status and repeat.body == first.body, "it gets its first reply")
}

// An author's keys are repeated, and misused, once their level would take minutes to replay.
fn saves_after_rule_change() {
  server = start("saves_after_rule_change")
  boss = workshop.log_in()
  publish(boss, version: 0, quickest())
  ann = hire_author(boss, "ann")
  (storing, replacing) = (with_key(ann, "first"), with_key(ann, "second"))
  (long, longer) = (level("Long", moves: 999), level("Longer", moves: 999))
  stored = reply_to(storing, "POST", "/levels", long)
  id = copy json.parse(stored.body).at("id").text()
  replaced = reply_to(replacing, "PUT", "/levels/{id}", longer)
  check(stored.status == 201 and replaced.status == 200, "it's stored and replaced")
  delete(ann, id)
  publish(boss, version: 1, slowest())

  check_same(reply_to(storing, "POST", "/levels", long), stored)
  check_same(reply_to(replacing, "PUT", "/levels/{id}", longer), replaced)
  check(json.parse(ann.get("/levels").body).at("levels").items().count() == 0, "nothing is stored")

  reused = reply_to(storing, "POST", "/levels", tiny("Quick"))
  code = error_code(reused)
  check(reused.status == 409 and code == "key_reused", "another request can't use the key")

  twice = web.Client { ..ann, headers: storing.headers + replacing.headers }
  odd = reply_to(twice, "POST", "/levels", long)
  check(error_code(odd) == "odd_key", "a request can't have two keys")

  set_role(boss, "ann", "outsider")
  check(status_of(storing, "POST", "/levels", long) == 403, "an outsider can't repeat a save")
  check(status_of(replacing, "PUT", "/levels/{id}", longer) == 403, "nor a replacement")
  stop(server)
}

fn repair_behind_searches() {
  server = start("repair_behind_searches")
  boss = workshop.log_in()
  publish(boss, version: 0, slowest())
  bob = hire_author(boss, "bob")
  (id, repairing) = (store(bob, tiny("Shut", "@#G")), with_key(bob, "repair"))
  first = call(repairing, "POST", "/levels/{id}/repair")
  outcome = copy json.parse(first.body).at("search").at("outcome").text()
  check(first.status == 200 and outcome == "unsolvable", "it can't be repaired")
  behind_searches(boss, () => check_same(call(repairing, "POST", "/levels/{id}/repair"), first))
  stop(server)
}

fn publishing_of_slow_rules() {
  server = start("publishing_of_slow_rules")
  api = impatient(workshop.log_in())
  publish(with_key(api, "first"), version: 0, slowest())
  publish(api, version: 1, quickest())
  _ = store(api, level("Long", moves: 999))

  repeated = send(with_key(api, "first"), "PUT", "/rules", Proposal(0, slowest()))
  check(repeated.at("version").int() == 1, "a repeat gets its first reply")
  stop(server)
}

fn main() {
  every_change()
  saves_after_rule_change()
  repair_behind_searches()
  publishing_of_slow_rules()
}
