// Makes every kind of change with an idempotency key, and repeats them all behind each thing that
// can hold a change up. Work takes no time in a scene, so this is a script.
import exec
import json
import tasks
import web
import ./crowds { behind_publishing, behind_searches }
import ./slow_game { level, quickest, sliding, slowest, tiny }
import ./workshop {
  call, check, delete, delete_all_but, impatient, Proposal, publish, reply_to, start, stop, store,
  with_key,
}

type Change = publish | create | revise | delete | restore | repair

data Levels { long: Text, shut: Text }

fn make(boss: web.Client, change: Change, ids: Levels) -> (u16, List<u8>) {
  api = impatient(with_key(boss, change.name))
  reply = match change {
    :publish => reply_to(api, "PUT", "/rules", Proposal(0, quickest()))
    :create => reply_to(api, "POST", "/levels", level("New", moves: 999))
    :revise => reply_to(api, "PUT", "/levels/{ids.long}", level("Longer", moves: 999))
    :delete => call(api, "DELETE", "/levels/{ids.long}")
    :restore => call(api, "POST", "/levels/{ids.long}/restore")
    :repair => call(api, "POST", "/levels/{ids.shut}/repair")
  }

  check(reply.status < 300, "the change goes through, or went through")
  (reply.status, reply.body)
}

fn check_repeats(boss: web.Client, ids: Levels, first_replies: [(u16, List<u8>)]) {
  before = boss.get("/levels").body
  check(
    Change.all.map(change => make(boss, change, ids)) == first_replies,
    "each reply is the same",
  )
  check(boss.get("/levels").body == before, "nothing has changed")
}

// The repeat is sent while the first request is being played, and the rules are slowed as soon as
// that has gone through.
fn repeat_too_soon(boss: web.Client) {
  api = with_key(boss, "twin")
  replies = tasks.map_index(2, i => {
    if i == 1 { _ = tasks.sleep(1s) }
    reply = reply_to(api, "POST", "/levels", level("Twin", moves: 999))
    if i == 0 {
      delete(boss, json.parse(reply.body).at("id").text())
      publish(boss, version: 2, slowest())
    }

    (reply.status, reply.body)
  })

  check(replies[0] == replies[1], "an early repeat gets the first reply")
}

fn main() {
  var server = start()
  boss = workshop.log_in()
  ids = Levels {
    long: store(boss, level("Long", moves: 999)),
    shut: store(boss, tiny("Shut", "@#G")),
  }

  first_replies = Change.all.map(change => make(boss, change, ids))

  delete_all_but(boss, [ids.shut])
  behind_publishing(boss, version: 1, () => check_repeats(boss, ids, first_replies))
  _ = exec.stop(server, :kill, 0s)
  server = start()

  delete_all_but(boss, [ids.shut])
  publish(boss, version: 1, sliding(idle_rules: 1))
  repeat_too_soon(boss)
  check_repeats(boss, ids, first_replies)
  behind_searches(boss, () => check_repeats(boss, ids, first_replies))
  stop(server)
}
