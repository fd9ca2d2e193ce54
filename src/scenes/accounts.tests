// Scenes about joining, signing in and roles.
import tasks
import server/scenarios { anonymous, kill, start }
import ../access { Role }
import ./studio {
  example_rules, hire, listed_ids, log_in, member_id, open_studio, proposal, set_role,
  set_role_by_id, sign_up, submit_pit, with_server,
}

test "an account has access only while it has a role" with scenarios {
  with_server(() => {
    (lee, ann) = (hire("lee", "lead"), sign_up("ann"))
    expect anonymous().get("/members").status() == 401
    expect ann.get("/members").status() == 403
    expect set_role(lee, "ann", "author").status() == 204
    expect ann.get("/members").text_at("members.2.role") == "author"
    expect set_role(lee, "ann", "outsider").status() == 204
    expect ann.get("/members").status() == 403
  })
}

test "logging out ends the session" with scenarios {
  with_server(() => {
    ann = hire("ann", "author")
    expect ann.post("/logout", "").status() == 204 and ann.get("/rules").status() == 401
  })
}

test "members are listed in pages" with scenarios {
  with_server(() => {
    (ann, _) = (hire("ann", "author"), hire("bob", "author"))
    first = ann.get("/members?limit=2")
    expect first.int_at("members.size") == 2
    expect first.text_at("members.0.name") == "boss" and first.text_at("members.1.name") == "ann"

    second = ann.get("/members?limit=2&from={first.text_at("next")}")
    expect second.int_at("members.size") == 1 and second.text_at("members.0.name") == "bob"
    expect second.json_at("next") == "null"
  })
}

table may_set_role(by: Role, from: Role, to: Role) -> Bool {
  :admin | _                    | _      => true
  :lead  | _                    | :admin => false
  :lead  | :outsider or :author | _      => true
  _      | _                    | _      => false
}

test "each role changes just the roles that it may, and never its own" with scenarios {
  with_server(() => {
    (boss, by, from) = (log_in("boss"), each(Role.all), each(Role.all))
    (ann, _) = (hire("ann", by.name), sign_up("bo"))
    (ann_id, bo_id) = (member_id("ann"), member_id("bo"))
    for to in Role.all {
      expect set_role_by_id(boss, bo_id, from.name).status() == 204
      is_allowed = may_set_role(by, from, to)
      expect set_role_by_id(ann, bo_id, to.name).status() == if is_allowed { 204 } else { 403 }
      expect set_role_by_id(ann, ann_id, to.name).status() == 403

      listed = boss.get("/members")
      expect listed.text_at("members.1.role") == by.name
      expect listed.text_at("members.2.role") == if is_allowed { to.name } else { from.name }
    }
  })
}

test "a new admin has a lead's powers at once, and a demoted lead loses them" with scenarios {
  with_server(() => {
    (ada, lee) = (hire("ada", "admin"), hire("lee", "lead"))
    expect set_role(ada, "lee", "author").status() == 204
    expect lee.put("/rules", proposal(0, example_rules)).status() == 403
    expect ada.put("/rules", proposal(0, example_rules)).status() == 200
    expect set_role_by_id(lee, "nobody", "author").status() == 403
    expect set_role_by_id(ada, "nobody", "author").status() == 404
  })
}

test "an admin is removed by another, and a restart doesn't bring them back" with scenarios {
  with_server(() => {
    (boss, ann, bob) = (log_in("boss"), hire("ann", "admin"), hire("bob", "lead"))
    ann_id = member_id("ann")
    expect set_role(bob, "ann", "outsider").status() == 403
    expect set_role(ann, "ann", "outsider").status() == 403
    expect set_role(ann, "boss", "outsider").status() == 204
    expect boss.get("/rules").status() == 403

    kill()
    start([])
    expect boss.get("/rules").status() == 403 and log_in("boss").get("/rules").status() == 403

    // Ann is now the only admin.
    kill()
    start(["ADMIN_NAME=chief", "ADMIN_PASSWORD=chief password"])
    expect set_role_by_id(log_in("chief"), ann_id, "author").status() == 204
    expect ann.put("/rules", proposal(0, example_rules)).status() == 403
  })
}

test "a leaver's levels stay, and so do the roles that they gave" with scenarios {
  with_server(() => {
    (_, ann) = open_studio()
    (boss, bob, pit) = (log_in("boss"), hire("bob", "author"), submit_pit(ann))
    expect set_role(boss, "ann", "admin").status() == 204
    expect set_role(ann, "bob", "lead").status() == 204
    expect set_role(boss, "ann", "outsider").status() == 204

    members = bob.get("/members")
    expect members.text_at("members.3.name") == "bob"
    expect members.text_at("members.3.role") == "lead"
    expect ann.delete("/levels/{pit}").status() == 403 and listed_ids(bob, "") == [pit]
    expect bob.get("/levels").text_at("levels.0.author") == member_id("ann")
  })
}

// This runs many times, with the server's tasks in a different order each time.
test "when two admins demote each other at once, one of them stays" with scenarios {
  with_server(() => {
    admins = [log_in("boss"), hire("ann", "admin")]
    (ids, to) = ([member_id("boss"), member_id("ann")], each("outsider", "author", "lead"))
    statuses = simulate(only: [], () => {
      tasks.map_index(2, i => set_role_by_id(admins[i], ids[1 - i], to).status())
    })

    expect statuses.sorted() == [204, 403]

    winner = if statuses[0] == 204 { 0 } else { 1 }
    listed = admins[winner].get("/members")
    expect listed.text_at("members.{winner}.role") == "admin"
    expect listed.text_at("members.{1 - winner}.role") == to
  })
}
