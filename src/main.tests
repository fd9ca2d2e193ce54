// Scenes about all of the routes at once. Those about one feature are in scenes/.
import server/access_test { Customer }
import server/request_search
import server/scenarios { anonymous }
import server/two_worlds
import ./ruleset { Orientation, Trigger }
import ./scenes/studio {
  delete_all, example_rules, hire, level, open_studio, proposal, repair, restore, set_role, sign_up,
  solve, submit, with_server,
}

// This runs with and without the studio's work, and compares all that the others are sent.
test "nobody outside the studio can tell what's in it, even if they once worked there"
    with scenarios {
  two_worlds.run(with_server, worlds => {
    (lee, eve, leaver) = (hire("lee", "lead"), sign_up("eve"), hire("bo", "author"))
    _ = submit(leaver, "Old work", "@G", "R")
    expect set_role(lee, "bo", "outsider").status() == 204

    outsiders = [eve, leaver, anonymous()]
    _ = worlds.secretly(owner: lee, outsiders, () => lee.put("/rules", proposal(0, example_rules)))
    finale = worlds.secretly(
      owner: lee,
      outsiders,
      () => lee.post("/levels", level("Finale", "@.G", "RR")),
    )

    id = finale.text_at("id")
    for outsider in outsiders { _ = repair(outsider, id) }
    _ = worlds.secretly(owner: lee, outsiders, () => lee.delete("/levels/{id}"))
    for outsider in outsiders {
      _ = outsider.get("/levels?deleted=true")
      _ = outsider.get("/levels?deleted=true&verdicts=false")
      _ = restore(outsider, id)
    }
  })
}

// The access test says that it hasn't tried these, whatever its set-up sends. The rulesets that it
// makes up for them have a winning condition with no bound, which the server rightly refuses.
test "only a lead previews or publishes a rule, of any trigger and direction" with scenarios {
  with_server(() => {
    (lee, ann) = open_studio()
    refused = [(anonymous(), 401), (sign_up("eve"), 403), (ann, 403)]
    for on in Trigger.all {
      for direction in Orientation.all {
        kind = "\"on\": \"{on.name}\", \"direction\": \"{direction.name}\""
        version = lee.get("/rules").int_at("version")
        body = proposal(version, example_rules.replace(`"on": "chain", "direction": "down"`, kind))
        for (client, status) in refused {
          expect client.post("/rules/preview", body).status() == status
          expect client.post("/rules/preview?search=true&board_limit=9", body).status() == status
          expect client.put("/rules", body).status() == status
        }

        expect lee.post("/rules/preview", body).int_at("version") == version
        expect lee.put("/rules", body).int_at("version") == version + 1

        published = ann.get("/rules")
        expect published.text_at("ruleset.rules.3.on") == on.name
        expect published.text_at("ruleset.rules.3.direction") == direction.name
      }
    }
  })
}

// The next two tests find each route by themselves, starting from these people and requests.
fn set_up_team(name: Str) -> Customer {
  admin = hire("{name}-admin", "admin")
  (lead, author) = (hire("{name}-lead", "lead"), hire("{name}-author", "author"))
  expect lead.put("/rules", proposal(lead.get("/rules").int_at("version"), example_rules)).status()
    == 200

  // These have every optional field too.
  rules = lead.get("/rules").body
  expect lead.post("/rules/preview", rules).status() == 200
  expect lead.post("/rules/preview?search=true&board_limit=9", rules).status() == 200
  expect lead.put("/rules", rules).status() == 200

  leaver = hire("{name}-leaver", "author")
  _ = submit(leaver, "{name}'s old level", "@G", "R")
  expect set_role(lead, "{name}-leaver", "outsider").status() == 204

  id = submit(author, "{name}'s level", "@G", "R")
  expect author.put("/levels/{id}", level("{name}'s level", "@.G", "RR")).status() == 200
  expect solve(author, "@.G", "board_limit=9").status() == 200
  expect repair(author, submit(author, "{name}'s draft", "@G", "L")).status() == 200
  _ = submit(author, "{name}'s lost level", "@#G", "R")
  mistake = submit(author, "{name}'s restored level", "@G", "R")
  delete_all(author, [mistake, submit(author, "{name}'s deleted level", "@G", "R")])
  expect author.get("/levels?deleted=true").status() == 200
  expect author.get("/levels?deleted=true&verdicts=false").status() == 200
  expect restore(author, mistake).status() == 200
  Customer {
    people: [admin, lead, author],
    refused: [
      (author, "PUT POST /rules/*"),
      (author, "PUT /members/*"),
      (leaver, "/* except /join /login /logout /healthz"),
    ],
  }
}

// Everyone in the studio shares its work, so this only tests the roles.
test "each route refuses those without the role for it" with scenarios {
  set_time_limit(5m)
  access_test.run(with_server, set_up_team, [:shared("/*")])
}

test "no sequence of requests breaks a rule, panics or gets a 500" (seed: request_search.Seed)
    with scenarios {
  set_time_limit(5m)
  request_search.run(with_server, seed, set_up_team)
}
