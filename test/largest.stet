// Sends each of the workshop's routes its largest request, and has it make its largest reply. The
// server library has default limits of its own, and none may refuse what README.md allows.
import json
import tasks
import web
import ./walking_game { walking }
import ./workshop {
  call, check, delete, error_code, Proposal, reply_to, Rule, send, start, stop, store, Submission,
  Tile, with_key,
}

const max_levels = 5_000

// Every list and name is at its limit, and the JSON is all ASCII, as Python's is by default.
fn largest_proposal(version: Int, spare_gems: Int) -> json.RawJson {
  (name, line) = ("💎".repeat(80), `\`.repeat(32))
  var game = walking(spare_gems)
  for edit rule in game.rules { rule.name = name }
  game.rules.grow_to(200, Rule { name, on: "chain", direction: "right", before: line, after: line })
  symbols = List.filled_by(94, i => u8(33 + i)).filter(symbol => symbol != '?')
  game.tiles = symbols.map(symbol => Tile { name, symbol: "{Char(symbol)}" })
  game.win = List.filled(100, game.win[0])
  text = json.encode(Proposal(version, game))
  json.decode<json.RawJson>(text.replace("💎", `\ud83d\udc8e`))
}

// JSON takes six bytes for each character of this title, and two for each of these tiles.
fn level(move: Str) -> Submission {
  var grid: List<Text> = [".@G" + `"`.repeat(29)]
  grid.grow_to(32, `"`.repeat(32))
  Submission { title: "\u{1}".repeat(200), grid, solution: move.repeat(1_000) }
}

// Deletes one more level than is kept.
fn delete_and_restore(api: web.Client) {
  listed = json.parse(api.get("/levels?limit=101").body)
  ids = listed.at("levels").items().map(shown => copy shown.at("id").text())
  for id in ids { delete(api, id) }

  for verdicts in [true, false] {
    page = json.parse(api.get("/levels?deleted=true&limit=200&verdicts={verdicts}").body)
    check(page.at("levels").items().count() == 100, "every deleted level that's kept is listed")
  }

  for i, id in ids {
    status = call(api, "POST", "/levels/{id}/restore").status
    check(status == if i == 0 { 404 } else { 200 }, "all but the first are restored")
  }
}

fn main() {
  server = start()
  api = workshop.log_in()
  _ = send(api, "PUT", "/rules", largest_proposal(0, spare_gems: 0))
  rules = json.parse(api.get("/rules").body).at("ruleset").at("rules").items().count()
  check(rules == 200, "every rule is shown")

  id = store(api, level("L"))
  frames = json.parse(api.get("/levels/{id}/replay").body).at("frames").items().count()
  check(frames == 1_001, "every board is shown")
  _ = send(api, "PUT", "/levels/{id}", level("R"))

  tasks.each_index(4, first => {
    for _ in 1 + first..max_levels by 4 { _ = store(api, level("R")) }
  })

  page = json.parse(api.get("/levels?limit=200").body).at("levels").items().count()
  check(page == 200, "the page is full")

  // With a gem to spare, every level is won before it begins, so it's in two of the lists.
  for is_published in [false, true] {
    change = largest_proposal(1, spare_gems: 1)
    answer = if is_published {
      send(with_key(api, "largest"), "PUT", "/rules", change)
    } else {
      send(api, "POST", "/rules/preview", change)
    }

    for list in ["broken", "won_early"] {
      check(answer.at("report").at(list).items().count() == max_levels, "every level is listed")
    }
  }

  repeat = reply_to(with_key(api, "largest"), "PUT", "/rules", largest_proposal(1, spare_gems: 1))
  code = error_code(repeat)
  check(repeat.status == 409 and code == "already_done", "a repeat is told that it was done")

  delete_and_restore(api)
  stop(server)
}
