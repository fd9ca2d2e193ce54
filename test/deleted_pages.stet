// Lists the deleted levels when one of them would take minutes to replay. Work takes no time in a
// scene, so this is a script.
import json { Json }
import web
import ./slow_game { level, quickest, slowest, tiny }
import ./workshop { check, delete, hire_author, publish, start, stop, store, Submission }

data Listed { id: Text, title: Text, author: Text, grid: List<Text>, solution: Text }
data Page is Json { rules_version: Int, levels: List<Listed>, next: Text? }

fn check_page_before_slow_level(api: web.Client, quick: Str) {
  page = json.parse(api.get("/levels?deleted=true&limit=1").body)
  shown = page.at("levels").item(0)
  check(page.at("levels").items().count() == 1 and shown.at("id").text() == quick, "it has Quick")
  check(shown.at("verdict").at("playable").bool(), "Quick is playable")
  check(page.at("next").opt_text() is not none, "there's another page")
}

// A level that has a verdict isn't accepted.
fn page_without_verdicts(api: web.Client, limit: Int, from: Str) -> Page {
  json.decode_strict<Page>(
    api.get("/levels?deleted=true&verdicts=false&limit={limit}&from={from}").body
  )
}

fn check_list_without_verdicts(api: web.Client, ids: [Text], levels: [Submission]) {
  ann = json.parse(api.get("/members").body).at("members").item(1).at("id").text()
  listed = List.filled_by(3, i => {
    Submission { title, grid, solution } = levels[i]
    Listed { id: ids[i], title, author: ann, grid, solution }
  })

  whole = page_without_verdicts(api, 50, "")
  check(whole == Page { rules_version: 2, levels: listed, next: none }, "every level is listed")

  first = page_without_verdicts(api, 2, "")
  second = page_without_verdicts(api, 2, first.next else panic("expected another page"))
  check(first.levels == listed[..2] and second.levels == listed[2..], "they're in pages")
}

fn main() {
  server = start()
  boss = workshop.log_in()
  publish(boss, version: 0, quickest())
  ann = hire_author(boss, "ann")
  levels = [tiny("Quick"), level("Long", moves: 999), tiny("Later")]
  ids = levels.map(new => store(ann, new))
  for id in ids { delete(ann, id) }
  publish(boss, version: 1, slowest())

  check_page_before_slow_level(ann, ids[0])

  bob = hire_author(boss, "bob")
  check_list_without_verdicts(bob, ids, levels)
  restored = json.parse(ann.post("/levels/{ids[2]}/restore", :empty).body)
  check(restored.at("verdict").at("playable").bool(), "Later is restored by its id")
  stop(server)
}
