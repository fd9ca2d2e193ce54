// Deletes levels that new rules make very slow, which mustn't hold up a request that doesn't show
// their verdicts. Work takes no time in a scene, so this is a script.
import json { Json }
import web
import ./slow_game { level, quickest, sliding, slowest, tiny }
import ./workshop {
  call, check, delete, hire_author, impatient, Proposal, publish, start, status_of, stop, store,
  Submission,
}

// ## Pages

data Listed { id: Text, title: Text, author: Text, grid: List<Text>, solution: Text }
data Page is Json { rules_version: Int, levels: List<Listed>, next: Text? }

fn check_page_before_slow_level(api: web.Client, quick: Str) {
  page = json.parse(api.get("/levels?deleted=true&limit=1").body)
  shown = page.at("levels").item(0)
  check(page.at("levels").items().count() == 1 and shown.at("id").text() == quick, "it has Quick")
  check(shown.at("verdict").at("playable").bool(), "Quick is playable")
  check(page.at("next").opt_text() is not none, "there's another page")
}

// A level that has a verdict isn't accepted.
fn page_without_verdicts(api: web.Client, limit: Int, from: Str) -> Page {
  json.decode_strict<Page>(
    api.get("/levels?deleted=true&verdicts=false&limit={limit}&from={from}").body
  )
}

fn check_list_without_verdicts(api: web.Client, ids: [Text], levels: [Submission]) {
  ann = json.parse(api.get("/members").body).at("members").item(1).at("id").text()
  listed = List.filled_by(3, i => {
    Submission { title, grid, solution } = levels[i]
    Listed { id: ids[i], title, author: ann, grid, solution }
  })

  whole = page_without_verdicts(api, 50, "")
  check(whole == Page { rules_version: 2, levels: listed, next: none }, "every level is listed")

  first = page_without_verdicts(api, 2, "")
  second = page_without_verdicts(api, 2, first.next else panic("expected another page"))
  check(first.levels == listed[..2] and second.levels == listed[2..], "they're in pages")
}

// One of three deleted levels would take minutes to replay.
fn pages() {
  server = start("pages")
  boss = workshop.log_in()
  publish(boss, version: 0, quickest())
  ann = hire_author(boss, "ann")
  levels = [tiny("Quick"), level("Long", moves: 999), tiny("Later")]
  ids = levels.map(new => store(ann, new))
  for id in ids { delete(ann, id) }
  publish(boss, version: 1, slowest())

  check_page_before_slow_level(ann, ids[0])

  bob = hire_author(boss, "bob")
  check_list_without_verdicts(bob, ids, levels)
  restored = json.parse(ann.post("/levels/{ids[2]}/restore", :empty).body)
  check(restored.at("verdict").at("playable").bool(), "Later is restored by its id")
  stop(server)
}

// ## Filtered pages

// Returns the page's `next`.
fn check_first_page(api: web.Client, stuck: Str) -> Text {
  page = json.parse(api.get("/levels?deleted=true&playable=false&limit=1").body)
  check(
    page.at("levels").items().map(shown => copy shown.at("id").text()) == [stuck],
    "it has Stuck",
  )
  page.at("next").opt_text() else panic("expected another page")
}

// The levels after the only match would take a minute to replay.
fn filtered_pages() {
  server = start("filtered_pages")
  boss = workshop.log_in()
  publish(boss, version: 0, quickest())
  ann = hire_author(boss, "ann")
  stuck = store(ann, tiny("Stuck", solution: "L"))
  delete(ann, stuck)
  for _ in 0..30 { delete(ann, store(ann, level("Long", moves: 999))) }

  next = check_first_page(ann, stuck)
  last = json.parse(boss.get("/levels?deleted=true&playable=false&limit=1&from={next}").body)
  check(last.at("levels").items().count() == 0, "the last page is empty")
  check(last.at("next").opt_text() is none, "nothing follows it")

  publish(boss, version: 1, sliding(idle_rules: 1))
  check(check_first_page(ann, stuck) == next, "slower rules don't hold the first page up")
  stop(server)
}

// ## Rule changes

// Only the deleted list and a restore may replay a deleted level.
fn rule_changes() {
  server = start("rule_changes")
  api = impatient(workshop.log_in())
  publish(api, version: 0, quickest())
  id = store(api, level("Long", moves: 999))
  shown = api.get("/levels/{id}").body
  delete(api, id)

  slow = Proposal(1, slowest())
  check(status_of(api, "POST", "/rules/preview", slow) == 200, "it doesn't hold up a preview")
  check(status_of(api, "PUT", "/rules", slow) == 200, "it doesn't hold up a publishing")

  publish(api, version: 2, quickest())
  check(call(api, "POST", "/levels/{id}/restore").body == shown, "it comes back as it was")
  stop(server)
}

fn main() {
  pages()
  filtered_pages()
  rule_changes()
}
