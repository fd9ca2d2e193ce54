// Filters the deleted levels, when those after the only match would take a minute to replay. Work
// takes no time in a scene, so this is a script.
import json
import web
import ./slow_game { level, quickest, sliding, tiny }
import ./workshop { check, delete, hire_author, publish, start, stop, store }

// Returns the page's `next`.
fn check_first_page(api: web.Client, stuck: Str) -> Text {
  page = json.parse(api.get("/levels?deleted=true&playable=false&limit=1").body)
  check(
    page.at("levels").items().map(shown => copy shown.at("id").text()) == [stuck],
    "it has Stuck",
  )
  page.at("next").opt_text() else panic("expected another page")
}

fn main() {
  server = start()
  boss = workshop.log_in()
  publish(boss, version: 0, quickest())
  ann = hire_author(boss, "ann")
  stuck = store(ann, tiny("Stuck", solution: "L"))
  delete(ann, stuck)
  for _ in 0..30 { delete(ann, store(ann, level("Long", moves: 999))) }

  next = check_first_page(ann, stuck)
  last = json.parse(boss.get("/levels?deleted=true&playable=false&limit=1&from={next}").body)
  check(last.at("levels").items().count() == 0, "the last page is empty")
  check(last.at("next").opt_text() is none, "nothing follows it")

  publish(boss, version: 1, sliding(idle_rules: 1))
  check(check_first_page(ann, stuck) == next, "slower rules don't hold the first page up")
  stop(server)
}
