// Filters the deleted levels, when those after the only match would take a minute to replay. Work
// takes no time in a scene, so this is a script.
import exec
import json
import web
import ./slow_game { level, slowed, tiny }
import ./workshop { check, delete, hire_author, send, start, store }

// Returns the page's `next`.
fn check_first_page(api: web.Client, stuck: Str) -> Text {
  page = json.parse(api.get("/levels?deleted=true&playable=false&limit=1").body)
  check(
    page.at("levels").items().map(shown => copy shown.at("id").text()) == [stuck],
    "it has Stuck",
  )
  page.at("next").opt_text() else panic("expected another page")
}

fn main() {
  var server = start()
  boss = workshop.log_in()
  _ = send(boss, "PUT", "/rules", slowed(0, idle_rules: 0))
  ann = hire_author(boss, "ann")
  stuck = store(ann, tiny("Stuck", solution: "L"))
  delete(ann, stuck)
  for _ in 0..30 { delete(ann, store(ann, level("Long", moves: 999))) }

  next = check_first_page(ann, stuck)
  last = json.parse(boss.get("/levels?deleted=true&playable=false&limit=1&from={next}").body)
  check(last.at("levels").items().count() == 0, "the last page is empty")
  check(last.at("next").opt_text() is none, "nothing follows it")

  _ = send(boss, "PUT", "/rules", slowed(1, idle_rules: 1))
  check(check_first_page(ann, stuck) == next, "slower rules don't hold the first page up")
  check(exec.stop(server, :term, 10s) is :exited(0), "the server stops cleanly")
}
