// Lists the deleted levels when one of them would take minutes to replay. Work takes no time in a
// scene, so this is a script.
import exec
import json
import web
import ./slow_game { level, slowed, tiny }
import ./workshop { check, delete, hire_author, send, start, store }

fn check_page_before_slow_level(api: web.Client, quick: Str) {
  page = json.parse(api.get("/levels?deleted=true&limit=1").body)
  shown = page.at("levels").item(0)
  check(page.at("levels").items().count() == 1 and shown.at("id").text() == quick, "it has Quick")
  check(shown.at("verdict").at("playable").bool(), "Quick is playable")
  check(page.at("next").opt_text() is not none, "there's another page")
}

fn main() {
  var server = start()
  boss = workshop.log_in()
  _ = send(boss, "PUT", "/rules", slowed(0, idle_rules: 0))
  ann = hire_author(boss, "ann")
  ids = [tiny("Quick"), level("Long", moves: 999), tiny("Later")].map(new => store(ann, new))
  for id in ids { delete(ann, id) }
  _ = send(boss, "PUT", "/rules", slowed(1, idle_rules: 197))

  check_page_before_slow_level(ann, ids[0])
  check(exec.stop(server, :term, 10s) is :exited(0), "the server stops cleanly")
}
