// Sends proposals that can't go ahead, and whose rules take minutes to replay. Each has to be
// answered without that. Work takes no time in a scene, so this is a script.
import exec
import web
import ./slow_game { level, proposal }
import ./workshop { check, send, start, status_of }

fn main() {
  var server = start()
  api = web.Client { ..workshop.log_in(), timeout: 20s }
  with_key = web.Client {
    ..workshop.log_in(),
    timeout: 20s,
    headers: [("idempotency-key", "first")],
  }

  _ = send(with_key, "PUT", "/rules", proposal(0, is_slow: true))
  _ = send(api, "PUT", "/rules", proposal(1, is_slow: false))
  _ = send(api, "POST", "/levels", level("Long", moves: 999))

  for version in [1, 3] {
    stale = proposal(version, is_slow: true)
    check(status_of(api, "POST", "/rules/preview", stale) == 409, "its preview is refused")
    check(status_of(api, "PUT", "/rules", stale) == 409, "another version is refused")
  }

  repeated = send(with_key, "PUT", "/rules", proposal(0, is_slow: true))
  check(repeated.at("version").int() == 1, "a repeat gets its first reply")
  check(exec.stop(server, :term, 10s) is :exited(0), "the server stops cleanly")
}
