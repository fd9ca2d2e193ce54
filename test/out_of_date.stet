// Sends proposals that can't go ahead, and whose rules take minutes to replay. Each has to be
// answered without that. Work takes no time in a scene, so this is a script.
import exec
import web
import ./slow_game { level, quickest, slowest }
import ./workshop { check, Proposal, publish, send, start, status_of }

fn main() {
  var server = start()
  api = web.Client { ..workshop.log_in(), timeout: 20s }
  with_key = web.Client {
    ..workshop.log_in(),
    timeout: 20s,
    headers: [("idempotency-key", "first")],
  }

  publish(with_key, version: 0, slowest())
  publish(api, version: 1, quickest())
  _ = send(api, "POST", "/levels", level("Long", moves: 999))

  for version in [1, 3] {
    stale = Proposal(version, slowest())
    check(status_of(api, "POST", "/rules/preview", stale) == 409, "its preview is refused")
    check(status_of(api, "PUT", "/rules", stale) == 409, "another version is refused")
  }

  repeated = send(with_key, "PUT", "/rules", Proposal(0, slowest()))
  check(repeated.at("version").int() == 1, "a repeat gets its first reply")
  check(exec.stop(server, :term, 10s) is :exited(0), "the server stops cleanly")
}
