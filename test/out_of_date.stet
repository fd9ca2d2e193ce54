// Sends proposals that can't go ahead, and whose rules take minutes to replay. Each has to be
// answered without that. Work takes no time in a scene, so this is a script.
import ./slow_game { level, quickest, slowest }
import ./workshop {
  check, impatient, Proposal, publish, send, start, status_of, stop, store, with_key,
}

fn main() {
  server = start()
  api = impatient(workshop.log_in())
  keyed = with_key(api, "first")

  publish(keyed, version: 0, slowest())
  publish(api, version: 1, quickest())
  _ = store(api, level("Long", moves: 999))

  for version in [1, 3] {
    stale = Proposal(version, slowest())
    check(status_of(api, "POST", "/rules/preview", stale) == 409, "its preview is refused")
    check(status_of(api, "PUT", "/rules", stale) == 409, "another version is refused")
  }

  repeated = send(keyed, "PUT", "/rules", Proposal(0, slowest()))
  check(repeated.at("version").int() == 1, "a repeat gets its first reply")
  stop(server)
}
