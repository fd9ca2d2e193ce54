// Keeps the server busy while a script checks that some requests don't have to wait.
import cores
import error
import json
import tasks
import web
import ./slow_game { level, slowest, tiny }
import ./workshop { check, Proposal, Sketch, store }

// Whether the request is still waiting after a few seconds. Its client then hangs up.
fn stalls<T: json.Json>(api: web.Client, method: Literal, path: Url, body: T) -> Bool {
  request = web.Request { method, body: :json(json.encode(body)), timeout: 3s }
  api.send(path, request) is not :response(_)
}

// Every search slot is taken while `checks` runs, for up to 30 s. The rules have to be the slowest.
pub fn behind_searches(api: web.Client, checks: concurrent fn() fails error.Error) {
  var endless = Sketch { grid: level("Endless", moves: 1).grid }
  endless.grid[16] = "G.".repeat(16)
  request = web.Request { method: "POST", body: :json(json.encode(endless)), timeout: 1m }
  tasks.race(
    () => tasks.each_index(max(cores.count(), 2), _ => { _ = api.send("/solve", request) }),
    () => {
      _ = tasks.sleep(1s)
      check(stalls(api, "POST", "/solve", Sketch { grid: ["@G"] }), "every slot is taken")
      checks() catch e { panic("{e}") }
    },
  )
}

// A publishing holds up every save while `checks` runs, and for minutes more, so the server has to
// be killed. The rules have to be quick ones, at this version.
pub fn behind_publishing(
  boss: web.Client,
  version: Int,
  checks: concurrent fn() fails error.Error,
) {
  _ = store(boss, level("Seconds", moves: 21))
  proposal = json.encode(Proposal(version, slowest()))
  tasks.race(
    () => {
      _ = boss.send("/rules", web.Request { method: "PUT", body: :json(proposal) })
    },
    () => {
      _ = tasks.sleep(1s)
      {
        // It ends by replaying this level, while other saves wait.
        _ = store(boss, level("Minutes", moves: 999))
        while not stalls(boss, "POST", "/levels", tiny("Quick")) { _ = tasks.sleep(1s) }
        checks()
      } catch e {
        panic("{e}")
      }
    },
  )
}
