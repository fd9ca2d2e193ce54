// Keeps the server busy while a script checks that some requests don't have to wait.
import cores
import error
import json
import tasks
import web
import ./slow_game { level }
import ./workshop { check, Sketch }

// Whether the request is still waiting after a few seconds. Its client then hangs up.
fn stalls<T: json.Json>(api: web.Client, method: Literal, path: Url, body: T) -> Bool {
  request = web.Request { method, body: :json(json.encode(body)), timeout: 3s }
  api.send(path, request) is not :response(_)
}

// Every search slot is taken while `checks` runs, for up to 30 s. The rules have to be the slowest.
pub fn behind_searches(api: web.Client, checks: concurrent fn() fails error.Error) {
  var endless = Sketch { grid: level("Endless", moves: 1).grid }
  endless.grid[16] = "G.".repeat(16)
  request = web.Request { method: "POST", body: :json(json.encode(endless)), timeout: 1m }
  tasks.race(
    () => tasks.each_index(max(cores.count(), 2), _ => { _ = api.send("/solve", request) }),
    () => {
      _ = tasks.sleep(1s)
      check(stalls(api, "POST", "/solve", Sketch { grid: ["@G"] }), "every slot is taken")
      checks() catch e { panic("{e}") }
    },
  )
}
