// What the scripts use to start the built server and call it. A script is run in an empty folder,
// with the program's path in PROGRAM, a free port in PORT, and its address in URL.
import exec
import json { Json }
import settings
import web

data Login is Json { name: Text, password: Text }
data Session is Json { token: Text }
pub data Submission is Json { title: Text, grid: List<Text>, solution: Text }
pub data Sketch is Json { grid: List<Text> }
pub data Tile { name: Text, symbol: Text }
pub data Rule { name: Text, on: Text, direction: Text, before: Text, after: Text }
pub data Goal { tile: Text, at_most: Int }
pub data Ruleset { tiles: List<Tile>, rules: List<Rule>, win: List<Goal> }
pub data Proposal is Json { version: Int, ruleset: Ruleset }

const admin = Login { name: "boss", password: "a long password" }

// Starts the server, and waits until it says that it's ready.
pub fn start() -> exec.Child {
  program = settings.program("PROGRAM") else panic("PROGRAM isn't set")
  options = exec.Start {
    output: :pipe,
    error: :inherit,
    overrides: exec.any_environment(),
    settings: [
      exec.EnvVar { name: "ADMIN_NAME", value: "boss" },
      exec.EnvVar { name: "ADMIN_PASSWORD", value: "a long password" },
    ],
  }

  :started(server) = exec.start(program, options) else panic("the server didn't start")
  if Exec.stream(server, :output)?.next() is none { panic("the server didn't start") }
  server
}

pub fn log_in() -> web.Client {
  url = settings.url("URL") else panic("URL isn't set")
  var api = web.Client { site: web.site(url), timeout: 15m }
  token = api.post_json<Session>("/login", json.encode(admin)).token
  api.auth = web.bearer_from_secret(copy token, url)
  api
}

pub fn send<T: Json>(api: web.Client, method: Literal, path: Url, body: T) -> json.Doc {
  json.parse(
    api.request(path, web.Request {
      method,
      body: :json(json.encode(body)),
      max_body: 64 << 20,
    }).body
  )
}

// Sends a request that may be refused, and returns the reply's status.
pub fn status_of<T: Json>(api: web.Client, method: Literal, path: Url, body: T) -> Int {
  outcome = api.send(path, web.Request { method, body: :json(json.encode(body)) })
  :response(reply) = outcome else panic("the server didn't answer")
  reply.status
}

// Sends a request that has no body, and may be refused.
pub fn call(api: web.Client, method: Literal, path: Url) -> web.Response {
  :response(reply) = api.send(path, web.Request { method }) else panic("the server didn't answer")
  reply
}

pub fn check(holds: Bool, what: Literal) {
  if not holds { panic("expected that {what}") }
}
