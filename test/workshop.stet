// What the scripts use to start the built server and call it. A script is run in an empty folder,
// with the program's path in PROGRAM, a free port in PORT, and its address in URL.
import exec
import json { Json }
import settings
import web

data Login is Json { name: Text, password: Text }
data Session is Json { token: Text }
data NewRole is Json { role: Text }
pub data Submission is Json { title: Text, grid: List<Text>, solution: Text }
pub data Sketch is Json { grid: List<Text> }
pub data Tile { name: Text, symbol: Text }
pub data Rule { name: Text, on: Text, direction: Text, before: Text, after: Text }
pub data Goal { tile: Text, at_most: Int }
pub data Ruleset { tiles: List<Tile>, rules: List<Rule>, win: List<Goal> }
pub data Proposal is Json { version: Int, ruleset: Ruleset }

pub fn Proposal.new(version: Int, ruleset: Ruleset) -> Proposal { Proposal { version, ruleset } }

const admin = Login { name: "boss", password: "a long password" }

// Starts the server, and waits until it says that it's ready. A new folder gives a new workshop.
pub fn start(data_folder: Setting = "data") -> exec.Child {
  program = settings.program("PROGRAM") else panic("PROGRAM isn't set")
  options = exec.Start {
    output: :pipe,
    error: :inherit,
    overrides: exec.any_environment(),
    settings: [
      exec.EnvVar { name: "DATA", value: data_folder },
      exec.EnvVar { name: "ADMIN_NAME", value: "boss" },
      exec.EnvVar { name: "ADMIN_PASSWORD", value: "a long password" },
    ],
  }

  :started(server) = exec.start(program, options) else panic("the server didn't start")
  if Exec.stream(server, :output)?.next() is none { panic("the server didn't start") }
  server
}

// A clean stop waits for any work that's still going on, so it also shows that there's none.
pub fn stop(server: exec.Child, what: Literal = "the server stops cleanly") {
  check(exec.stop(server, :term, 10s) is :exited(0), what)
}

pub fn log_in() -> web.Client { begin_session("/login", admin) }

fn begin_session(path: Url, login: Login) -> web.Client {
  url = settings.url("URL") else panic("URL isn't set")
  var api = web.Client { site: web.site(url), timeout: 15m }
  token = api.post_json<Session>(path, json.encode(login)).token
  api.auth = web.bearer_from_secret(copy token, url)
  api
}

// This client gives up well before the server's limit of 30 s, so each answer has to be prompt.
pub fn impatient(api: web.Client) -> web.Client { web.Client { ..api, timeout: 20s } }

pub fn hire_author(boss: web.Client, name: Str) -> web.Client {
  api = begin_session("/join", Login { name, password: admin.password })
  set_role(boss, name, "author")
  impatient(api)
}

pub fn set_role(boss: web.Client, name: Str, role: Str) {
  listed = json.parse(boss.get("/members").body)
  for member in listed.at("members").items() {
    if member.at("name").text() != name { continue }
    status = status_of(boss, "PUT", "/members/{member.at("id").text()}/role", NewRole { role })
    check(status == 204, "the role is set")
  }
}

pub fn with_key(api: web.Client, key: Str) -> web.Client {
  web.Client { ..api, headers: [("idempotency-key", key)] }
}

// `version` is the one that's being replaced.
pub fn publish(api: web.Client, version: Int, ruleset: Ruleset) {
  _ = send(api, "PUT", "/rules", Proposal(version, ruleset))
}

// Returns the new level's id.
pub fn store(api: web.Client, level: Submission) -> Text {
  send(api, "POST", "/levels", level).at("id").text()
}

pub fn delete(api: web.Client, id: Str) {
  check(call(api, "DELETE", "/levels/{id}").status == 204, "the level is deleted")
}

pub fn delete_all_but(api: web.Client, kept: [Text]) {
  listed = json.parse(api.get("/levels?limit=200").body)
  for id in listed.at("levels").items().map(shown => copy shown.at("id").text()) {
    if not kept.has(id) { delete(api, id) }
  }
}

pub fn send<T: Json>(api: web.Client, method: Literal, path: Url, body: T) -> json.Doc {
  json.parse(
    api.request(path, web.Request {
      method,
      body: :json(json.encode(body)),
      max_body: 64 << 20,
    }).body
  )
}

// Sends a request that may be refused, and returns the reply's status.
pub fn status_of<T: Json>(api: web.Client, method: Literal, path: Url, body: T) -> Int {
  reply_to(api, method, path, body).status
}

pub fn reply_to<T: Json>(api: web.Client, method: Literal, path: Url, body: T) -> web.Response {
  outcome = api.send(path, web.Request { method, body: :json(json.encode(body)) })
  :response(reply) = outcome else panic("the server didn't answer")
  reply
}

// Sends a request that has no body, and may be refused.
pub fn call(api: web.Client, method: Literal, path: Url) -> web.Response {
  :response(reply) = api.send(path, web.Request { method }) else panic("the server didn't answer")
  reply
}

pub fn error_code(reply: web.Response) -> Text { json.parse(reply.body).at("error").text() }

pub fn check(holds: Bool, what: Literal) {
  if not holds { panic("expected that {what}") }
}
