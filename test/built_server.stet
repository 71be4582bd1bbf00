// Starts the built server, signs in to it and checks its answers, for the scripts in this folder.
import exec
import json { Json }
import settings
import web

data Login is Json { name: Text, password: Text }
data Joined is Json { id: Text, token: Text }
data Refusal is Json { error: Text }

pub data Member { id: Text, api: web.Client }

const password = "a long password"
pub const first_revision = `{"revision":1}`

// Starts the server, and waits until it says that it's ready.
pub fn start(more_settings: List<exec.EnvVar> = []) -> exec.Child {
  program = settings.program("PROGRAM") else panic("PROGRAM isn't set")
  options = exec.Start {
    output: :pipe,
    error: :inherit,
    overrides: exec.any_environment(),
    settings: [
      exec.EnvVar { name: "ADMIN_NAME", value: "boss" },
      exec.EnvVar { name: "ADMIN_PASSWORD", value: "a long password" },
    ] + more_settings,
  }

  :started(server) = exec.start(program, options) else panic("the server didn't start")
  if Exec.stream(server, :output)?.next() is none { panic("the server didn't start") }
  server
}

pub fn Member.admit(self, id: Str) {
  _ = @api.request("/developers/{id}", web.Request { method: "PUT" })
}

pub fn enter(url: Url, path: Url, name: Str) -> Member {
  var api = web.Client { site: web.site(url), timeout: 60s }
  joined = api.post_json<Joined>(path, json.encode(Login { name, password }))
  api.auth = web.bearer_from_secret(copy joined.token, url)
  Member { id: joined.id, api }
}

// "AAA", "AAB" and so on.
pub fn currencies(count: Int) -> List<Text> {
  List.filled_by(count, i => "A{Char(u8(65 + i / 26))}{Char(u8(65 + i % 26))}")
}

// The reply's status, with its code if it's a refusal, as in "409 closed".
pub fn outcome(member: Member, path: Url, body: json.Whole) -> Text {
  :response(reply) = member.api.send(path, web.Request { method: "POST", body: :json(body) })
    else panic("there was no reply")
  if reply.status < 400 { return "{reply.status}" }
  "{reply.status} {json.decode<Refusal>(reply.body).error}"
}

pub fn check<T: Equal + Shown>(what: Str, found: T, expected: T) {
  if found != expected { panic("{what}: found {found}, and expected {expected}") }
}
