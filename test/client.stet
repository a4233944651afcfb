// Helpers for the scripts, which start the built server and call it.
import exec
import json { Json }
import settings
import web

// Starts the server, and waits until it says that it's ready.
pub fn start() -> exec.Child {
  program = settings.program("PROGRAM") else panic("PROGRAM isn't set")
  options = exec.Start {
    output: :pipe,
    error: :inherit,
    overrides: exec.any_environment(),
    env: [
      exec.Variable { name: "ADMIN_NAME", value: "boss" },
      exec.Variable { name: "ADMIN_PASSWORD", value: "boss password" },
    ],
  }

  :started(server) = exec.start(program, options) else panic("the server didn't start")
  if Exec.stream(server, :output)?.next() is none { panic("the server didn't start") }
  server
}

pub fn send(client: web.Client, method: Str, path: Url, take body: json.Writer) -> json.Doc {
  text = body.finish()
  request = web.Request { method, body: :bytes("application/json", text) }
  json.parse(client.request(path, request).body)
}

fn login_of(name: Str) -> json.Writer {
  json.object().put("name", name).put("password", "{name} password")
}

fn log_in(name: Str) -> web.Client {
  url = settings.url("URL") else panic("URL isn't set")
  var client = web.Client { site: web.site(url) }
  token = send(client, "POST", "/login", login_of(name)).at("token").text()
  client.auth = web.bearer_from_secret(token, url)
  client
}

pub fn hire(job: Str) -> web.Client {
  _ = send(log_in("boss"), "POST", "/people", login_of(job).put("job", job))
  log_in(job)
}

pub fn longest_name(n: Int) -> Text { n.zero_pad(40) }

// Returns an object that gives each of `count` settings this value.
pub fn every_setting<T: Json>(count: Int, value: T) -> json.Writer {
  var object = json.object()
  for n in 0..count { object = object.put(longest_name(n), value) }
  object
}
