// Takes the largest recipe, 100 settings on 100 scanners, through the built server, which is
// killed halfway through the installation.
import exec
import json { Json }
import settings
import web

const count = 100

// Starts the server, and waits until it says that it's ready.
fn start() -> exec.Child {
  program = settings.program("PROGRAM") else panic("PROGRAM isn't set")
  options = exec.Start {
    output: :pipe,
    error: :inherit,
    overrides: exec.any_environment(),
    env: [
      exec.Variable { name: "ADMIN_NAME", value: "boss" },
      exec.Variable { name: "ADMIN_PASSWORD", value: "boss password" },
    ],
  }

  :started(server) = exec.start(program, options) else panic("the server didn't start")
  if Exec.stream(server, :output)?.next() is none { panic("the server didn't start") }
  server
}

fn send(client: web.Client, method: Str, path: Url, take body: json.Writer) -> json.Doc {
  text = body.finish()
  request = web.Request { method, body: :bytes("application/json", text) }
  json.parse(client.request(path, request).body)
}

fn login_of(name: Str) -> json.Writer {
  json.object().put("name", name).put("password", "{name} password")
}

fn log_in(name: Str) -> web.Client {
  url = settings.url("URL") else panic("URL isn't set")
  var client = web.Client { site: web.site(url) }
  token = send(client, "POST", "/login", login_of(name)).at("token").text()
  client.auth = web.bearer_from_secret(token, url)
  client
}

fn hire(job: Str) -> web.Client {
  _ = send(log_in("boss"), "POST", "/people", login_of(job).put("job", job))
  log_in(job)
}

fn longest_name(n: Int) -> Text { n.zero_pad(40) }

// Returns an object that gives every setting this value.
fn every_setting<T: Json>(value: T) -> json.Writer {
  var object = json.object()
  for n in 0..count { object = object.put(longest_name(n), value) }
  object
}

fn main() {
  var server = start()
  (technologist, radiologist) = (hire("technologist"), hire("radiologist"))
  (physicist, manager) = (hire("physicist"), hire("service_manager"))
  (choice, reason) = ("c".repeat(64), "r".repeat(500))

  var scanners = List<Text>()
  for n in 0..count {
    scanners.push(longest_name(n))
    scanner = json.object().put("name", "CT").object("limits", every_setting([choice]))
    _ = send(physicist, "PUT", "/scanners/{scanners[n]}", scanner)
  }

  _ = send(
    physicist,
    "PUT",
    "/formulas/f",
    json.object().put("coefficient", 1).object("powers", json.object()),
  )
  _ = send(
    technologist,
    "POST",
    "/recipes",
    json.object().put("id", "r").put("name", "R").put("formula", "f"),
  )
  proposal = json.object()
    .put("reason", reason)
    .object("set", every_setting(choice))
    .put("add_scanners", scanners)
  id = send(technologist, "POST", "/recipes/r/changes", proposal).at("id").text()
  for reviewer in [radiologist, physicist] {
    _ = send(reviewer, "POST", "/changes/{id}/approvals", json.object().put("revision", 1))
  }

  for n, scanner in scanners {
    if n == count / 2 {
      _ = exec.stop(server, :kill, 0s)
      server = start()
    }

    report = json.object().put("scanner", scanner).object("settings", every_setting(choice))
    status = send(manager, "POST", "/changes/{id}/reports", report).at("status").text()
    if (status == "complete") != (n == count - 1) {
      panic("it wasn't completed by just the last report")
    }
  }

  recipe = json.parse(manager.get("/recipes/r").body)
  if recipe.at("scanners").at(scanners[0]).at("settings").at(longest_name(count - 1)).text()
      != choice {
    panic("the recipe doesn't have the new settings")
  }

  if exec.stop(server, :term, 10s) is not :exited(0) { panic("the server didn't stop cleanly") }
}
