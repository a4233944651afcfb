// Sends the largest audit and the largest spot check, 200 recipes of 200 settings, to the built
// server, and reads them back after a kill.
import exec
import json
import web
import ./client { every_setting, hire, longest_name, send, start }

const recipe_count = 200

fn audit(
  manager: web.Client,
  setting_count: Int,
  value: Str,
  is_spot_check: Bool = false,
) -> json.Doc {
  var readings = json.object()
  for n in 0..recipe_count {
    readings = readings.object(longest_name(n), every_setting(setting_count, value))
  }

  body = json.object()
    .put("reason", "r".repeat(500))
    .put("is_spot_check", is_spot_check)
    .object("recipes", readings)
  send(manager, "POST", "/scanners/ct/audits", body)
}

// Adds up a figure over the scanner's recipes. A page of large items ends early.
fn total(reader: web.Client, figure: fn(json.Node) -> Int fails json.Error) -> Int {
  var count = 0, from = ""
  loop {
    page = json.parse(reader.get("/scanners/ct/recipes?limit=200&from={from}").body)
    for item in page.at("items").items() { count += figure(item) }

    from = page.at("next").opt_text() else return count
  }
}

fn doubt_count(reader: web.Client) -> Int {
  total(reader, item => if item.at("is_in_doubt").bool() { 1 } else { 0 })
}

fn main() {
  var server = start()
  (technologist, radiologist) = (hire("technologist"), hire("radiologist"))
  (physicist, manager) = (hire("physicist"), hire("service_manager"))
  (approved, wrong) = ("a".repeat(64), "w".repeat(64))

  scanner = json.object().put("name", "CT").object("limits", every_setting(100, [approved]))
  _ = send(physicist, "PUT", "/scanners/ct", scanner)
  formula = json.object().put("coefficient", 1).object("powers", json.object())
  _ = send(physicist, "PUT", "/formulas/f", formula)
  for n in 0..recipe_count {
    recipe = json.object().put("id", longest_name(n)).put("name", "R").put("formula", "f")
    _ = send(technologist, "POST", "/recipes", recipe)
    proposal = json.object()
      .put("reason", "r")
      .object("set", every_setting(100, approved))
      .put("add_scanners", ["ct"])
    id = send(technologist, "POST", "/recipes/{longest_name(n)}/changes", proposal).at("id").text()
    _ = send(radiologist, "POST", "/changes/{id}/approvals", json.object().put("revision", 1))
    _ = send(physicist, "POST", "/changes/{id}/approvals", json.object().put("revision", 1))
  }

  _ = audit(manager, 100, approved)
  if doubt_count(manager) != 0 { panic("an audit that matched didn't complete every change") }

  _ = audit(manager, 1, wrong, is_spot_check: true)
  _ = audit(manager, 99, approved, is_spot_check: true)
  if doubt_count(manager) != recipe_count { panic("a partial spot check cleared a doubt") }
  _ = audit(manager, 100, approved, is_spot_check: true)
  if doubt_count(manager) != 0 { panic("a spot check of every setting left a doubt") }

  largest = [audit(manager, 200, wrong), audit(manager, 200, wrong, is_spot_check: true)]
  _ = exec.stop(server, :kill, 0s)
  server = start()
  if doubt_count(manager) != recipe_count { panic("a mismatch left a recipe out of doubt") }
  if total(manager, item => item.at("known_mismatches").items().count()) != recipe_count * 200 {
    panic("a setting that was found wrong isn't on show")
  }

  for sent in largest {
    saved = json.parse(manager.get("/audits/{sent.at("id").text()}").body)
    if saved.root().json() != sent.root().json() { panic("an audit doesn't read as it did") }
  }

  if exec.stop(server, :term, 10s) is not :exited(0) { panic("the server didn't stop cleanly") }
}
