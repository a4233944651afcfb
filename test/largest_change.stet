// Takes the largest recipe, 100 settings on 100 scanners, through the built server, which is
// killed halfway through the installation.
import exec
import json
import ./client { every_setting, hire, longest_name, send, start }

const count = 100

fn main() {
  var server = start()
  (technologist, radiologist) = (hire("technologist"), hire("radiologist"))
  (physicist, manager) = (hire("physicist"), hire("service_manager"))
  (choice, reason) = ("c".repeat(64), "r".repeat(500))

  var scanners = List<Text>()
  for n in 0..count {
    scanners.push(longest_name(n))
    scanner = json.object().put("name", "CT").object("limits", every_setting(count, [choice]))
    _ = send(physicist, "PUT", "/scanners/{scanners[n]}", scanner)
  }

  _ = send(
    physicist,
    "PUT",
    "/formulas/f",
    json.object().put("coefficient", 1).object("powers", json.object()),
  )
  _ = send(
    technologist,
    "POST",
    "/recipes",
    json.object().put("id", "r").put("name", "R").put("formula", "f"),
  )
  proposal = json.object()
    .put("reason", reason)
    .object("set", every_setting(count, choice))
    .put("add_scanners", scanners)
  id = send(technologist, "POST", "/recipes/r/changes", proposal).at("id").text()
  for reviewer in [radiologist, physicist] {
    _ = send(reviewer, "POST", "/changes/{id}/approvals", json.object().put("revision", 1))
  }

  for n, scanner in scanners {
    if n == count / 2 {
      _ = exec.stop(server, :kill, 0s)
      server = start()
    }

    report = json.object().put("scanner", scanner).object("settings", every_setting(count, choice))
    status = send(manager, "POST", "/changes/{id}/reports", report).at("status").text()
    if (status == "complete") != (n == count - 1) {
      panic("it wasn't completed by just the last report")
    }
  }

  recipe = json.parse(manager.get("/recipes/r").body)
  if recipe.at("scanners").at(scanners[0]).at("settings").at(longest_name(count - 1)).text()
      != choice {
    panic("the recipe doesn't have the new settings")
  }

  if exec.stop(server, :term, 10s) is not :exited(0) { panic("the server didn't stop cleanly") }
}
