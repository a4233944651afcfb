// These tests run the real server on a simulated network, disk and clock. Those here are about
// the admin's handover, or every route at once. The rest are in scenes/, with a file for each
// subject.
import json
import server/access_test { Customer }
import server/request_search
import server/scenarios { TestClient, power_loss, start }
import ./scenes/departments {
  ct_score, first_version, new_ct, old_ct, only_mas, running_department, why,
}
import ./scenes/team {
  approve, hire, hire_team, log_in, new_person, new_recipe, refusal, Team, try_log_in,
}

with scenarios

pub fn with_server(scene: fn()) {
  scenarios.run(main, settings: ["ADMIN_NAME=boss", "ADMIN_PASSWORD=boss password"], scene)
}

fn start_as(name: Str) {
  start(["ADMIN_NAME={name}", "ADMIN_PASSWORD={name} password"])
}

fn expect_shut_out(name: Str, old_session: TestClient) {
  expect old_session.get("/recipes").status() == 401
  expect old_session.post("/people", new_person("accomplice", :radiologist)).status() == 401
  expect refusal(try_log_in(name, "{name} password")) == "403 shut_out"
}

test "a new admin takes over from the old one, and the staff carry on" {
  with_server(() => {
    (team, boss) = (running_department(), log_in("boss"))
    change = team.propose(`{"reason":"r","set":{"kvp":80}}`)
    _ = approve(team.rita, change, 1)
    (people, shown) = (boss.get("/people"), boss.get(change))

    start_as("chief")
    expect_shut_out("boss", boss)
    expect team.tess.get("/people").body == people.body and team.tess.get(change).body == shown.body
    expect approve(team.phil, change, 1).text_at("status") == "approved"

    chief = log_in("chief")
    expect chief.post("/people", new_person("ann", :radiologist)).status() == 201
    expect chief.post("/people/{people.text_at("items.3.id")}/disable", "").status() == 204
    expect_shut_out("sam", team.sam)
  })
}

test "a start that adds nobody shuts nobody out, and lets nobody back in" {
  with_server(() => {
    (tess, boss) = (hire("tess", :technologist), log_in("boss"))
    start_as("chief")
    chief = log_in("chief")
    for n, name in ["chief", "boss", "tess", "", "Boss", "Tess"] {
      start_as(name)
      expect chief.post("/people", new_person("ann{n}", :physicist)).status() == 201
      expect tess.post("/people", new_person("bob", :physicist)).status() == 403
      expect_shut_out("boss", boss)
    }

    // Nor does one whose admin can't be added.
    start(["ADMIN_NAME=third", "ADMIN_PASSWORD=x"])
    expect chief.post("/people", new_person("cat", :physicist)).status() == 201

    start_as("third")
    expect_shut_out("chief", chief)
    expect_shut_out("boss", boss)
    expect log_in("third").post("/people", new_person("bob", :physicist)).status() == 201
  })
}

// Saves a second admin with no handover, as earlier builds could.
fn add_deputy() {
  with saved_state.Store = database.open() {
    members.add_admin_from_env("DEPUTY_NAME", "DEPUTY_PASSWORD", database, admin_role)
    database.close()
  }
}

fn main_with_deputy() -> u8 {
  add_deputy() catch _ { return 1 }
  main()
}

test "several saved admins all stay until the next handover" {
  scenarios.run(main_with_deputy, () => {
    start_as("boss")
    start(["DEPUTY_NAME=deputy", "DEPUTY_PASSWORD=deputy password"])
    (boss, deputy) = (log_in("boss"), log_in("deputy"))
    start_as("deputy")
    expect boss.post("/people", new_person("ann", :physicist)).status() == 201
    expect deputy.post("/people", new_person("bob", :physicist)).status() == 201

    start_as("chief")
    expect_shut_out("boss", boss)
    expect_shut_out("deputy", deputy)
  })
}

test "whatever fails in a handover, just one admin is left" {
  with_server(() => {
    boss = log_in("boss")
    simulate(() => start_as("chief"))
    if try_log_in("chief", "chief password").status() == 200 {
      expect_shut_out("boss", boss)
    } else {
      expect boss.post("/people", new_person("ann", :physicist)).status() == 201
    }

    power_loss()
    start([])
    expect_shut_out("boss", boss)
    expect log_in("chief").post("/people", new_person("bob", :physicist)).status() == 201
  })
}

// The next two tests find each route by themselves. They copy these requests, which take changes
// through every status and leave one in review and one approved.
fn set_up_department(name: Str) -> Customer {
  team = hire_team("{name}-")
  Team { tess, rita, phil, sam } = team
  _ = phil.put("/scanners/new", new_ct)
  _ = phil.put("/scanners/old", old_ct)
  _ = phil.put("/formulas/ct", ct_score)
  for fate in ["complete", "rejected", "withdrawn", "approved", "in_review"] {
    recipe = "{name}-{fate}"
    _ = tess.post("/recipes", new_recipe(recipe))
    change = "/changes/{tess.post("/recipes/{recipe}/changes", first_version).text_at("id")}"
    _ = team.rule(change, "old", "mas", `{"use_value":180}`)
    if fate == "withdrawn" { _ = tess.post("{change}/withdraw", why) }
    if fate is "withdrawn" | "in_review" { continue }

    _ = team.approve(change)
    _ = team.report(change, "new", `{"kvp":120,"mas":200}`)
    if fate == "rejected" { _ = rita.post("{change}/reject", why) }
    if fate == "complete" { _ = team.report(change, "old", `{"kvp":120,"mas":180}`) }
  }

  readings = `"NAME-complete":{"kvp":120,"mas":600},"NAME-approved":{"kvp":120,"mas":200}`
  _ = team.audit("new", readings.replace("NAME", name))
  _ = team.spot_check("old", only_mas("200", "{name}-approved"))

  boss = log_in("boss")
  _ = hire("{name}-leaver", :technologist)
  _ = boss.post(
    "/people/{try_log_in("{name}-leaver", "{name}-leaver password").text_at("id")}/disable",
    "",
  )
  _ = hire("{name}-careful", :technologist).post(
    "/password",
    json.object()
      .put("old_password", "{name}-careful password")
      .put("new_password", "a better one")
      .finish(),
  )
  Customer {
    people: [phil, rita, tess, sam],
    staff: [boss],
    refused: [
      (tess, "POST PUT /* except /login /logout /password /recipes/* /changes/:id/withdraw"),
      (
        rita,
        "POST PUT /* except /login /logout /password /changes/:id/rulings /changes/:id/approvals /changes/:id/reject",
      ),
      (
        phil,
        "POST /people/* /recipes/* /changes/:id/reports /changes/:id/withdraw /scanners/:id/audits",
      ),
      (
        sam,
        "POST PUT /* except /login /logout /password /changes/:id/reports /scanners/:id/audits",
      ),
    ],
  }
}

test "strangers are kept out, and each person is kept to their job" {
  set_time_limit(5m)
  access_test.run(with_server, set_up_department, [:shared("/*")])
}

test "no sequence of requests breaks a rule or causes a panic" (seed: request_search.Seed) {
  set_time_limit(5m)
  request_search.run(with_server, seed, set_up_department)
}
