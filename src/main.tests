// These tests run the real server on a simulated network, disk and clock.
import json
import tasks
import server/access_test { Customer }
import server/request_search
import server/scenarios { Reply, TestClient, kill, power_loss, start }
import ./scenes/departments {
  add_b, chest_at, chest_reading, ct_score, first_version, head_at, head_reading, mas_90, new_ct,
  no_kernel, old_ct, only_mas, running_department, two_rooms, why,
}
import ./scenes/team {
  approve, audited_line, awaited_lists, exposure_lists, hire, hire_team, log_in, new_person,
  new_recipe, refusal, send_audit, Team, try_log_in,
}

with scenarios

pub fn with_server(scene: fn()) {
  scenarios.run(main, settings: ["ADMIN_NAME=boss", "ADMIN_PASSWORD=boss password"], scene)
}

test "a setting that's left out is a mismatch in a full audit, and not in a spot check" {
  with_server(() => {
    team = two_rooms(chest_on: ["a"])
    spot = team.spot_check("a", only_mas("100.0"))
    expect spot.json_at("findings.head")
      == `{"expected":`
        + head_at("100")
        + `,"settings":{"mas":100},"not_read":["kernel","kvp"],"mismatches":[],`
        + `"exposure":{"trend":"same","before":12000,"after":12000,"ratio":1}}`
    expect spot.json_at("highlights")
      == `{"mismatches":[],"exposure_increases":[],"exposure_unknown":[],"not_audited":["chest"],`
        + `"unsettled":[]}`
    expect team.in_doubt("head") == `[]` and team.last_audits("a") == ["null", spot.json_at("id")]

    for full in [
      team.audit("a", only_mas("100.0")),
      send_audit(team.sam, "a", only_mas("100.0"), is_spot_check: "false"),
    ] {
      expect full.json_at("findings.head.mismatches")
        == `[{"setting":"kvp","approved":120,"reported":null},`
          + `{"setting":"kernel","approved":"soft","reported":null}]`
      expect full.json_at("findings.head.not_read") == `[]`
        and full.text_at("findings.head.exposure.trend") == "unknown"
    }

    expect team.in_doubt("head") == `["a"]`
  })
}

test "a spot check's mismatch puts a scanner in doubt for just that recipe" {
  with_server(() => {
    team = two_rooms(chest_on: ["a"])
    spot = team.spot_check("a", only_mas("300") + "," + chest_reading("50"))
    expect spot.json_at("findings.head.mismatches")
      == `[{"setting":"mas","approved":100,"reported":300}]`
    expect spot.json_at("findings.head.exposure")
      == `{"trend":"increase","before":12000,"after":36000,"ratio":3}`
    expect spot.json_at("findings.chest.mismatches") == `[]`
      and spot.json_at("findings.chest.not_read") == `[]`
    expect spot.json_at("highlights.mismatches") == `["head"]`
      and exposure_lists(spot) == `["head"] []`
    expect team.in_doubt("head") == `["a"]` and team.in_doubt("chest") == `[]`
  })
}

test "a spot check is scored with each unread setting at its expected value" {
  with_server(() => {
    team = two_rooms(chest_on: ["a"])
    var findings = List<Reply>()
    for (found, mismatch_count, trend, lists) in [
      (`{"mas":100.000001}`, 1, "increase", `["head"] []`),
      (`{"mas":"auto"}`, 1, "unknown", `[] ["head"]`),
      (`{"kernel":"bone"}`, 1, "same", `[] []`),
      (`{"kvp":80,"mas":150}`, 2, "same", `[] []`),
      (`{"pitch":1}`, 1, "same", `[] []`),
    ] {
      spot = team.spot_check("b", `"head":` + found)
      expect spot.int_at("findings.head.mismatches.size") == mismatch_count
      expect spot.text_at("findings.head.exposure.trend") == trend and exposure_lists(spot) == lists
      findings.push(spot)
    }

    expect findings[1].json_at("findings.head.exposure")
      == `{"trend":"unknown","before":12000,"after":null,"ratio":null}`
    expect findings[4].json_at("findings.head.mismatches")
      == `[{"setting":"pitch","approved":null,"reported":1}]`
    expect findings[4].json_at("findings.head.not_read") == `["kernel","kvp","mas"]`
  })
}

test "a spot check that reads nothing of a recipe, or that no audit could be, is refused whole" {
  with_server(() => {
    team = two_rooms(chest_on: ["a"])
    expect send_audit(team.sam, "a", only_mas("300") + `,"chest":{}`, is_spot_check: "true")
        .status()
      == 400
    for flag in [`"yes"`, "1", "null"] {
      expect send_audit(team.sam, "a", only_mas("300"), is_spot_check: flag).status() == 400
    }

    expect refusal(send_audit(team.sam, "b", only_mas("50", "chest"), is_spot_check: "true"))
      == "422 not_in_recipe"
    expect refusal(send_audit(team.tess, "a", only_mas("300"), is_spot_check: "true"))
      == "403 not_your_job"
    for scanner in ["a", "b"] {
      expect team.tess.get("/scanners/{scanner}/audits").int_at("items.size") == 0
    }

    expect team.in_doubt("head") == `[]` and team.in_doubt("chest") == `[]`
  })
}

test "spot checks and full audits are told apart, after a restart too" {
  with_server(() => {
    team = two_rooms(chest_on: ["a"])
    full = team.audit("b", head_reading("100"))
    spot = team.spot_check("b", `"head":{"kvp":100}`)
    kill()
    start([])

    listed = team.tess.get("/scanners/b/audits")
    expect listed.int_at("items.size") == 2
    for n, (audit, flag) in [(spot, "true"), (full, "false")] {
      expect listed.json_at("items.{n}.id") == audit.json_at("id")
      expect listed.json_at("items.{n}.is_spot_check") == flag
        and audit.json_at("is_spot_check") == flag
      expect team.tess.get("/audits/{audit.text_at("id")}").body == audit.body
    }
  })
}

test "a spot check clears a doubt only if it reads every expected setting" {
  with_server(() => {
    team = two_rooms(chest_on: ["a"])
    _ = team.audit("a", head_reading("100").replace("soft", "bone"))
    for found in [`{"kvp":120,"mas":100}`, `{"kernel":"soft"}`] {
      spot = team.spot_check("a", `"head":` + found)
      expect spot.json_at("highlights.mismatches") == `[]` and team.in_doubt("head") == `["a"]`
    }

    _ = team.spot_check("a", head_reading("100"))
    expect team.in_doubt("head") == `[]`
  })
}

test "a spot check's mismatch restarts a review, and the history has just what was read" {
  with_server(() => {
    team = two_rooms(chest_on: ["a"])
    change = team.propose(mas_90)
    _ = approve(team.rita, change, 1)
    half_approved = team.record_of(change)
    _ = team.spot_check("a", only_mas("100"))
    expect team.record_of(change) == half_approved

    spot = team.spot_check("a", only_mas("50"))
    expect spot.text_at("findings.head.exposure.trend") == "decrease"
    shown = team.rita.get(change)
    expect shown.int_at("revision") == 2
      and shown.json_at("approvals") == `{"radiologist":null,"physicist":null}`
    expect team.in_doubt("head") == `["a"]`
    expect team.history(change)
      == half_approved.1 + [audited_line(spot, 2, "in_review", `{"mas":50}`)]
  })
}

test "a spot check's mismatch takes a confirmation back, and is shown with just what was read" {
  with_server(() => {
    team = two_rooms(chest_on: ["a"])
    change = team.propose(mas_90)
    _ = team.approve(change)
    _ = team.report(change, "a", head_at("90"))
    spot = team.spot_check("a", only_mas("100"))
    expect spot.text_at("findings.head.exposure.trend") == "increase"
      and spot.int_at("findings.head.exposure.before") == 10_800
      and spot.int_at("findings.head.exposure.after") == 12_000

    kill()
    start([])
    shown = team.rita.get(change)
    expect awaited_lists(shown) == `["a","b"] ["a"]`
    expect shown.json_at("scanners.a.report.settings") == `{"mas":100}`
    expect shown.json_at("scanners.a.report.mismatches")
      == `[{"setting":"mas","approved":90,"reported":100}]`
    expect team.report(change, "b", head_at("90")).text_at("status") == "approved"
    expect team.report(change, "a", head_at("90")).text_at("status") == "complete"
  })
}

test "a spot check's mismatch makes an approved change wait for a scanner that it didn't affect" {
  with_server(() => {
    team = two_rooms(chest_on: ["a"])
    change = team.propose(add_b, "chest")
    approvals = team.approve(change).json_at("approvals")
    untouched = team.record_of(change)
    _ = team.spot_check("a", only_mas("50", "chest"))
    expect team.record_of(change) == untouched

    _ = team.spot_check("a", only_mas("200", "chest"))
    shown = team.rita.get(change)
    expect shown.text_at("status") == "approved" and shown.int_at("revision") == 1
    expect shown.json_at("approvals") == approvals and awaited_lists(shown) == `["a","b"] ["a"]`
    expect shown.json_at("scanners.a.is_affected") == "true"
      and shown.json_at("scanners.a.is_in_doubt") == "true"
  })
}

test "a spot check completes a change only if it reads every approved setting" {
  with_server(() => {
    team = two_rooms(chest_on: ["a"])
    change = team.propose(mas_90)
    _ = team.approve(change)
    _ = team.report(change, "b", head_at("90"))
    waiting = team.record_of(change)
    for scanner in ["a", "b"] {
      spot = team.spot_check(scanner, only_mas("90"))
      expect team.record_of(change) == waiting
        and team.last_audits(scanner).last() == spot.json_at("id")
    }

    // An ordinary report still has to have them all, even straight after a spot check.
    _ = team.spot_check("a", only_mas("100"))
    expect team.report(change, "a", `{"mas":90}`).int_at("scanners.a.report.mismatches.size") == 2
    _ = team.spot_check("a", head_reading("90"))
    expect team.rita.get(change).text_at("status") == "complete"
  })
}

test "a spot check can't show that a setting which a change removes is gone" {
  with_server(() => {
    team = two_rooms(chest_on: ["a"])
    change = team.propose(`{"reason":"r","remove":["kernel"]}`)
    _ = team.approve(change)
    _ = team.report(change, "b", no_kernel)
    waiting = team.record_of(change)
    expect team.spot_check("a", `"head":` + no_kernel).json_at("findings.head.not_read") == `[]`
    expect team.record_of(change) == waiting
    _ = team.audit("a", `"head":` + no_kernel)
    expect team.rita.get(change).text_at("status") == "complete"

    // Once that's confirmed, the kernel no longer stands in a spot check's way.
    _ = team.spot_check("a", only_mas("300"))
    _ = team.spot_check("a", `"head":` + no_kernel)
    expect team.in_doubt("head") == `[]`
  })
}

test "a spot check can't show that an extra setting which was found is gone" {
  with_server(() => {
    team = two_rooms(chest_on: ["a"])
    for found in [`"head":{"pitch":1}`, only_mas("300"), head_reading("100")] {
      _ = team.spot_check("a", found)
      expect team.in_doubt("head") == `["a"]`
    }

    _ = team.audit("a", head_reading("300"))
    _ = team.spot_check("a", head_reading("100"))
    expect team.in_doubt("head") == `[]`
  })
}

test "a spot check can't show that a setting which a stopped change gave, or had reported, is gone" {
  with_server(() => {
    team = two_rooms(chest_on: ["a"])
    source = each("proposal", "ruling", "report")
    proposal = if source == "proposal" { `{"reason":"r","set":{"kernel":"bone"}}` } else { mas_90 }
    change = team.propose(proposal, "chest")
    if source == "ruling" { _ = team.rule(change, "a", "kernel", `{"use_value":"bone"}`) }
    _ = team.approve(change)
    if source == "report" {
      for found in [head_at("90"), chest_at("50")] { _ = team.report(change, "a", found) }
    }

    // New limits send the change back, and the ruling is then taken back.
    if source == "ruling" {
      _ = team.phil.put("/scanners/a", new_ct)
      expect team.rule(change, "a", "kernel", `"follow_master"`).status() == 200
    }

    _ = team.rita.post("{change}/reject", why)
    _ = team.tess.post("{team.propose(why, "chest")}/withdraw", why)
    _ = team.spot_check("a", chest_reading("50"))
    expect team.in_doubt("chest") == `["a"]`
    _ = team.audit("a", chest_reading("50"))
    expect team.in_doubt("chest") == `[]`
  })
}

test "if a spot check's partial match races the last report, the change completes either way" {
  with_server(() => {
    team = two_rooms(chest_on: ["a"])
    change = team.propose(mas_90)
    _ = team.approve(change)
    _ = team.report(change, "a", head_at("90"))
    statuses = simulate(only: [], () => tasks.map_index(2, i => {
      if i == 0 { return team.report(change, "b", head_at("90")).status() }
      send_audit(team.sam, "a", only_mas("90"), is_spot_check: "true").status()
    }))

    expect statuses == [200, 201] and team.in_doubt("head") == `[]`
    expect team.rita.get(change).text_at("status") == "complete"
  })
}

// Returns `known_mismatches` for the scanner's one recipe, as JSON.
fn Team.known_mismatches(self, scanner: Str) -> Text {
  @rita.get("/scanners/{scanner}/recipes").json_at("items.0.known_mismatches")
}

const wrong_kernel = `{"setting":"kernel","approved":"soft","reported":"bone"}`
const wrong_mas = `{"setting":"mas","approved":100,"reported":300}`

test "a setting that's found wrong stays on show until it's read again" {
  with_server(() => {
    team = two_rooms()
    for (found, known) in [
      (`{"mas":300}`, "[{wrong_mas}]"),
      (`{"kvp":120}`, "[{wrong_mas}]"),
      (`{"kernel":"bone"}`, "[{wrong_kernel},{wrong_mas}]"),
      (`{"mas":100}`, "[{wrong_kernel}]"),
    ] {
      spot = team.spot_check("a", `"head":` + found)
      expect team.known_mismatches("a") == known and team.known_mismatches("b") == "[]"
      expect team.last_audits("a") == [spot.json_at("id")]
    }

    kill()
    start([])
    expect team.known_mismatches("a") == "[{wrong_kernel}]"
    _ = team.spot_check("a", `"head":{"kernel":"soft"}`)
    expect team.known_mismatches("a") == "[]" and team.known_mismatches("b") == "[]"
    expect team.in_doubt("head") == `["a"]`
  })
}

test "a report or a full audit replaces the known mismatches, which outlast their change" {
  with_server(() => {
    team = two_rooms()
    change = team.propose(mas_90)
    _ = team.approve(change)
    _ = team.spot_check("a", only_mas("300"))
    _ = team.spot_check("a", `"head":{"kernel":"bone"}`)
    expect team.known_mismatches("a") == "[{wrong_kernel},{wrong_mas.replace("100", "90")}]"
    expect team.rita.get(change).json_at("scanners.a.report.mismatches") == "[{wrong_kernel}]"

    only_kvp = `[{"setting":"kvp","approved":120,"reported":100}]`
    _ = team.report(change, "a", head_at("90").replace("120", "100"))
    expect team.known_mismatches("a") == only_kvp
    _ = team.rita.post("{change}/reject", why)
    expect refusal(team.report(change, "a", head_at("90"))) == "409 not_approved"
    expect team.known_mismatches("a") == only_kvp
    _ = team.audit("a", head_reading("100"))
    expect team.known_mismatches("a") == "[]"
  })
}

test "two spot checks at once each leave their mismatch on show" {
  with_server(() => {
    team = two_rooms()
    readings: List<Text> = [only_mas("300"), `"head":{"kernel":"bone"}`]
    _ = simulate(only: [], () => tasks.map_index(2, i => team.spot_check("a", readings[i])))
    expect team.known_mismatches("a") == "[{wrong_kernel},{wrong_mas}]"
  })
}

fn unsettled(audit: Reply) -> Text { audit.json_at("highlights.unsettled") }

test "a match that leaves a scanner in doubt is unsettled, and its audit always says so" {
  with_server(() => {
    team = two_rooms()
    for mas in ["100", "300"] {
      expect unsettled(team.spot_check("a", only_mas(mas))) == "[]"
    }

    third = team.spot_check("a", only_mas("100"))
    expect unsettled(third) == `["head"]`
    expect unsettled(team.audit("a", head_reading("100"))) == "[]"

    kill()
    start([])
    expect team.rita.get("/audits/{third.text_at("id")}").body == third.body
    expect team.rita.get("/scanners/a/audits").json_at("items.1.highlights.unsettled") == `["head"]`
  })
}

test "once a change is approved, a match is unsettled just when its scanner stays unconfirmed" {
  with_server(() => {
    team = two_rooms()
    change = team.propose(`{"reason":"r","remove":["kernel"]}`)
    _ = team.approve(change)
    expect unsettled(team.spot_check("a", `"head":` + no_kernel)) == `["head"]`
    expect unsettled(team.audit("a", `"head":` + no_kernel)) == "[]"
    expect unsettled(team.spot_check("a", only_mas("100"))) == "[]"
    expect awaited_lists(team.rita.get(change)) == `["b"] []`
  })
}

test "in review, even a full audit's match is unsettled, and the recipes are sorted" {
  with_server(() => {
    team = two_rooms(chest_on: ["a"])
    for recipe in ["head", "chest"] { _ = team.propose(mas_90, recipe) }
    matching = head_reading("100") + "," + chest_reading("50")
    expect unsettled(team.audit("a", matching)) == "[]"
    expect unsettled(team.audit("a", head_reading("300") + "," + chest_reading("300"))) == "[]"
    expect unsettled(team.audit("a", head_reading("100"))) == `["head"]`
    expect unsettled(team.audit("a", matching)) == `["chest","head"]`
  })
}

fn start_as(name: Str) {
  start(["ADMIN_NAME={name}", "ADMIN_PASSWORD={name} password"])
}

fn expect_shut_out(name: Str, old_session: TestClient) {
  expect old_session.get("/recipes").status() == 401
  expect old_session.post("/people", new_person("accomplice", :radiologist)).status() == 401
  expect refusal(try_log_in(name, "{name} password")) == "403 shut_out"
}

test "a new admin takes over from the old one, and the staff carry on" {
  with_server(() => {
    (team, boss) = (running_department(), log_in("boss"))
    change = team.propose(`{"reason":"r","set":{"kvp":80}}`)
    _ = approve(team.rita, change, 1)
    (people, shown) = (boss.get("/people"), boss.get(change))

    start_as("chief")
    expect_shut_out("boss", boss)
    expect team.tess.get("/people").body == people.body and team.tess.get(change).body == shown.body
    expect approve(team.phil, change, 1).text_at("status") == "approved"

    chief = log_in("chief")
    expect chief.post("/people", new_person("ann", :radiologist)).status() == 201
    expect chief.post("/people/{people.text_at("items.3.id")}/disable", "").status() == 204
    expect_shut_out("sam", team.sam)
  })
}

test "a start that adds nobody shuts nobody out, and lets nobody back in" {
  with_server(() => {
    (tess, boss) = (hire("tess", :technologist), log_in("boss"))
    start_as("chief")
    chief = log_in("chief")
    for n, name in ["chief", "boss", "tess", "", "Boss", "Tess"] {
      start_as(name)
      expect chief.post("/people", new_person("ann{n}", :physicist)).status() == 201
      expect tess.post("/people", new_person("bob", :physicist)).status() == 403
      expect_shut_out("boss", boss)
    }

    // Nor does one whose admin can't be added.
    start(["ADMIN_NAME=third", "ADMIN_PASSWORD=x"])
    expect chief.post("/people", new_person("cat", :physicist)).status() == 201

    start_as("third")
    expect_shut_out("chief", chief)
    expect_shut_out("boss", boss)
    expect log_in("third").post("/people", new_person("bob", :physicist)).status() == 201
  })
}

// Saves a second admin with no handover, as earlier builds could.
fn add_deputy() {
  with saved_state.Store = database.open() {
    members.add_admin_from_env("DEPUTY_NAME", "DEPUTY_PASSWORD", database, admin_role)
    database.close()
  }
}

fn main_with_deputy() -> u8 {
  add_deputy() catch _ { return 1 }
  main()
}

test "several saved admins all stay until the next handover" {
  scenarios.run(main_with_deputy, () => {
    start_as("boss")
    start(["DEPUTY_NAME=deputy", "DEPUTY_PASSWORD=deputy password"])
    (boss, deputy) = (log_in("boss"), log_in("deputy"))
    start_as("deputy")
    expect boss.post("/people", new_person("ann", :physicist)).status() == 201
    expect deputy.post("/people", new_person("bob", :physicist)).status() == 201

    start_as("chief")
    expect_shut_out("boss", boss)
    expect_shut_out("deputy", deputy)
  })
}

test "whatever fails in a handover, just one admin is left" {
  with_server(() => {
    boss = log_in("boss")
    simulate(() => start_as("chief"))
    if try_log_in("chief", "chief password").status() == 200 {
      expect_shut_out("boss", boss)
    } else {
      expect boss.post("/people", new_person("ann", :physicist)).status() == 201
    }

    power_loss()
    start([])
    expect_shut_out("boss", boss)
    expect log_in("chief").post("/people", new_person("bob", :physicist)).status() == 201
  })
}

// The next two tests find each route by themselves. They copy these requests, which take changes
// through every status and leave one in review and one approved.
fn set_up_department(name: Str) -> Customer {
  team = hire_team("{name}-")
  Team { tess, rita, phil, sam } = team
  _ = phil.put("/scanners/new", new_ct)
  _ = phil.put("/scanners/old", old_ct)
  _ = phil.put("/formulas/ct", ct_score)
  for fate in ["complete", "rejected", "withdrawn", "approved", "in_review"] {
    recipe = "{name}-{fate}"
    _ = tess.post("/recipes", new_recipe(recipe))
    change = "/changes/{tess.post("/recipes/{recipe}/changes", first_version).text_at("id")}"
    _ = team.rule(change, "old", "mas", `{"use_value":180}`)
    if fate == "withdrawn" { _ = tess.post("{change}/withdraw", why) }
    if fate is "withdrawn" | "in_review" { continue }

    _ = team.approve(change)
    _ = team.report(change, "new", `{"kvp":120,"mas":200}`)
    if fate == "rejected" { _ = rita.post("{change}/reject", why) }
    if fate == "complete" { _ = team.report(change, "old", `{"kvp":120,"mas":180}`) }
  }

  readings = `"NAME-complete":{"kvp":120,"mas":600},"NAME-approved":{"kvp":120,"mas":200}`
  _ = team.audit("new", readings.replace("NAME", name))
  _ = team.spot_check("old", only_mas("200", "{name}-approved"))

  boss = log_in("boss")
  _ = hire("{name}-leaver", :technologist)
  _ = boss.post(
    "/people/{try_log_in("{name}-leaver", "{name}-leaver password").text_at("id")}/disable",
    "",
  )
  _ = hire("{name}-careful", :technologist).post(
    "/password",
    json.object()
      .put("old_password", "{name}-careful password")
      .put("new_password", "a better one")
      .finish(),
  )
  Customer {
    people: [phil, rita, tess, sam],
    staff: [boss],
    refused: [
      (tess, "POST PUT /* except /login /logout /password /recipes/* /changes/:id/withdraw"),
      (
        rita,
        "POST PUT /* except /login /logout /password /changes/:id/rulings /changes/:id/approvals /changes/:id/reject",
      ),
      (
        phil,
        "POST /people/* /recipes/* /changes/:id/reports /changes/:id/withdraw /scanners/:id/audits",
      ),
      (
        sam,
        "POST PUT /* except /login /logout /password /changes/:id/reports /scanners/:id/audits",
      ),
    ],
  }
}

test "strangers are kept out, and each person is kept to their job" {
  set_time_limit(5m)
  access_test.run(with_server, set_up_department, [:shared("/*")])
}

test "no sequence of requests breaks a rule or causes a panic" (seed: request_search.Seed) {
  set_time_limit(5m)
  request_search.run(with_server, seed, set_up_department)
}
