// Confirming an approved change, and the doubt that it leaves if it's stopped.
import json
import tasks
import server/scenarios { Reply }
import /src/main { with_server }
import ./departments { department, first_version, running_department, why }
import ./team { approve, refusal, Team }

with scenarios

// Makes the same ruling on each of the old scanner's settings.
fn Team.rule_on_all_of_old(self, change: Str, decision: Str) {
  for setting in ["kvp", "mas"] {
    expect @rule(change, "old", setting, decision).status() == 200
  }
}

// Reports both scanners at once, under keys that make a retry harmless.
fn Team.report_kvp_80(self, change: Str) -> List<Reply> {
  tasks.map_index(2, i => {
    (scanner, mas) = if i == 0 { ("new", 200) } else { ("old", 180) }
    retrying = Team { ..self, sam: @sam.with_header("idempotency-key", scanner) }
    retrying.report(change, scanner, json.object().put("kvp", 80).put("mas", mas).finish())
  })
}

test "a change goes from a clash and a higher exposure to the new master" {
  with_server(() => {
    team = running_department()
    change = team.propose(`{"reason":"less noise","set":{"mas":250}}`)
    shown = team.rita.get(change)
    expect shown.json_at("highlights.clashes") == `["old"]`
    expect shown.json_at("highlights.exposure_increases") == `["new"]`
    expect shown.int_at("scanners.old.clashes.0.variation.value") == 180
    expect refusal(team.report(change, "new", `{"kvp":120,"mas":250}`)) == "409 not_approved"

    ruled = team.rule(change, "old", "mas", `"follow_master"`, by: :radiologist)
    expect ruled.json_at("highlights.exposure_increases") == `["new","old"]`
    _ = team.approve(change)
    expect team.phil.post("{change}/reports", `{"scanner":"new","settings":{}}`).status() == 403
    _ = team.report(change, "new", `{"kvp":120,"mas":250}`)
    wrong = team.report(change, "old", `{"kvp":120,"mas":240}`)
    expect wrong.json_at("highlights.mismatches") == `["old"]`
    expect wrong.json_at("scanners.old.report.mismatches")
      == `[{"setting":"mas","approved":250,"reported":240}]`
    expect team.sam.get("/recipes/head").int_at("master.mas") == 200

    expect team.report(change, "old", `{"kvp":120,"mas":250}`).text_at("status") == "complete"
    recipe = team.sam.get("/recipes/head")
    expect recipe.int_at("master.mas") == 250 and recipe.int_at("version") == 2
    expect recipe.json_at("scanners.old.variations") == `{}`
      and recipe.json_at("open_change") == "null"
  })
}

test "dropping a scanner takes a ruling on its variation, and an empty report" {
  with_server(() => {
    team = running_department()
    expect refusal(team.tess.post("/recipes/head/changes", first_version))
      == "422 already_runs_recipe"
    change = team.propose(`{"reason":"retired","drop_scanners":["old"]}`)
    expect refusal(approve(team.rita, change, 1)) == "409 needs_rulings"
    _ = team.rule(change, "old", "mas", `"follow_master"`, by: :radiologist)
    expect team.approve(change).json_at("highlights.unconfirmed") == `["old"]`
    expect team.report(change, "old", `{}`).text_at("status") == "complete"
    expect not team.sam.get("/recipes/head").contains(`"old"`)
  })
}

test "a scanner that leaves out every setting is still confirmed when it's added or dropped" {
  with_server(() => {
    team = department()
    adding = team.propose(first_version)
    team.rule_on_all_of_old(adding, `"leave_out"`)
    _ = team.approve(adding)
    shown = team.report(adding, "new", `{"kvp":120,"mas":200}`)
    expect shown.text_at("status") == "approved"
    expect shown.json_at("highlights.unconfirmed") == `["old"]`
    expect team.report(adding, "old", `{}`).text_at("status") == "complete"

    dropping = team.propose(`{"reason":"retired","drop_scanners":["old"]}`)
    team.rule_on_all_of_old(dropping, `"follow_master"`)
    expect team.approve(dropping).text_at("status") == "approved"
    expect team.sam.get("/recipes/head").json_at("in_doubt") == `["old"]`
    expect team.report(dropping, "old", `{}`).text_at("status") == "complete"
  })
}

// This runs many times, each with a crash, a power loss, a full disk or a failed sync.
test "whatever fails, the last report and the new master are saved together, and once" {
  with_server(() => {
    team = running_department()
    change = team.propose(`{"reason":"r","set":{"kvp":80}}`)
    _ = team.approve(change)
    replies = simulate(() => team.report_kvp_80(change))

    shown = team.sam.get(change)
    for i, scanner in ["new", "old"] {
      if replies[i].end is :status(200) {
        expect shown.json_at("scanners.{scanner}.report") != "null"
      }
    }

    is_complete = shown.text_at("status") == "complete"
    expect team.sam.get("/recipes/head").int_at("master.kvp") == if is_complete { 80 } else { 120 }

    expect team.report_kvp_80(change).all(reply => reply.status() == 200)
    expect team.sam.get("/recipes/head").int_at("version") == 2
    expect team.sam.get("{change}/history").int_at("items.size") == 5
  })
}

test "scanners stay in doubt after an approved change is rejected, until they're confirmed" {
  with_server(() => {
    team = running_department()
    stopped = team.propose(`{"reason":"r","set":{"kvp":80}}`)
    _ = team.approve(stopped)
    _ = team.report(stopped, "new", `{"kvp":80,"mas":200}`)
    expect refusal(team.tess.post("{stopped}/withdraw", why)) == "409 not_in_review"
    _ = team.rita.post("{stopped}/reject", why)
    _ = team.tess.post("{team.propose(why)}/withdraw", why)
    expect team.sam.get("/recipes/head").json_at("in_doubt") == `["new","old"]`

    restore = team.propose(`{"reason":"put back the master's settings"}`)
    approved = team.approve(restore)
    expect approved.json_at("highlights.unconfirmed") == `["new","old"]`
    expect approved.json_at("highlights.exposure_unknown") == `["new","old"]`
    _ = team.report(restore, "new", `{"kvp":120,"mas":200}`)
    expect team.report(restore, "old", `{"kvp":120,"mas":180}`).text_at("status") == "complete"
    expect team.sam.get("/recipes/head").json_at("in_doubt") == `[]`
  })
}

test "a scanner that a rejected change was adding has to be confirmed clear of the recipe" {
  with_server(() => {
    team = department()
    stopped = team.propose(first_version)
    _ = team.approve(stopped)
    _ = team.phil.post("{stopped}/reject", why)

    change = team.propose(first_version.replace(`,"old"`, ""))
    expect team.approve(change).json_at("scanners.old.is_dropped") == "true"
    expect team.report(change, "new", `{"kvp":120,"mas":200}`).text_at("status") == "approved"
    expect team.report(change, "old", `{}`).text_at("status") == "complete"
  })
}

test "a scanner that a rejected change was adding is in doubt, though it left out every setting" {
  with_server(() => {
    team = department()
    stopped = team.propose(first_version)
    team.rule_on_all_of_old(stopped, `"leave_out"`)
    _ = team.approve(stopped)
    _ = team.phil.post("{stopped}/reject", why)
    expect team.sam.get("/recipes/head").json_at("in_doubt") == `["new","old"]`
  })
}
