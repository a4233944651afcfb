// Scanners, and what new limits do to their recipes and changes.
import tasks
import server/scenarios
import /src/main { with_server }
import ./departments {
  ct_score, department, kvp_squared, kvp_times_mas, mas_90, new_ct, old_ct, room, room_at_mas_100,
  running_department, two_rooms, why,
}
import ./team { approve, formula, hire, log_in, new_recipe, refusal, Team }

with scenarios

test "a physicist registers a scanner, and changes its limits" {
  with_server(() => {
    (phil, tess) = (hire("phil", :physicist), hire("tess", :technologist))
    expect tess.put("/scanners/ct", new_ct).status() == 403
    expect log_in("boss").put("/scanners/ct", new_ct).status() == 403
    expect phil.put("/scanners/ct", new_ct).status() == 201
    expect phil.put("/scanners/ct", old_ct).status() == 200
    expect phil.put("/scanners/ct", old_ct.replace("300", "300.0000001")).status() == 400
    expect tess.get("/scanners/ct").json_at("limits.mas") == `{"min":10,"max":300,"step":10}`
    expect tess.get("/scanners").text_at("items.0.updated.by") == "phil"
    expect tess.get("/scanners/other").status() == 404
  })
}

test "saving a scanner or a formula under a badly formed id says how to spell one" {
  with_server(() => {
    Team { tess, phil, .. } = department()
    for (path, body) in [("/scanners", new_ct), ("/formulas", ct_score)] {
      listed = phil.get(path)
      ids: List<Text> = ["CT-1", "CTDI", "a".repeat(41), "ct.1", "ct%201", "caf%C3%A9"]
      for id in ids {
        reply = phil.put("{path}/{id}", body)
        expect refusal(reply) == "400 bad_request" and reply.text_at("field") == "id"
        expect reply.body == tess.post("/recipes", new_recipe(id)).body
        expect phil.get("{path}/{id}").status() == 404
      }

      expect phil.get(path).body == listed.body
      expect phil.put("{path}/ct-1", body).status() == 201
      expect phil.put("{path}/{"a".repeat(40)}", body).status() == 201
    }
  })
}

test "a PUT checks its body, then how its id is spelled, and then the caller's job" {
  with_server(() => {
    tess = two_rooms().tess
    for (path, good, bad, field) in [
      ("/scanners", room, room.replace(`"CT"`, `""`), "name"),
      (
        "/formulas",
        formula(kvp_times_mas),
        formula(kvp_times_mas, coefficient: "0"),
        "coefficient",
      ),
    ] {
      bad_body = tess.put("{path}/CT-1", bad)
      expect bad_body.status() == 400 and bad_body.text_at("field") == field
      bad_id = tess.put("{path}/CT-1", good)
      expect bad_id.status() == 400 and bad_id.text_at("field") == "id"
      expect refusal(tess.put("{path}/ct-1", good)) == "403 not_your_job"
    }
  })
}

test "new limits send an approved change back to review, only if they alter its flags" {
  with_server(() => {
    team = running_department()
    change = team.propose(`{"reason":"r","set":{"kvp":80}}`)
    _ = team.approve(change)
    _ = team.report(change, "new", `{"kvp":80,"mas":200}`)
    _ = team.phil.put("/scanners/old", old_ct.replace("300", "250"))
    team.save_formula(kvp_squared, coefficient: "2")
    shown = team.sam.get(change)
    expect shown.text_at("status") == "approved" and shown.json_at("formula.coefficient") == "0.001"

    _ = team.phil.put("/scanners/old", old_ct.replace("[80,120]", "[120]"))
    reopened = team.sam.get(change)
    expect reopened.text_at("status") == "in_review"
      and reopened.json_at("formula.coefficient") == "2"
    expect reopened.json_at("approvals") == `{"radiologist":null,"physicist":null}`
    expect reopened.json_at("highlights.flags") == `["old"]`
    expect reopened.json_at("scanners.new.report") == "null"
    expect team.sam.get("{change}/history").text_at("items.4.act.kind") == "limits_changed"

    // The new scanner already runs kvp 80, which giving up now mustn't hide.
    _ = team.tess.post("{change}/withdraw", why)
    expect team.sam.get("/recipes/head").json_at("in_doubt") == `["new","old"]`
  })
}

test "new limits that send a change back give it the present formula, under one event" {
  with_server(() => {
    team = two_rooms()
    change = team.propose(mas_90)
    _ = team.approve(change)
    team.save_formula(kvp_squared)
    expect team.phil.put("/scanners/b", room_at_mas_100).status() == 200

    shown = team.rita.get(change)
    expect shown.int_at("revision") == 3 and shown.json_at("formula.powers") == kvp_squared
    expect shown.json_at("master_exposure")
      == `{"trend":"decrease","before":1440000,"after":1296000,"ratio":0.9}`
    expect team.history(change) == [
      `tess 1 in_review {"kind":"proposed"}`,
      `rita 1 in_review {"kind":"approved"}`,
      `phil 1 approved {"kind":"approved"}`,
      `phil 3 in_review {"kind":"limits_changed","scanner":"b"}`,
    ]
  })
}

test "a setting that's in force is flagged if its scanner stops supporting it" {
  with_server(() => {
    team = running_department()
    _ = team.phil.put("/scanners/old", old_ct.replace("300", "100"))
    recipe = team.sam.get("/recipes/head")
    expect recipe.json_at("scanners.old.flags") == `{"mas":"above_max"}`
    expect recipe.int_at("scanners.old.settings.mas") == 180

    change = team.propose(`{"reason":"r","set":{"kvp":80}}`)
    expect refusal(approve(team.rita, change, 1)) == "409 needs_rulings"
    _ = team.phil.put("/scanners/old", old_ct)
    expect team.approve(change).text_at("status") == "approved"
  })
}

test "if narrower limits race the last report, the value is flagged either way" {
  with_server(() => {
    team = running_department()
    change = team.propose(`{"reason":"r","set":{"kvp":80}}`)
    _ = team.approve(change)
    _ = team.report(change, "new", `{"kvp":80,"mas":200}`)
    statuses = simulate(only: [], () => tasks.map_index(2, i => {
      if i == 0 {
        return team.report(change, "old", `{"kvp":80,"mas":180}`).status()
      }

      team.phil.put("/scanners/old", old_ct.replace("[80,120]", "[120]")).status()
    }))

    (shown, recipe) = (team.sam.get(change), team.sam.get("/recipes/head"))
    if statuses == [200, 200] {
      expect shown.text_at("status") == "complete" and recipe.json_at("in_doubt") == `[]`
      expect recipe.json_at("scanners.old.flags") == `{"kvp":"not_offered"}`
    } else {
      expect statuses == [409, 200] and shown.text_at("status") == "in_review"
      expect shown.json_at("highlights.flags") == `["old"]`
      expect recipe.int_at("master.kvp") == 120 and recipe.json_at("in_doubt") == `["new","old"]`
    }
  })
}
