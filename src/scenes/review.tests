// A change from its proposal, through its rulings, to its approval or its end.
import tasks
import server/scenarios { power_loss, start }
import /src/main { with_server }
import ./departments {
  department, first_version, kvp_squared, new_ct, running_department, two_rooms, why,
}
import ./team { approve, hire, log_in, refusal, Team }

with scenarios

test "a proposal is worked out for each scanner, and what one can't support is flagged" {
  with_server(() => {
    team = department()
    shown = team.sam.get(team.propose(first_version.replace("200", "205")))
    expect shown.text_at("status") == "in_review"
    expect shown.json_at("highlights.flags") == `["old"]`
    expect shown.json_at("scanners.old.settings") == `{"kvp":120,"mas":205}`
    expect shown.json_at("scanners.old.flags")
      == `[{"setting":"mas","value":205,"problem":"between_steps"}]`
    expect shown.json_at("scanners.new.flags") == `[]`
    expect shown.json_at("scanners.new.exposure")
      == `{"trend":"new","before":2952,"after":2952,"ratio":1}`

    recipe = team.sam.get("/recipes/head")
    expect recipe.json_at("master") == `{}` and recipe.text_at("open_change") == shown.text_at("id")
  })
}

test "a proposal that makes no sense is refused" {
  with_server(() => {
    Team { tess, rita, .. } = department()
    expect refusal(rita.post("/recipes/head/changes", first_version)) == "403 not_your_job"
    expect tess.post("/recipes/knee/changes", first_version).status() == 404
    for (proposal, expected) in [
      (`{"reason":"r"}`, "422 no_settings"),
      (`{"reason":"r","set":{"kvp":80},"remove":["kvp"]}`, "422 set_and_removed"),
      (`{"reason":"r","set":{"kvp":80},"remove":["mas"]}`, "422 unknown_setting"),
      (`{"reason":"r","set":{"kvp":80},"add_scanners":["mri"]}`, "422 unknown_scanner"),
      (`{"reason":"r","set":{"kvp":80},"drop_scanners":["old"]}`, "422 not_in_recipe"),
    ] {
      expect refusal(tess.post("/recipes/head/changes", proposal)) == expected
    }

    expect tess.post("/recipes/head/changes", first_version.replace("200", "200.0000001")).status()
      == 400
  })
}

test "of two proposals for one recipe at once, only one is taken" {
  with_server(() => {
    tess = department().tess
    statuses = simulate(
      only: [],
      () => tasks.map_index(2, _ => tess.post("/recipes/head/changes", first_version).status()),
    )
    expect statuses.sorted() == [201, 409]
  })
}

test "a reviewer's ruling answers a flag, and goes in the history" {
  with_server(() => {
    team = department()
    change = team.propose(first_version.replace("200", "205"))
    decision = `{"use_value":210}`
    expect refusal(team.rule(change, "old", "mas", decision, by: :technologist))
      == "403 not_your_job"
    expect refusal(team.rule(change, "mri", "mas", decision)) == "422 not_in_change"

    ruled = team.rule(change, "old", "mas", decision)
    expect ruled.json_at("highlights.flags") == `[]` and ruled.int_at("revision") == 2
    expect ruled.json_at("scanners.old.settings") == `{"kvp":120,"mas":210}`
    expect ruled.json_at("scanners.new.settings") == `{"kvp":120,"mas":205}`

    history = team.sam.get("{change}/history")
    expect history.int_at("items.size") == 2 and history.text_at("items.0.signed.by") == "tess"
    expect history.text_at("items.1.act.kind") == "ruled"
      and history.text_at("items.1.signed.by") == "phil"
  })
}

test "leaving out a mistyped setting is refused, and leaves the change as it was" {
  with_server(() => {
    team = two_rooms(head_on: ["a"])
    change = team.propose(why)
    (shown, history) = (approve(team.rita, change, 1), team.history(change))
    mistyped = team.rule(change, "a", "kernal", `"leave_out"`)
    expect mistyped.status() == 422 and mistyped.text_at("error") == "unknown_setting"
    expect refusal(team.rule(change, "b", "kernal", `"leave_out"`)) == "422 not_in_change"
    expect team.rita.get(change).body == shown.body and team.history(change) == history

    expect team.rule(change, "a", "kernel", `"leave_out"`).json_at("scanners.a.settings")
      == `{"kvp":120,"mas":100}`
    _ = team.approve(change)
    expect refusal(team.rule(change, "a", "kernal", `"leave_out"`)) == "409 not_in_review"
  })
}

test "a value for a mistyped setting is flagged, and is ended by following the master" {
  with_server(() => {
    team = two_rooms(head_on: ["a"])
    change = team.propose(why)
    flags = `[{"setting":"kernal","value":"soft","problem":"no_such_setting"}]`
    expect team.rule(change, "a", "kernal", `{"use_value":"soft"}`).json_at("scanners.a.flags")
      == flags
    left_out = team.rule(change, "a", "kernal", `"leave_out"`)
    expect left_out.status() == 422 and left_out.text_at("error") == "unknown_setting"
    expect team.rita.get(change).json_at("scanners.a.flags") == flags

    ended = team.rule(change, "a", "kernal", `"follow_master"`)
    expect ended.json_at("scanners.a.flags") == `[]`
      and ended.json_at("scanners.a.variations") == `{}`
  })
}

test "a variation can be left out when its setting is removed from the master" {
  with_server(() => {
    team = two_rooms(head_on: ["a"])
    varying = team.propose(why)
    _ = team.rule(varying, "a", "kernel", `{"use_value":"bone"}`)
    team.complete(varying, [("a", `{"kvp":120,"mas":100,"kernel":"bone"}`)])

    change = team.propose(`{"reason":"r","remove":["kernel"]}`)
    expect team.rita.get(change).json_at("highlights.clashes") == `["a"]`
    expect team.rule(change, "a", "kernel", `"leave_out"`).json_at("highlights.clashes") == `[]`
    team.complete(change, [("a", `{"kvp":120,"mas":100}`)])
  })
}

test "both reviewers approve a change, once its flags have rulings" {
  with_server(() => {
    team = department()
    change = team.propose(first_version.replace("200", "205"))
    expect refusal(approve(team.rita, change, 1)) == "409 needs_rulings"
    _ = team.rule(change, "old", "mas", `{"use_value":200}`, by: :radiologist)
    expect refusal(approve(team.rita, change, 1)) == "409 stale_revision"
    for outsider in [team.tess, team.sam, log_in("boss")] {
      expect refusal(approve(outsider, change, 2)) == "403 not_your_job"
    }

    shown = team.approve(change)
    expect shown.text_at("status") == "approved"
      and shown.text_at("approvals.radiologist.by") == "rita"
  })
}

test "if a ruling races the last approval, only one of them takes effect" {
  with_server(() => {
    team = department()
    change = team.propose(first_version)
    _ = approve(team.rita, change, 1)
    statuses = simulate(only: [], () => tasks.map_index(2, i => {
      if i == 0 { return approve(team.phil, change, 1).status() }
      team.rule(change, "old", "mas", `{"use_value":300}`, by: :radiologist).status()
    }))

    shown = team.sam.get(change)
    expect (statuses, shown.text_at("status"), shown.int_at("scanners.old.settings.mas")) is (
      [200, 409],
      "approved",
      200,
    ) | ([409, 200], "in_review", 300)
  })
}

test "a change in review can be rejected, or withdrawn by its proposer" {
  with_server(() => {
    team = running_department()
    first = team.propose(`{"reason":"r","set":{"kvp":80}}`)
    expect refusal(team.tess.post("{first}/reject", why)) == "403 not_your_job"
    expect team.rita.post("{first}/reject", why).text_at("status") == "rejected"
    expect refusal(team.phil.post("{first}/reject", why)) == "409 already_ended"
    expect refusal(approve(team.phil, first, 1)) == "409 not_in_review"
    expect team.tess.get("{first}/history").text_at("items.1.act.reason") == "not needed"

    second = team.propose(`{"reason":"r","set":{"kvp":80}}`)
    expect refusal(hire("tom", :technologist).post("{second}/withdraw", why))
      == "403 not_the_proposer"
    expect team.tess.post("{second}/withdraw", why).text_at("status") == "withdrawn"
    recipe = team.sam.get("/recipes/head")
    expect recipe.int_at("master.kvp") == 120 and recipe.json_at("in_doubt") == `[]`
  })
}

test "the history has each act and no refused one, and outlasts a power failure" {
  with_server(() => {
    team = running_department()
    change = team.propose(`{"reason":"r","set":{"mas":250}}`)
    expect approve(team.rita, change, 1).status() == 409
    _ = team.rule(change, "old", "mas", `"keep_local"`, by: :radiologist)
    team.save_formula(kvp_squared, coefficient: "2")
    _ = team.approve(change)
    _ = team.report(change, "new", `{"mas":240}`)
    expect team.report(change, "old", `{}`).status() == 422
    _ = hire("pam", :physicist).put("/scanners/new", new_ct.replace("500", "240"))
    _ = team.rita.post("{change}/reject", why)
    withdrawn = team.propose(why)
    _ = team.tess.post("{withdrawn}/withdraw", why)

    power_loss()
    start([])
    expect team.history(change) == [
      `tess 1 in_review {"kind":"proposed"}`,
      `rita 2 in_review {"kind":"ruled","scanner":"old","setting":"mas",`
        + `"decision":"keep_local","reason":"its tube is older"}`,
      `phil 3 in_review {"kind":"formula_changed"}`,
      `rita 3 in_review {"kind":"approved"}`,
      `phil 3 approved {"kind":"approved"}`,
      `sam 3 approved {"kind":"reported","scanner":"new","settings":{"mas":240}}`,
      `pam 4 in_review {"kind":"limits_changed","scanner":"new"}`,
      `rita 4 rejected {"kind":"rejected","reason":"not needed"}`,
    ]
    expect team.history(withdrawn).last()
      == `tess 1 withdrawn {"kind":"withdrawn","reason":"not needed"}`
  })
}

test "changes are listed newest first, by recipe and by status" {
  with_server(() => {
    team = running_department()
    team.add_recipe("chest")
    _ = team.propose(first_version, "chest")
    _ = team.propose(why)

    tess = team.tess
    expect tess.get("/changes").int_at("items.size") == 3
    expect tess.get("/changes?status=in_review").int_at("items.size") == 2
    expect tess.get("/changes?recipe=chest&status=complete").int_at("items.size") == 0

    first = tess.get("/changes?recipe=head&limit=1")
    expect first.text_at("items.0.reason") == "not needed"
    second = tess.get("/changes?recipe=head&limit=1&from={first.text_at("next")}")
    expect second.text_at("items.0.status") == "complete" and second.json_at("next") == "null"
  })
}
