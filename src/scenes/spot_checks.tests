// Audits of just some settings, and when a match counts.
import tasks
import server/scenarios { Reply, kill, start }
import /src/main { with_server }
import ./departments {
  add_b, chest_at, chest_reading, head_at, head_reading, mas_90, new_ct, no_kernel, only_mas,
  two_rooms, why,
}
import ./team { approve, audited_line, awaited_lists, exposure_lists, refusal, send_audit }

with scenarios

test "a setting that's left out is a mismatch in a full audit, and not in a spot check" {
  with_server(() => {
    team = two_rooms(chest_on: ["a"])
    spot = team.spot_check("a", only_mas("100.0"))
    expect spot.json_at("findings.head")
      == `{"expected":`
        + head_at("100")
        + `,"settings":{"mas":100},"not_read":["kernel","kvp"],"mismatches":[],`
        + `"exposure":{"trend":"same","before":12000,"after":12000,"ratio":1}}`
    expect spot.json_at("highlights")
      == `{"mismatches":[],"exposure_increases":[],"exposure_unknown":[],"not_audited":["chest"],`
        + `"unsettled":[]}`
    expect team.in_doubt("head") == `[]` and team.last_audits("a") == ["null", spot.json_at("id")]

    for full in [
      team.audit("a", only_mas("100.0")),
      send_audit(team.sam, "a", only_mas("100.0"), is_spot_check: "false"),
    ] {
      expect full.json_at("findings.head.mismatches")
        == `[{"setting":"kvp","approved":120,"reported":null},`
          + `{"setting":"kernel","approved":"soft","reported":null}]`
      expect full.json_at("findings.head.not_read") == `[]`
        and full.text_at("findings.head.exposure.trend") == "unknown"
    }

    expect team.in_doubt("head") == `["a"]`
  })
}

test "a spot check's mismatch puts a scanner in doubt for just that recipe" {
  with_server(() => {
    team = two_rooms(chest_on: ["a"])
    spot = team.spot_check("a", only_mas("300") + "," + chest_reading("50"))
    expect spot.json_at("findings.head.mismatches")
      == `[{"setting":"mas","approved":100,"reported":300}]`
    expect spot.json_at("findings.head.exposure")
      == `{"trend":"increase","before":12000,"after":36000,"ratio":3}`
    expect spot.json_at("findings.chest.mismatches") == `[]`
      and spot.json_at("findings.chest.not_read") == `[]`
    expect spot.json_at("highlights.mismatches") == `["head"]`
      and exposure_lists(spot) == `["head"] []`
    expect team.in_doubt("head") == `["a"]` and team.in_doubt("chest") == `[]`
  })
}

test "a spot check is scored with each unread setting at its expected value" {
  with_server(() => {
    team = two_rooms(chest_on: ["a"])
    var findings = List<Reply>()
    for (found, mismatch_count, trend, lists) in [
      (`{"mas":100.000001}`, 1, "increase", `["head"] []`),
      (`{"mas":"auto"}`, 1, "unknown", `[] ["head"]`),
      (`{"kernel":"bone"}`, 1, "same", `[] []`),
      (`{"kvp":80,"mas":150}`, 2, "same", `[] []`),
      (`{"pitch":1}`, 1, "same", `[] []`),
    ] {
      spot = team.spot_check("b", `"head":` + found)
      expect spot.int_at("findings.head.mismatches.size") == mismatch_count
      expect spot.text_at("findings.head.exposure.trend") == trend and exposure_lists(spot) == lists
      findings.push(spot)
    }

    expect findings[1].json_at("findings.head.exposure")
      == `{"trend":"unknown","before":12000,"after":null,"ratio":null}`
    expect findings[4].json_at("findings.head.mismatches")
      == `[{"setting":"pitch","approved":null,"reported":1}]`
    expect findings[4].json_at("findings.head.not_read") == `["kernel","kvp","mas"]`
  })
}

test "a spot check that reads nothing of a recipe, or that no audit could be, is refused whole" {
  with_server(() => {
    team = two_rooms(chest_on: ["a"])
    expect send_audit(team.sam, "a", only_mas("300") + `,"chest":{}`, is_spot_check: "true")
        .status()
      == 400
    for flag in [`"yes"`, "1", "null"] {
      expect send_audit(team.sam, "a", only_mas("300"), is_spot_check: flag).status() == 400
    }

    expect refusal(send_audit(team.sam, "b", only_mas("50", "chest"), is_spot_check: "true"))
      == "422 not_in_recipe"
    expect refusal(send_audit(team.tess, "a", only_mas("300"), is_spot_check: "true"))
      == "403 not_your_job"
    for scanner in ["a", "b"] {
      expect team.tess.get("/scanners/{scanner}/audits").int_at("items.size") == 0
    }

    expect team.in_doubt("head") == `[]` and team.in_doubt("chest") == `[]`
  })
}

test "spot checks and full audits are told apart, after a restart too" {
  with_server(() => {
    team = two_rooms(chest_on: ["a"])
    full = team.audit("b", head_reading("100"))
    spot = team.spot_check("b", `"head":{"kvp":100}`)
    kill()
    start([])

    listed = team.tess.get("/scanners/b/audits")
    expect listed.int_at("items.size") == 2
    for n, (audit, flag) in [(spot, "true"), (full, "false")] {
      expect listed.json_at("items.{n}.id") == audit.json_at("id")
      expect listed.json_at("items.{n}.is_spot_check") == flag
        and audit.json_at("is_spot_check") == flag
      expect team.tess.get("/audits/{audit.text_at("id")}").body == audit.body
    }
  })
}

test "a spot check clears a doubt only if it reads every expected setting" {
  with_server(() => {
    team = two_rooms(chest_on: ["a"])
    _ = team.audit("a", head_reading("100").replace("soft", "bone"))
    for found in [`{"kvp":120,"mas":100}`, `{"kernel":"soft"}`] {
      spot = team.spot_check("a", `"head":` + found)
      expect spot.json_at("highlights.mismatches") == `[]` and team.in_doubt("head") == `["a"]`
    }

    _ = team.spot_check("a", head_reading("100"))
    expect team.in_doubt("head") == `[]`
  })
}

test "a spot check's mismatch restarts a review, and the history has just what was read" {
  with_server(() => {
    team = two_rooms(chest_on: ["a"])
    change = team.propose(mas_90)
    _ = approve(team.rita, change, 1)
    half_approved = team.record_of(change)
    _ = team.spot_check("a", only_mas("100"))
    expect team.record_of(change) == half_approved

    spot = team.spot_check("a", only_mas("50"))
    expect spot.text_at("findings.head.exposure.trend") == "decrease"
    shown = team.rita.get(change)
    expect shown.int_at("revision") == 2
      and shown.json_at("approvals") == `{"radiologist":null,"physicist":null}`
    expect team.in_doubt("head") == `["a"]`
    expect team.history(change)
      == half_approved.1 + [audited_line(spot, 2, "in_review", `{"mas":50}`)]
  })
}

test "a spot check's mismatch takes a confirmation back, and is shown with just what was read" {
  with_server(() => {
    team = two_rooms(chest_on: ["a"])
    change = team.propose(mas_90)
    _ = team.approve(change)
    _ = team.report(change, "a", head_at("90"))
    spot = team.spot_check("a", only_mas("100"))
    expect spot.text_at("findings.head.exposure.trend") == "increase"
      and spot.int_at("findings.head.exposure.before") == 10_800
      and spot.int_at("findings.head.exposure.after") == 12_000

    kill()
    start([])
    shown = team.rita.get(change)
    expect awaited_lists(shown) == `["a","b"] ["a"]`
    expect shown.json_at("scanners.a.report.settings") == `{"mas":100}`
    expect shown.json_at("scanners.a.report.mismatches")
      == `[{"setting":"mas","approved":90,"reported":100}]`
    expect team.report(change, "b", head_at("90")).text_at("status") == "approved"
    expect team.report(change, "a", head_at("90")).text_at("status") == "complete"
  })
}

test "a spot check's mismatch makes an approved change wait for a scanner that it didn't affect" {
  with_server(() => {
    team = two_rooms(chest_on: ["a"])
    change = team.propose(add_b, "chest")
    approvals = team.approve(change).json_at("approvals")
    untouched = team.record_of(change)
    _ = team.spot_check("a", only_mas("50", "chest"))
    expect team.record_of(change) == untouched

    _ = team.spot_check("a", only_mas("200", "chest"))
    shown = team.rita.get(change)
    expect shown.text_at("status") == "approved" and shown.int_at("revision") == 1
    expect shown.json_at("approvals") == approvals and awaited_lists(shown) == `["a","b"] ["a"]`
    expect shown.json_at("scanners.a.is_affected") == "true"
      and shown.json_at("scanners.a.is_in_doubt") == "true"
  })
}

test "a spot check completes a change only if it reads every approved setting" {
  with_server(() => {
    team = two_rooms(chest_on: ["a"])
    change = team.propose(mas_90)
    _ = team.approve(change)
    _ = team.report(change, "b", head_at("90"))
    waiting = team.record_of(change)
    for scanner in ["a", "b"] {
      spot = team.spot_check(scanner, only_mas("90"))
      expect team.record_of(change) == waiting
        and team.last_audits(scanner).last() == spot.json_at("id")
    }

    // An ordinary report still has to have them all, even straight after a spot check.
    _ = team.spot_check("a", only_mas("100"))
    expect team.report(change, "a", `{"mas":90}`).int_at("scanners.a.report.mismatches.size") == 2
    _ = team.spot_check("a", head_reading("90"))
    expect team.rita.get(change).text_at("status") == "complete"
  })
}

test "a spot check can't show that a setting which a change removes is gone" {
  with_server(() => {
    team = two_rooms(chest_on: ["a"])
    change = team.propose(`{"reason":"r","remove":["kernel"]}`)
    _ = team.approve(change)
    _ = team.report(change, "b", no_kernel)
    waiting = team.record_of(change)
    expect team.spot_check("a", `"head":` + no_kernel).json_at("findings.head.not_read") == `[]`
    expect team.record_of(change) == waiting
    _ = team.audit("a", `"head":` + no_kernel)
    expect team.rita.get(change).text_at("status") == "complete"

    // Once that's confirmed, the kernel no longer stands in a spot check's way.
    _ = team.spot_check("a", only_mas("300"))
    _ = team.spot_check("a", `"head":` + no_kernel)
    expect team.in_doubt("head") == `[]`
  })
}

test "a spot check can't show that an extra setting which was found is gone" {
  with_server(() => {
    team = two_rooms(chest_on: ["a"])
    for found in [`"head":{"pitch":1}`, only_mas("300"), head_reading("100")] {
      _ = team.spot_check("a", found)
      expect team.in_doubt("head") == `["a"]`
    }

    _ = team.audit("a", head_reading("300"))
    _ = team.spot_check("a", head_reading("100"))
    expect team.in_doubt("head") == `[]`
  })
}

test "a spot check can't show that a setting which a stopped change gave, or had reported, is gone" {
  with_server(() => {
    team = two_rooms(chest_on: ["a"])
    source = each("proposal", "ruling", "report")
    proposal = if source == "proposal" { `{"reason":"r","set":{"kernel":"bone"}}` } else { mas_90 }
    change = team.propose(proposal, "chest")
    if source == "ruling" { _ = team.rule(change, "a", "kernel", `{"use_value":"bone"}`) }
    _ = team.approve(change)
    if source == "report" {
      for found in [head_at("90"), chest_at("50")] { _ = team.report(change, "a", found) }
    }

    // New limits send the change back, and the ruling is then taken back.
    if source == "ruling" {
      _ = team.phil.put("/scanners/a", new_ct)
      expect team.rule(change, "a", "kernel", `"follow_master"`).status() == 200
    }

    _ = team.rita.post("{change}/reject", why)
    _ = team.tess.post("{team.propose(why, "chest")}/withdraw", why)
    _ = team.spot_check("a", chest_reading("50"))
    expect team.in_doubt("chest") == `["a"]`
    _ = team.audit("a", chest_reading("50"))
    expect team.in_doubt("chest") == `[]`
  })
}

test "if a spot check's partial match races the last report, the change completes either way" {
  with_server(() => {
    team = two_rooms(chest_on: ["a"])
    change = team.propose(mas_90)
    _ = team.approve(change)
    _ = team.report(change, "a", head_at("90"))
    statuses = simulate(only: [], () => tasks.map_index(2, i => {
      if i == 0 { return team.report(change, "b", head_at("90")).status() }
      send_audit(team.sam, "a", only_mas("90"), is_spot_check: "true").status()
    }))

    expect statuses == [200, 201] and team.in_doubt("head") == `[]`
    expect team.rita.get(change).text_at("status") == "complete"
  })
}
