// Full audits, and what they do to a recipe or its open change.
import json
import tasks
import server/scenarios { Reply, kill, power_loss, start }
import /src/main { with_server }
import ./departments {
  add_b, chest_at, chest_reading, head_at, head_reading, mas_90, mas_alone, room, two_rooms, why,
}
import ./team { approve, audited_line, awaited_lists, exposure_lists, refusal, send_audit }

with scenarios

test "an audit's mismatch puts a scanner in doubt, and the next change has to confirm it" {
  with_server(() => {
    team = two_rooms(chest_on: ["a"], powers: mas_alone)
    audit = team.audit("a", head_reading("300") + "," + chest_reading("50"))
    expect ["scanner", "reason", "signed.by"].map(field => audit.text_at(field))
      == ["a", "monthly", "sam"]
    expect audit.json_at("findings.head")
      == `{"expected":`
        + head_at("100")
        + `,"settings":`
        + head_at("300")
        + `,"not_read":[],"mismatches":[{"setting":"mas","approved":100,"reported":300}],`
        + `"exposure":{"trend":"increase","before":100,"after":300,"ratio":3}}`
    expect audit.json_at("findings.chest.mismatches") == `[]`
      and audit.text_at("findings.chest.exposure.trend") == "same"
    expect audit.json_at("highlights")
      == `{"mismatches":["head"],"exposure_increases":["head"],"exposure_unknown":[],`
        + `"not_audited":[],"unsettled":[]}`

    head = team.rita.get("/recipes/head")
    expect team.in_doubt("head") == `["a"]` and team.in_doubt("chest") == `[]`
    expect head.int_at("version") == 1 and head.int_at("scanners.a.settings.mas") == 100

    change = team.propose(why)
    shown = team.rita.get(change)
    expect shown.json_at("scanners.a.is_affected") == "true"
      and shown.text_at("scanners.a.exposure.trend") == "unknown"
    expect team.approve(change).text_at("status") == "approved"
    expect team.report(change, "a", head_at("300")).text_at("status") == "approved"
    expect team.report(change, "a", head_at("100")).text_at("status") == "complete"
  })
}

test "an audit of a recipe that the scanner doesn't have is refused whole" {
  with_server(() => {
    team = two_rooms(chest_on: ["a"])
    for other in [chest_reading("50"), `"knee":{}`] {
      expect refusal(send_audit(team.sam, "b", head_reading("300") + "," + other))
        == "422 not_in_recipe"
      expect team.tess.get("/scanners/b/audits").int_at("items.size") == 0
      expect team.in_doubt("head") == `[]` and team.in_doubt("chest") == `[]`
    }

    expect send_audit(team.sam, "b", "").status() == 400
    expect send_audit(team.sam, "b", head_reading("300") + "," + head_reading("100")).status()
      == 400
    expect send_audit(team.sam, "mri", head_reading("100")).status() == 404
    expect refusal(send_audit(team.tess, "b", head_reading("100"))) == "403 not_your_job"
    expect team.tess.get("/scanners/mri/audits").status() == 404
    expect team.tess.get("/audits/unknown").status() == 404
  })
}

test "a recipe that a scanner was confirmed to have dropped can't be audited on it" {
  with_server(() => {
    team = two_rooms()
    team.complete(team.propose(`{"reason":"r","drop_scanners":["a"]}`), [("a", `{}`)])
    expect refusal(send_audit(team.sam, "a", head_reading("100"))) == "422 not_in_recipe"
    expect team.recipes_of("a") == []
    expect team.rita.get("/scanners/a/audits").int_at("items.size") == 0
  })
}

test "audits are listed newest first, and each reads as its first reply did" {
  with_server(() => {
    team = two_rooms(chest_on: ["a"], powers: mas_alone)
    (named, nobody) = (`["head"]`, `[]`)
    var audits = List<Reply>()
    for (reading, trend, mismatches, lists) in [
      (head_reading("100.000001"), "increase", named, `["head"] []`),
      (head_reading(`"auto"`), "unknown", named, `[] ["head"]`),
      (head_reading("100").replace("soft", "bone"), "same", named, `[] []`),
      (head_reading("100.0"), "same", nobody, `[] []`),
    ] {
      audit = team.audit("a", reading)
      expect audit.text_at("findings.head.exposure.trend") == trend
      expect audit.json_at("highlights.mismatches") == mismatches and exposure_lists(audit) == lists
      expect audit.json_at("highlights.not_audited") == `["chest"]`
      expect team.in_doubt("head") == mismatches.replace("head", "a")
      audits.push(audit)
    }

    expect audits[1].json_at("findings.head.exposure")
      == `{"trend":"unknown","before":100,"after":null,"ratio":null}`
    _ = team.audit("b", head_reading("100"))
    team.save_formula(mas_alone, coefficient: "2")
    power_loss()
    start([])

    first = team.tess.get("/scanners/a/audits?limit=2")
    second = team.tess.get("/scanners/a/audits?limit=2&from={first.text_at("next")}")
    expect second.json_at("next") == "null"
    for n, audit in audits.reversed() {
      expect team.tess.get("/audits/{audit.text_at("id")}").body == audit.body
      page = if n < 2 { copy first } else { copy second }
      for field in ["id", "reason", "signed", "highlights"] {
        expect page.json_at("items.{n % 2}.{field}") == audit.json_at(field)
      }
    }

    expect team.last_audits("a") == ["null", audits[3].json_at("id")]
  })
}

test "an audit whose ratio is too large for a float is still highlighted, and saved" {
  with_server(() => {
    team = two_rooms(head_on: [])
    var (powers, limits) = (json.object(), json.object())
    for n in 0..8 {
      powers = powers.put("s{n}", 4)
      limits = limits.put("s{n}", [0.000001])
    }

    team.save_formula(powers.finish())
    offered = limits.finish()
    _ = team.phil.put("/scanners/a", `{"name":"CT","limits":` + offered + "}")
    tiny = offered.replace("[", "").replace("]", "")
    team.put_in_force("head", tiny, ["a"])

    audit = team.audit("a", `"head":` + tiny.replace("0.000001", "999999999"))
    expect exposure_lists(audit) == `["head"] []`
    expect audit.json_at("findings.head.exposure.ratio") == "null"
    kill()
    start([])
    expect team.tess.get("/audits/{audit.text_at("id")}").body == audit.body
  })
}

test "an audit goes by the present formula, though an approved change keeps its own" {
  with_server(() => {
    team = two_rooms(chest_on: ["a"])
    _ = team.approve(team.propose(mas_90.replace("90", "150")))
    team.save_formula(`{"mas":-1}`, coefficient: "900")
    expect team.audit("a", head_reading("30")).json_at("findings.head.exposure")
      == `{"trend":"increase","before":6,"after":30,"ratio":5}`
  })
}

test "limits play no part in an audit, though the recipe flags what they no longer allow" {
  with_server(() => {
    team = two_rooms()
    expect team.phil.put("/scanners/a", room.replace("[80,100,120]", "[80,100]")).status() == 200
    expect team.audit("a", head_reading("100")).json_at("highlights")
      == `{"mismatches":[],"exposure_increases":[],"exposure_unknown":[],"not_audited":[],`
        + `"unsettled":[]}`
    expect team.rita.get("/recipes/head").json_at("scanners.a.flags") == `{"kvp":"not_offered"}`
    expect team.in_doubt("head") == `[]`
  })
}

test "a scanner that's being added can be audited only once the change is approved" {
  with_server(() => {
    team = two_rooms(chest_on: ["a"])
    change = team.propose(add_b, "chest")
    expect refusal(send_audit(team.sam, "b", chest_reading("50"))) == "422 not_in_recipe"
    expect team.audit("b", head_reading("100")).json_at("highlights.not_audited") == `[]`
    _ = team.approve(change)
    expect team.audit("b", head_reading("100")).json_at("highlights.not_audited") == `["chest"]`
  })
}

test "a scanner that a rejected change was adding is cleared by an empty reading" {
  with_server(() => {
    team = two_rooms(chest_on: ["a"])
    change = team.propose(add_b, "chest")
    _ = team.approve(change)
    _ = team.rita.post("{change}/reject", why)

    found = team.audit("b", chest_reading("50"))
    expect found.json_at("findings.chest.expected") == `{}`
      and found.int_at("findings.chest.mismatches.size") == 2
      and found.text_at("findings.chest.exposure.trend") == "unknown"
    cleared = team.audit("b", `"chest":{}`)
    expect cleared.json_at("findings.chest.mismatches") == `[]`
      and cleared.text_at("findings.chest.exposure.trend") == "same"
    expect team.recipes_of("b") == [`"head" ` + head_at("100") + " false null null"]
    expect team.last_audits("b") == ["null"]
  })
}

test "an audit restarts a review just when it newly puts a scanner in doubt" {
  with_server(() => {
    team = two_rooms(chest_on: ["a"])
    change = team.propose(mas_90)
    _ = approve(team.rita, change, 1)
    half_approved = team.record_of(change)
    _ = team.audit("a", head_reading("100"))
    expect team.record_of(change) == half_approved

    audit = team.audit("a", head_reading("50"))
    expect audit.text_at("findings.head.exposure.trend") == "decrease"
    shown = team.rita.get(change)
    expect shown.int_at("revision") == 2
      and shown.json_at("approvals") == `{"radiologist":null,"physicist":null}`
    expect shown.json_at("scanners.a.is_in_doubt") == "true"
      and shown.text_at("scanners.a.exposure.trend") == "unknown"
    expect team.history(change)
      == half_approved.1 + [audited_line(audit, 2, "in_review", head_at("50"))]

    restarted = team.record_of(change)
    for mas in ["50", "100"] {
      _ = team.audit("a", head_reading(mas))
      expect team.record_of(change) == restarted and team.in_doubt("head") == `["a"]`
    }

    _ = team.tess.post("{change}/withdraw", why)
    expect team.in_doubt("head") == `["a"]`
    _ = team.audit("a", head_reading("100"))
    expect team.in_doubt("head") == `[]`
  })
}

test "an audit can take a confirmation back, and can complete a change" {
  with_server(() => {
    team = two_rooms(chest_on: ["a"])
    change = team.propose(mas_90)
    _ = team.approve(change)
    _ = team.report(change, "a", head_at("90"))
    undone = team.audit("a", head_reading("100"))
    expect undone.int_at("findings.head.expected.mas") == 90
      and undone.text_at("findings.head.exposure.trend") == "increase"
    expect awaited_lists(team.rita.get(change)) == `["a","b"] ["a"]`
    expect team.report(change, "b", head_at("90")).text_at("status") == "approved"

    audit = team.audit("a", head_reading("90"))
    expect team.rita.get("/recipes/head").int_at("version") == 2
    expect team.history(change).last() == audited_line(audit, 1, "complete", head_at("90"))
  })
}

test "an audit's mismatch makes an approved change wait for a scanner that it didn't affect" {
  with_server(() => {
    team = two_rooms(chest_on: ["a"])
    change = team.propose(add_b, "chest")
    approvals = team.approve(change).json_at("approvals")
    untouched = team.record_of(change)
    _ = team.audit("a", chest_reading("50"))
    expect team.record_of(change) == untouched

    audit = team.audit("a", chest_reading("200"))
    shown = team.rita.get(change)
    expect shown.text_at("status") == "approved" and shown.int_at("revision") == 1
    expect shown.json_at("approvals") == approvals and awaited_lists(shown) == `["a","b"] ["a"]`
    expect shown.json_at("scanners.a.is_affected") == "true"
      and shown.json_at("scanners.a.is_in_doubt") == "true"
    expect team.history(change)
      == untouched.1 + [audited_line(audit, 1, "approved", chest_at("200"))]
    expect team.report(change, "b", chest_at("50")).text_at("status") == "approved"
    expect team.report(change, "a", chest_at("50")).text_at("status") == "complete"
  })
}

test "one audit completes one change, and leaves another waiting" {
  with_server(() => {
    team = two_rooms(chest_on: ["a"])
    (head, chest) = (team.propose(mas_90), team.propose(mas_90.replace("90", "40"), "chest"))
    _ = team.approve(head)
    _ = team.approve(chest)
    id = team.audit("a", head_reading("90") + "," + chest_reading("40")).json_at("id")
    expect team.rita.get(chest).text_at("status") == "complete"
    expect awaited_lists(team.rita.get(head)) == `["b"] []`

    waiting = `"head" ` + head_at("100") + " true {head} "
    expect team.recipes_of("a")
      == [`"chest" ` + chest_at("40") + " false null null", waiting + "null"]
    expect team.last_audits("a") == [copy id, id]
    expect team.recipes_of("b") == [waiting + head_at("90")]
  })
}

test "if an audit's mismatch races the last report, the scanner ends in doubt either way" {
  with_server(() => {
    team = two_rooms(chest_on: ["a"])
    change = team.propose(add_b, "chest")
    _ = team.approve(change)
    statuses = simulate(only: [], () => tasks.map_index(2, i => {
      if i == 0 { return team.report(change, "b", chest_at("50")).status() }
      send_audit(team.sam, "a", chest_reading("200")).status()
    }))

    expect statuses == [200, 201]
    was_first = team.history(change).any(line => line.contains("audited"))
    expect (team.rita.get(change).text_at("status"), team.in_doubt("chest"))
      == if was_first { ("approved", `["a","b"]`) } else { ("complete", `["a"]`) }
  })
}

// This runs many times, each with a crash, a power loss, a full disk or a failed sync.
test "whatever fails, an audit and all its effects are saved together, and once" {
  with_server(() => {
    team = two_rooms(chest_on: ["a"])
    chest = team.propose(mas_90.replace("90", "40"), "chest")
    _ = team.approve(chest)
    retrying = team.sam.with_header("idempotency-key", "monthly")
    readings = head_reading("300") + "," + chest_reading("40")
    reply = simulate(() => send_audit(retrying, "a", readings))

    saved = team.rita.get("/scanners/a/audits").int_at("items.size")
    expect saved == 1 or (saved == 0 and reply.end is not :status(201))
    expect team.in_doubt("head") == if saved == 1 { `["a"]` } else { `[]` }
    expect team.rita.get("/recipes/chest").int_at("version") == 1 + saved
    expect team.history(chest).size == 3 + saved

    expect send_audit(retrying, "a", readings).status() == 201
    expect team.rita.get("/scanners/a/audits").int_at("items.size") == 1
    expect team.history(chest).size == 4
  })
}
