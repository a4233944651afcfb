// Formulas, and what saving one does to the open changes.
import tasks
import server/scenarios
import /src/main { with_server }
import ./departments {
  ct_score, head_at, kvp_squared, mas_90, mas_alone, running_department, two_rooms,
}
import ./team { approve, exposure_lists, hire, master_exposure, refusal, Team }

with scenarios

const with_pitch = `{"kvp":2,"mas":1,"pitch":-1}`

// Approves going from kvp 80 and mas 200 to kvp 120 and mas 100, and confirms "a". That lowers kvp
// times mas, but is an increase if kvp is squared.
fn Team.trade_mas_for_kvp(self) -> Text {
  lowering = @propose(`{"reason":"r","set":{"kvp":80,"mas":200}}`)
  lowered = head_at("200").replace("120", "80")
  @complete(lowering, [("a", lowered), ("b", lowered)])

  change = @propose(`{"reason":"r","set":{"kvp":120,"mas":100}}`)
  _ = @approve(change)
  expect @report(change, "a", head_at("100")).text_at("master_exposure.trend") == "decrease"
  change
}

test "a physicist defines the exposure score" {
  with_server(() => {
    (phil, rita) = (hire("phil", :physicist), hire("rita", :radiologist))
    expect rita.put("/formulas/ct", ct_score).status() == 403
    expect phil.put("/formulas/ct", ct_score.replace("0.001", "-1")).status() == 400
    expect phil.put("/formulas/ct", ct_score).status() == 201
    expect rita.get("/formulas/ct").json_at("powers") == `{"kvp":2,"mas":1}`
    expect rita.get("/formulas").int_at("items.size") == 1
  })
}

test "a new formula restarts a review, and may show an increase that the old one didn't" {
  with_server(() => {
    team = running_department()
    team.save_formula(mas_alone)
    change = team.propose(`{"reason":"r","set":{"kvp":140}}`)
    _ = team.rule(change, "old", "kvp", `{"use_value":120}`)
    expect approve(team.rita, change, 2).json_at("highlights.exposure_increases") == `[]`
    team.add_unused_formula(kvp_squared)
    expect team.sam.get(change).int_at("revision") == 2

    team.save_formula(kvp_squared, coefficient: "0.001")
    expect refusal(approve(team.phil, change, 2)) == "409 stale_revision"
    shown = team.sam.get(change)
    expect shown.json_at("highlights.exposure_increases") == `["new"]`
    expect shown.json_at("approvals.radiologist") == "null"
  })
}

test "a formula that finds an increase sends an approved change back to review" {
  with_server(() => {
    team = two_rooms()
    change = team.trade_mas_for_kvp()
    history = team.history(change)
    team.save_formula(kvp_squared)

    shown = team.rita.get(change)
    expect shown.text_at("status") == "in_review" and shown.int_at("revision") == 2
    expect shown.json_at("formula.powers") == kvp_squared
    expect shown.json_at("approvals") == `{"radiologist":null,"physicist":null}`
    increase = `{"trend":"increase","before":1280000,"after":1440000,"ratio":1.125}`
    for scanner in ["a", "b"] {
      expect shown.json_at("scanners.{scanner}.exposure") == increase
      expect shown.json_at("scanners.{scanner}.report") == "null"
    }

    expect master_exposure(shown) == "{increase} true" and exposure_lists(shown) == `["a","b"] []`
    expect team.in_doubt("head") == `["a","b"]`
    expect team.history(change) == history + [`phil 2 in_review {"kind":"formula_changed"}`]
    expect refusal(team.report(change, "b", head_at("100"))) == "409 not_approved"
  })
}

test "an approved decrease is left alone by a formula, until one can't score it" {
  with_server(() => {
    team = two_rooms()
    change = team.propose(mas_90)
    _ = team.approve(change)
    _ = team.report(change, "a", head_at("90"))
    approved = team.record_of(change)
    team.save_formula(kvp_squared)
    expect team.record_of(change) == approved

    team.add_unused_formula(with_pitch)
    expect team.record_of(change) == approved

    team.save_formula(with_pitch)
    shown = team.rita.get(change)
    expect shown.text_at("status") == "in_review" and exposure_lists(shown) == `[] ["a","b"]`
    expect shown.json_at("highlights.master_exposure") == "true"
  })
}

test "an increase that was approved as one keeps its old formula" {
  with_server(() => {
    team = two_rooms()
    change = team.propose(mas_90.replace("90", "200"))
    expect team.approve(change).text_at("status") == "approved"
    approved = team.record_of(change)
    for powers in [kvp_squared, with_pitch] {
      team.save_formula(powers)
      expect team.record_of(change) == approved
    }
  })
}

test "if a formula that finds an increase races the last report, only one alters the change" {
  with_server(() => {
    team = two_rooms()
    change = team.trade_mas_for_kvp()
    statuses = simulate(only: [], () => tasks.map_index(2, i => {
      if i == 0 { return team.report(change, "b", head_at("100")).status() }
      team.phil.put("/formulas/ct", ct_score).status()
    }))

    shown = team.rita.get(change)
    expect (statuses, shown.text_at("status"), shown.int_at("formula.powers.kvp")) is (
      [200, 200],
      "complete",
      1,
    ) | ([409, 200], "in_review", 2)
  })
}
