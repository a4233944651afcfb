import ./samples {
  approved, ct_limits, head_recipe, proposed, report, ruling, settings, signed, spot_check, value,
}

test "a ruling settles a clash, and a later one replaces it" {
  var change = proposed(`{"mas":250}`)
  expect change.plans["b"].outcome.clashes.has("mas")

  change.rule("b", "mas", ruling(:follow_master), ct_limits())
  expect change.plans["b"].outcome.is_clear() and change.plans["b"].is_affected()

  change.rule("b", "mas", ruling(:keep_local), ct_limits())
  expect change.plans["b"].outcome.settings == settings(`{"kvp":120,"mas":180}`)
  expect not change.plans["b"].is_affected() and change.revision == 3
}

test "a ruling that made a variation can be taken back" {
  var change = proposed(`{}`)
  expect change.rule("a", "kvp", ruling(:follow_master), ct_limits()) fails :no_variation
  change.rule("a", "kvp", ruling(:use_value(value("80"))), ct_limits())
  expect change.rule("a", "kvp", ruling(:keep_local), ct_limits()) fails :no_variation
  change.rule("a", "kvp", ruling(:follow_master), ct_limits())
  expect change.plans["a"].outcome.variations.is_empty()
}

test "what may be left out goes by the proposed master, and that scanner's own variations" {
  var proposal = Proposal { reason: "r", set: settings(`{"pitch":1}`), remove: ["mas"] }
  if each(false, true) { proposal.drop_scanners = ["a", "b"] }
  var change = Change.propose(
    "head",
    head_recipe(),
    proposal,
    signed(:technologist),
    samples.ct_formula(),
    _ => ct_limits(),
  )
  expect change.rule("a", "mas", ruling(:leave_out), ct_limits()) fails :unknown_setting
  change.rule("a", "pitch", ruling(:leave_out), ct_limits())
  change.rule("b", "mas", ruling(:follow_master), ct_limits())
  change.rule("b", "mas", ruling(:leave_out), ct_limits())
}

test "a saved ruling or variation that leaves out an unknown setting stays until it's ended" {
  var change = proposed(`{}`)
  (plan, move) =
    (copy change.plans["a"], Move { from: head_recipe().master, to: head_recipe().master })
  mistyped =
    Plan(plan.before, false, move, Map.of_pairs([("kpv", ruling(:leave_out))]), ct_limits())
  installed = Installed { ..plan.before, variations: mistyped.outcome.variations }
  change.plans["a"] = each(copy mistyped, Plan(installed, false, move, Map(), ct_limits()))

  change.rule("a", "mas", ruling(:leave_out), ct_limits())
  expect change.plans["a"].outcome.variations.has("kpv")
  change.rule("a", "kpv", ruling(:follow_master), ct_limits())
  expect change.plans["a"].outcome.variations.keys() == ["mas"]
}

test "a scanner has at most 100 variations" {
  var change = proposed(`{}`)
  for n in 0..100 {
    change.rule("a", "s{n}", ruling(:use_value(value("1"))), ct_limits())
  }

  expect change.rule("a", "kpv", ruling(:leave_out), ct_limits()) fails :unknown_setting
  expect change.rule("a", "kvp", ruling(:leave_out), ct_limits()) fails :too_many_variations
}

test "approval takes a radiologist and a physicist, in either order" {
  (first, second) =
    each((signed(:radiologist), signed(:physicist)), (signed(:physicist), signed(:radiologist)))
  var change = proposed(`{"kvp":100}`)
  change.approve(1, first)
  expect change.approve(1, Signature { ..first, by: "a colleague" }) fails :already_approved
  expect change.approve(1, signed(:technologist)) fails :not_a_reviewer
  expect change.status is :in_review

  change.approve(1, second)
  expect change.status is :approved
}

test "a change with a clash or a flag can't be approved" {
  var change = proposed(each(`{"mas":250}`, `{"kvp":110}`))
  expect change.approve(1, signed(:radiologist)) fails :needs_rulings
}

test "a ruling voids an earlier approval, and comes too late after both" {
  var change = proposed(`{"kvp":100}`)
  change.approve(1, signed(:radiologist))
  change.rule("a", "mas", ruling(:use_value(value("300"))), ct_limits())
  expect change.radiologist is none
  expect change.approve(1, signed(:physicist)) fails :stale_revision

  change = approved(change)
  expect change.rule("a", "mas", ruling(:follow_master), ct_limits()) fails :not_in_review
}

test "only an exact report from every affected scanner completes a change" {
  var change = approved(proposed(`{"kvp":100}`))
  change.report("a", report(`{"mas":200,"kvp":100.0}`))
  wrong = each(
    `{"kvp":100,"mas":200}`,  // the master's, and not this scanner's own
    `{"kvp":100,"mas":180.000001}`,
    `{"kvp":"100","mas":180}`,
    `{"kvp":100}`,
    `{"kvp":100,"mas":180,"pitch":1}`,
    `{}`,
  )
  change.report("b", report(wrong))
  expect change.status is :approved

  change.report("b", report(`{"kvp":100,"mas":180}`))
  expect change.status is :complete
  expect change.report("b", report(wrong)) fails :not_approved
}

test "a later mismatch takes back a scanner's confirmation" {
  var change = approved(proposed(`{"kvp":100}`))
  change.report("a", report(`{"kvp":100,"mas":200}`))
  change.report("a", report(`{"kvp":120,"mas":200}`))
  change.report("b", report(`{"kvp":100,"mas":180}`))
  expect change.status is :approved
}

test "a scanner whose settings stay the same isn't waited for" {
  var change = proposed(`{"mas":250}`), recipe = head_recipe()
  change.rule("b", "mas", ruling(:keep_local), ct_limits())
  change = approved(change)
  expect change.report("b", report(`{"kvp":120,"mas":180}`)) fails :not_affected

  change.report("a", report(`{"kvp":120,"mas":250}`))
  change.apply_to(edit recipe)
  expect recipe.version == 2 and recipe.master == settings(`{"kvp":120,"mas":250}`)
  expect recipe.scanners["b"] == head_recipe().scanners["b"]
}

test "a scanner that a change doesn't alter stays in doubt when the change is sent back" {
  var recipe = head_recipe()
  recipe.in_doubt.add("a")
  var change = approved(
    Change.propose(
      "head",
      recipe,
      Proposal { reason: "confirm it" },
      signed(:technologist),
      samples.ct_formula(),
      _ => ct_limits(),
    )
  )
  expect change.status is :approved and change.apply_limits("b", Map())

  change.withdraw(signed(:technologist))
  change.apply_to(edit recipe)
  expect recipe.in_doubt.keys() == ["a"]
}

test "in review, only an audit that newly puts a scanner in doubt restarts the review" {
  var change = proposed(`{"kvp":100}`)
  change.approve(1, signed(:radiologist))
  expect not change.audit("a", report(`{"kvp":120,"mas":200}`))

  // These are the proposed settings, which nobody should have installed yet.
  expect change.audit("a", report(`{"kvp":100,"mas":200}`))
  expect change.revision == 2 and change.radiologist is none
  expect not change.audit("a", report(each(`{}`, `{"kvp":120,"mas":200}`)))
  expect change.scanners_in_doubt().keys() == ["a"]
}

test "an approved change waits for a scanner that it doesn't alter, once an audit mismatches" {
  var change = proposed(`{"mas":250}`)
  change.rule("b", "mas", ruling(:keep_local), ct_limits())
  change = approved(change)
  expect not change.audit("b", report(`{"kvp":120,"mas":180}`))
  expect change.audit("b", report(`{"kvp":120,"mas":250}`))
  expect change.audit("a", report(`{"kvp":120,"mas":250}`))
  expect change.status is :approved and change.revision == 2

  expect change.audit("b", report(`{"kvp":120,"mas":180}`)) and change.status is :complete
  expect not change.audit("b", report(`{}`))
}

test "in review, a spot check restarts the review only if what it read is wrong" {
  var change = proposed(`{"kvp":100}`)
  expect not change.audit("a", spot_check(`{"mas":200}`))
  expect change.audit("a", spot_check(each(`{"mas":210}`, `{"mas":200,"pitch":1}`)))
  expect change.revision == 2 and change.scanners_in_doubt().keys() == ["a"]
}

test "a spot check that matches in part leaves an approved change alone, whatever was reported" {
  var change = approved(proposed(`{"kvp":100}`))
  earlier: Str? = each(none, `{"kvp":100,"mas":200}`, `{"kvp":100,"mas":300}`)
  if earlier is some(written) { change.report("a", report(written)) }
  before = copy change
  expect not change.audit("a", spot_check(`{"kvp":100}`)) and change == before
}

test "a spot check confirms a scanner only if it reads every approved setting" {
  var change = approved(proposed(`{"kvp":100}`))
  change.report("b", report(`{"kvp":100,"mas":180}`))
  expect change.audit("a", spot_check(`{"kvp":120}`))
  expect not change.audit("a", spot_check(`{"kvp":100}`))
  expect change.status is :approved and change.reports["a"] == spot_check(`{"kvp":120}`)
  expect change.audit("a", spot_check(`{"mas":200,"kvp":100}`)) and change.status is :complete
}

expect approved(proposed(`{"kvp":120}`)).status is :complete
