import ./samples { approved, ct_limits, proposed, ruling, settings, signed, value }

test "a ruling settles a clash, and a later one replaces it" {
  var change = proposed(`{"mas":250}`)
  expect change.plans["b"].outcome.clashes.has("mas")

  change.rule("b", "mas", ruling(:follow_master), ct_limits())
  expect change.plans["b"].outcome.is_clear() and change.plans["b"].is_affected()

  change.rule("b", "mas", ruling(:keep_local), ct_limits())
  expect change.plans["b"].outcome.settings == settings(`{"kvp":120,"mas":180}`)
  expect not change.plans["b"].is_affected() and change.revision == 3
}

test "a ruling that made a variation can be taken back" {
  var change = proposed(`{}`)
  expect change.rule("a", "kvp", ruling(:follow_master), ct_limits()) fails :no_variation
  change.rule("a", "kvp", ruling(:use_value(value("80"))), ct_limits())
  expect change.rule("a", "kvp", ruling(:keep_local), ct_limits()) fails :no_variation
  change.rule("a", "kvp", ruling(:follow_master), ct_limits())
  expect change.plans["a"].outcome.variations.is_empty()
}

test "a scanner has at most 100 variations" {
  var change = proposed(`{}`)
  for n in 0..100 { change.rule("a", "s{n}", ruling(:leave_out), ct_limits()) }
  expect change.rule("a", "kvp", ruling(:leave_out), ct_limits()) fails :too_many_variations
}

test "approval takes a radiologist and a physicist, in either order" {
  (first, second) =
    each((signed(:radiologist), signed(:physicist)), (signed(:physicist), signed(:radiologist)))
  var change = proposed(`{"kvp":100}`)
  change.approve(1, first)
  expect change.approve(1, Signature { ..first, by: "a colleague" }) fails :already_approved
  expect change.approve(1, signed(:technologist)) fails :not_a_reviewer
  expect change.status is :in_review

  change.approve(1, second)
  expect change.status is :approved
}

test "a change with a clash or a flag can't be approved" {
  var change = proposed(each(`{"mas":250}`, `{"kvp":110}`))
  expect change.approve(1, signed(:radiologist)) fails :needs_rulings
}

test "a ruling voids an earlier approval, and comes too late after both" {
  var change = proposed(`{"kvp":100}`)
  change.approve(1, signed(:radiologist))
  change.rule("a", "mas", ruling(:use_value(value("300"))), ct_limits())
  expect change.radiologist is none
  expect change.approve(1, signed(:physicist)) fails :stale_revision

  change = approved(change)
  expect change.rule("a", "mas", ruling(:follow_master), ct_limits()) fails :not_in_review
}
