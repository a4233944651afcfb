import ./samples { ct_limits, proposed, ruling, settings, value }

test "a ruling settles a clash, and a later one replaces it" {
  var change = proposed(`{"mas":250}`)
  expect change.plans["b"].outcome.clashes.has("mas")

  change.rule("b", "mas", ruling(:follow_master), ct_limits())
  expect change.plans["b"].outcome.is_clear() and change.plans["b"].is_affected()

  change.rule("b", "mas", ruling(:keep_local), ct_limits())
  expect change.plans["b"].outcome.settings == settings(`{"kvp":120,"mas":180}`)
  expect not change.plans["b"].is_affected() and change.revision == 3
}

test "a ruling that made a variation can be taken back" {
  var change = proposed(`{}`)
  expect change.rule("a", "kvp", ruling(:follow_master), ct_limits()) fails :no_variation
  change.rule("a", "kvp", ruling(:use_value(value("80"))), ct_limits())
  expect change.rule("a", "kvp", ruling(:keep_local), ct_limits()) fails :no_variation
  change.rule("a", "kvp", ruling(:follow_master), ct_limits())
  expect change.plans["a"].outcome.variations.is_empty()
}

test "a scanner has at most 100 variations" {
  var change = proposed(`{}`)
  for n in 0..100 { change.rule("a", "s{n}", ruling(:leave_out), ct_limits()) }
  expect change.rule("a", "kvp", ruling(:leave_out), ct_limits()) fails :too_many_variations
}
