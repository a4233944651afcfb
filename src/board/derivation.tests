import ./samples { limits, ruling, settings, value, variations }

// The master has kvp 120 and mas 200, and this scanner runs mas 180.
fn outcome(to: Str?, decided: [(Name, Decision)] = []) -> Outcome {
  (old_master, new_master) =
    (settings(`{"kvp":120,"mas":200}`), to.map(written => settings(written)))
  derive(
    Move { from: old_master, to: new_master },
    variations(`{"mas":180}`),
    Map.of(decided, ((setting, decision)) => (copy setting, ruling(decision))),
    limits(`{"kvp":[80,120],"mas":{"min":10,"max":300,"step":10}}`),
  )
}

test "a change to another setting leaves a variation alone" {
  found = outcome(`{"kvp":80,"mas":200}`)
  expect found.settings == settings(`{"kvp":80,"mas":180}`) and found.is_clear()
}

test "an unsupported value is kept as it is, and flagged" {
  found = outcome(`{"kvp":119,"mas":200,"pitch":1}`)
  expect found.settings == settings(`{"kvp":119,"mas":180,"pitch":1}`)
  expect found.flags == Map.of_pairs([("kvp", :not_offered), ("pitch", :no_such_setting)])
  expect not found.is_clear()
}

test "a variation clashes if the master's value changes, goes, or comes to agree with it" {
  found = outcome(each(`{"kvp":120,"mas":250}`, `{"kvp":120}`, `{"kvp":120,"mas":180}`))
  expect found.clashes.keys() == ["mas"] and not found.is_clear()
  expect found.settings == settings(`{"kvp":120,"mas":180}`)
}

test "each decision settles a clash in its own way" {
  (decision, expected, is_local) = each(
    (Decision.keep_local, `{"kvp":120,"mas":180}`, true),
    (Decision.follow_master, `{"kvp":120,"mas":250}`, false),
    (Decision.use_value(value("230")), `{"kvp":120,"mas":230}`, true),
    (Decision.leave_out, `{"kvp":120}`, true),
  )
  found = outcome(`{"kvp":120,"mas":250}`, [("mas", decision)])
  expect found.settings == settings(expected) and found.is_clear()
  expect found.variations.has("mas") == is_local
}

test "a ruling can't make an unsupported value acceptable" {
  decision = each(Decision.follow_master, Decision.use_value(value("235")))
  expect outcome(`{"kvp":120,"mas":255}`, [("mas", decision)]).flags.get("mas") == :between_steps
}

test "a scanner can't be dropped until its variations are ended" {
  expect outcome(none).clashes.keys() == ["mas"]
  expect outcome(none, [("mas", :keep_local)]).clashes.keys() == ["mas"]
  found = outcome(none, [("mas", :follow_master)])
  expect found.is_clear() and found.settings.is_empty()
}
