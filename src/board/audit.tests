import ./samples { ct_formula, settings, signed }

const routine = `{"kvp":100,"mas":200,"pitch":1}`

// Each of the recipes "a" to "g" may be named, and should have the `expected` settings.
fn audit_of(written: Str, expected: Str = routine, is_spot_check: Bool = false) -> Audit {
  recipes = json.try_decode<EnteredByRecipe>(written) else panic("the test's readings are invalid")
  visit = Visit {
    scanner: "ct",
    reason: "monthly",
    signed: signed(:service_manager),
    recipes,
    is_spot_check,
  }

  auditable: List<Name> = ["g", "f", "e", "d", "c", "b", "a"]
  expectation = Expectation { settings: settings(expected), formula: ct_formula() }
  Examination(visit, auditable, _ => copy expectation, (_, _) => :nothing).audit
}

test "each list of highlights is sorted, whatever order the readings come in" {
  audit = audit_of(
    `{"f":{"kvp":100,"mas":200.000001,"pitch":1},"e":{},"d":{"pitch":1.0,"mas":200,"kvp":100},`
      + `"c":{"kvp":100,"mas":0,"pitch":1},"b":{"kvp":900,"mas":200,"pitch":1}}`
  )
  expect audit.highlights == Highlights {
    mismatches: ["b", "c", "e", "f"],
    exposure_increases: ["b", "f"],
    exposure_unknown: ["c", "e"],
    not_audited: ["a", "g"],
  }
}

test "a lower or equal score is still a mismatch" {
  found = each(`{"kvp":100,"mas":199,"pitch":1}`, `{"kvp":100,"mas":400,"pitch":2}`)
  expect audit_of(`{"a":` + found + "}").highlights
    is Highlights { mismatches: ["a"], exposure_increases: [], exposure_unknown: [], .. }
}

test "settings that match are the same, even if they have no score" {
  unscored = each(`{}`, `{"kvp":100,"mas":"auto","pitch":1}`)
  audit = audit_of(`{"a":` + unscored + "}", unscored)
  expect audit.findings["a"].exposure.trend is :same and audit.highlights.mismatches.is_empty()
}

expect audit_of(`{"a":{},"z":{}}`) fails NotInRecipe {}

test "a spot check compares what was read, and scores the rest as expected" {
  audit = audit_of(
    `{"a":{"mas":200.0},"b":{"mas":200.000001},"c":{"pitch":0.999999},"d":{"mas":"auto"},`
      + `"e":{"mas":400,"pitch":2},"f":{"kernel":"bone"}}`,
    is_spot_check: true,
  )
  expect audit.highlights == Highlights {
    mismatches: ["b", "c", "d", "e", "f"],
    exposure_increases: ["b", "c"],
    exposure_unknown: ["d"],
    not_audited: ["g"],
  }

  expect ["a", "e", "f"].all(recipe => audit.findings[recipe].exposure.trend is :same)
  expect audit.findings["a"].settings == settings(`{"mas":200}`)
}

test "if a setting that wasn't read has no score, a match is the same and a mismatch is unknown" {
  automatic = `{"kvp":100,"mas":"auto","pitch":1}`
  audit = audit_of(`{"a":{"kvp":100},"b":{"kvp":120}}`, automatic, is_spot_check: true)
  expect audit.findings["a"].exposure.trend is :same and audit.highlights.exposure_unknown == ["b"]
}

test "only a spot check has settings that weren't read, and they're sorted" {
  is_spot_check = each(true, false)
  audit = audit_of(`{"a":{"mas":200,"tilt":0}}`, `{"pitch":1,"mas":200,"kvp":100}`, is_spot_check)
  finding = audit.findings["a"]
  expect audit.reading(finding).not_read(finding.expected)
    == if is_spot_check { ["kvp", "pitch"] } else { [] }
}
