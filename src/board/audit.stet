// What a service manager found a scanner to be running, beside what it should have been.
import json { Json }
import ./exact
import ./exposure { Comparison, Formula }
import ./history { Entered }
import ./staff { Signature }
import ./values { filled_in, is_mismatch, Name, Reason, Settings }

// The settings that were read from the machine, by recipe.
pub type Readings = Map<Name, Entered> where 1 <= it.size <= 200

// What one reading is judged by.
pub data Baseline { expected: Settings, formula: Formula }

pub data Finding { expected: Settings, settings: Entered, exposure: Comparison }

// The recipes that need someone's attention.
pub data Highlights is Json {
  mismatches: List<Name>,
  exposure_increases: List<Name>,
  exposure_unknown: List<Name>,
  not_audited: List<Name>,
  unsettled: List<Name> = [],  // those that match, but leave the scanner unconfirmed or in doubt
}

// It holds its own results, so that nothing that changes later can alter what it says.
pub data Audit {
  scanner: Name,
  reason: Reason,
  signed: Signature,
  findings: Map<Name, Finding>,  // by recipe
  highlights: Highlights,
  is_spot_check: Bool = false,  // whether only some of each recipe's settings had to be read
}

// An audit named a recipe that its scanner neither runs nor is in doubt for.
pub data NotInRecipe {}

// `auditable` has every recipe that the audit may name. `unsettled` is filled in as it's saved.
pub fn Audit.new(
  scanner: Name,
  reason: Reason,
  signed: Signature,
  readings: Readings,
  is_spot_check: Bool,
  auditable: [Name],
  baseline_of: fn(Name) -> Baseline,
) -> Audit {
  claim succeeds == every recipe, _ in readings { auditable.has(recipe) }
  claim if succeeds {
    result.scanner == scanner
      and result.reason == reason
      and result.signed == signed
      and result.is_spot_check == is_spot_check
  }

  // Each reading is recorded just as it was given, and no other is.
  claim if succeeds {
    every recipe: Name {
      identical(result.findings.get(recipe)?.settings, readings.get(recipe))
    }
  }

  claim if succeeds {
    every recipe, finding in result.findings {
      identical(finding.expected, baseline_of(recipe).expected)
    }
  }

  // Each list of highlights has all the recipes that it's about, and no others.
  claim if succeeds {
    every recipe: Name {
      result.highlights.mismatches.has(recipe)
        == (readings.get(recipe) is some(found)
          and is_mismatch(baseline_of(recipe).expected, found, is_spot_check))
    }
  }

  claim if succeeds {
    every recipe: Name {
      result.highlights.exposure_increases.has(recipe)
        == (readings.get(recipe) is some(found)
          and baseline_of(recipe).is_exceeded_by(found, is_spot_check))
    }
  }

  claim if succeeds {
    every recipe: Name {
      result.highlights.exposure_unknown.has(recipe)
        == (readings.get(recipe) is some(found)
          and baseline_of(recipe).cannot_judge(found, is_spot_check))
    }
  }

  claim if succeeds {
    every recipe: Name {
      result.highlights.not_audited.has(recipe)
        == (auditable.has(recipe) and not readings.has(recipe))
    }
  }

  if not readings.all((recipe, _) => auditable.has(recipe)) { fail NotInRecipe {} }

  var findings = Map<Name, Finding>()
  for recipe, settings in readings {
    invariant every done, finding in findings {
      (finding.exposure.trend is :increase)
          == baseline_of(done).is_exceeded_by(finding.settings, is_spot_check)
        and (finding.exposure.trend is :unknown)
          == baseline_of(done).cannot_judge(finding.settings, is_spot_check)
    }

    baseline = baseline_of(recipe)
    exposure = baseline.compare(settings, is_spot_check)
    findings[recipe] = Finding { expected: baseline.expected, settings, exposure }
  }

  highlights = Highlights {
    mismatches: recipes_where(
      findings,
      finding => is_mismatch(finding.expected, finding.settings, is_spot_check),
    ),
    exposure_increases: recipes_where(findings, finding => finding.exposure.trend is :increase),
    exposure_unknown: recipes_where(findings, finding => finding.exposure.trend is :unknown),
    not_audited: auditable.filter(recipe => not readings.has(recipe)).sorted(),
  }

  Audit { scanner, reason, signed, findings, highlights, is_spot_check }
}

// Returns the recipes whose reading has no mismatch, in order.
pub fn Audit.matches(self) -> List<Name> {
  @findings.keys().filter(recipe => not @highlights.mismatches.has(recipe)).sorted()
}

// Returns the expected settings that a spot check left out. In a full audit, those are mismatches.
pub fn Audit.not_read(self, finding: Finding) -> List<Name> {
  claim every setting: Name {
    result.has(setting)
      == (@is_spot_check and finding.expected.has(setting) and not finding.settings.has(setting))
  }

  if not @is_spot_check { return [] }
  finding.expected.keys().filter(setting => not finding.settings.has(setting)).sorted()
}

fn Baseline.compare(self, found: Settings, is_spot_check: Bool) -> Comparison {
  if is_spot_check {
    @formula.compare(@expected, filled_in(@expected, found))
  } else {
    @formula.compare(@expected, found)
  }
}

fn recipes_where(findings: Map<Name, Finding>, is_wanted: fn(Finding) -> Bool) -> List<Name> {
  findings.keys().filter(recipe => is_wanted(findings[recipe])).sorted()
}

// Whether the score is above the expected one by any amount at all.
spec fn Baseline.is_exceeded_by(self, found: Settings, is_spot_check: Bool) -> Bool {
  exact.trend(@formula, @expected, @scored(found, is_spot_check)) == :increase
}

spec fn Baseline.cannot_judge(self, found: Settings, is_spot_check: Bool) -> Bool {
  scored = @scored(found, is_spot_check)
  is_mismatch(@expected, found, is_spot_check)
    and (exact.score(@formula, @expected) is none or exact.score(@formula, scored) is none)
}

spec fn Baseline.scored(self, found: Settings, is_spot_check: Bool) -> Settings {
  if is_spot_check { filled_in(@expected, found) } else { found }
}
