// What a service manager found a scanner to be running, beside what it should have been.
import json { Json }
import ./effect { Effect }
import ./exact
import ./exposure { Comparison, Formula }
import ./history { Entered }
import ./reading { Reading }
import ./staff { Signature }
import ./values { Name, Reason, Settings }

pub type EnteredByRecipe = Map<Name, Entered> where 1 <= it.size <= 200

// What a service manager enters for an audit.
pub data Visit {
  scanner: Name,
  reason: Reason,
  signed: Signature,
  recipes: EnteredByRecipe,
  is_spot_check: Bool,
}

spec fn Visit.reading_of(self, recipe: Name) -> Reading? {
  Reading { settings: try @recipes.get(recipe), signed: @signed, is_spot_check: @is_spot_check }
}

// What one reading is judged by.
pub data Expectation { settings: Settings, formula: Formula }

pub data Finding { expected: Settings, settings: Entered, exposure: Comparison }

// The recipes that need someone's attention.
pub data Highlights is Json {
  mismatches: List<Name>,
  exposure_increases: List<Name>,
  exposure_unknown: List<Name>,
  not_audited: List<Name>,
  unsettled: List<Name> = [],  // those that match, but leave the scanner unconfirmed or in doubt
}

// It holds its own results, so that nothing that changes later can alter what it says.
pub data Audit {
  scanner: Name,
  reason: Reason,
  signed: Signature,
  findings: Map<Name, Finding>,  // by recipe
  highlights: Highlights,
  is_spot_check: Bool = false,  // whether only some of each recipe's settings had to be read
}

// An audit named a recipe that its scanner neither runs nor is in doubt for.
pub data NotInRecipe {}

// An audit that's ready to be saved, and what saving it is to do to each recipe that it names.
pub data Examination { audit: Audit, effects: Map<Name, Effect> }

// `auditable` has every recipe that the audit may name.
pub fn Examination.new(
  visit: Visit,
  auditable: [Name],
  expectation_of: fn(Name) -> Expectation,
  effect_of: fn(Name, Reading) -> Effect,
) -> Examination {
  claim succeeds == every recipe, _ in visit.recipes { auditable.has(recipe) }
  claim if succeeds {
    result.audit.scanner == visit.scanner
      and result.audit.reason == visit.reason
      and result.audit.signed == visit.signed
      and result.audit.is_spot_check == visit.is_spot_check
  }

  // Each reading is recorded just as it was given, and no other is.
  claim if succeeds {
    every recipe: Name {
      identical(result.audit.findings.get(recipe)?.settings, visit.recipes.get(recipe))
    }
  }

  claim if succeeds {
    every recipe, finding in result.audit.findings {
      identical(finding.expected, expectation_of(recipe).settings)
    }
  }

  // Each list of highlights has all the recipes that it's about, and no others.
  claim if succeeds {
    every recipe: Name {
      result.audit.highlights.mismatches.has(recipe)
        == (visit.reading_of(recipe) is some(found)
          and found.contradicts(expectation_of(recipe).settings))
    }
  }

  claim if succeeds {
    every recipe: Name {
      result.audit.highlights.exposure_increases.has(recipe)
        == (visit.reading_of(recipe) is some(found)
          and expectation_of(recipe).is_exceeded_by(found))
    }
  }

  claim if succeeds {
    every recipe: Name {
      result.audit.highlights.exposure_unknown.has(recipe)
        == (visit.reading_of(recipe) is some(found) and expectation_of(recipe).cannot_judge(found))
    }
  }

  claim if succeeds {
    every recipe: Name {
      result.audit.highlights.not_audited.has(recipe)
        == (auditable.has(recipe) and not visit.recipes.has(recipe))
    }
  }

  Visit { scanner, reason, signed, recipes, is_spot_check } = visit
  if not recipes.all((recipe, _) => auditable.has(recipe)) { fail NotInRecipe {} }

  var findings = Map<Name, Finding>(), effects = Map<Name, Effect>()
  var mismatches = List<Name>()
  for recipe, settings in recipes {
    invariant every done: Name {
      identical(
        findings.get(done)?.settings,
        if _rest.has(done) { none } else { recipes.get(done) },
      )
    }

    invariant every done: Name {
      mismatches.has(done)
        == (findings.has(done)
          and visit.reading_of(done) is some(found)
          and found.contradicts(expectation_of(done).settings))
    }

    invariant every done, finding in findings {
      visit.reading_of(done) is some(found)
        and (finding.exposure.trend is :increase) == expectation_of(done).is_exceeded_by(found)
        and (finding.exposure.trend is :unknown) == expectation_of(done).cannot_judge(found)
    }

    (reading, expected) = (Reading { settings, signed, is_spot_check }, expectation_of(recipe))
    if reading.contradicts(expected.settings) { mismatches.push(recipe) }
    effects[recipe] = effect_of(recipe, reading)
    exposure = expected.compare(reading)
    findings[recipe] = Finding { expected: expected.settings, settings: reading.settings, exposure }
  }

  highlights = Highlights {
    mismatches: mismatches.sorted(),
    exposure_increases: recipes_where(findings, finding => finding.exposure.trend is :increase),
    exposure_unknown: recipes_where(findings, finding => finding.exposure.trend is :unknown),
    not_audited: auditable.filter(recipe => not recipes.has(recipe)).sorted(),
    unsettled: effects.keys().filter(recipe => effects[recipe] is :unsettled).sorted(),
  }

  audit = Audit { scanner, reason, signed, findings, highlights, is_spot_check }
  Examination { audit, effects }
}

pub fn Audit.reading(self, finding: Finding) -> Reading {
  claim identical(result.settings, finding.settings)
    and result.signed == @signed
    and result.is_spot_check == @is_spot_check

  Reading { settings: finding.settings, signed: @signed, is_spot_check: @is_spot_check }
}

fn Expectation.compare(self, reading: Reading) -> Comparison {
  if reading.is_spot_check {
    @formula.compare(@settings, reading.filled_in(@settings))
  } else {
    @formula.compare(@settings, reading.settings)
  }
}

fn recipes_where(findings: Map<Name, Finding>, is_wanted: fn(Finding) -> Bool) -> List<Name> {
  findings.keys().filter(recipe => is_wanted(findings[recipe])).sorted()
}

// Whether the score is above the expected one by any amount at all.
spec fn Expectation.is_exceeded_by(self, reading: Reading) -> Bool {
  exact.trend(@formula, @settings, @scored(reading)) == :increase
}

spec fn Expectation.cannot_judge(self, reading: Reading) -> Bool {
  reading.contradicts(@settings)
    and (exact.score(@formula, @settings) is none
      or exact.score(@formula, @scored(reading)) is none)
}

spec fn Expectation.scored(self, reading: Reading) -> Settings {
  if reading.is_spot_check { reading.filled_in(@settings) } else { reading.settings }
}
