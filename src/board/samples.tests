// Helpers that let tests write values as a client would.
import json
import ./exposure { Formula }
import ./history { Act, Audited, Reported }
import ./limits { Limits }
import ./change { Change }
import ./plan { Proposal }
import ./reading { Reading }
import ./recipe { Installed, Recipe }
import ./derivation { Decision, Ruling, Variation, Variations }
import ./staff { Job, Signature }
import ./values { Name, Settings, Value }

pub fn value(written: Str) -> Value {
  json.try_decode<Value>(written) else panic("the test's value is invalid")
}

pub fn settings(written: Str) -> Settings {
  json.try_decode<Settings>(written) else panic("the test's settings are invalid")
}

pub fn limits(written: Str) -> Limits {
  json.try_decode<Limits>(written) else panic("the test's limits are invalid")
}

// The score is 0.001 * kvp^2 * mas / pitch.
pub fn ct_formula() -> Formula {
  json.try_decode<Formula>(`{"coefficient":0.001,"powers":{"kvp":2,"mas":1,"pitch":-1}}`)
    else panic("the test's formula is invalid")
}

pub fn signed(job: Job) -> Signature { Signature { by: job.name, job, at: Moment.epoch() } }

pub fn ruling(decision: Decision) -> Ruling {
  Ruling { decision, reason: "as discussed", ruled: signed(:physicist) }
}

// Returns a variation for each of these settings.
pub fn variations(written: Str) -> Variations {
  Map.of_pairs(settings(written).map((setting, local) => {
    (copy setting, Variation { value: local, reason: "an older tube", ruled: signed(:physicist) })
  }))
}

pub fn ct_limits() -> Limits { limits(`{"kvp":[80,100,120],"mas":{"min":10,"max":300}}`) }

// The master of `head_recipe`, which is also what "a" runs.
pub const in_force = `{"kvp":120,"mas":200}`

// Scanner "a" runs the master as it is, and "b" has a variation.
pub fn head_recipe() -> Recipe {
  master = settings(in_force)
  varied = Installed {
    settings: settings(`{"kvp":120,"mas":180}`),
    variations: variations(`{"mas":180}`),
  }

  scanners: Map<Name, Installed> =
    Map.of_pairs([("a", Installed { settings: master }), ("b", varied)])
  Recipe { name: "Head", formula: "ct", version: 1, master, scanners }
}

// Returns a change that gives `head_recipe` these settings.
pub fn proposed(set: Str) -> Change {
  proposal = Proposal { reason: "a new guideline", set: settings(set) }
  Change.propose(
    "head",
    head_recipe(),
    proposal,
    signed(:technologist),
    ct_formula(),
    _ => ct_limits(),
  )
}

pub fn approved(take change: Change) -> Change {
  change.approve(change.revision, signed(:radiologist))
  change.approve(change.revision, signed(:physicist))
  change
}

pub fn report(written: Str) -> Reading {
  Reading { settings: settings(written), signed: signed(:service_manager) }
}

pub fn spot_check(written: Str) -> Reading { Reading { ..report(written), is_spot_check: true } }

pub fn reported(scanner: Name, written: Str) -> Act {
  :reported(Reported { scanner, settings: settings(written) })
}

// The audit's id is "1".
pub fn audited(scanner: Name, written: Str) -> Act {
  :audited(Audited { audit: "1", scanner, settings: settings(written) })
}
