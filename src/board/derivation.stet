// Works out what one scanner would run if a recipe's master settings changed.
import json { Json }
import ./limits { Limits, Misfit, misfit, supports }
import ./staff { Signature }
import ./values { Name, Reason, Settings, Value }

// A scanner's own value for a setting, which stands in place of the master's. If it's none, the
// scanner runs without the setting.
pub data Variation { value: Value?, reason: Reason, ruled: Signature }
pub Variation is Json { writes_null = true }

pub type Variations = Map<Name, Variation>

// Rulings are the only way to make, alter or end a variation.
pub type Decision = keep_local | follow_master | use_value(Value) | leave_out
pub data Ruling { decision: Decision, reason: Reason, ruled: Signature }
pub type Rulings = Map<Name, Ruling>

// Whether a setting's variation is what the ruling says, given the one that it had before.
pub spec fn Ruling.is_obeyed(self, before: Variation?, after: Variation?) -> Bool {
  match (@decision, after) {
    (:keep_local, _) => after == before
    (:follow_master, none) => true
    (:use_value(value), some(made)) =>
      made.value == value and made.reason == @reason and made.ruled == @ruled
    (:leave_out, some(made)) =>
      made.value is none and made.reason == @reason and made.ruled == @ruled
    else => false
  }
}

// How the master changes. `to` is none for a scanner that's to stop running the recipe.
pub data Move { from: read Settings, to: read Settings? }

pub data Outcome {
  settings: Settings,
  variations: Variations,
  clashes: Set<Name>,        // variations that need a ruling
  flags: Map<Name, Misfit>,  // those of `settings` that the scanner can't support
}

pub fn Outcome.is_clear(self) -> Bool { @clashes.is_empty() and @flags.is_empty() }

pub fn derive(move: Move, variations: Variations, rulings: Rulings, limits: Limits) -> Outcome {
  // Each value is exactly the master's or a variation's, whatever the limits are.
  claim if move.to is some(master) {
    every setting: Name {
      result.settings.get(setting) == match result.variations.get(setting) {
        some(variation) => variation.value
        none => master.get(setting)
      }
    }
  }

  // What the scanner can't support is flagged, and nothing else is.
  claim every setting: Name {
    result.flags.has(setting)
      == (result.settings.get(setting) is some(value) and not supports(limits, setting, value))
  }

  // Without a ruling, a variation stays as it is, and none appears.
  claim every setting: Name {
    if not rulings.has(setting) { result.variations.get(setting) == variations.get(setting) }
  }

  // With one, it's just what was decided.
  claim every setting, ruling in rulings {
    ruling.is_obeyed(variations.get(setting), result.variations.get(setting))
  }

  // A variation clashes just when the master changes beneath it, and nobody has ruled.
  claim if move.to is some(master) {
    every setting: Name {
      result.clashes.has(setting)
        == (variations.has(setting)
          and not rulings.has(setting)
          and move.from.get(setting) != master.get(setting))
    }
  }

  // Dropping a scanner would lose its variations, so each clashes until a ruling ends it.
  claim if move.to is none {
    result.settings.is_empty() and every setting: Name {
      result.clashes.has(setting) == result.variations.has(setting)
    }
  }

  ruled = apply_rulings(variations, rulings)
  master = move.to else return Outcome {
    settings: Map(),
    variations: ruled,
    clashes: Set.of(ruled.keys()),
    flags: Map(),
  }

  settings = overlay(master, ruled)
  clashing = variations.filter(
    (setting, _) => not rulings.has(setting) and move.from.get(setting) != master.get(setting)
  )
  Outcome {
    settings,
    variations: ruled,
    clashes: Set.of(clashing.keys()),
    flags: flag(settings, limits),
  }
}

// Returns the variation that a ruling leaves in place of `current`.
fn Ruling.variation(self, current: Variation?) -> Variation? {
  match @decision {
    :keep_local => current
    :follow_master => none
    :use_value(value) => Variation { value, reason: @reason, ruled: @ruled }
    :leave_out => Variation { value: none, reason: @reason, ruled: @ruled }
  }
}

fn apply_rulings(variations: Variations, rulings: Rulings) -> Variations {
  claim every setting: Name {
    result.get(setting) == match rulings.get(setting) {
      some(ruling) => ruling.variation(variations.get(setting))
      none => variations.get(setting)
    }
  }

  var ruled = copy variations
  for setting, ruling in rulings {
    match ruling.variation(variations.get(setting)) {
      some(variation) => ruled[setting] = variation
      none => ruled.swap_remove(setting)
    }
  }

  ruled
}

fn overlay(master: Settings, variations: Variations) -> Settings {
  claim every setting: Name {
    result.get(setting) == match variations.get(setting) {
      some(variation) => variation.value
      none => master.get(setting)
    }
  }

  var settings = copy master
  for setting, variation in variations {
    match variation.value {
      some(value) => settings[setting] = value
      none => settings.swap_remove(setting)
    }
  }

  settings
}

pub fn flag(settings: Settings, limits: Limits) -> Map<Name, Misfit> {
  claim every setting: Name {
    result.has(setting)
      == (settings.get(setting) is some(value) and not supports(limits, setting, value))
  }

  var flags = Map<Name, Misfit>()
  for setting, value in settings {
    if misfit(limits, setting, value) is some(why) { flags[setting] = why }
  }

  flags
}
