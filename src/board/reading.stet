// What a service manager read off a scanner, and what makes it wrong.
import json { Json }
import ./staff { Signature }
import ./values { Name, Settings, Value }

// One recipe's settings on one scanner, from a report or an audit. A spot check may have only some.
// Any other reading has them all, so a setting that it leaves out is missing from the scanner.
pub data Reading { settings: Settings, signed: Signature, is_spot_check: Bool = false }

pub data Mismatch { setting: Name, approved: Value?, reported: Value? }
pub Mismatch is Json { writes_null = true }

// Whether one setting is a mismatch. In a spot check, it has to have been read.
spec fn Reading.finds_wrong(self, setting: Name, expected: Settings) -> Bool {
  @settings.get(setting) != expected.get(setting) and (@settings.has(setting) or not @is_spot_check)
}

// Whether this shows that the scanner doesn't have the expected settings.
pub fn Reading.contradicts(self, expected: Settings) -> Bool {
  claim result == any setting: Name { @finds_wrong(setting, expected) }

  if @is_spot_check {
    @settings.any((setting, value) => expected.get(setting) != value)
  } else {
    @settings != expected
  }
}

pub fn Reading.mismatches(self, expected: Settings) -> List<Mismatch> {
  claim @has_mismatches(result, expected)

  values.differences(expected, @settings)
    .filter(found => not @is_spot_check or found.to is not none)
    .map(found => Mismatch { setting: found.setting, approved: found.from, reported: found.to })
}

// Whether the list has each setting that's wrong, with both its values, and no other.
pub spec fn Reading.has_mismatches(self, listed: [Mismatch], expected: Settings) -> Bool {
  (every item in listed {
    @finds_wrong(item.setting, expected)
      and item.approved == expected.get(item.setting)
      and item.reported == @settings.get(item.setting)
  })
    and every setting: Name {
      if @finds_wrong(setting, expected) { listed.any(item => item.setting == setting) }
    }
}

// Returns the settings whose latest reading was a mismatch, given those `known` before this one.
pub fn Reading.known_mismatches(self, known: [Mismatch], expected: Settings) -> List<Mismatch> {
  // A setting that wasn't read stays as it was found. Any other goes by this reading alone.
  claim every item: Mismatch {
    result.has(item)
      == if @is_spot_check and not @settings.has(item.setting) {
        known.has(item)
      } else {
        item.approved == expected.get(item.setting)
          and item.reported == @settings.get(item.setting)
          and item.reported != item.approved
      }
  }

  unread = known.filter(item => @is_spot_check and not @settings.has(item.setting))
  (unread + @mismatches(expected)).sorted_by(item => item.setting[..])
}

// Returns the expected settings that a spot check left out, in order.
pub fn Reading.not_read(self, expected: Settings) -> List<Name> {
  claim every setting: Name {
    result.has(setting) == (@is_spot_check and expected.has(setting) and not @settings.has(setting))
  }

  if not @is_spot_check { return [] }
  expected.keys().filter(setting => not @settings.has(setting)).sorted()
}

// Returns what was read, and the expected value of each other setting. A spot check is scored so.
pub fn Reading.filled_in(self, expected: Settings) -> Settings {
  claim every setting: Name {
    result.get(setting) == (@settings.get(setting) else expected.get(setting))
  }

  var filled = copy expected
  for setting, value in @settings { filled[setting] = value }
  filled
}
