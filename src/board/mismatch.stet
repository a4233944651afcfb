// The settings that a scanner was found to have wrong.
import json { Json }
import ./values { is_wrong, Name, Settings, Value }

pub data Mismatch { setting: Name, approved: Value?, reported: Value? }
pub Mismatch is Json { writes_null = true }

pub fn mismatches(approved: Settings, reported: Settings, is_spot_check: Bool) -> List<Mismatch> {
  claim are_mismatches(result, approved, reported, is_spot_check)

  values.differences(approved, reported)
    .filter(found => not is_spot_check or found.to is not none)
    .map(found => Mismatch { setting: found.setting, approved: found.from, reported: found.to })
}

// Whether the list has each setting that's wrong, with both its values, and no other.
pub spec fn are_mismatches(
  listed: [Mismatch],
  approved: Settings,
  reported: Settings,
  is_spot_check: Bool,
) -> Bool {
  (every item in listed {
    is_wrong(item.setting, approved, reported, is_spot_check)
      and item.approved == approved.get(item.setting)
      and item.reported == reported.get(item.setting)
  })
    and every setting: Name {
      if is_wrong(setting, approved, reported, is_spot_check) {
        listed.any(item => item.setting == setting)
      }
    }
}

// Returns the settings whose latest reading was a mismatch, given those `known` before this one.
pub fn after_reading(
  known: [Mismatch],
  expected: Settings,
  found: Settings,
  is_spot_check: Bool,
) -> List<Mismatch> {
  // A setting that wasn't read stays as it was found. Any other goes by this reading alone.
  claim every item: Mismatch {
    result.has(item)
      == if is_spot_check and not found.has(item.setting) {
        known.has(item)
      } else {
        item.approved == expected.get(item.setting)
          and item.reported == found.get(item.setting)
          and item.reported != item.approved
      }
  }

  unread = known.filter(item => is_spot_check and not found.has(item.setting))
  (unread + mismatches(expected, found, is_spot_check)).sorted_by(item => item.setting[..])
}
