// Helpers that let tests write values as a client would.
import json
import ./exposure { Formula }
import ./limits { Limits }
import ./values { Settings, Value }

pub fn value(written: Str) -> Value {
  json.try_decode<Value>(written) else panic("the test's value is invalid")
}

pub fn settings(written: Str) -> Settings {
  json.try_decode<Settings>(written) else panic("the test's settings are invalid")
}

pub fn limits(written: Str) -> Limits {
  json.try_decode<Limits>(written) else panic("the test's limits are invalid")
}

// The score is 0.001 * kvp^2 * mas / pitch.
pub fn ct_formula() -> Formula {
  json.try_decode<Formula>(`{"coefficient":0.001,"powers":{"kvp":2,"mas":1,"pitch":-1}}`)
    else panic("the test's formula is invalid")
}
