// Helpers that let tests write values as a client would.
import json
import ./limits { Limits }
import ./values { Settings, Value }

pub fn value(written: Str) -> Value {
  json.try_decode<Value>(written) else panic("the test's value is invalid")
}

pub fn settings(written: Str) -> Settings {
  json.try_decode<Settings>(written) else panic("the test's settings are invalid")
}

pub fn limits(written: Str) -> Limits {
  json.try_decode<Limits>(written) else panic("the test's limits are invalid")
}
