import ./samples { settings, value }

test "a number is the same however it's written" {
  expect value(each("120.0", "1.2e2", "120.00000000")) == value("120")
  expect json.encode(value("120.50")) == "120.5"
}

test "values that are close, or look alike, aren't equal" {
  expect value("120.000001") != value("120")
  expect value(`"120"`) != value("120")
  expect value(`"Soft"`) != value(`"soft"`)
  expect value(`"true"`) != value("true")
}

test "a number that can't be kept exactly is refused, and not rounded" {
  written = each("0.0000001", "1.0000005", "1e-7", "1000000000", "-1000000000", "1e999999999")
  expect json.try_decode<Value>(written) is none
}

test "every value reads back as it was written" (original: Value) {
  expect json.try_decode<Value>(json.encode(original)) == original
}

test "a setting has one spelling and one value" {
  written = each(`{"kVp":1}`, `{"":1}`, `{"kvp ":1}`, `{"kvp":1,"kvp":2}`, `{"kvp":null}`)
  expect json.decode_strict<Settings>(written) fails json.Error { .. }
}

test "differences has changed, missing and extra settings, and ignores order" {
  expect differences(settings(`{"a":1,"b":2}`), settings(`{"b":2,"a":1}`)).is_empty()
  expect differences(settings(`{"a":1,"b":2,"c":3}`), settings(`{"a":1,"b":5,"d":4}`)) == [
    Difference { setting: "b", from: value("2"), to: value("5") },
    Difference { setting: "c", from: value("3"), to: none },
    Difference { setting: "d", from: none, to: value("4") },
  ]
}

test "there are differences just when the settings aren't equal" (from: Settings, to: Settings) {
  expect differences(from, to).is_empty() == (from == to)
  expect differences(from, from).is_empty()
}
