import ./samples { limits, value }

fn why_not(limit: Str, written: Str) -> Misfit? {
  misfit(limits("\{\"kvp\":{limit}}"), "kvp", value(written))
}

test "a range includes its ends, and nothing beyond them" {
  range = `{"min":80,"max":140}`
  expect why_not(range, each("80", "100.000001", "140")) is none
  expect why_not(range, "79.999999") == :below_min
  expect why_not(range, "140.000001") == :above_max
  expect why_not(range, each(`"100"`, "true")) == :not_a_number
}

test "steps are exact, and count from the minimum" {
  expect why_not(`{"min":0,"max":1,"step":0.1}`, each("0", "0.3", "0.7", "1")) is none
  expect why_not(`{"min":0,"max":1,"step":0.1}`, "0.300001") == :between_steps
  expect why_not(`{"min":-5,"max":20,"step":10}`, each("-5", "5", "15")) is none
  expect why_not(`{"min":-5,"max":20,"step":10}`, each("0", "10", "20")) == :between_steps
}

test "a list offers just its values" {
  expect why_not(`[80,120,"auto"]`, each("80.0", `"auto"`)) is none
  expect why_not(`[80,120,"auto"]`, each("100", `"80"`, `"Auto"`)) == :not_offered
}

expect misfit(limits(`{"kvp":[80]}`), "pitch", value("80")) == :no_such_setting

test "a limit that makes no sense is refused" {
  written = each(
    `[]`,
    `{"min":2,"max":1}`,
    `{"min":1,"max":2,"step":0}`,
    `{"min":1,"max":2,"step":-1}`,
    `{"min":1}`,
  )
  expect json.decode_strict<Limit>(written) fails json.Error { .. }
}
