import ./samples { ct_formula, settings }

fn from_routine(after: Str) -> Comparison {
  ct_formula().compare(settings(`{"kvp":100,"mas":200,"pitch":1}`), settings(after))
}

test "a comparison has both scores and their ratio" {
  expect from_routine(`{"kvp":120,"mas":200,"pitch":0.5}`)
    == Comparison { trend: :increase, before: 2000.0, after: 5760.0, ratio: 2.88 }
  expect from_routine(`{"kvp":80,"mas":200,"pitch":1}`).trend == :decrease
}

test "changes that cancel out are the same, though floats would differ" {
  expect from_routine(`{"kvp":100,"mas":220,"pitch":1.1}`).trend == :same
}

test "an increase that's too small for a float is still an increase" {
  // In millionths, mas / pitch goes from (n - 1) / n to n / (n + 1).
  before = settings(`{"kvp":900000000,"mas":899999999.999999,"pitch":900000000}`)
  after = settings(`{"kvp":900000000,"mas":900000000,"pitch":900000000.000001}`)
  expect ct_formula().compare(before, after) is Comparison { trend: :increase, ratio: some(_), .. }
  expect ct_formula().compare(before, after).ratio == 1.0
  expect ct_formula().compare(after, before).trend == :decrease
}

test "a score that can't be worked out is unknown, and never a decrease" {
  after = each(
    `{"kvp":100,"mas":"auto","pitch":1}`,
    `{"kvp":100,"mas":0,"pitch":1}`,
    `{"kvp":100,"mas":-1,"pitch":1}`,
    `{"kvp":100,"mas":200,"pitch":0}`,
    `{"kvp":100,"pitch":1}`,
    `{}`,
  )
  expect from_routine(after)
    == Comparison { trend: :unknown, before: 2000.0, after: none, ratio: none }
}

test "with no settings afterward the trend is dropped, and with none before it's unknown" {
  expect ct_formula().compare(settings(`{"kvp":100,"mas":200,"pitch":1}`), none).trend == :dropped
  expect ct_formula().compare(none, settings(`{"kvp":100,"mas":200,"pitch":1}`))
    == Comparison { trend: :unknown, before: none, after: 2000.0, ratio: none }
}

type Small = Int where 1 <= it <= 6
data Scan { kvp: Small, mas: Small, pitch: Small }
Scan is Json

test "the trend agrees with whole-number arithmetic" (was: Scan, now: Scan) {
  growth = now.kvp * now.kvp * now.mas * was.pitch - was.kvp * was.kvp * was.mas * now.pitch
  expected: Trend = if growth > 0 { :increase } else if growth < 0 { :decrease } else { :same }
  expect ct_formula().compare(settings(json.encode(was)), settings(json.encode(now))).trend
    == expected
}

// In millionths, from the least that has a score to one short of the most that can be entered.
type Units = Int where 1 <= it <= 999_999_999_999_998
data Term { power: Power, was: Units, now: Units }
type Terms = List<Term> where 1 <= it.size <= 8

fn compare_terms(coefficient: Coefficient, terms: [Term]) -> Comparison {
  var powers = Map<Name, Power>(), before = Settings(), after = Settings()
  for n, term in terms {
    powers["s{n}"] = term.power
    before["s{n}"] = samples.value("{term.was}e-6")
    after["s{n}"] = samples.value("{term.now}e-6")
  }

  Formula { coefficient, powers }.compare(before, after)
}

test "under any formula, one millionth moves the score the way that its power says" (
  coefficient: Coefficient,
  terms: Terms,
) {
  for moved, term in terms {
    var nudged = terms.map(other => Term { ..other, now: other.was })
    nudged[moved].now = if term.was > 1 { term.was - 1 } else { 2 }
    growth = (nudged[moved].now - term.was) * term.power
    expected: Trend = if growth > 0 { :increase } else if growth < 0 { :decrease } else { :same }
    expect compare_terms(coefficient, nudged).trend == expected
  }
}

// Logarithms don't overflow, and lose less than 1e-9 here.
fn is_near(shown: F64?, logarithm: F64) -> Bool {
  shown is some(number) and (number.ln() - logarithm).abs() < 1e-9
}

test "under any formula, the figures and the trend agree with logarithms" (
  coefficient: Coefficient,
  terms: Terms,
) {
  var was = (F64(coefficient.amount.units) / 1e6).ln(), now = was
  for term in terms {
    was += F64(term.power) * (F64(term.was) / 1e6).ln()
    now += F64(term.power) * (F64(term.now) / 1e6).ln()
  }

  found = compare_terms(coefficient, terms)
  if (now - was).abs() > 1e-9 {
    expect found.trend == if now > was { :increase } else { :decrease }
  }

  // Beyond e^700, a figure may not fit in a float.
  for (shown, logarithm) in [(found.before, was), (found.after, now), (found.ratio, now - was)] {
    if logarithm.abs() < 700.0 { expect is_near(shown, logarithm) }
  }
}

test "the most extreme formula still gives a trend" {
  var powers = Map<Name, Power>(), tiny = Settings(), huge = Settings()
  for name in ["a", "b", "c", "d", "e", "f", "g", "h"] {
    powers[name] = 4
    tiny[name] = samples.value("0.000001")
    huge[name] = samples.value("999999999.999999")
  }

  expect Formula { ..ct_formula(), powers }.compare(tiny, huge).trend == :increase
}
