// The department's exposure score. Scores are compared as exact fractions, so that rounding can
// neither hide an increase nor invent one.
import big { Integer }
import json { Json }
import ./exact { Exact }
import ./values { Amount, Name, Number, Settings }

pub type Coefficient = Number where it.amount > 0, "must be above 0"
pub type Power = Int where -4 <= it <= 4
pub type Powers = Map<Name, Power> where it.size <= 8

// The score is the coefficient times each of these settings, raised to its power.
pub data Formula is Json { coefficient: Coefficient, powers: Powers }

// Both parts are above 0.
data Fraction { top: Integer, bottom: Integer }

spec fn Fraction.exact(self) -> Exact { Exact { top: @top.value(), bottom: @bottom.value() } }

fn Fraction.of(amount: Amount) -> Fraction {
  Fraction { top: Integer.from_int(amount.units), bottom: Integer.from_int(1_000_000) }
}

fn Fraction.times(self, other: Fraction) -> Fraction {
  Fraction { top: @top.mul(other.top), bottom: @bottom.mul(other.bottom) }
}

fn Fraction.to_power(self, power: Power) -> Fraction {
  claim result.exact() == exact.raised(@exact(), power)

  (top, bottom) = (@top.pow(power.abs()), @bottom.pow(power.abs()))
  if power >= 0 { Fraction { top, bottom } } else { Fraction { top: bottom, bottom: top } }
}

// Returns none unless each of the formula's settings is a number above 0. A scanner may use 0 or -1
// to mean "automatic", which mustn't pass for a low exposure.
fn Formula.score(self, settings: Settings) -> Fraction? {
  claim match result {
    some(fraction) => exact.score(self, settings) == fraction.exact()
    none => exact.score(self, settings) is none
  }

  var product = Fraction.of(@coefficient.amount)
  terms = @powers.entry_list()
  for done, term in terms {
    invariant exact.product_of(@coefficient, terms[..done], settings) == product.exact()

    some(:number(Number { amount })) = settings.get(term.key) else return none
    if amount <= 0 { return none }
    product = product.times(Fraction.of(amount).to_power(term.value))
  }

  product
}

// `new` is for a recipe's first master, or a scanner that gains the recipe with nothing to
// highlight. `dropped` is for one that won't have it.
pub type Trend = increase | same | decrease | unknown | new | dropped

// The floats are only for people to read.
pub data Comparison { trend: Trend, before: F64?, after: F64?, ratio: F64? }
pub Comparison is Json { writes_null = true }

// The settings are none while the scanner doesn't have the recipe. Empty ones aren't the same,
// since a scanner that leaves out every setting still scans.
pub fn Formula.compare(self, before: read Settings?, after: read Settings?) -> Comparison {
  claim result.trend == match (before, after) {
    (_, none) => Trend.dropped
    (none, _) => Trend.unknown
    (some(was), some(now)) => exact.trend(self, was, now)
      else if was == now { :same } else { :unknown }
  }

  old_score = if before is some(settings) { @score(settings) } else { none }
  new_score = if after is some(settings) { @score(settings) } else { none }
  ratio = match (old_score, new_score) {
    (some(was), some(now)) => some(now.times(was.to_power(-1)))
    else => none
  }

  trend: Trend = match ratio {
    some(known) => trend_of(known)
    none if after is none => :dropped
    none if before == after => :same
    none => :unknown
  }

  Comparison {
    trend,
    before: to_float(old_score),
    after: to_float(new_score),
    ratio: to_float(ratio),
  }
}

fn trend_of(ratio: Fraction) -> Trend {
  order = ratio.top.compare(ratio.bottom)
  if order > 0 { :increase } else if order < 0 { :decrease } else { :same }
}

fn to_float(fraction: Fraction?) -> F64? {
  Fraction { top, bottom } = try fraction
  top.divide_to_float(bottom)
}
