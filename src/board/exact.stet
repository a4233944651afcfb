// What the exposure score means, for claims to hold exposure.stet to. None of this is ever run, and
// it shares no code with what it judges.
import big
import ./exposure { Coefficient, Formula, Power, Trend }
import ./values { Name, Settings }

// A fraction whose parts have no limit.
pub spec data Exact { top: Int, bottom: Int }

// Returns none unless each of the formula's settings is a number above 0.
pub spec fn score(formula: Formula, settings: Settings) -> Exact? {
  product_of(formula.coefficient, formula.powers.entry_list(), settings)
}

pub spec fn product_of(
  coefficient: Coefficient,
  terms: [MapEntry<Name, Power>],
  settings: Settings,
) -> Exact? {
  claim if result is some(score) { score.bottom > 0 and score.top > 0 }
  claim (result is none) == any term in terms {
    not (settings.get(term.key) is some(:number(number)) and number.amount > 0)
  }

  term = terms.last() else return Exact { top: coefficient.amount.units, bottom: 1_000_000 }
  rest = try product_of(coefficient, terms[..terms.size - 1], settings)
  some(:number(number)) = settings.get(term.key) else return none
  if number.amount <= 0 { return none }

  factor = raised(Exact { top: number.amount.units, bottom: 1_000_000 }, term.value)
  Exact { top: rest.top * factor.top, bottom: rest.bottom * factor.bottom }
}

pub spec fn raised(base: Exact, power: Int) -> Exact {
  claim if base.top > 0 and base.bottom > 0 { result.top > 0 and result.bottom > 0 }

  (top, bottom) = if power >= 0 { (base.top, base.bottom) } else { (base.bottom, base.top) }
  Exact { top: big.power(top, power.abs()), bottom: big.power(bottom, power.abs()) }
}

// How the score moves, or none if either set of settings doesn't have one.
pub spec fn trend(formula: Formula, before: Settings, after: Settings) -> Trend? {
  was = try score(formula, before)
  now = try score(formula, after)
  growth = now.top * was.bottom - was.top * now.bottom
  if growth > 0 { :increase } else if growth < 0 { :decrease } else { :same }
}
