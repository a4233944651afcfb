// What a scanner can be set to.
import json { Json }
import ./values { Name, Number, Value }

// With a step, it has only min, min + step, min + 2 * step and so on.
pub data Range { min: Number, max: Number, step: Number? }
  where min.amount <= max.amount and (step?.amount else 1) > 0,
    "needs min <= max, and a step above 0"

pub type Offered = List<Value> where 1 <= it.size <= 200

// In JSON, a range is an object, and the values on offer are a list.
pub type Limit = range(Range) | one_of(Offered)
pub Limit is Json { tag = :untagged }

// A scanner doesn't have the settings that aren't listed.
pub type Limits = Map<Name, Limit>

pub type Misfit =
  | no_such_setting
  | not_offered
  | not_a_number
  | below_min
  | above_max
  | between_steps

pub Misfit is Json

pub spec fn supports(limits: Limits, setting: Name, value: Value) -> Bool {
  match limits.get(setting) {
    none => false
    some(:one_of(offered)) => any one in offered { one == value }
    some(:range(range)) => value is :number(number)
      and range.min.amount <= number.amount <= range.max.amount
      and (if range.step is some(step) {
        (number.amount.units - range.min.amount.units) % step.amount.units == 0
      })
  }
}

// Says why a scanner can't be set to this value, or returns none if it can.
pub fn misfit(limits: Limits, setting: Name, value: Value) -> Misfit? {
  claim (result is none) == supports(limits, setting, value)

  match limits.get(setting) {
    none => :no_such_setting
    some(:one_of(offered)) => if offered.has(value) { none } else { :not_offered }
    some(:range(range)) => range.misfit(value)
  }
}

fn Range.misfit(self, value: Value) -> Misfit? {
  :number(Number { amount }) = value else return :not_a_number
  if amount < @min.amount { return :below_min }
  if amount > @max.amount { return :above_max }
  if @step is some(step) and (amount - @min.amount) % step.amount != 0 { return :between_steps }
  none
}
