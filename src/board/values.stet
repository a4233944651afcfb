// Scan settings and their values, which are exact. Nothing here is ever a float.
import error
import json { Json }

// The name of a setting, or the id of a scanner, a recipe or a formula. Only one spelling is
// allowed, so that "kVp" and "kvp" can't be two settings.
pub type Name = Text where is_name(it), "must be 1 to 40 of a-z, 0-9, _ and -"

fn is_name(text: Str) -> Bool {
  1 <= text.size <= 40 and text.bytes.all(byte => byte is 'a'..='z' | '0'..='9' | '_' | '-')
}

// For a route that creates what its path names. With a Name parameter, a bad id would get 404.
pub fn check_id(id: Str) -> Name {
  error.check_field("id", Name.of(id), "must be 1 to 40 of a-z, 0-9, _ and -")
}

// Text that people write.
pub type Title = Text where not it.is_blank() and it.size <= 200, "must be 1 to 200 bytes of text"
pub type Reason = Text where not it.is_blank() and it.size <= 500, "must be 1 to 500 bytes of text"

pub type Millionths = Decimal(6)

// That's at most 15 digits, which a JavaScript client also reads without rounding.
pub type Amount = Millionths where -1_000_000_000 < it < 1_000_000_000

// An Amount that's written without padding, as 120 and not 120.000000.
pub data Number { amount: Amount }

pub Number is StandIn {
  rejection = "must have at most 9 digits before the point, and 6 after it"

  fn stand_in(self) -> json.Number {
    json.Number.of(@amount.text().without_trailing_zeros()) else panic("a decimal is valid JSON")
  }

  fn from_stand_in(take written: json.Number) -> Number? {
    Number { amount: try Amount.of(try json.try_decode<Millionths>(written.source)) }
  }
}

pub type Choice = Text where 1 <= it.size <= 64

// In JSON these are 120, "soft tissue" and true. Values of different kinds are never equal.
pub type Value = number(Number) | choice(Choice) | switch(Bool)
pub Value is Json { tag = :untagged }

pub type Settings = Map<Name, Value>

// One setting that isn't the same in two sets. It's none in a set that doesn't have it.
pub data Difference { setting: Name, from: Value?, to: Value? }
pub Difference is Json { writes_null = true }

pub fn differences(from: Settings, to: Settings) -> List<Difference> {
  claim every setting: Name {
    if from.get(setting) != to.get(setting) {
      result.has(Difference { setting, from: from.get(setting), to: to.get(setting) })
    }
  }

  settings = from.keys() + to.keys().filter(setting => not from.has(setting))
  settings
    .filter(setting => from.get(setting) != to.get(setting))
    .map(setting => Difference { setting, from: from.get(setting), to: to.get(setting) })
}
