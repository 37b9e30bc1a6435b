// The units of the page's inputs, and how a value is written and read with its unit.
import ./numbers { Number }

// `places` is how many decimals an input's whole number stands for. `beside` goes after a field,
// and `one` or `many` after a value in a sentence.
pub table Unit | places: Int | prefix: Str | beside: Str | one: Str  | many: Str {
  miles        | 0           | ""          | "mi"        | " mile"   | " miles"
  days         | 0           | ""          | "days"      | " day"    | " days"
  charges      | 0           | ""          | "a day"     | " charge" | " charges"
  trips        | 0           | ""          | "trips"     | " trip"   | " trips"
  stops        | 0           | ""          | "stops"     | " stop"   | " stops"
  months       | 0           | ""          | "months"    | " month"  | " months"
  whole_years  | 0           | ""          | "years"     | " year"   | " years"
  years        | 1           | ""          | "years"     | " year"   | " years"
  percent      | 0           | ""          | "%"         | "%"       | "%"
  dollars      | 0           | "$"         | ""          | ""        | ""
  per_gallon   | 2           | "$"         | "/gal"      | "/gal"    | "/gal"
  per_kwh      | 1           | ""          | "¢/kWh"     | "¢/kWh"   | "¢/kWh"
  mpg          | 1           | ""          | "mpg"       | " mpg"    | " mpg"
  kwh          | 1           | ""          | "kWh"       | " kWh"    | " kWh"
}

// A value as it's written in a field.
pub fn Unit.digits(self, value: Int) -> Text {
  if self == :per_gallon { numbers.fixed(value, @places) } else { numbers.trimmed(value, @places) }
}

// Reads a number with this unit's sign or with none. Another's won't do, since $0.13 isn't 0.13¢.
pub fn Unit.parse(self, text: Str) -> Number? { numbers.parse(@without_sign(text), @places) }

fn Unit.without_sign(self, text: Str) -> Text {
  entry = text.trim().strip_prefix(@prefix) else text.trim()
  if self == :percent { entry.strip_suffix("%") else entry } else { entry }
}

// A value as it's written in a sentence.
pub fn Unit.show(self, value: Int) -> Text { @around(@digits(value)) }

// The same for a distance that the rules have worked out, which is in hundredths of a mile.
pub fn show_distance(distance: Int) -> Text { Unit.miles.around(numbers.miles(distance)) }

fn Unit.around(self, digits: Str) -> Text {
  "{@prefix}{digits}{if digits == "1" { @one } else { @many }}"
}

pub fn Unit.span(self, from: Int, to: Int) -> Text { "{@prefix}{@digits(from)} to {@show(to)}" }
