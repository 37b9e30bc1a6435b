// The units of the page's inputs, and how a value is written and read with its unit.
import ./numbers

// `places` is how many decimals an input's whole number stands for. `beside` goes after a field,
// and `one` or `many` after a value in a sentence.
pub table Unit | places: Int | prefix: Str | beside: Str | one: Str  | many: Str {
  miles        | 0           | ""          | "mi"        | " mile"   | " miles"
  days         | 0           | ""          | "days"      | " day"    | " days"
  charges      | 0           | ""          | "a day"     | " charge" | " charges"
  trips        | 0           | ""          | "trips"     | " trip"   | " trips"
  stops        | 0           | ""          | "stops"     | " stop"   | " stops"
  months       | 0           | ""          | "months"    | " month"  | " months"
  whole_years  | 0           | ""          | "years"     | " year"   | " years"
  years        | 1           | ""          | "years"     | " year"   | " years"
  percent      | 0           | ""          | "%"         | "%"       | "%"
  dollars      | 0           | "$"         | ""          | ""        | ""
  per_gallon   | 2           | "$"         | "/gal"      | "/gal"    | "/gal"
  per_kwh      | 1           | ""          | "¢/kWh"     | "¢/kWh"   | "¢/kWh"
  mpg          | 1           | ""          | "mpg"       | " mpg"    | " mpg"
  kwh          | 1           | ""          | "kWh"       | " kWh"    | " kWh"
}

// A value as it's written in a field.
pub fn Unit.digits(self, value: Int) -> Text {
  if self == :per_gallon { numbers.fixed(value, @places) } else { numbers.trimmed(value, @places) }
}

// Reads what's typed in a field. Another unit's sign is refused, since $0.13 isn't 0.13¢.
pub fn Unit.parse(self, text: Str) -> Int? {
  if @advice(text) is none { numbers.parse(@without_sign(text), @places) } else { none }
}

// Someone who types 0.13 for cents or for a percent means 13. This is what to tell them.
pub fn Unit.advice(self, text: Str) -> Text? {
  if not numbers.is_fraction(@without_sign(text)) { return none }
  match self {
    :per_kwh => "Enter cents, such as 13 for $0.13."
    :percent => "Enter a percent, such as 90."
    else => none
  }
}

fn Unit.without_sign(self, text: Str) -> Text {
  entry = text.trim().strip_prefix(@prefix) else text.trim()
  if self == :percent { entry.strip_suffix("%") else entry } else { entry }
}

// A value as it's written in a sentence.
pub fn Unit.show(self, value: Int) -> Text { @around(@digits(value)) }

// The same for a distance that the rules have worked out, which is in hundredths of a mile.
pub fn show_distance(distance: Int) -> Text { Unit.miles.around(numbers.miles(distance)) }

fn Unit.around(self, digits: Str) -> Text {
  "{@prefix}{digits}{if digits == "1" { @one } else { @many }}"
}

pub fn Unit.span(self, from: Int, to: Int) -> Text { "{@prefix}{@digits(from)} to {@show(to)}" }
