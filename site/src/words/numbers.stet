// Writes numbers as the page shows them, and reads them as people type them. A number with decimal
// places is kept as a whole count of its last place, so 3.60 is 360.

pub fn fixed(value: Int, places: Int) -> Text {
  scale = Int(10).pow(places)
  whole = (value / scale).with_commas()
  if places == 0 { whole } else { "{whole}.{(value % scale).zero_pad(places)}" }
}

// Leaves out any zeros at the end of the fraction.
pub fn trimmed(value: Int, places: Int) -> Text {
  if places > 0 and value % 10 == 0 { return trimmed(value / 10, places - 1) }
  fixed(value, places)
}

pub fn dollars(amount: Int) -> Text { "${amount.with_commas()}" }

pub fn saving(amount: Int) -> Text {
  if amount == 0 { "less than $1" } else { dollars(amount) }
}

// For the axis of a chart, where $25,000 is $25k.
pub fn short_dollars(amount: Int) -> Text {
  if amount >= 1000 { "${trimmed(amount, 3)}k" } else { dollars(amount) }
}

// This rounds nothing. The rules round electric and fuel miles together, so that they add up.
pub fn miles(distance: Int) -> Text { trimmed(distance, 2) }

// A number that was typed. It's a fraction if it's above 0 and below 1, whatever `value` rounds to.
pub data Number { value: Int, is_fraction: Bool }

// Reads "31,000", "3.5" or ".75". Extra decimals are rounded, since fuel is sold at $3.599.
pub fn parse(text: Str, places: Int) -> Number? {
  (before_point, after_point) = text.cut('.')
  whole = try without_commas(before_point)
  fraction = after_point else ""
  if whole.is_empty() and fraction.is_empty() { return none }
  if not fraction.bytes.all(byte => byte.is_digit()) { return none }

  digits = whole + fraction.pad_end(places + 1, fill: '0').first_bytes(places + 1)
  with_extra_place = try digits.parse_digits(10)
  Number {
    value: with_extra_place / 10 + if with_extra_place % 10 >= 5 { 1 } else { 0 },
    is_fraction: is_zero(whole) and not is_zero(fraction),
  }
}

fn is_zero(digits: Str) -> Bool { digits.bytes.all(digit => digit == '0') }

// A comma has to mark thousands, so that "3,5" isn't taken for 35, or "0,115" for 115.
fn without_commas(text: Str) -> Text? {
  groups = text.split(',').list()
  if groups.size > 1 and (groups[0].is_empty() or groups[0].starts_with("0")) { return none }
  if groups[1..].all(group => group.size == 3) { groups.join("") } else { none }
}
