test "a number is read with its field's own sign or with none, and with no other" (
  input: Input,
  pick: Size,
) {
  (limits, unit) = (input.limits(), labels.unit(input))
  value = limits.low + pick % (limits.high - limits.low + 1)
  (before, after) = (each("", "$"), each("", "%"))
  is_own = unit.show(value).starts_with(before) and unit.show(value).ends_with(after)
  is_under_a_cent = unit == :per_kwh and 0 < value < 10
  if_own: Entry = if is_under_a_cent { :refused(:dollars_for_cents) } else { :taken(value) }
  expect read(" {before}{unit.digits(value)}{after} ", input)
    == if is_own { if_own } else { :refused(:not_in_range) }
}

test "a comma is read only where the page would write one" (number: u16) {
  digits = Int(number).zero_pad(each(1..=5))
  for at in 0..=digits.size {
    entry = "{digits[..at]},{digits[at..]}"
    expect read(entry, :car(:first, :price))
      == if entry == Int(number).with_commas() {
        :taken(Int(number))
      } else {
        :refused(:not_in_range)
      }
  }
}

// In ten-thousandths, so that some round to 0 and some to 1.
type Amount = Int where 0 <= it < 30_000

const near_the_ends: List<Int> = [0, 1, 400, 500, 4999, 5000, 9499, 9500, 9999, 10_000, 10_001]

test "an entry is taken to the nearest step, unless it's under one cent or one percent" (
  drawn: Amount,
) {
  for input in Comparison {}.inputs() {
    is_percent = input is :home(:home_share | :winter_loss)
    is_cents = input is :home(:home_price | :work_price | :away_price)
    for amount in near_the_ends + [drawn] {
      nearest = (amount * Int(10).pow(labels.unit(input).places) + 5000) / 10_000
      expected: Entry = if (is_cents or is_percent) and 0 < amount < 10_000 {
        :refused(if is_cents { :dollars_for_cents } else { :fraction_for_percent })
      } else if input.allows(nearest) {
        :taken(nearest)
      } else {
        :refused(:not_in_range)
      }

      plain = "{amount / 10_000}.{(amount % 10_000).zero_pad(4)}"
      signed = if is_percent { "{plain}%" } else { labels.unit(input).prefix + plain }
      for entry in [plain, signed, " 0{plain}00 ", plain.strip_prefix("0") else plain] {
        expect read(entry, input) == expected
      }
    }
  }
}
