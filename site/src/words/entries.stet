// Reads what's typed in a field, into a value or the reason for refusing it.
import ../rules/comparison { Comparison }
import ../rules/inputs { Input }
import ./labels

pub type Entry = taken(Int) | refused(Refusal)

// An entry that's no number at all is `not_in_range` too, since the range is what helps there.
pub type Refusal = not_in_range | dollars_for_cents | fraction_for_percent

pub fn read(text: Str, input: Input) -> Entry {
  unit = labels.unit(input)
  number = unit.parse(text) else return :refused(:not_in_range)

  // Someone who types 0.13 for cents or for a percent means 13.
  if number.is_fraction and unit == :per_kwh { return :refused(:dollars_for_cents) }
  if number.is_fraction and unit == :percent { return :refused(:fraction_for_percent) }
  if input.allows(number.value) { :taken(number.value) } else { :refused(:not_in_range) }
}

// What the page says under the field during the typing, and in a toast once that's over.
pub data Message { while_typing: Text, afterward: Text }

pub fn Refusal.message(self, pair: Comparison, input: Input) -> Message {
  (label, kept) = (labels.label(pair, input), labels.unit(input).show(pair.get(input)))
  match self {
    :not_in_range => Message {
      while_typing: "Enter {labels.allowed_range(input)}.",
      afterward: "{label} can be {labels.allowed_range(input)}, so it’s still {kept}.",
    }
    :dollars_for_cents => advise("Enter cents, such as 13 for $0.13.", label, kept)
    :fraction_for_percent => advise("Enter a percent, such as 90.", label, kept)
  }
}

fn advise(advice: Str, label: Str, kept: Str) -> Message {
  Message { while_typing: advice, afterward: "{advice} {label} is still {kept}." }
}
