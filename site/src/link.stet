// A whole comparison, as the text after the # of a link. Browsers don't send that part to the host.
import codec
import json
import ./rules/comparison { Comparison }

pub fn write(pair: Comparison) -> Text { codec.base64_url(json.encode(pair)) }

// Returns none if the link was cut short, or has a number that's outside its allowed range.
pub fn parse(fragment: Str) -> Comparison? {
  bytes = try codec.from_base64_exact(fragment, codec.base64_url_safe)
  json.try_decode<Comparison>(try bytes.utf8())
}

test "a link reads back as the comparison that it was made from" (pair: Comparison) {
  expect parse(write(pair)) == pair
}

expect parse(write(Comparison {}).first_bytes(100)) is none
expect parse(codec.base64_url(`{"home": {"winter_loss": 80}}`)) is not none
expect parse(codec.base64_url(`{"home": {"winter_loss": 100}}`)) is none
