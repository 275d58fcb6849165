// Reads a quantity as a person types it.
import ./fuel { Quantity }

// Commas are allowed only between the thousands, since "12,5" is more likely to be a fraction than
// 125.
pub fn quantity(typed: Str) -> Quantity? {
  text = typed.trim()
  number = try Quantity.of(try text.replace(",", "").parse_digits(10))
  if text.has(',') and text != number.with_commas() { return none }
  number
}

expect quantity(" 12000 ") == 12_000 and quantity("12,000") == 12_000 and quantity("0") == 0
expect quantity(each("", "-5", "12.5", "12,5", "1e3", "1,000,000", "9".repeat(30))) is none

test "a quantity reads back as it's shown" (shown: Quantity) {
  expect quantity(shown.with_commas()) == shown
}
