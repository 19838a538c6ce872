// Costs are exact, so that two divisions tie only if they really do.

// A number of millionths. One that's read fits in 64 bits, so no sentence's total can overflow.
pub type Cost = i128

pub const one: Cost = 1_000_000

// A cost as a user writes it.
pub type Written = Decimal(6)

pub fn of(written: Written) -> Cost { i128(written.units) }

// Writes a cost without trailing zeros.
pub fn text(amount: Cost) -> Text {
  sign = if amount < 0 { "-" } else { "" }
  whole = amount.abs() / one
  var fraction = Int(amount.abs() % one).zero_pad(6)
  while fraction.ends_with("0") { _ = fraction.pop() }
  if fraction.is_empty() { "{sign}{whole}" } else { "{sign}{whole}.{fraction}" }
}

expect text(0) == "0"
expect text(of(120)) == "120"
expect text(of(-0.05)) == "-0.05"

test "a cost reads back as it was written" (written: Written) {
  expect Written.read(text(of(written))) == written
}
