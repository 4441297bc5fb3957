// Amounts of money. They're stored and added up in cents, and people read and type dollars.

// Up to a billion dollars, so that this much on every day of the calendar still fits in an Int.
pub type Cents = Int where 0 <= it <= 100_000_000_000

type Dollars = Decimal(2)

pub fn show(cents: Int) -> Text { "${Dollars.units(cents).text().with_commas()}" }

expect show(0) == "$0.00" and show(5) == "$0.05" and show(123_456_789) == "$1,234,567.89"

// Writes an amount so that `read` reads it back.
pub fn as_typed(cents: Cents) -> Text { Dollars.units(cents).text() }

// Reads an amount such as 50, 50.5 or $50.50. It takes no commas, and at most two digits after the
// point, since 1,500 and 1.500 mean different amounts to different people.
pub fn read(typed: Str) -> Cents? {
  number = typed.trim().trim_prefix("$")
  if not number.bytes.all(byte => byte.is_digit() or byte == '.') { return none }
  if number.cut('.').1 is some(places) and places.size > 2 { return none }
  Cents.of((try Dollars.read(number)).units)
}

expect read("50") == 5000 and read(" $50.5 ") == 5050 and read("0") == 0
expect read("1000000000.00") == 100_000_000_000

expect read(each("", ".", "-1", "1,500", "1e3", "0.005", "1.2.3", "1000000000.01", "9".repeat(30)))
  is none

test "any amount is read and shown to the cent" (cents: Cents) {
  (whole, fraction) = (cents / 100, (cents % 100).zero_pad(2))
  expect read("{whole}.{fraction}") == cents and read("${whole}") == whole * 100
  expect read("{whole}.{fraction}1") is none
  expect read(as_typed(cents)) == cents
  expect show(cents) == "${whole.with_commas()}.{fraction}"
}

// Zeros are common, since extra ones don't change what a number comes to.
type Digit = zero | five
type Places = List<Digit> where it.size <= 6

test "an amount is read just if it has at most two digits after its point" (
  dollars: u16,
  places: Places,
) {
  fraction = places.map(digit => if digit is :zero { "0" } else { "5" }).join("")
  cents = fraction.pad_end(2, '0').to_int() else panic("these are digits")
  expected = if places.size <= 2 { some(Int(dollars) * 100 + cents) } else { none }
  expect read("{each("", " $")}{dollars}.{fraction}{each("", " ")}") == expected
}
