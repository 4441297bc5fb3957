// Amounts of money. They're stored and added up in cents, and people read and type dollars.

// Up to a billion dollars, so that this much on every day of the calendar still fits in an Int.
pub type Cents = Int where 0 <= it <= 100_000_000_000

type Dollars = Decimal(2)

pub fn show(cents: Int) -> Text { "${Dollars.units(cents).text().with_commas()}" }

expect show(0) == "$0.00" and show(5) == "$0.05" and show(123_456_789) == "$1,234,567.89"
