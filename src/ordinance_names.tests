// A number in a code, and how many zeros it's padded with.
data Number { value: Size, zeros: Zeros }
type Zeros = Int where 0 <= it <= 3

fn write_code(numbers: [Number]) -> Text {
  numbers.map(number => "{"0".repeat(number.zeros)}{number.value}").join(".")
}

test "codes are in the order of their numbers" (codes: List<List<Number>>) {
  listed = codes.sorted_by(numbers => code_order(write_code(numbers)))
  expect listed.map(numbers => numbers.map(number => number.value)).is_sorted()
}
