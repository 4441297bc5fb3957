// What an ordinance is called, and the order in which ordinances are listed.
import sql { Row }
import ./names

// `code` is how the town cites it, such as "8.04.010".
pub data Name is Row { code: Text, title: Text }

pub fn Name.text(self) -> Text { "{@code} {@title}" }

// Splits a code into its numbers and its other characters. A number sorts by its length first,
// without the zeros that pad it.
pub fn code_order(code: Str) -> List<(Int, List<u8>)> {
  names.key(code).bytes.chunks_by(byte => byte.is_digit()).map(run => {
    if not run[0].is_digit() { return (Int.max_value(), copy run) }
    digits = run[run.skip(0, "0")..]
    (digits.size, copy digits)
  })
}

expect ["10.1", "9.10", "b-1", "9.2", "A-2", "9.2a"].sorted_by(code => code_order(code))
  == ["9.2", "9.2a", "9.10", "10.1", "A-2", "b-1"]

expect code_order("§\u{a0}2") < code_order("§ 10")
