// The edition that an address asks for, which is the latest unless it has `edition=N`.
import error
import ./history { History }
import ./record { Record }

pub data Edition {
  number: Int,
  is_named: Bool,  // whether the address gave the number
  is_latest: Bool,
  history: History,
}

pub fn choose(record: Record, typed: Text?) -> Edition {
  claim if succeeds { result.history == record.history(result.number) }
  claim if succeeds and typed is some(digits) { digits.to_int() == some(result.number) }
  claim if typed is none { succeeds and result.number == record.latest() }

  number = if typed is some(digits) { read_number(record, digits) } else { record.latest() }
  Edition {
    number,
    is_named: typed is not none,
    is_latest: number == record.latest(),
    history: record.history(number),
  }
}

fn read_number(record: Record, typed: Str) -> Int {
  if typed.is_empty() or not typed.bytes.all(byte => byte.is_digit()) {
    fail error.bad_request("An edition is a whole number from 0 up, as in edition=3.")
  }

  // One that's too large for an Int doesn't exist yet either.
  if typed.to_int() is some(number) and number <= record.latest() { return number }
  fail error.not_found()
}
