// Compares which codes a clerk may save with a model of what a reader sees.
import keys { FakeKeys }
import server/scenarios
import ./main { signed_in, with_server }

with scenarios
with Keys, KeyChecks = FakeKeys.with_keys([("DATABASE_URL", "".bytes)])

// `seen` is what a reader makes of each piece, whatever its case.
table Piece      | typed: Str | seen: Str {
  one            | "1"        | "1"
  raised_one     | "¹"        | "¹"
  small          | "e"        | "e"
  capital        | "E"        | "e"
  accented       | "é"        | "é"
  accented_large | "É"        | "é"
  accent_apart   | "e\u{301}" | "é"
  space          | " "        | " "
  no_break_space | "\u{a0}"   | " "
  thin_space     | "\u{2009}" | " "
  zero_width     | "\u{200b}" | ""
  soft_hyphen    | "\u{ad}"   | ""
}

type Code = List<Piece> where it.size <= 4
type Codes = List<Code> where 1 <= it.size <= 12

// A page shows a run of spaces as one, and none at either end.
fn as_seen(code: Code) -> Text {
  code.map(piece => piece.seen).join("").words().list().join(" ")
}

test "a code is saved if it can be seen, and told from every other" (codes: Codes, renames: Bool) {
  with_server(() => {
    clerk = signed_in("admin")
    var taken = List<Text>()
    for at, code in codes {
      path = if renames { "/ordinances/{at + 1}" } else { "/ordinances" }
      if renames {
        expect clerk.post("/ordinances", "code=new-{at}&title=T", :form).status() == 303
      }

      (typed, seen) = (code.map(piece => piece.typed).join(""), as_seen(code))
      expected = if seen.is_empty() { 400 } else if taken.has(seen) { 409 } else { 303 }
      expect clerk.post(path, "code={typed.percent_encode()}&title=T", :form).status() == expected
      taken.push(seen)
    }
  })
}
