// Draws codes and names from pieces that often look alike.

// `seen` is what a reader makes of each piece, whatever its case.
pub table Piece  | typed: Str | seen: Str {
  one            | "1"        | "1"
  raised_one     | "¹"        | "¹"
  small          | "e"        | "e"
  capital        | "E"        | "e"
  accented       | "é"        | "é"
  accented_large | "É"        | "é"
  accent_apart   | "e\u{301}" | "é"
  space          | " "        | " "
  no_break_space | "\u{a0}"   | " "
  thin_space     | "\u{2009}" | " "
  zero_width     | "\u{200b}" | ""
  soft_hyphen    | "\u{ad}"   | ""
}

pub type Code = List<Piece> where it.size <= 4
pub type Codes = List<Code> where 1 <= it.size <= 12

// A page shows a run of spaces as one, and none at either end.
pub fn as_seen(code: Code) -> Text {
  code.map(piece => piece.seen).join("").words().list().join(" ")
}
