// Compares what clerks type by how it looks on a page. Text that's pasted from a document often has
// odd spaces, or characters that can't be seen.
import unicode

// Names have the same key if they differ only in case, in the kind or number of their spaces, in
// characters that can't be seen, or in how an accent was typed. It's empty if there's nothing to
// see.
pub fn key(name: Str) -> Text {
  seen = unicode.split_where(name, char => unicode.is_default_ignorable(char)).join("")
  unicode.name_key(unicode.words(seen).join(" "))
}
