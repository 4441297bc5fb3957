// Reads what a page shows.
import server/scenarios { Reply }

// Returns each part of `text` that follows a `start`, up to the next `end`.
pub fn between(text: Str, start: Str, end: Str) -> List<Text> {
  text.split_text(start).list()[1..].map(piece => copy piece.cut_text(end).0)
}

// The words of a page, without its tags and with single spaces.
pub fn words(page: Reply) -> Text { words_in(page.body) }

fn words_in(html: Str) -> Text {
  html.split('<').map(piece => piece.cut('>').1 else "").join(" ").words().list().join(" ")
}

// The rows of the tables in some HTML, apart from their headings, with "|" between cells.
pub fn table_rows(html: Str) -> List<Text> {
  rows = between(html.replace("</th>", "</td>"), "<tr>", "</tr>")
  rows.filter(row => row.contains("<td")).map(row => {
    cells = row.split_text("</td>").list()
    cells[..cells.size - 1].map(cell => words_in(cell)).join("|")
  })
}

// The address that a price gives for citing it.
pub fn citation_in(page: Reply) -> Text {
  between(page.body, "use this\n<a href=\"", `"`)[0].replace("&amp;", "&")
}

// What a review says about each run of days whose price changes.
pub fn runs_in(review: Reply) -> List<Text> { between(review.body, "<li>", "</li>") }

// The items in the table "By date or range", and then its total.
pub fn items_in(page: Reply) -> List<Text> {
  table_rows(page.body.cut_text("<h3>By date or range</h3>").1 else "")
}
