// The calculator's form, and the addresses that ask for a price. The form is a GET, so a price has
// a link to share.
import markup
import server/http
import ./days { Span }
import ./editions { Edition }
import ./typed_days

// What the form sends.
pub data PageQuery { days: Text = "", edition: Text? = none, again: Text? = none }

// A citation that's cut off after "edition=" mustn't get the latest edition's price.
pub PageQuery is http.Query { null_is_none = false }

pub fn render(edition: Edition, query: PageQuery) -> Html {
  edition_field: Html = if edition.is_named {
    "<input type='hidden' name='edition' value='{edition.number}'>"
  } else {
    ""
  }

  // A browser that's sent to a fragment of the address that it's at only scrolls, and keeps the old
  // price. So on a page that has days, the form sends `again` just if the page's address lacks it.
  again_field: Html = if query.days.is_empty() or query.again is not none {
    ""
  } else {
    "<input type='hidden' name='again' value='1'>"
  }

  """
    <h2 id="calculator">Price a violation</h2>
    <form action="#calculator">{edition_field}{again_field}
    <label>Days on which it occurred
    <span class="hint"><br>One on each line, as 2027-03-01 or 2027-03-01 to 2027-03-14.
    A day counts once, however often it's entered.</span>
    <textarea name="days" rows="5" required>{query.days}</textarea></label>
    <button>Calculate</button>
    </form>
    """
}

// Dates, commas and plus signs need no escaping. Left as they are, the days take no more room in
// this address than they did in the form's, which may have been nearly full.
pub fn citation(ordinance_id: Int, edition: Edition, entered: [Span]) -> Text {
  listed = typed_days.show(entered).replace(", ", ",").replace(" ", "+")
  "/ordinances/{ordinance_id}?edition={edition.number}&days={listed}"
}
