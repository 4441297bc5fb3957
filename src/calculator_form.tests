// Pressing Calculate.
import keys { FakeKeys }
import server/scenarios { Reply, anonymous }
import ./helpers/fixtures { two_schedules }
import ./helpers/pages { between, citation_in, items_in, words }
import ./helpers/requests { correct, publish, signed_in, withdraw }
import ./helpers/server { with_server }
import ./helpers/values { citations }

with scenarios
with Keys, KeyChecks = FakeKeys.with_keys([("DATABASE_URL", "".bytes)])

// What a browser does with the form. Stet's own `open_tab` needs a package that has a web page.
data Tab { address: Text, fragment: Text?, page: Reply }

fn Tab.new(link: Str) -> Tab {
  (address, fragment) = link.cut('#')
  Tab { address, fragment, page: anonymous().get(address) }
}

fn Tab.press_calculate(edit self, typed: Str) {
  form = between(@page.body, "<form ", "</form>")[0]
  (path, fragment) = between(form, `action="`, `"`)[0].cut('#')
  hidden = between(form, "<input type='hidden' ", ">").map(input => {
    "{between(input, "name='", "'")[0]}={between(input, "value='", "'")[0]}&"
  })

  target = if path.is_empty() { @address.cut('?').0 } else { path }
  address = "{target}?{hidden.join("")}days={typed.percent_encode()}"

  // By the HTML standard, it only scrolls if it's sent to a fragment of the address that it's at.
  if address != @address or fragment is none { @page = anonymous().get(address) }
  @fragment = fragment
  @address = address
}

fn Tab.expect_price(self, edition: Int, total: Str) {
  expect words(@page).contains("This price is from edition {edition}.")
  expect items_in(@page).last() == "Total|{total}"
  expect citation_in(@page).contains("?edition={edition}&")
}

test "calculating the same days again gives the present price, or says that there's a later one" {
  with_server([two_schedules], () => {
    clerk = signed_in("admin")
    var officer = Tab("/ordinances/1"), reader = Tab("/ordinances/1?edition=2")
    officer.press_calculate(citations)
    officer.expect_price(2, "$550.00")
    reader.press_calculate(citations)
    expect not reader.page.contains("isn't the latest")

    expect correct(clerk, 2, "2027-03-01", "100", "60").status() == 303
    officer.press_calculate(citations)
    officer.expect_price(3, "$490.00")
    expect items_in(officer.page)[..3] == [
      "1|2027-04-02|1|$60.00",
      "2|2027-02-27 to 2027-03-03|5|$280.00",
      "3|2027-01-10 to 2027-01-12|3|$150.00",
    ]

    expect withdraw(clerk, 3).status() == 303
    officer.press_calculate(citations)
    officer.expect_price(4, "$450.00")

    expect publish(clerk, "2027-04-01", "200").status() == 303
    officer.press_calculate(citations)
    officer.expect_price(5, "$600.00")

    reader.press_calculate(citations)
    reader.expect_price(2, "$550.00")
    expect words(reader.page).contains("This is edition 2, which isn't the latest.")
    expect words(reader.page).contains("the latest edition has a total of $600.00,")
  })
}

test "the link to cite never has the `again` of the page's address" {
  with_server([two_schedules], () => {
    page = anonymous().get("/ordinances/1?again=1&days=2027-02-27+to+2027-03-03")
    expect words(page).ends_with("Total 5 $325.00")
    expect citation_in(page) == "/ordinances/1?edition=2&days=2027-02-27+to+2027-03-03"
  })
}

table Typing | text: Str {
  one_day    | "2027-04-02"
  several    | "2027-04-02\r\n2026-12-31 to 2027-03-03"
  unreadable | "soon"
  blank      | " "
}

// The officer types something, and presses the button once or several times.
data Turn { typing: Typing, presses: Presses }
type Presses = Int where 1 <= it <= 4
type Turns = List<Turn> where 1 <= it.size <= 4

test "Calculate always gives what its address gives afresh, and lands on the calculator" (
  names_an_edition: Bool,
  opens_on: Typing?,
  turns: Turns,
) {
  with_server([two_schedules], () => {
    clerk = signed_in("admin")
    path = if names_an_edition { "/ordinances/1?edition=2&" } else { "/ordinances/1?" }
    var tab = Tab("{path}{opens_on.map(typing => "days={typing.text.percent_encode()}") else ""}")
    for at, turn in turns {
      for press in 0..turn.presses {
        expect publish(clerk, "2027-0{at + 1}-1{press}", "{press}").status() == 303
        tab.press_calculate(turn.typing.text)
        expect tab.page.body == anonymous().get(tab.address).body
        expect tab.page.body.contains("id=\"{tab.fragment else ""}\">Price a violation<")

        // Whatever else the address has, only the days and the edition decide what's shown.
        plain = anonymous().get("{path}days={turn.typing.text.percent_encode()}")
        expect words(tab.page) == words(plain)
      }
    }
  })
}
