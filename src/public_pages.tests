// Compares every figure on the pages and in the sheets with a model, as clerks publish schedules
// for several ordinances. The model uses none of the program's code, and no library for dates or
// money.
import keys { FakeKeys }
import server/scenarios { Reply, TestClient, anonymous }
import ./main { between, press_publish, signed_in, with_server, words, words_in }

with scenarios
with Keys, KeyChecks = FakeKeys.with_keys([("DATABASE_URL", "".bytes)])

// ## The model

// There are few days and ordinances, so that they often coincide.
const calendar: List<Text> = [
  "2024-02-26",
  "2024-02-27",
  "2024-02-28",
  "2024-02-29",
  "2024-03-01",
  "2024-03-02",
  "2024-03-03",
  "2024-03-04",
]

type Day = Int where 0 <= it < 8
type OrdinanceId = Int where 1 <= it <= 3

table Amount | typed: Str   | cents: Int {
  free       | "0"          | 0
  nickel     | "0.05"       | 5
  usual      | "12.5"       | 1250
  steep      | "$999.99"    | 99_999
  largest    | "1000000000" | 100_000_000_000
}

data Fine { ordinance: OrdinanceId, from: Day, amount: Amount, cap: Amount? = none }

fn Fine.charged(self) -> Int { min(@amount.cents, (@cap else @amount).cents) }

// One ordinance's fines, oldest first.
fn fines_of(published: [Fine], id: Int) -> List<Fine> {
  published.filter(fine => fine.ordinance == id).sorted_by(fine => fine.from)
}

fn in_force(fines: [Fine], day: Int) -> Fine? { copy fines.last_where(fine => fine.from <= day) }

fn last_date(fines: [Fine], at: Int) -> Text? {
  fines.get(at + 1).map(next => copy calendar[next.from - 1])
}

fn dollars(cents: Int) -> Text { "${(cents / 100).with_commas()}.{(cents % 100).zero_pad(2)}" }

// Writes days that are in order, with each run of them as a range.
fn dates(days: [Int]) -> Text {
  var text = ""
  for day in days {
    if not days.has(day - 1) {
      text.add(if text.is_empty() { copy calendar[day] } else { ", {calendar[day]}" })
    } else if not days.has(day + 1) {
      text.add(" to {calendar[day]}")
    }
  }

  text
}

fn expected_history(fines: [Fine]) -> List<Text> {
  var rows = List<Text>()
  for at, fine in reverse fines {
    through = last_date(fines, at) else "until superseded"
    cap = fine.cap.map(amount => dollars(amount.cents)) else "no cap"
    (amount, charged) = (dollars(fine.amount.cents), dollars(fine.charged()))
    rows.push("{calendar[fine.from]}|{through}|{amount}|{cap}|{charged}")
  }

  rows
}

fn expected_breakdown(fines: [Fine], days: [Int]) -> List<Text> {
  var rows = List<Text>()
  for fine in fines {
    own = days.filter(day => in_force(fines, day) == fine)
    if own.is_empty() { continue }
    var per_day = dollars(fine.charged())
    if fine.charged() < fine.amount.cents {
      per_day.add(" capped from {dollars(fine.amount.cents)}")
    }

    amount = dollars(own.size * fine.charged())
    rows.push("{calendar[fine.from]}|{dates(own)}|{own.size}|{per_day}|{amount}")
  }

  charges = days.filter_map(day => in_force(fines, day)?.charged())
  label = if charges.size == days.size { "Total" } else { "Total for the priced days only" }
  if not charges.is_empty() {
    rows.push("{label}|{charges.size}||{dollars(charges.sum())}")
  }

  rows
}

fn expected_notices(fines: [Fine], days: [Int]) -> List<Text> {
  early = days.filter(day => in_force(fines, day) is none)
  if early.is_empty() { return [] }
  ["{early.size.with_noun("day", "days")}. No schedule was in force on {dates(early)}."]
}

// A review promises a fine for just the days on which it will be in force.
fn expected_promise(fines: [Fine], added: Fine) -> Text {
  own = List.filled_by(calendar.size, day => day).filter(day => in_force(fines, day) == added)
  last = own.last() else panic("a fine is in force on its own date")
  through = if fines.last() == added { "" } else { " through {calendar[last]}" }
  "From {calendar[own[0]]}{through}, each day will cost {dollars(added.charged())} "
}

fn expected_sheet(fines: [Fine], id: Int) -> List<Text> {
  var rows = List<Text>()
  for at, fine in fines {
    (from, through) = (calendar[fine.from], last_date(fines, at) else "")
    cap = fine.cap.map(amount => "{amount.cents}") else ""
    rows.push("{id} Rule,{from},{through},{fine.amount.cents},{cap},{fine.charged()}")
  }

  rows
}

// ## Comparing the site with it

// The rows of the tables in some HTML, apart from their headings, with "|" between cells.
pub fn table_rows(html: Str) -> List<Text> {
  rows = between(html.replace("</th>", "</td>"), "<tr>", "</tr>")
  rows.filter(row => row.contains("<td")).map(row => {
    cells = row.split_text("</td>").list()
    cells[..cells.size - 1].map(cell => words_in(cell)).join("|")
  })
}

// What a visitor types: a range if the days differ, and then one of the separators.
type Separator = line | comma | semicolon
data Entry { one_end: Day, other_end: Day, separator: Separator = :line }

fn Entry.first(self) -> Int { min(@one_end, @other_end) }
fn Entry.last(self) -> Int { max(@one_end, @other_end) }

fn Entry.typed(self) -> Text {
  end = if @first() == @last() { "" } else { " to {calendar[@last()]}" }
  "{calendar[@first()]}{end}{["\r\n", ", ", ";"][Int(@separator)]}"
}

fn check_ordinance(id: Int, fines: [Fine], entries: [Entry]) {
  var days = List<Int>()
  for day in 0..calendar.size {
    if entries.any(entry => entry.first() <= day <= entry.last()) { days.push(day) }
  }

  typed = entries.map(entry => entry.typed()).join("")
  page = anonymous().get("/ordinances/{id}?days={typed.percent_encode()}")
  expect page.status() == 200 and page.contains("<h1>{id} Rule</h1>")
  (history, calculation) = page.body.cut_text("Price a violation")
  expect table_rows(history) == expected_history(fines)
  expect between(history, "Days before ", " ")
    == fines.first_items(1).map(fine => copy calendar[fine.from])
  expect table_rows(calculation else "") == expected_breakdown(fines, days)
  expect between(words(page), "Not priced: ", " That doesn't") == expected_notices(fines, days)
  expect page.contains("There's no total")
    == (not days.is_empty() and days.all(day => in_force(fines, day) is none))

  sheet = anonymous().get("/ordinances/{id}/history.csv")
  expect sheet.body.lines()[1..].map(line => copy line) == expected_sheet(fines, id)
}

fn ask_for_review(clerk: TestClient, fine: Fine) -> Reply {
  cap = fine.cap?.typed else ""
  body = "effective_on={calendar[fine.from]}&fine={fine.amount.typed}&cap={cap}"
  clerk.post("/ordinances/{fine.ordinance}/schedules", body, :form)
}

// Reviews and publishes each fine in turn, and looks at every ordinance after each.
fn compare_with_model(proposed: [Fine], entries: [Entry]) {
  with_server(() => {
    clerk = signed_in("admin")
    for id in 1..=3 {
      expect clerk.post("/ordinances", "code={id}&title=Rule", :form).status() == 303
    }

    var published = List<Fine>()
    for fine in proposed {
      review = ask_for_review(clerk, fine)
      if fines_of(published, fine.ordinance).any(other => other.from == fine.from) {
        expect review.status() == 409
      } else {
        published.push(fine)
        expect table_rows(review.body) == expected_history(fines_of(published, fine.ordinance))
        expect words(review).contains(expected_promise(fines_of(published, fine.ordinance), fine))
        expect press_publish(clerk, review).header("location") == "/ordinances/{fine.ordinance}"
      }

      for id in 1..=3 { check_ordinance(id, fines_of(published, id), entries) }
    }
  })
}

type Fines = List<Fine> where 1 <= it.size <= 10
type Entries = List<Entry> where it.size <= 5

test "the pages and the sheets agree with a model" (proposed: Fines, entries: Entries) {
  compare_with_model(proposed, entries)
}

test "one ordinance's schedules never price another's days, or take its dates" {
  proposed = [
    Fine { ordinance: 1, from: 4, amount: :usual },
    Fine { ordinance: 2, from: 1, amount: :steep, cap: :usual },
    Fine { ordinance: 2, from: 4, amount: :nickel, cap: :steep },
    Fine { ordinance: 1, from: 2, amount: :largest },
    Fine { ordinance: 2, from: 6, amount: :usual, cap: :free },
    Fine { ordinance: 1, from: 4, amount: :free },
  ]

  compare_with_model(proposed, [
    Entry { one_end: 5, other_end: 7 },
    Entry { one_end: 0, other_end: 3 },
  ])
}
