// The list of ordinances, and every figure on an ordinance's page.
import keys { FakeKeys }
import server/scenarios { Reply, TestClient, anonymous }
import ./helpers/fixtures { backdated, two_schedules }
import ./helpers/pages { between, citation_in, table_rows, words }
import ./helpers/requests { press_publish, rename_by_script, signed_in }
import ./helpers/server { with_server }

with scenarios
with Keys, KeyChecks = FakeKeys.with_keys([("DATABASE_URL", "".bytes)])

test "the front page says when there are no ordinances" {
  with_server(() => {
    expect anonymous().get("/").contains("No ordinances have been published")
  })
}

test "the front page lists the ordinances, with their text escaped" {
  with_server(["insert into ordinance (code, title) values ('8.04', '<b>Noise</b>')"], () => {
    expect anonymous().get("/").body.contains("&lt;b&gt;Noise&lt;/b&gt;")
  })
}

test "a number in a code is listed by its value, even if zeros come before it" {
  with_server([backdated], () => {
    clerk = signed_in("admin")
    for code in ["2024-12", "8.5", "2024-007"] {
      expect clerk.post("/ordinances", "code={code}&title=T", :form).status() == 303
    }

    expect words(anonymous().get("/")).ends_with("8.04 Noise 8.5 T 2024-007 T 2024-12 T")
  })
}

test "codes whose numbers are equal are listed in the order that they were added" {
  with_server([two_schedules], () => {
    clerk = signed_in("admin")
    expect rename_by_script(clerk, "6.12", "Dogs").status() == 303
    for code in ["9.10", "9.2", "9.02"] {
      expect clerk.post("/ordinances", "code={code}&title=T", :form).status() == 303
    }

    expect table_rows(anonymous().get("/").body) == ["6.12|Dogs", "9.2|T", "9.02|T", "9.10|T"]
  })
}

test "an ordinance's page shows when each schedule is in force, newest first" {
  with_server([backdated], () => {
    expect anonymous().get("/").contains("/ordinances/1")
    expect words(anonymous().get("/ordinances/1")).contains(
      "2026-07-01 until superseded $100.00 $75.00 $75.00 2026-01-01 2026-06-30 $50.00 no cap $50.00"
    )
    expect anonymous().get(each("/ordinances/2", "/ordinances/noise")).status() == 404
  })
}

// ## The model
// The pages and the sheets are compared with this, as clerks publish, correct and withdraw
// schedules for several ordinances. It uses none of the program's code, and no library for dates or
// money.

// There are few days and ordinances, so that they often coincide.
const calendar: List<Text> = [
  "2024-02-26",
  "2024-02-27",
  "2024-02-28",
  "2024-02-29",
  "2024-03-01",
  "2024-03-02",
  "2024-03-03",
  "2024-03-04",
]

type Day = Int where 0 <= it < 8
type OrdinanceId = Int where 1 <= it <= 3

table Amount | typed: Str   | cents: Int {
  free       | "0"          | 0
  nickel     | "0.05"       | 5
  usual      | "12.5"       | 1250
  steep      | "$999.99"    | 99_999
  largest    | "1000000000" | 100_000_000_000
}

data Fine { ordinance: OrdinanceId, from: Day, amount: Amount, cap: Amount? = none }

fn Fine.charged(self) -> Int { min(@amount.cents, (@cap else @amount).cents) }

// One ordinance's fines, oldest first.
fn fines_of(published: [Fine], id: Int) -> List<Fine> {
  published.filter(fine => fine.ordinance == id).sorted_by(fine => fine.from)
}

fn in_force(fines: [Fine], day: Int) -> Fine? { copy fines.last_where(fine => fine.from <= day) }

fn last_date(fines: [Fine], at: Int) -> Text? {
  fines.get(at + 1).map(next => copy calendar[next.from - 1])
}

fn dollars(cents: Int) -> Text { "${(cents / 100).with_commas()}.{(cents % 100).zero_pad(2)}" }

// Writes days that are in order, with each run of them as a range.
fn dates(days: [Int]) -> Text {
  var text = ""
  for day in days {
    if not days.has(day - 1) {
      text.add(if text.is_empty() { copy calendar[day] } else { ", {calendar[day]}" })
    } else if not days.has(day + 1) {
      text.add(" to {calendar[day]}")
    }
  }

  text
}

fn expected_history(fines: [Fine]) -> List<Text> {
  var rows = List<Text>()
  for at, fine in reverse fines {
    through = last_date(fines, at) else "until superseded"
    cap = fine.cap.map(amount => dollars(amount.cents)) else "no cap"
    (amount, charged) = (dollars(fine.amount.cents), dollars(fine.charged()))
    rows.push("{calendar[fine.from]}|{through}|{amount}|{cap}|{charged}")
  }

  rows
}

fn expected_breakdown(fines: [Fine], days: [Int]) -> List<Text> {
  var rows = List<Text>()
  for fine in fines {
    own = days.filter(day => in_force(fines, day) == fine)
    if own.is_empty() { continue }
    var per_day = dollars(fine.charged())
    if fine.charged() < fine.amount.cents {
      per_day.add(" capped from {dollars(fine.amount.cents)}")
    }

    amount = dollars(own.size * fine.charged())
    rows.push("{calendar[fine.from]}|{dates(own)}|{own.size}|{per_day}|{amount}")
  }

  charges = days.filter_map(day => in_force(fines, day)?.charged())
  label = if charges.size == days.size { "Total" } else { "Total for the priced days only" }
  if not charges.is_empty() {
    rows.push("{label}|{charges.size}||{dollars(charges.sum())}")
  }

  rows
}

// The table "By date or range", where a priced day is charged in the first item that has it.
fn expected_items(fines: [Fine], items: [Item]) -> List<Text> {
  if items.size < 2 { return [] }
  var rows = List<Text>(), total: Int? = none
  for at, item in items {
    (own, above) = (days_in([item]), days_in(items[..at]))
    priced = own.filter(day => in_force(fines, day) is not none)
    charges =
      priced.filter(day => not above.has(day)).filter_map(day => in_force(fines, day)?.charged())
    unpriced = note(own.size - priced.size, "not priced")
    amount = if priced.is_empty() {
      "not priced"
    } else if charges.is_empty() {
      "charged above{unpriced}"
    } else {
      "{dollars(charges.sum())}{unpriced}{note(priced.size - charges.size, "charged above")}"
    }

    rows.push("{at + 1}|{dates(own)}|{own.size}|{amount}")
    if not charges.is_empty() { total = (total else 0) + charges.sum() }
  }

  is_whole = days_in(items).all(day => in_force(fines, day) is not none)
  rows.push(match total {
    none => "Total|not priced"
    some(cents) => "Total{if is_whole { "" } else { " for the priced days only" }}|{dollars(cents)}"
  })

  rows
}

fn note(count: Int, why: Str) -> Text {
  if count == 0 { "" } else { " {count.with_noun("day", "days")} {why}" }
}

fn expected_notices(fines: [Fine], days: [Int]) -> List<Text> {
  early = days.filter(day => in_force(fines, day) is none)
  if early.is_empty() { return [] }
  ["{early.size.with_noun("day", "days")}. No schedule was in force on {dates(early)}."]
}

// A review gives a new fine's cost for just the days on which it will be in force.
fn expected_cost(fines: [Fine], added: Fine) -> Text {
  own = List.filled_by(calendar.size, day => day).filter(day => in_force(fines, day) == added)
  last = own.last() else panic("a fine is in force on its own date")
  through = if fines.last() == added { "" } else { " through {calendar[last]}" }
  "From {calendar[own[0]]}{through}, each day will cost {dollars(added.charged())} "
}

fn expected_sheet(fines: [Fine], id: Int) -> List<Text> {
  var rows = List<Text>()
  for at, fine in fines {
    (from, through) = (calendar[fine.from], last_date(fines, at) else "")
    cap = fine.cap.map(amount => "{amount.cents}") else ""
    rows.push("{id} Rule,{from},{through},{fine.amount.cents},{cap},{fine.charged()}")
  }

  rows
}

// ## Comparing the site with it

// What a visitor types: a range if the days differ, and then one of the separators.
type Separator = line | comma | semicolon
data Item { one_end: Day, other_end: Day, separator: Separator = :line }

fn Item.first(self) -> Int { min(@one_end, @other_end) }
fn Item.last(self) -> Int { max(@one_end, @other_end) }

fn Item.typed(self) -> Text {
  end = if @first() == @last() { "" } else { " to {calendar[@last()]}" }
  "{calendar[@first()]}{end}{["\r\n", ", ", ";"][Int(@separator)]}"
}

fn days_in(items: [Item]) -> List<Int> {
  var days = List<Int>()
  for day in 0..calendar.size {
    if items.any(item => item.first() <= day <= item.last()) { days.push(day) }
  }

  days
}

fn price_page(id: Int, items: [Item], edition: Str) -> Reply {
  typed = items.map(item => item.typed()).join("")
  anonymous().get("/ordinances/{id}?{edition}&days={typed.percent_encode()}")
}

// `edition` is the part of an address that names one, and is empty for the latest.
fn check_ordinance(id: Int, fines: [Fine], items: [Item], edition: Str = "") {
  (days, page) = (days_in(items), price_page(id, items, edition))
  expect page.status() == 200 and page.contains("<h1>{id} Rule</h1>")
  (history, calculation) = page.body.cut_text("Price a violation")
  expect table_rows(history) == expected_history(fines)
  expect between(history, "Days before ", " ")
    == fines.first_items(1).map(fine => copy calendar[fine.from])
  (breakdown, by_item) = (calculation else "").cut_text("By date or range")
  expect table_rows(breakdown) == expected_breakdown(fines, days)
  expect (by_item is not none) == (items.size >= 2)
  expect table_rows(by_item else "") == expected_items(fines, items)
  expect between(words(page), "Not priced: ", " That doesn't") == expected_notices(fines, days)
  expect page.contains("There's no total")
    == (not days.is_empty() and days.all(day => in_force(fines, day) is none))

  sheet = anonymous().get("/ordinances/{id}/history.csv?{edition}")
  expect sheet.body.lines()[1..].map(line => copy line) == expected_sheet(fines, id)
}

fn fields(given: Fine?) -> Text {
  fine = given else return ""
  "effective_on={calendar[fine.from]}&fine={fine.amount.typed}&cap={fine.cap?.typed else ""}"
}

fn ask_for_review(clerk: TestClient, fine: Fine) -> Reply {
  clerk.post("/ordinances/{fine.ordinance}/schedules", fields(fine), :form)
}

// Reviews and publishes each fine in turn, and looks at every ordinance after each.
fn compare_with_model(proposed: [Fine], items: [Item]) {
  with_server(() => {
    clerk = signed_in("admin")
    for id in 1..=3 {
      expect clerk.post("/ordinances", "code={id}&title=Rule", :form).status() == 303
    }

    var published = List<Fine>()
    for fine in proposed {
      review = ask_for_review(clerk, fine)
      if fines_of(published, fine.ordinance).any(other => other.from == fine.from) {
        expect review.status() == 409
      } else {
        published.push(fine)
        expect table_rows(review.body) == expected_history(fines_of(published, fine.ordinance))
        expect words(review).contains(expected_cost(fines_of(published, fine.ordinance), fine))
        expect press_publish(clerk, review).header("location") == "/ordinances/{fine.ordinance}"
      }

      for id in 1..=3 { check_ordinance(id, fines_of(published, id), items) }
    }
  })
}

type Fines = List<Fine> where 1 <= it.size <= 10
type Items = List<Item> where it.size <= 5

test "the pages and the sheets agree with a model" (proposed: Fines, items: Items) {
  compare_with_model(proposed, items)
}

test "one ordinance's schedules never price another's days, or take its dates" {
  proposed = [
    Fine { ordinance: 1, from: 4, amount: :usual },
    Fine { ordinance: 2, from: 1, amount: :steep, cap: :usual },
    Fine { ordinance: 2, from: 4, amount: :nickel, cap: :steep },
    Fine { ordinance: 1, from: 2, amount: :largest },
    Fine { ordinance: 2, from: 6, amount: :usual, cap: :free },
    Fine { ordinance: 1, from: 4, amount: :free },
  ]

  compare_with_model(proposed, [
    Item { one_end: 5, other_end: 7 },
    Item { one_end: 0, other_end: 3 },
  ])
}

// ## Corrections and editions

// Picks one of the schedules that an ordinance has ever had, counting back from the latest.
type Pick = Int where 0 <= it < 4

type Step = publish(Fine) | correct(Pick, Fine) | withdraw(Pick, OrdinanceId)
type Steps = List<Step> where 1 <= it.size <= 20

data Published { number: Int, fine: Fine }

// The model keeps a copy of each edition as it's made, and a row of the record's sheet for each.
data Book {
  editions: List<List<Published>> = [[]],
  ever: List<Published> = [],
  rows: List<Text> = [],
}

fn Book.standing(self) -> List<Published> { @editions[@editions.size - 1] }

fn by_date(edition: [Published]) -> List<Fine> {
  edition.map(each => each.fine).sorted_by(fine => fine.from)
}

fn Book.refusal(self, replaced: Published?, added: Fine?) -> Int? {
  if replaced is some(gone) and not @standing().has(gone) { return 409 }
  fine = try added
  if replaced?.fine == fine { return 400 }
  if @standing().any(other => other != replaced and other.fine.from == fine.from) {
    409
  } else {
    none
  }
}

fn sheet_cells(fine: Fine?) -> Text {
  known = fine else return ",,"
  "{calendar[known.from]},{known.amount.cents},{known.cap.map(cap => "{cap.cents}") else ""}"
}

fn Book.enter(edit self, kind: Str, replaced: Published?, added: Fine?) {
  number = @editions.size
  var standing = @standing().filter(each => each != replaced)
  if added is some(fine) {
    standing.push(Published { number, fine })
    @ever.push(Published { number, fine })
  }

  @editions.push(standing)
  reason = if replaced is none { "" } else { "Slip {number}" }
  @rows.push("{number},{kind},{sheet_cells(replaced?.fine)},{sheet_cells(added)},{reason}")
}

// The calendar's last day stands for all that follow it.
fn expected_runs(before: [Fine], after: [Fine]) -> List<Text> {
  prices = List.filled_by(calendar.size, day => (day, price_of(before, day), price_of(after, day)))
  prices.chunks_by(each => "{each.1} {each.2}").filter_map(run => {
    (first, was, will_be) = run[0]
    if was == will_be { return none }
    is_endless = run[run.size - 1].0 == calendar.size - 1
    when = if is_endless {
      "From {calendar[first]} on"
    } else {
      "On {dates(run.map(each => each.0))}"
    }

    some("{when}, the price of a day goes from {was} to {will_be}.")
  })
}

fn price_of(fines: [Fine], day: Int) -> Text {
  in_force(fines, day).map(fine => dollars(fine.charged())) else "not priced"
}

fn expected_comparison(latest: [Fine], days: [Int]) -> Text {
  charges = days.filter_map(day => in_force(latest, day)?.charged())
  left_out = days.size - charges.size
  only = if left_out == 0 { "" } else { " for the priced days only" }
  total = if charges.is_empty() { "no total" } else { "a total of {dollars(charges.sum())}{only}" }
  "{total}, with {left_out.with_noun("day", "days")} not priced."
}

fn Book.take_step(edit self, clerk: TestClient, id: Int, pick: Pick?, added: Fine?) {
  if pick is not none and @ever.is_empty() { return }
  replaced = pick.map(back => @ever[@ever.size - 1 - back % @ever.size])
  (kind, path) = match (replaced, added) {
    (none, _) => ("publishing", "")
    (some(gone), none) => ("withdrawal", "/{gone.number}/withdraw")
    (some(gone), _) => ("correction", "/{gone.number}/correct")
  }

  (address, body) =
    ("/ordinances/{id}/schedules{path}", "{fields(added)}&reason=Slip+{@editions.size}")
  review = clerk.post(address, body, :form)
  if @refusal(replaced, added) is some(status) {
    expect review.status() == status
    expect clerk.post(address, "{body}&step=publish", :form).status() == status
    return
  }

  before = by_date(@standing())
  @enter(kind, replaced, added)
  after = by_date(@standing())
  expect table_rows(review.body) == expected_history(after)
  runs = expected_runs(before, after)
  expect between(review.body, "<li>", "</li>") == runs
  expect review.contains("No day's price changes.") == runs.is_empty()
  expect press_publish(clerk, review).header("location") == "/ordinances/{id}"
}

fn Book.check(self, id: Int, items: [Item]) {
  (latest, days) = (by_date(@standing()), days_in(items))
  for number, edition in @editions {
    check_ordinance(id, by_date(edition), items, "edition={number}")
    if days.is_empty() { continue }
    page = price_page(id, items, "edition={number}")
    expect between(words(page), "the latest edition has ", "\n")
      == if number == @editions.size - 1 { [] } else { [expected_comparison(latest, days)] }
    expect table_rows(anonymous().get(citation_in(page)).body) == table_rows(page.body)
  }

  expect anonymous().get("/ordinances/{id}?edition={@editions.size}").status() == 404

  // The model leaves out the ordinance's name and the time.
  expect anonymous().get("/ordinances/{id}/record.csv").body.lines()[1..].map(line => {
    cells = line.split(',').list()
    "{cells[1]},{cells[3..].join(",")}"
  }) == @rows
}

// Looks at an ordinance's latest edition after each step, and at every edition at the end.
fn compare_editions_with_model(steps: [Step], items: [Item]) {
  with_server(() => {
    (clerk, every_day) = (signed_in("admin"), [Item { one_end: 0, other_end: 7 }])
    var books = List.filled(3, Book {})
    for id in 1..=3 {
      expect clerk.post("/ordinances", "code={id}&title=Rule", :form).status() == 303
    }

    for step in steps {
      id = match step {
        :publish(fine) | :correct(_, fine) => fine.ordinance
        :withdraw(_, ordinance) => ordinance
      }

      match step {
        :publish(fine) => books[id - 1].take_step(clerk, id, none, fine)
        :correct(pick, fine) => books[id - 1].take_step(clerk, id, pick, fine)
        :withdraw(pick, _) => books[id - 1].take_step(clerk, id, pick, none)
      }

      check_ordinance(id, by_date(books[id - 1].standing()), every_day)
    }

    for at, book in books { book.check(at + 1, items) }
  })
}

test "reviews, records and every edition agree with a model" (steps: Steps, items: Items) {
  compare_editions_with_model(steps, items)
}

test "a schedule that's moved past others changes only its own days, and no other ordinance's" {
  steps: List<Step> = [
    :publish(Fine { ordinance: 2, from: 2, amount: :steep }),
    :publish(Fine { ordinance: 1, from: 3, amount: :usual }),
    :publish(Fine { ordinance: 1, from: 5, amount: :nickel }),
    :publish(Fine { ordinance: 1, from: 1, amount: :steep }),
    :correct(0, Fine { ordinance: 1, from: 6, amount: :free }),
    :correct(0, Fine { ordinance: 1, from: 0, amount: :steep, cap: :usual }),
    :withdraw(0, 2),
    :withdraw(3, 1),
    :withdraw(1, 1),
  ]

  compare_editions_with_model(steps, [Item { one_end: 0, other_end: 7 }])
}
