fn span(first: Day, last: Day) -> Span { Span { first, last } }

test "spans that overlap or touch are joined, in order" {
  days = Days.of([span(20, 22), span(1, 9), span(3, 4), span(10, 10), span(20, 22), span(12, 12)])
  expect days.spans == [span(1, 10), span(12, 12), span(20, 22)]
  expect days.count() == 14
  expect days.during(span(10, 20)).spans == [span(10, 10), span(12, 12), span(20, 20)]
  expect days.during(span(13, 19)).is_empty()
}

test "removing a span leaves the days on either side of it" {
  cases: List<(Span, List<Span>)> = [
    (span(10, 20), [span(1, 9), span(21, 22)]),
    (span(2, 9), [span(1, 1), span(10, 10), span(12, 12), span(20, 22)]),
    (span(earliest, latest), []),
  ]

  for (gap, rest) in cases {
    var days = Days.of([span(1, 10), span(12, 12), span(20, 22)])
    days.remove(gap)
    expect days.spans == rest
  }
}

test "no spans make no days" { expect Days.of([]).count() == 0 }

test "the whole calendar is one span" {
  expect "{time.Date.from_day_number(earliest)}" == "0000-01-01"
  expect "{time.Date.from_day_number(latest)}" == "9999-12-31"
  expect Days.of([span(0, latest), span(earliest, 0)]).count() == 3_652_425
}

// There are few days, so that spans often overlap.
type NearDay = Int where 0 <= it <= 30

test "the days are those of a plain set" (ends: List<(NearDay, NearDay)>) {
  var model = Set<Int>()
  for (a, b) in ends {
    for day in min(a, b)..=max(a, b) { model.add(day) }
  }

  days = Days.of(ends.map(((a, b)) => span(min(a, b), max(a, b))))
  expect days.count() == model.size
  for day in 0..=30 {
    expect days.during(span(day, day)).is_empty() != model.has(day)
  }
}

test "a window keeps just its own days, and removing it leaves just the others" (
  ends: List<(NearDay, NearDay)>,
  one_end: NearDay,
  other_end: NearDay,
) {
  var days = Days.of(ends.map(((a, b)) => span(min(a, b), max(a, b))))
  window = span(min(one_end, other_end), max(one_end, other_end))
  var inside = List<Span>(), outside = List<Span>()
  for day in 0..=30 {
    if not ends.any(((a, b)) => min(a, b) <= day <= max(a, b)) { continue }
    if window.first <= day <= window.last {
      inside.push(span(day, day))
    } else {
      outside.push(span(day, day))
    }
  }

  expect days.during(window) == Days.of(inside)
  days.remove(window)
  expect days == Days.of(outside)
}
