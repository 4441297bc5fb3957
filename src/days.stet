// Sets of calendar days. They're kept as spans, so a century costs no more than a week.
import time { DayNumber }

pub type Day = DayNumber

// The first and last days that a date can name, in the years 0 and 9999.
pub const earliest = -719_528
pub const latest = 2_932_896

// The days from `first` to `last`, including both.
pub data Span { first: Day, last: Day } where first <= last

pub fn Span.count(self) -> Int { @last - @first + 1 }

pub spec fn covers(spans: [Span], day: Int) -> Bool {
  any span in spans { span.first <= day <= span.last }
}

// How many of the days in `from..to` are covered, counting each once.
pub spec fn distinct_days(spans: [Span], from: Int, to: Int) -> Int {
  decreases to - from
  claim 0 <= result <= max(to - from, 0)

  if to <= from { return 0 }
  distinct_days(spans, from, to - 1) + if covers(spans, to - 1) { 1 } else { 0 }
}

pub spec fn are_apart(spans: [Span]) -> Bool {
  every i in 0..spans.size {
    every j in 0..i { spans[j].last < spans[i].first }
  }
}

// The spans are in order, and no day is in two of them.
pub type Days { pub readonly spans: List<Span> }
  claim are_apart(@spans)

// Returns the days that are in any of `entered`, which may overlap and be in any order.
pub fn Days.of(entered: [Span]) -> Days {
  claim every day: Int { covers(result.spans, day) == covers(entered, day) }

  sorted = entered.sorted_by(span => span.first)
  var spans = List<Span>()
  for at, span in sorted {
    invariant every day: Int { covers(spans, day) == covers(sorted[..at], day) }

    add_last(edit spans, span)
  }

  Days { spans }
}

// Adds a span that starts no earlier than the others, and joins it to the last if they touch.
fn add_last(edit spans: List<Span>, span: Span) {
  proved require are_apart(spans), every kept in spans { kept.first <= span.first }
  claim are_apart(spans) and every kept in spans { kept.first <= span.first }
  claim every day: Int {
    covers(spans, day) == (covers(old spans, day) or span.first <= day <= span.last)
  }

  if spans.last() is some(previous) and span.first <= previous.last + 1 {
    spans[spans.size - 1] = Span { first: previous.first, last: max(previous.last, span.last) }
  } else {
    spans.push(span)
  }
}

// Returns the range of the spans that have a day in `window`. It's a binary search, since a price
// asks this for each of thousands of schedules and dates.
fn Days.overlapping(self, window: Span) -> (Int, Int) {
  claim 0 <= result.0 <= result.1 <= @spans.size
  claim every at in 0..@spans.size {
    (at < result.0) == (@spans[at].last < window.first)
      and (at < result.1) == (@spans[at].first <= window.last)
  }

  (
    @spans.partition_point(span => span.last < window.first),
    @spans.partition_point(span => span.first <= window.last),
  )
}

// Returns those of these days that are in `window`.
pub fn Days.during(self, window: Span) -> Days {
  claim every day: Int {
    covers(result.spans, day) == (covers(@spans, day) and window.first <= day <= window.last)
  }

  (from, to) = @overlapping(window)
  Days {
    spans: @spans[from..to].map(span => Span {
      first: max(span.first, window.first),
      last: min(span.last, window.last),
    }),
  }
}

// Takes out the days that are in `gap`.
pub fn Days.remove(edit self, gap: Span) {
  claim every day: Int {
    covers(@spans, day) == (covers(old @spans, day) and not (gap.first <= day <= gap.last))
  }

  (from, to) = @overlapping(gap)
  if from == to { return }
  (first, last) = (@spans[from].first, @spans[to - 1].last)
  var ends = List<Span>()
  if first < gap.first { ends.push(Span { first, last: gap.first - 1 }) }
  if gap.last < last { ends.push(Span { first: gap.last + 1, last }) }
  @spans.replace_range(from, to, ends)
}

pub fn Days.is_empty(self) -> Bool { @spans.is_empty() }

pub fn Days.count(self) -> Int {
  claim result == distinct_days(@spans, earliest, latest + 1)

  proof sizes_add_up(@spans, latest + 1)
  @spans.sum(span => span.last - span.first + 1)
}

proof fn sizes_add_up(spans: [Span], to: Int) {
  require are_apart(spans), every span in spans { span.last < to }
  decreases spans.size
  claim distinct_days(spans, earliest, to) == spans.sum(span => span.last - span.first + 1)

  if spans.last() is some(span) {
    rest = spans[..spans.size - 1]
    sizes_add_up(rest, to)
    one_more_span(rest, span, to)
  }
}

proof fn one_more_span(spans: [Span], span: Span, to: Int) {
  require every before in spans { before.last < span.first }
  decreases to - earliest
  claim distinct_days(spans + [span], earliest, to)
    == distinct_days(spans, earliest, to) + max(min(to, span.last + 1) - span.first, 0)

  if to > earliest { one_more_span(spans, span, to - 1) }
}
