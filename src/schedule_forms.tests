// Compares what the schedule form takes with what it should, on drawn dates.
import keys { FakeKeys }
import sql
import server/scenarios
import server/test_db
import ./main { ask_for_review, publish, signed_in, with_server, words }

with scenarios
with Keys, KeyChecks = FakeKeys.with_keys([("DATABASE_URL", "".bytes)])

const ordinance: Sql = "insert into ordinance (code, title) values ('8.04', 'Noise')"

data TypedDate { year: Int, month: Int, day: Int }
  where 0 <= year <= 9999, 1 <= month <= 12, 1 <= day <= 28

test "a date is reviewed and published just if it's from 1600 on" (date: TypedDate) {
  with_server([ordinance], () => {
    clerk = signed_in("admin")
    typed = "{date.year.zero_pad(4)}-{date.month.zero_pad(2)}-{date.day.zero_pad(2)}"
    (review, published) = (ask_for_review(clerk, typed, "1"), publish(clerk, typed, "1"))
    stored = test_db.rows("select effective_on from entry")
    if date.year >= 1600 {
      expect words(review).contains("From {typed},") and stored == [[typed]]
    } else {
      expect review.status() == 400 and published.status() == 400 and stored.is_empty()
      expect words(review).contains("1600-01-01") and words(published).contains("1600-01-01")
    }
  })
}
