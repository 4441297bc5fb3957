// The ordinances and their schedules as they're stored. No other module can name their tables.
import error
import sql { Row }
import server/db { Tx }
import server/tables
import ./history { History, Schedule }

// `code` is how the town cites it, such as "8.04.010".
pub data Ordinance is Row { id: Int, code: Text, title: Text }

pub fn Ordinance.name(self) -> Text { "{@code} {@title}" }

type Ordinances {}
Ordinances is tables.Shared { name = "ordinance" }

type Schedules {}
Schedules is tables.Shared { name = "schedule" }

// They're in the order of the town's code, where 9.2 comes before 9.10.
pub fn list() -> List<Ordinance> {
  db.all<Ordinance>("select * from {Ordinances.rows()}").sorted_by(each => code_order(each.code))
}

// Splits a code into its numbers and its other characters. A number sorts by its length first.
fn code_order(code: Str) -> List<(Int, List<u8>)> {
  code.lower_ascii().bytes.chunks_by(byte => byte.is_digit()).map(run => {
    (if run[0].is_digit() { run.size } else { Int.max_value() }, copy run)
  })
}

expect ["10.1", "9.10", "b-1", "9.2", "A-2", "9.2a"].sorted_by(code => code_order(code))
  == ["9.2", "9.2a", "9.10", "10.1", "A-2", "b-1"]

// Fails with 404 if there's none.
pub fn find(edit tx: Tx, id: Int) -> Ordinance {
  error.found(tx.find<Ordinance>(Ordinances.rows(), id))
}

pub fn history_of(edit tx: Tx, ordinance: Ordinance) -> History {
  History {
    schedules: tx.all<Schedule>(
      "select * from {Schedules.rows()} where ordinance_id = {ordinance.id} order by effective_on"
    ),
  }
}
