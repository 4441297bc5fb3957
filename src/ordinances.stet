// The ordinances as they're stored. No other module can name their tables.
import sql { Row }
import server/db
import server/tables

// `code` is how the town cites it, such as "8.04.010".
pub data Ordinance is Row { id: Int, code: Text, title: Text }

type Ordinances {}
Ordinances is tables.Shared { name = "ordinance" }

pub fn list() -> List<Ordinance> {
  db.all<Ordinance>("select * from {Ordinances.rows()} order by code")
}
