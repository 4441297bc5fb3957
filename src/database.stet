// The tables, and how accounts work.
import server/db
import server/idempotency_sql
import server/members
import server/members_sql
import server/session_sql

pub const accounts: members_sql.Accounts = members_sql.Accounts {
  options: members.Options { token_transport: :cookie, lifetime: 12h },
}

pub type Migrations {}

// At startup the server runs any of these that it hasn't run before. To change a table, add a step
// at the end, and never edit one that has run.
pub Migrations is db.Schema {
  steps = [
    db.app_id("2033543effd6840c"),  // so that this can't start on another app's database
    db.step(
      "create_ordinance",
      """
        create table ordinance (id bigserial primary key, code text not null, title text not null);
        create unique index ordinance_by_code on ordinance (lower(code))
        """,
    ),
    members_sql.create_table,
    session_sql.create_table,
    idempotency_sql.create_table,
  ]
}
