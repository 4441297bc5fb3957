// The tables, and how accounts work.
import server/db
import server/db_group
import server/db_rules
import server/idempotency_sql
import server/members
import server/members_sql
import server/session_sql

pub const accounts: members_sql.Accounts = members_sql.Accounts {
  options: members.Options { token_transport: :cookie, lifetime: 12h },
}

pub type Migrations {}

// At startup the server runs any of these that it hasn't run before. To change a table, add a step
// at the end, and never edit one that has run.
pub Migrations is db.Schema {
  steps = [
    db.app_id("2033543effd6840c"),  // so that this can't start on another app's database
    db.step(
      "create_ordinance",
      """
        create table ordinance (id bigserial primary key, code text not null, title text not null);
        create unique index ordinance_by_code on ordinance (lower(code))
        """,
    ),
    members_sql.create_table,
    session_sql.create_table,
    idempotency_sql.create_table,
    db.step(
      "create_schedule",
      """
        create table schedule (
          id bigserial primary key,
          ordinance_id bigint not null references ordinance,
          effective_on date not null,
          fine_cents bigint not null check (fine_cents >= 0),
          cap_cents bigint check (cap_cents >= 0),
          constraint one_schedule_per_date unique (ordinance_id, effective_on))
        """,
    ),
    db_rules.on_update("schedule_is_never_edited", "schedule", "false"),
    db_rules.on_delete("schedule_is_never_removed", "schedule", "false"),
    db_group.create_table,
    db_rules.on_delete("ordinance_is_never_removed", "ordinance", "false"),

    // The library lets staff remove only those whose role is lower. So an admin who's added, with
    // role 1, is raised above all the others. Two can't tie, since transactions are serializable.
    // A member's id goes by their server's clock, so it only orders the admins who are already
    // here.
    db.step(
      "rank_admins",
      """
        create function rank_new_admin() returns trigger language plpgsql
        set search_path from current as $$
        begin
          new.role := greatest(new.role, (select max(role) from st_member)) + 1;
          return new;
        end $$;
        create trigger rank_new_admin before insert on st_member
        for each row when (new.role = 1) execute function rank_new_admin();
        update st_member set role = 1 + admin.place
        from (select id, row_number() over (order by id) as place from st_member where role > 0) admin
        where st_member.id = admin.id
        """,
    ).ignorable(),

    // The record takes over from the table of schedules, which nothing reads after this. It's
    // closed first, so that an older build can't publish what the record would miss.
    db_rules.on_insert("schedule_is_closed", "schedule", "false"),

    // An entry may end the schedule of the entry that it `replaces`, and may have one of its own.
    // Only those that are copied here have no time and no clerk. The clerk's name is a copy, so
    // that it outlasts their account. An older build would charge fines that have been withdrawn.
    db.step(
      "create_entry",
      """
        create table entry (
          ordinance_id bigint not null references ordinance,
          number bigint not null check (number >= 1),
          made_at timestamptz,
          clerk_name text,
          replaces bigint check (replaces < number),
          effective_on date,
          fine_cents bigint check (fine_cents >= 0),
          cap_cents bigint check (cap_cents >= 0),
          reason text,
          primary key (ordinance_id, number),
          constraint replaced_once unique (ordinance_id, replaces),
          constraint changes_something check (replaces is not null or effective_on is not null),
          constraint schedule_is_whole check (
            (effective_on is null) = (fine_cents is null) and (cap_cents is null or fine_cents is not null)),
          constraint replacing_has_a_reason check ((replaces is null) = (reason is null)));
        create index entry_by_date on entry (ordinance_id, effective_on);
        insert into entry (ordinance_id, number, effective_on, fine_cents, cap_cents)
        select ordinance_id, row_number() over (partition by ordinance_id order by id),
          effective_on, fine_cents, cap_cents
        from schedule
        """,
    ).block_rollback(),
    db_rules.on_update("entry_is_never_edited", "entry", "false"),
    db_rules.on_delete("entry_is_never_removed", "entry", "false"),
    db_rules.on_insert(
      "entry_follows_the_last",
      "entry",
      """
        new.number = 1 or exists (
          select 1 from entry earlier
          where earlier.ordinance_id = new.ordinance_id and earlier.number = new.number - 1)
        """,
    ),
    db_rules.on_insert(
      "entry_replaces_a_schedule",
      "entry",
      """
        new.replaces is null or exists (
          select 1 from entry earlier
          where earlier.ordinance_id = new.ordinance_id and earlier.number = new.replaces
            and earlier.effective_on is not null)
        """,
    ),
    db_rules.on_insert(
      "one_standing_schedule_per_date",
      "entry",
      """
        not exists (
          select 1 from entry earlier
          where earlier.ordinance_id = new.ordinance_id and earlier.effective_on = new.effective_on
            and earlier.number < new.number
            and not exists (
              select 1 from entry ending
              where ending.ordinance_id = earlier.ordinance_id and ending.replaces = earlier.number
                and ending.number <= new.number))
        """,
      message: "Another schedule already takes effect on that date.",
    ),

    // Renamings are numbered apart from the entries, so they make no edition.
    db.step(
      "create_renaming",
      """
        create table renaming (
          ordinance_id bigint not null references ordinance,
          number bigint not null check (number >= 1),
          made_at timestamptz not null,
          clerk_name text not null,
          old_code text not null,
          old_title text not null,
          new_code text not null,
          new_title text not null,
          primary key (ordinance_id, number))
        """,
    ),
    db_rules.on_update("renaming_is_never_edited", "renaming", "false"),
    db_rules.on_delete("renaming_is_never_removed", "renaming", "false"),

    // So an older build that's still running can't rename without a trace.
    db_rules.on_update(
      "renaming_is_recorded",
      "ordinance",
      """
        (new.code, new.title) = (old.code, old.title)
        or ((old.code, old.title, new.code, new.title) = (
          select old_code, old_title, new_code, new_title from renaming
          where ordinance_id = new.id order by number desc limit 1)) is true
        """,
    ),
  ]
}
