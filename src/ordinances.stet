// The ordinances and their records as they're stored. No other module can name their tables.
import error
import maps
import sql { Row }
import time { Date }
import server/db { Tx }
import server/db_group
import server/members_sql
import server/row
import server/tables
import ./accounts { Clerk }
import ./history { Schedule }
import ./money { Cents }
import ./names
import ./ordinance_names { Name, code_order }
import ./record { Change, Record, is_edition }

pub data Ordinance is Row { id: Int, name: Name }

type Ordinances {}
Ordinances is tables.Shared { name = "ordinance" }

type Entries {}
Entries is tables.Shared { name = "entry" }

type Renamings {}
Renamings is tables.Shared { name = "renaming" }

// They're in the order of the town's code, where 9.2 comes before 9.10. Of 9.2 and 9.02, the one
// that was added first comes first.
pub fn list() -> List<Ordinance> {
  db.all<Ordinance>("select * from {Ordinances.rows()} order by id")
    .sorted_by(each => code_order(each.name.code))
}

// Fails with 404 if there's none.
pub fn find(edit tx: Tx, id: Int) -> Ordinance {
  error.found(tx.find<Ordinance>(Ordinances.rows(), id))
}

// A Change, as its columns hold it.
data ChangeRow is Row { replaces: Int?, effective_on: Date?, fine_cents: Cents?, cap_cents: Cents? }
  where replaces is not none or effective_on is not none,
    (effective_on is none) == (fine_cents is none)

fn ChangeRow.of(change: Change) -> ChangeRow {
  claim result.change() == change

  ChangeRow {
    replaces: change.replaces,
    effective_on: change.schedule?.effective_on,
    fine_cents: change.schedule?.fine_cents,
    cap_cents: change.schedule?.cap_cents,
  }
}

fn ChangeRow.change(self) -> Change {
  effective_on = @effective_on else return Change { replaces: @replaces }
  fine_cents = @fine_cents else panic("a row with a date has a fine")
  Change {
    replaces: @replaces,
    schedule: Schedule { effective_on, fine_cents, cap_cents: @cap_cents },
  }
}

// Who made an entry or a renaming, and when. Neither was recorded for a schedule from before there
// was a record.
pub data Stamp is Row { made_at: Moment?, clerk_name: Text? }

data EntryRow is Row { change: ChangeRow, stamp: Stamp, reason: Text? }

// The database keeps the entries numbered from 1, with no gap.
pub fn record_of(edit tx: Tx, ordinance: Ordinance) -> Record {
  rows = tx.all<ChangeRow>("""
    select replaces, effective_on, fine_cents, cap_cents from {Entries.rows()}
    where ordinance_id = {ordinance.id} order by number
    """)
  Record { changes: rows.map(row => row.change()) }
}

// An entry as people read it. A publishing replaced nothing, and a withdrawal has no schedule.
pub data Entry {
  number: Int,
  replaced: Schedule?,
  schedule: Schedule?,
  stamp: Stamp,
  reason: Text?,
}

// They're oldest first.
pub fn entries_of(edit tx: Tx, ordinance: Ordinance) -> List<Entry> {
  rows = tx.all<EntryRow>(
    "select * from {Entries.rows()} where ordinance_id = {ordinance.id} order by number"
  )
  record = Record { changes: rows.map(row => row.change.change()) }
  List.filled_by(rows.size, at => Entry {
    number: at + 1,
    replaced: record.changes[at].replaces.map(number => {
      record.published_by(number) else panic("the database lets an entry replace only a schedule")
    }),
    schedule: record.changes[at].schedule,
    stamp: rows[at].stamp,
    reason: rows[at].reason,
  })
}

// A change of an ordinance's name. It isn't an entry, and makes no edition.
pub data Renaming { old_name: Name, new_name: Name, stamp: Stamp }

// A Renaming, as its columns hold it. A row can't have two fields of one record type.
data RenamingRow is Row {
  old_code: Text,
  old_title: Text,
  new_code: Text,
  new_title: Text,
  stamp: Stamp,
}

fn RenamingRow.renaming(take self) -> Renaming {
  Renaming {
    old_name: Name { code: @old_code, title: @old_title },
    new_name: Name { code: @new_code, title: @new_title },
    stamp: @stamp,
  }
}

// They're oldest first.
pub fn renamings_of(edit tx: Tx, ordinance: Ordinance) -> List<Renaming> {
  rows = tx.all<RenamingRow>(
    "select * from {Renamings.rows()} where ordinance_id = {ordinance.id} order by number"
  )
  var renamings = List<Renaming>()
  for row in take rows { renamings.push(row.renaming()) }
  renamings
}

// None is ever edited or removed, so the same count means that the name hasn't changed.
pub fn count_renamings(edit tx: Tx, ordinance: Ordinance) -> Int {
  row.required(
    tx.one<Int>("select count(*) from {Renamings.rows()} where ordinance_id = {ordinance.id}")
  )
}

// ## Changes

// An ordinance, with its entries and renamings by their numbers. They're changed together under one
// lock.
data Group {
  name: Name? = none,
  entries: Map<Int, EntryRow> = Map(),
  renamings: Map<Int, RenamingRow> = Map(),
}

fn Group.tables(edit self, edit group: db_group.Tables) {
  group.row("ordinance (id)", edit @name)
  group.rows("entry (ordinance_id, number)", edit @entries)
  group.rows("renaming (ordinance_id, number)", edit @renamings)
}

// This is the record that `record_of` loads.
fn Group.record(self) -> Record {
  require @is_numbered()
  claim never panics
  claim result.changes.size == @entries.size
  claim every at in 0..@entries.size {
    @entries.get(at + 1) is some(entry) and result.changes[at] == entry.change.change()
  }

  Record { changes: List.filled_by(@entries.size, at => @entries[at + 1].change.change()) }
}

fn Group.is_numbered(self) -> Bool {
  @entries.all((number, _) => 1 <= number <= @entries.size)
    and every number in 1..=@entries.size { @entries.has(number) }
}

fn Group.is_valid(self) -> Bool { @is_numbered() and @record().has_no_overlap() }

// Every change goes through here. Only the server library can make a Clerk, and only for a request
// that's signed in.
pub fn update(edit tx: Tx, _: Clerk, id: Int, change: pure fn(edit Group) fails error.Error) {
  key = db_group.key(["{id}"])
  _ = db_group.update(edit tx, key, Group {}, Group.tables, Group.is_valid, group => {
    // These are about all that happens between loading and saving, and are proved of each change,
    // including any that's added.
    claim if succeeds and (old group).is_valid() { group.is_valid() }

    // An entry is never edited or removed, so nor is a schedule that it published.
    claim every number: Int {
      if succeeds and (old group).entries.get(number) is some(entry) {
        group.entries.get(number) == some(entry)
      }
    }

    // So each edition stays as it is, by `record.editions_never_change`.
    claim if succeeds and (old group).is_valid() {
      (old group).entries.size <= group.entries.size
        and group.record().changes[..(old group).entries.size] == (old group).record().changes
    }

    // An ordinance is never removed.
    claim if succeeds and (old group).name is not none { group.name is not none }

    // A renaming is never edited or removed.
    claim every number: Int {
      if succeeds and (old group).renamings.get(number) is some(renaming) {
        group.renamings.get(number) == some(renaming)
      }
    }

    // A change of name adds one renaming, which has both names, and nothing else adds any.
    claim if succeeds {
      spec count = (old group).renamings.size
      if (old group).name is some(was) and group.name is some(now) and was != now {
        group.renamings.size == count + 1
          and group.renamings.get(count + 1) is some(added)
          and (added.old_code, added.old_title) == (was.code, was.title)
          and (added.new_code, added.new_title) == (now.code, now.title)
      } else {
        group.renamings.size == count
      }
    }

    // A new table won't compile until it's listed here. Decide what its rules are then.
    Group { name: _, entries: _, renamings: _ } = group
    change(edit group)
  })
}

// Returns the new ordinance's id.
pub fn add(edit tx: Tx, clerk: Clerk, name: Name) -> Int {
  id = db_group.next_id(edit tx, "ordinance (id)")
  if is_code_taken(edit tx, id, name.code) { fail code_taken() }
  update(edit tx, clerk, id, group => {
    // Naming an ordinance changes no price.
    claim identical(group.entries, (old group).entries)

    if group.name is not none { panic("no ordinance has a new id") }
    group.name = name
  })

  id
}

// `renamed_count` is how many renamings it had when the clerk last saw its name, or none for a
// script. Saving the name that it already has changes nothing.
pub fn rename(edit tx: Tx, clerk: Clerk, ordinance: Ordinance, name: Name, renamed_count: Int?) {
  is_taken = is_code_taken(edit tx, ordinance.id, name.code)
  stamp = stamp_for(edit tx, clerk)
  update(edit tx, clerk, ordinance.id, group => {
    // Renaming an ordinance changes no price.
    claim identical(group.entries, (old group).entries)

    // It leaves the name that was asked for, and never undoes a renaming that the clerk hasn't
    // seen.
    claim if succeeds { group.name == some(name) }
    claim if renamed_count is some(count) and count != (old group).renamings.size {
      group.name == (old group).name
    }

    was = group.name else panic("an ordinance is never removed")
    if was == name { return }
    if renamed_count is some(count) and count != group.renamings.size { fail stale_name() }

    if is_taken { fail code_taken() }
    maps.insert(edit group.renamings, group.renamings.size + 1, RenamingRow {
      old_code: was.code,
      old_title: was.title,
      new_code: name.code,
      new_title: name.title,
      stamp,
    })

    group.name = name
  })
}

fn stale_name() -> error.Error { error.conflict(code: "stale_name") }

// Whether `rename` failed because another renaming had overtaken the clerk's form.
pub fn is_stale_name(failure: error.Error) -> Bool {
  failure.client_code() == stale_name().client_code()
}

// The unique index knows less than `names.key` does. It's this read of every code that keeps two
// clerks from taking one at once, since transactions are serializable.
fn is_code_taken(edit tx: Tx, id: Int, code: Str) -> Bool {
  key = names.key(code)
  others = tx.all<Text>("select code from {Ordinances.rows()} where id <> {id}")
  others.any(other => names.key(other) == key)
}

fn code_taken() -> error.Error { error.conflict("Another ordinance has that code.") }

// What a clerk asks for. A change that replaces a schedule has a reason, and no other does.
pub data Proposal { change: Change, reason: Text? }
  where (reason is none) == (change.replaces is none)

// Publishes, corrects or withdraws a schedule. `reviewed_count` is how many entries the record had
// when the clerk reviewed this one. None is ever edited or removed, so the same count means the
// same record.
pub fn add_entry(
  edit tx: Tx,
  clerk: Clerk,
  ordinance: Ordinance,
  proposal: Proposal,
  reviewed_count: Int?,
) {
  // This is about new schedules. One that's already stored may be earlier.
  proved require if proposal.change.schedule is some(schedule) {
    schedule.effective_on.year >= 1600
  }

  claim before update(_, _, id, _) { id == ordinance.id }
  claim if succeeds { update returned _ }

  Proposal { change, reason } = proposal
  stamp = stamp_for(edit tx, clerk)
  update(edit tx, clerk, ordinance.id, group => {
    // It adds this change to the end of the record, and nothing else.
    claim if succeeds and (old group).is_valid() {
      group.record().changes == (old group).record().changes + [change]
    }

    // It leaves the history that a review shows, and refuses only what a review does, or a stale
    // review.
    claim if (old group).is_valid() {
      if (old group).record().history_after(change) returns proposed
          and is_current(reviewed_count, (old group).record()) {
        succeeds and is_edition(group.record().changes, group.entries.size, proposed)
      } else {
        fails
      }
    }

    record = group.record()
    if reviewed_count is some(count) and count != record.latest() { fail stale_review() }
    _ = record.history_after(change)
    entry = EntryRow { change: ChangeRow.of(change), stamp, reason }
    maps.insert(edit group.entries, record.latest() + 1, entry)
  })
}

spec fn is_current(reviewed_count: Int?, record: Record) -> Bool {
  reviewed_count is none or reviewed_count == some(record.changes.size)
}

fn stale_review() -> error.Error {
  error.conflict(
    "A schedule was published, corrected or withdrawn while you reviewed this, so nothing was saved. Check the history again.",
    code: "stale_review",
  )
}

// Whether `add_entry` failed because another entry had overtaken the clerk's review.
pub fn is_stale_review(failure: error.Error) -> Bool {
  failure.client_code() == stale_review().client_code()
}

// The time is the database's, so that copies of the server whose clocks differ can't put entries
// out of order.
fn stamp_for(edit tx: Tx, clerk: Clerk) -> Stamp {
  tx.one<Stamp>("""
    select clock_timestamp() as made_at, member.name as clerk_name
    from {members_sql.member_names()} member where member.id = {clerk.id}
    """)
    else fail error.new(401, "Your account has been removed.")
}
