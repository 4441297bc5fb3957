// Rows for a test's database to start with. Each is named for what sets its ordinance 1 apart.
import sql

pub const no_schedules: Sql = "insert into ordinance (code, title) values ('8.04', 'Noise')"

// $75 from July 2026.
pub const one_schedule: Sql = """
  insert into ordinance (code, title) values ('8.08', 'Weeds');
  insert into entry (ordinance_id, number, effective_on, fine_cents) values (1, 1, '2026-07-01', 7500)
  """

// $50 from January 2027, and $100 with a cap of $75 from March.
pub const two_schedules: Sql = """
  insert into ordinance (code, title) values ('8.04a', 'Noise');
  insert into entry (ordinance_id, number, effective_on, fine_cents, cap_cents)
  values (1, 1, '2027-01-01', 5000, null), (1, 2, '2027-03-01', 10000, 7500)
  """

// The record isn't in the order of its dates. $100 with a cap of $75 from July 2026 was published
// first, and then $50 from that January.
pub const backdated: Sql = """
  insert into ordinance (code, title) values ('8.04', 'Noise');
  insert into entry (ordinance_id, number, effective_on, fine_cents, cap_cents)
  values (1, 1, '2026-07-01', 10000, 7500), (1, 2, '2026-01-01', 5000, null)
  """

// $50 from January and $750 from March. The second is corrected to $75, and the first withdrawn.
pub const corrected: Sql = """
  insert into ordinance (code, title) values ('8.04', 'Noise');
  insert into entry (ordinance_id, number, replaces, effective_on, fine_cents, reason) values
    (1, 1, null, '2027-01-01', 5000, null),
    (1, 2, null, '2027-03-01', 75000, null),
    (1, 3, 2, '2027-03-01', 7500, 'Typed 750 for 75'),
    (1, 4, 1, null, null, 'Never passed')
  """

// Its title needs correcting, and there's a second ordinance. Edition 2 has $50 from January, and
// $100 with a cap of $75 from March. Three entries follow it.
pub const misspelled: Sql = """
  insert into ordinance (code, title) values ('8.04', 'Noize'), ('9', 'Weeds');
  insert into entry (ordinance_id, number, replaces, effective_on, fine_cents, cap_cents, reason) values
    (1, 1, null, '2027-01-01', 5000, null, null),
    (1, 2, null, '2027-03-01', 10000, 7500, null),
    (1, 3, 2, '2027-03-01', 10000, 6000, 'A lower cap'),
    (1, 4, 3, null, null, null, 'Never passed'),
    (1, 5, null, '2027-04-01', 20000, null, null)
  """

// What a build from before there was a record left, in the order that it was published.
pub const old_schedules: Sql = """
  insert into ordinance (code, title) values ('8.04', 'Noise'), ('8.08', 'Weeds');
  insert into schedule (ordinance_id, effective_on, fine_cents, cap_cents)
  values (1, '2027-05-01', 8000, null), (2, '2026-01-01', 900, 800), (1, '0027-03-01', 500, null)
  """
