// The tables, and the rules that the database checks at each commit.

import server/db
import server/db_rules
import server/idempotency_sql
import server/jobs_sql
import server/members_sql
import server/session_sql

pub type Migrations {}

// At startup the server runs any of these that it hasn't run before. To change a table, add a step
// at the end, and never edit one that has run.
pub Migrations is db.Schema {
  steps = [
    db.app_id("5d86a87a6f6bcf84"),
    idempotency_sql.create_table,
    jobs_sql.create_calls_table,
    members_sql.create_table,
    session_sql.create_table,
    db.step(
      "create_person",
      """
        create table person (
          id text primary key references st_member,
          name text not null,
          email text not null,
          role text not null,
          is_active boolean not null)
        """,
    ),
    db.step(
      "create_fuel",
      """
        create table fuel (
          id bigserial primary key,
          name text not null unique,
          interval_months integer not null check (interval_months > 0))
        """,
    ),
    db.step(
      "create_flue",
      """
        create table flue (
          id bigserial primary key,
          customer text not null,
          email text,
          address text not null,
          area text not null,
          fuel_id bigint not null references fuel,
          hours numeric(4, 2) not null check (hours > 0),
          added_on date not null,
          due_on date not null);
        create index flue_by_due_date on flue (due_on, id)
        """,
    ),
    db.step(
      "create_visit",
      """
        create table visit (
          flue_id bigint not null references flue on delete cascade,
          day date not null,
          recorded_by text not null references person,
          primary key (flue_id, day));
        alter table flue add last_visit_on date check (due_on > last_visit_on);
        create index flue_by_fuel on flue (fuel_id, last_visit_on)
        """,
    ),
    db_rules.always(
      "last_visit_is_latest",
      "flue",
      "last_visit_on is not distinct from (select max(day) from visit where flue_id = flue.id)",
    ),

    // Postgres clamps to the end of a short month too, so this checks each due date by a second
    // calendar, whichever route has set it.
    db_rules.always(
      "due_date_follows_interval",
      "flue",
      """
        due_on = coalesce(
          (last_visit_on + make_interval(
            months => (select interval_months from fuel where fuel.id = flue.fuel_id)))::date,
          added_on)
        """,
    ),
    members_sql.create_reset_table,

    // A stop keeps the hours that it was planned with, so a change to its flue can't overfill it.
    db.step(
      "create_route",
      """
        create table route (
          day date not null,
          sweep_id text not null references person,
          cap_hours numeric(4, 2) not null,
          primary key (day, sweep_id));
        create table stop (
          day date not null,
          flue_id bigint not null references flue on delete cascade,
          sweep_id text not null,
          hours numeric(4, 2) not null check (hours > 0),
          constraint on_one_route primary key (flue_id, day),
          foreign key (day, sweep_id) references route);
        create index stop_by_route on stop (day, sweep_id)
        """,
    ),
    db_rules.always(
      "route_is_under_cap",
      "route",
      """
        cap_hours >= (
          select coalesce(sum(hours), 0) from stop
          where stop.day = route.day and stop.sweep_id = route.sweep_id)
        """,
    ),

    // reminder_state.stet explains the reminders' columns, including those of later steps.
    db.step(
      "add_reminders",
      """
        alter table flue
          add reminded_on date,
          add was_reminder_refused boolean not null default false,
          add reminder_count integer not null default 0;
        create index flue_to_remind on flue (due_on, id)
          where email is not null and (reminded_on is null or reminded_on < due_on)
        """,
    ),

    // The reminders' poll needs a time to search by, or it reads every flue. This is the earliest
    // that the due date begins in any time zone, and the poll also tests the firm's own date.
    db.step(
      "add_earliest_reminder",
      """
        alter table flue add earliest_reminder timestamptz
          generated always as ((due_on - interval '14 hours') at time zone 'UTC') stored;
        drop index flue_to_remind;
        create index flue_to_remind on flue (earliest_reminder, id)
          where email is not null and (reminded_on is null or reminded_on < due_on)
        """,
    ),

    // These are only about new rows, since a route stays as it was planned when the book changes.
    // There's none that a new stop's flue is due, because a rule that reads `flue` slows every
    // write to it: a new interval took 40% longer.
    db_rules.on_insert(
      "stop_is_for_active_sweep",
      "stop",
      "exists (select from person where id = new.sweep_id and role = 'sweep' and is_active)",
    ),
    db_rules.on_insert(
      "sweep_signs_off_own_stop",
      "visit",
      """
        exists (select from person where id = new.recorded_by and role in ('office', 'owner'))
          or exists (
            select from stop
            where stop.flue_id = new.flue_id and stop.day = new.day
              and stop.sweep_id = new.recorded_by)
        """,
    ),
    db.step(
      "add_bookings",
      """
        alter table flue
          add booked_on date,
          add booking_note text,
          add constraint booking_is_whole check ((booked_on is null) = (booking_note is null));
        create index flue_by_booking on flue (booked_on) where booked_on is not null
        """,
    ),
    db.step(
      "add_refusal_days",
      """
        alter table flue add refused_on date, add given_up_on date;
        drop index flue_to_remind;
        create index flue_to_remind on flue (earliest_reminder, id)
          where email is not null and (reminded_on is null or reminded_on < due_on)
            and (given_up_on is null or given_up_on < due_on)
        """,
    ),
    db.step(
      "add_unconfirmed_tries",
      "alter table flue add unconfirmed_tries date[] not null default '\{}'",
    ),
  ]
}
