// The tables, and the rules that the database keeps whichever route writes to them.
import sql
import server/db
import server/db_rules

pub type Migrations {}

// At startup the server runs any of these that it hasn't run before. To change a table, add a step
// at the end, and never edit one that has run.
pub Migrations is db.Schema {
  steps = [
    db.app_id("cf492e1462e08bed"),
    db.step(
      "create_company",
      "create table company (id bigserial primary key, name text not null unique)",
    ),
    db.step(
      "create_account",
      """
        create table account (
          id bigserial primary key,
          name text not null unique,
          role text not null,
          company_id bigint references company,
          token_hash bytea unique,
          check ((role = 'operator') = (company_id is not null)));
        insert into account (name, role) values ('admin', 'admin')
        """,
    ),
    db.step(
      "create_contract",
      """
        create table contract (
          id bigserial primary key,
          number text not null unique,
          company_id bigint not null references company,
          centavos_per_km integer not null,
          on_time_early_seconds integer not null,
          on_time_late_seconds integer not null,
          max_early_seconds integer not null,
          max_late_seconds integer not null,
          min_distance_percent integer not null,
          bunching_gap_percent integer not null,
          off_schedule_deduction_percent integer not null,
          bunched_deduction_percent integer not null,
          rush_fine_centavos integer not null,
          quiet_fine_centavos integer not null,
          unique (company_id, id))
        """,
    ),
    db_rules.on_update("contract_is_final", "contract", "false"),
    db.step(
      "create_service_order",
      """
        create extension if not exists btree_gist;
        create table service_order (
          id bigserial primary key,
          company_id bigint not null,
          contract_id bigint not null,
          route text not null,
          route_meters integer not null,
          first_day date not null,
          last_day date not null check (last_day >= first_day),
          timetables jsonb not null,
          unique (company_id, id),
          foreign key (company_id, contract_id) references contract (company_id, id),
          constraint one_order_at_a_time exclude using gist (
            route with =, daterange(first_day, last_day, '[]') with &&))
        """,
    ),
    db.step(
      "create_record",
      """
        create table record (
          id bigserial primary key,
          company_id bigint not null,
          reference text not null,
          order_id bigint not null,
          day date not null,
          second integer not null,
          vehicle text not null,
          departed_at timestamptz not null,
          arrived_at timestamptz not null check (arrived_at > departed_at),
          meters integer not null,
          unique (reference, company_id),
          foreign key (company_id, order_id) references service_order (company_id, id),
          constraint one_trip_at_a_time exclude using gist (
            tstzrange(departed_at, arrived_at) with &&, vehicle with =, company_id with =));
        create index record_by_day on record (order_id, day)
        """,
    ),
    db.step(
      "create_challenge",
      """
        create table challenge (
          id bigserial primary key,
          company_id bigint not null,
          order_id bigint not null,
          day date not null,
          scheduled text not null,
          record_id bigint references record,
          reason text not null,
          filed_by bigint not null references account,
          filed_at timestamptz not null default now(),
          status text not null default 'open',
          ruling text,
          settled_by bigint references account,
          settled_at timestamptz,
          unique (order_id, day, scheduled, filed_by),
          foreign key (company_id, order_id) references service_order (company_id, id),
          check ((status = 'open') = (settled_by is null)));
        create index challenge_by_record on challenge (record_id);
        create index open_challenge_by_day on challenge (day) where status = 'open'
        """,
    ),
    db_rules.on_update("ruling_is_final", "challenge", "old.status = 'open'"),
    db.step(
      "create_closed_month",
      """
        create table closed_month (
          month text primary key,
          closed_by bigint not null references account,
          closed_at timestamptz not null default now());
        create table payment (
          month text not null references closed_month,
          company_id bigint not null references company,
          trips integer not null,
          missing integer not null,
          shortened integer not null,
          off_schedule integer not null,
          bunched integer not null,
          scheduled_meters bigint not null,
          covered_meters bigint not null,
          earned_centavos bigint not null,
          deductions_centavos bigint not null,
          fines_centavos bigint not null,
          payable_centavos bigint not null check (payable_centavos >= 0),
          uncollected_centavos bigint not null,
          primary key (month, company_id));
        create table route_hour (
          month text not null references closed_month,
          rank integer not null,
          route text not null,
          hour integer not null,
          company_id bigint not null references company,
          trips integer not null,
          missing integer not null,
          shortened integer not null,
          off_schedule integer not null,
          bunched integer not null,
          scheduled_meters bigint not null,
          covered_meters bigint not null,
          primary key (month, rank))
        """,
    ),
    db_rules.on_update("closing_is_final", "closed_month", "false"),
    db_rules.on_delete("closing_is_kept", "closed_month", "false"),
    db_rules.on_update("payment_is_final", "payment", "false"),
    db_rules.on_delete("payment_is_kept", "payment", "false"),
    db_rules.on_update("route_hour_is_final", "route_hour", "false"),
    db_rules.on_delete("route_hour_is_kept", "route_hour", "false"),
    db.step("guard_closed_months", closed_month_triggers).ignorable(),
    db_rules.always(
      "record_is_within_order",
      "record",
      """
        exists (select 1 from service_order
          where id = record.order_id and record.day between first_day and last_day)
        """,
    ).ignorable(),
    db_rules.always(
      "challenge_is_within_order",
      "challenge",
      """
        exists (select 1 from service_order
          where id = challenge.order_id and challenge.day between first_day and last_day)
        """,
    ).ignorable(),

    // Deleting one would undo its ruling, or let its month close without one.
    db_rules.on_delete("challenge_is_kept", "challenge", "false").ignorable(),

    // `now()` is when the transaction began, so only the closing itself adds to its statement.
    db_rules.on_insert(
      "payment_is_from_closing",
      "payment",
      "exists (select 1 from closed_month where month = new.month and closed_at = now())",
    ).ignorable(),
    db_rules.on_insert(
      "route_hour_is_from_closing",
      "route_hour",
      "exists (select 1 from closed_month where month = new.month and closed_at = now())",
    ).ignorable(),

    // Its only token is ADMIN_TOKEN, and no route could revoke a stored one.
    db.step(
      "first_admin_has_no_stored_token",
      """
        update account set token_hash = null where id = 1;
        alter table account add check (id <> 1 or token_hash is null)
        """,
    ).ignorable(),

    // Until this step, upholding a challenge struck its record_id. An older build would still
    // strike that one, and pay for these.
    db.step(
      "create_false_record",
      """
        create table false_record (
          challenge_id bigint not null references challenge,
          record_id bigint not null references record,
          company_id bigint not null references company,
          primary key (challenge_id, record_id));
        create index false_record_by_record on false_record (record_id);
        insert into false_record (challenge_id, record_id, company_id)
        select id, record_id, company_id from challenge
        where status = 'upheld' and record_id is not null
        """,
    ).block_rollback(),

    // The list is part of its ruling, so only the transaction that rules adds to it.
    db_rules.on_insert(
      "false_record_is_from_ruling",
      "false_record",
      """
        exists (select 1 from challenge
          join record on record.order_id = challenge.order_id and record.day = challenge.day
          where challenge.id = new.challenge_id
            and challenge.status = 'upheld' and challenge.settled_at = now()
            and record.id = new.record_id and record.company_id = new.company_id)
        """,
    ).ignorable(),
    db_rules.on_update("false_record_is_final", "false_record", "false").ignorable(),
    db_rules.on_delete("false_record_is_kept", "false_record", "false").ignorable(),
    db.step(
      "create_time_zone",
      """
        create table time_zone (
          id integer primary key default 1 check (id = 1),
          utc_offset_hours integer not null)
        """,
    ),

    // An older build would fine the trips that are excused.
    db.step(
      "create_excuse",
      """
        create table excuse (
          id bigserial primary key,
          company_id bigint not null,
          order_id bigint not null,
          first_day date not null,
          last_day date not null check (last_day >= first_day),
          from_time text not null,
          through_time text not null,
          reason text not null,
          filed_by bigint not null references account,
          filed_at timestamptz not null default now(),
          status text not null default 'open',
          foreign key (company_id, order_id) references service_order (company_id, id),
          check (date_trunc('month', first_day::timestamp) = date_trunc('month', last_day::timestamp)));
        create index excuse_by_day on excuse (order_id, last_day)
        """,
    ).block_rollback(),
    db.step(
      "add_excuse_ruling",
      """
        alter table excuse
          add column granted jsonb,
          add column ruling text,
          add column settled_by bigint references account,
          add column settled_at timestamptz,
          add check ((status = 'open') = (settled_by is null)),
          add check ((status = 'granted') = (granted is not null))
        """,
    ),
    db_rules.on_update("excuse_ruling_is_final", "excuse", "old.status = 'open'"),
    db_rules.on_delete("settled_excuse_is_kept", "excuse", "old.status = 'open'"),
    db_rules.always(
      "excuse_is_within_order",
      "excuse",
      """
        exists (select 1 from service_order
          where id = excuse.order_id and first_day <= excuse.first_day and last_day >= excuse.last_day)
        """,
    ),
    db.step("guard_excuses", excuse_triggers),

    // Months that are closed already get zeros. Without the defaults, an older copy that's still
    // running can't close another, and so leave its grants out for good.
    db.step(
      "add_payment_waived",
      """
        alter table payment
          add column missing_excused integer not null default 0,
          add column waived_centavos bigint not null default 0;
        alter table payment alter missing_excused drop default, alter waived_centavos drop default
        """,
    ),
    db.step(
      "add_route_hour_excused",
      "alter table route_hour add column missing_excused integer not null default 0",
    ),
    db.step("guard_holidays", holiday_guard),

    // An older build would work a closed day out again, by its own rules.
    db.step(
      "create_closed_day",
      """
        create table closed_day (
          month text not null references closed_month deferrable initially deferred,
          order_id bigint not null,
          day date not null,
          company_id bigint not null,
          shown text not null,
          paid_record_ids bigint[] not null,
          primary key (month, order_id, day))
        """,
    ).block_rollback(),
    db_rules.on_update("closed_day_is_final", "closed_day", "false"),
    db_rules.on_delete("closed_day_is_kept", "closed_day", "false"),

    // So an older copy that's still running can't close a month without saving its days.
    db_rules.on_insert(
      "payment_has_days",
      "payment",
      "exists (select 1 from closed_day where month = new.month)",
    ),

    // With the default method, compressing the days is a quarter of a closing's time.
    db.step(
      "compress_closed_days",
      """
        do $$ begin
          alter table closed_day alter shown set compression lz4;
        exception when feature_not_supported then null;
        end $$
        """,
    ),
  ]
}

// These keep a write out of a closed month even if its route didn't name that month to
// `access.take_turn`, and they take the same locks. A db_rule would let in a write that commits
// while a closing is adding up, which the statement would then leave out.
const closed_month_triggers: Sql = """
  create function days_of(month text) returns daterange language sql stable as $$
    select daterange(first, (first + interval '1 month')::date) from to_date(month, 'YYYY-MM') first
  $$;

  -- At a higher level, a transaction wouldn't see what was committed before it got its lock.
  create function require_read_committed() returns void language plpgsql as $$
  begin
    if current_setting('transaction_isolation') <> 'read committed' then
      raise 'this write has to be made at read committed' using errcode = 'BT003';
    end if;
  end $$;

  create function hold_open(days datemultirange) returns void language plpgsql as $$
  begin
    perform require_read_committed();
    perform pg_advisory_xact_lock_shared(hashtext(current_schema()), number)
    from (
      select distinct extract(month from first)::int as number
      from unnest(days) span, generate_series(
        date_trunc('month', lower(span)::timestamp),
        least(upper(span) - 1, lower(span) + 366)::timestamp,
        interval '1 month') first
      order by number) numbers;
    if exists (select 1 from closed_month where days_of(month) && days) then
      raise 'that month is closed' using errcode = 'BT001';
    end if;
  end $$;

  create function guard_days() returns trigger language plpgsql as $$
  begin
    perform hold_open(range_agg(daterange(day, day, '[]')))
    from (select distinct day from changed) days;
    return null;
  end $$;

  create trigger adds_to_open_month after insert on record
    referencing new table as changed execute function guard_days();
  create trigger deletes_from_open_month after delete on record
    referencing old table as changed execute function guard_days();
  create trigger updates_from_open_month after update on record
    referencing old table as changed execute function guard_days();
  create trigger updates_to_open_month after update on record
    referencing new table as changed execute function guard_days();

  create trigger adds_to_open_month after insert on challenge
    referencing new table as changed execute function guard_days();
  create trigger deletes_from_open_month after delete on challenge
    referencing old table as changed execute function guard_days();
  create trigger updates_from_open_month after update on challenge
    referencing old table as changed execute function guard_days();
  create trigger updates_to_open_month after update on challenge
    referencing new table as changed execute function guard_days();

  -- If only an order's span changes, the days that it keeps may be closed.
  create function guard_order() returns trigger language plpgsql as $$
  declare
    was datemultirange := datemultirange();
    is_now datemultirange := datemultirange();
  begin
    if tg_op <> 'INSERT' then was := multirange(daterange(old.first_day, old.last_day, '[]')); end if;
    if tg_op <> 'DELETE' then is_now := multirange(daterange(new.first_day, new.last_day, '[]')); end if;
    if to_jsonb(old) - 'first_day' - 'last_day' = to_jsonb(new) - 'first_day' - 'last_day' then
      perform hold_open((was - is_now) + (is_now - was));
    else
      perform hold_open(was + is_now);
    end if;
    return null;
  end $$;

  create trigger changes_open_months after insert or update or delete on service_order
    for each row execute function guard_order();

  create function guard_closing() returns trigger language plpgsql as $$
  declare
    days daterange := days_of(new.month);
  begin
    perform require_read_committed();
    perform pg_advisory_xact_lock(hashtext(current_schema()), extract(month from lower(days))::int);
    if exists (select 1 from challenge where status = 'open' and day <@ days) then
      raise 'that month has an open challenge' using errcode = 'BT002';
    end if;
    return new;
  end $$;

  create trigger closes_settled_month before insert on closed_month
    for each row execute function guard_closing();
  """

// The same for excuses. All of an excuse's days are in the month of its first.
const excuse_triggers: Sql = """
  create function guard_excuse() returns trigger language plpgsql as $$
  begin
    perform hold_open(range_agg(daterange(day, day, '[]')))
    from unnest(array[old.first_day, new.first_day]) day where day is not null;
    return null;
  end $$;

  create trigger changes_open_month after insert or update or delete on excuse
    for each row execute function guard_excuse();

  create index open_excuse_by_day on excuse (first_day) where status = 'open';

  create function refuse_open_excuses() returns trigger language plpgsql as $$
  begin
    if exists (select 1 from excuse where status = 'open' and first_day <@ days_of(new.month)) then
      raise 'that month has an open excuse' using errcode = 'BT004';
    end if;
    return null;
  end $$;

  -- This runs after closes_settled_month has taken the month's lock.
  create trigger closes_over_no_open_excuse after insert on closed_month
    for each row execute function refuse_open_excuses();
  """

// Replaces `guard_order`, so that an order with a closed month can still change its other holidays.
const holiday_guard: Sql = """
  -- The days that only one of the two lists as a holiday.
  create function changed_holidays(was jsonb, is_now jsonb) returns datemultirange
  language sql stable as $$
    with before as (select jsonb_array_elements_text(was -> 'holidays') as day),
      after as (select jsonb_array_elements_text(is_now -> 'holidays') as day)
    select coalesce(range_agg(daterange(day::date, day::date, '[]')), datemultirange())
    from ((table before except table after) union (table after except table before)) changed
  $$;

  create or replace function guard_order() returns trigger language plpgsql as $$
  declare
    was datemultirange := datemultirange();
    is_now datemultirange := datemultirange();
  begin
    if tg_op <> 'INSERT' then was := multirange(daterange(old.first_day, old.last_day, '[]')); end if;
    if tg_op <> 'DELETE' then is_now := multirange(daterange(new.first_day, new.last_day, '[]')); end if;
    if (to_jsonb(old) - 'first_day' - 'last_day') #- array['timetables', 'holidays']
        = (to_jsonb(new) - 'first_day' - 'last_day') #- array['timetables', 'holidays'] then
      perform hold_open(
        (was - is_now) + (is_now - was) + is_now * changed_holidays(old.timetables, new.timetables));
    else
      perform hold_open(was + is_now);
    end if;
    return null;
  end $$;
  """
