// The tables, and the rules that the database keeps whichever route writes to them.
import server/db
import server/db_rules

pub type Migrations {}

// At startup the server runs any of these that it hasn't run before. To change a table, add a step
// at the end, and never edit one that has run.
pub Migrations is db.Schema {
  steps = [
    db.app_id("cf492e1462e08bed"),
    db.step(
      "create_company",
      "create table company (id bigserial primary key, name text not null unique)",
    ),
    db.step(
      "create_account",
      """
        create table account (
          id bigserial primary key,
          name text not null unique,
          role text not null,
          company_id bigint references company,
          token_hash bytea unique,
          check ((role = 'operator') = (company_id is not null)));
        insert into account (name, role) values ('admin', 'admin')
        """,
    ),
    db.step(
      "create_contract",
      """
        create table contract (
          id bigserial primary key,
          number text not null unique,
          company_id bigint not null references company,
          centavos_per_km integer not null,
          on_time_early_seconds integer not null,
          on_time_late_seconds integer not null,
          max_early_seconds integer not null,
          max_late_seconds integer not null,
          min_distance_percent integer not null,
          bunching_gap_percent integer not null,
          off_schedule_deduction_percent integer not null,
          bunched_deduction_percent integer not null,
          rush_fine_centavos integer not null,
          quiet_fine_centavos integer not null,
          unique (company_id, id))
        """,
    ),
    db_rules.on_update("contract_is_final", "contract", "false"),
    db.step(
      "create_service_order",
      """
        create extension if not exists btree_gist;
        create table service_order (
          id bigserial primary key,
          company_id bigint not null,
          contract_id bigint not null,
          route text not null,
          route_meters integer not null,
          first_day date not null,
          last_day date not null check (last_day >= first_day),
          timetables jsonb not null,
          unique (company_id, id),
          foreign key (company_id, contract_id) references contract (company_id, id),
          constraint one_order_at_a_time exclude using gist (
            route with =, daterange(first_day, last_day, '[]') with &&))
        """,
    ),
    db.step(
      "create_record",
      """
        create table record (
          id bigserial primary key,
          company_id bigint not null,
          reference text not null,
          order_id bigint not null,
          day date not null,
          second integer not null,
          vehicle text not null,
          departed_at timestamptz not null,
          arrived_at timestamptz not null check (arrived_at > departed_at),
          meters integer not null,
          unique (reference, company_id),
          foreign key (company_id, order_id) references service_order (company_id, id),
          constraint one_trip_at_a_time exclude using gist (
            tstzrange(departed_at, arrived_at) with &&, vehicle with =, company_id with =));
        create index record_by_day on record (order_id, day)
        """,
    ),
    db.step(
      "create_challenge",
      """
        create table challenge (
          id bigserial primary key,
          company_id bigint not null,
          order_id bigint not null,
          day date not null,
          scheduled text not null,
          record_id bigint references record,
          reason text not null,
          filed_by bigint not null references account,
          filed_at timestamptz not null default now(),
          status text not null default 'open',
          ruling text,
          settled_by bigint references account,
          settled_at timestamptz,
          unique (order_id, day, scheduled, filed_by),
          foreign key (company_id, order_id) references service_order (company_id, id),
          check ((status = 'open') = (settled_by is null)));
        create index challenge_by_record on challenge (record_id);
        create index open_challenge_by_day on challenge (day) where status = 'open'
        """,
    ),
    db_rules.on_update("ruling_is_final", "challenge", "old.status = 'open'"),
    db.step(
      "create_closed_month",
      """
        create table closed_month (
          month text primary key,
          closed_by bigint not null references account,
          closed_at timestamptz not null default now());
        create table payment (
          month text not null references closed_month,
          company_id bigint not null references company,
          trips integer not null,
          missing integer not null,
          shortened integer not null,
          off_schedule integer not null,
          bunched integer not null,
          scheduled_meters bigint not null,
          covered_meters bigint not null,
          earned_centavos bigint not null,
          deductions_centavos bigint not null,
          fines_centavos bigint not null,
          payable_centavos bigint not null check (payable_centavos >= 0),
          uncollected_centavos bigint not null,
          primary key (month, company_id));
        create table route_hour (
          month text not null references closed_month,
          rank integer not null,
          route text not null,
          hour integer not null,
          company_id bigint not null references company,
          trips integer not null,
          missing integer not null,
          shortened integer not null,
          off_schedule integer not null,
          bunched integer not null,
          scheduled_meters bigint not null,
          covered_meters bigint not null,
          primary key (month, rank))
        """,
    ),
    db_rules.on_update("closing_is_final", "closed_month", "false"),
    db_rules.on_delete("closing_is_kept", "closed_month", "false"),
    db_rules.on_update("payment_is_final", "payment", "false"),
    db_rules.on_delete("payment_is_kept", "payment", "false"),
    db_rules.on_update("route_hour_is_final", "route_hour", "false"),
    db_rules.on_delete("route_hour_is_kept", "route_hour", "false"),
  ]
}
