import codec
import keys
import random
import sha256
import sql
import tasks
import server/db { Schema }
import server/scenarios { start }
import server/test_db
import ./database
import ./main
import ./route_day { Trip }
import ./sample_days { at, day_of, order_day_of }
import ./scenes { admin, close, dec_1, new_account, new_company, new_operator, test_keys }
import ./shown_days { summary, vehicles, view }

with scenarios
with Keys, keys.KeyChecks = test_keys()

// Orders 1 to 3 are for a day in November, which is closed. Orders 4 to 6 have the same trips and
// buses on a day in December, which is open.
const old_rows: Sql = """
  insert into company (name) values ('Real');
  insert into contract values (1, '1/2026', 1, 500, 60, 300, 300, 900, 20, 25, 10, 30, 2000, 500);
  create table days as select * from (values (0, date '2026-11-03'), (1, '2026-12-01')) days (n, day);
  insert into service_order
  select 3 * n + id, 1, 1, id, 10000, day, day, jsonb_build_object('weekday', jsonb_build_object(
    'departures', string_to_array(trips, ' '), 'rush_hours', '[\{"from": "07:00", "until": "09:00"}]'::jsonb))
  from days, (values (1, '08:00 08:10'), (2, '08:00 08:10'), (3, '08:58')) routes (id, trips);
  insert into record
  select 6 * n + id, 1, 6 * n + id, 3 * n + (id + 1) / 2, day, floor(extract(epoch from clock)) - 10800, vehicle,
    (day + clock + '3h') at time zone 'UTC', (day + clock + '3h 40m') at time zone 'UTC', meters
  from days, (values
    (1, 'SHORT', time '08:05', 3000), (2, 'FULL', '08:05', 10000),
    (3, 'A', '08:05:00.9', 10000), (4, 'B', '08:05:00.1', 10000),
    (5, 'BROKEN', '08:58', 100), (6, 'SPARE', '09:01', 10000)) buses (id, vehicle, clock, meters);
  drop table days;
  insert into closed_month (month, closed_by) values ('2026-11', 1)
  """

const old_payment: Sql = """
  insert into payment values ('2026-11', 1, 5, 2, 0, 1, 1, 50000, 30000, 15000, 1500, 4000, 9500, 0, 0, 0)
  """

// The database is that of the last build that saved no days, whose last step was guard_holidays.
fn with_old_rows(scene: fn()) {
  test_db.run(
    main.main,
    database.Migrations.steps[..37],
    autostart: false,
    inserts: [old_rows, old_payment],
    scene,
  )
}

// The migrations have run, but the days aren't saved yet.
fn with_migrated_rows(scene: fn()) {
  test_db.run(main.main, database.Migrations.steps, autostart: false, inserts: [old_rows], scene)
}

fn start_serving() {
  start([])
  scenarios.wait_for(2m, () => admin().get("/healthz").end is :status(200))
}

// These are that build's replies.
const november: [u8] = embed "upgrade_days.jsonl"

fn november_days() -> List<u8> {
  [1, 2, 3].map(order => "{view(order, "2026-11-03").body}\n").join("").into_bytes()
}

test "a month that an older build closed keeps its days and its payment" {
  with_old_rows(() => {
    for _ in 0..2 {
      start_serving()
      expect november_days() == november
      expect admin().get("/months/2026-11").int_at("payments.0.payable_centavos") == 9500
      expect test_db.rows("select order_id from closed_day").size == 3
    }

    otto = new_operator("otto", new_company("Pégaso"))
    expect [1, 2, 3].all(order => otto.get("/orders/{order}/days/2026-11-03").status() == 404)
  })
}

test "a month that an older build left open follows today's rules, and closes by them" {
  with_old_rows(() => {
    for _ in 0..2 {
      start_serving()
      expect [4, 5, 6].map(order => "{vehicles(order, dec_1)}: {summary(order, dec_1)}").join(", ")
        == "FULL SHORT: served served 6050, B A: served served 8500, SPARE: served 5000"
    }

    before = [4, 5, 6].map(order => view(order, dec_1).body)
    closed = close(new_account("ana", "auditor"), "2026-12")
    expect closed.int_at("payments.0.payable_centavos") == 19_550
    expect [4, 5, 6].map(order => view(order, dec_1).body) == before
  })
}

test "an upgrade that's cut short by any fault is finished by the next start" {
  set_time_limit(120s)
  with_migrated_rows(() => {
    // A start gives up, with 1, if it loses the reply to a commit.
    since = scenarios.checkpoint()
    simulate(() => start_serving())
    expect since.exit_codes().all(code => code == 0 or code == 1)

    start_serving()
    expect november_days() == november and test_db.rows("select order_id from closed_day").size == 3
  })
}

test "copies that upgrade at once save each day once" {
  set_time_limit(120s)
  with_migrated_rows(() => {
    with db.Pool = db.new_pool(), db.Db = test_db.of_scene() {
      _ = simulate(only: [], () => tasks.map_index(3, _ => save_closed_days()))
    }

    expect test_db.rows("select order_id from closed_day").size == 3
  })
}

// Its trips and buses are near the end of rush hour, and often tie.
fn drawn_day(edit rng: random.Rng) -> OrderDay {
  var trips = List<Trip>(), runs = List<Run>(), record_ids = List<Int>()
  for minute in 0..20 {
    if rng.below(5) > 0 { continue }
    excuse_id: Int? = if rng.below(8) == 0 { 1 } else { none }
    trips.push(Trip { at: at("08:50") + minute * 60, is_struck: rng.below(8) == 0, excuse_id })
  }

  for id in 0..rng.below(9) {
    meters = [100, 1999, 2000, 10_000, 12_000][rng.below(5)]
    runs.push(Run { at: at("08:54") + rng.below(12) * 60, meters, is_struck: rng.below(8) == 0 })
    record_ids.push(id)
  }

  rng.shuffle(edit record_ids)
  route_day = RouteDay { ..day_of("", runs.sorted_by(run => run.at)), trips }
  OrderDay { ..order_day_of(route_day), record_ids }
}

// The digest came from that build. If a new rule fails this, mend `by_older_rules`.
test "5,000 days are matched and priced as the last build that saved none did" {
  var rng = random.new(1), shown = ""
  for _ in 0..5000 {
    for trip in priced_day.of(by_older_rules(drawn_day(edit rng))).trips {
      (id, outcome) = (trip.record_id else -1, trip.outcome)
      shown.add("{id} {outcome.earned} {outcome.deduction} {outcome.fine} {outcome.waived}\n")
    }
  }

  expect codec.hex(sha256.sha256(shown))
    == "caecb111a993c26ecc60279a4bcf62904ffddd70156d11cfd6f3862cdabc342d"
}
