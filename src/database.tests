// These send plain statements, as a new route would if it forgot a check or a turn.
import error
import keys
import sql
import tasks
import server/db { Db }
import server/scenarios
import server/test_db
import ./main { with_server }
import ./scenes {
  City, ask, challenge, close, decide, feb_1, feb_2, local, new_city, new_company, new_order,
  record, rule, send, test_keys,
}

with scenarios
with Keys, keys.KeyChecks = test_keys()

const month_closed: Str = "BT001"
const open_challenge: Str = "BT002"
const not_read_committed: Str = "BT003"
const open_excuse: Str = "BT004"
const foreign_key_broken: Str = "23503"
const rule_broken: Str = "23R01"  // Any of the db_rules.

// Returns the number of rows that it changed, or the database's code for its refusal.
fn attempt(statement: sql.Statement) -> Text {
  with db.Pool = db.new_pool(), Db = test_db.of_scene() {
    count = db.read_committed(tx => tx.execute_and_count(statement)) catch e { return "{e.code}" }
    "{count}"
  }
}

// Order 2's bus at 08:00.
fn add_record(day: Str) -> Text {
  attempt("""
    insert into record (company_id, reference, order_id, day, second, vehicle, departed_at, arrived_at, meters)
    select 1, day, 2, day, 18000, 'X', day + timetz '08:00-03', day + timetz '08:30-03', 10000
    from to_date({day}, 'YYYY-MM-DD') day
    """)
}

fn add_challenge(day: Str) -> Text {
  attempt("""
    insert into challenge (company_id, order_id, day, scheduled, reason, filed_by)
    values (1, 2, {day}::text::date, '12:00', 'It never came.', 3)
    """)
}

fn add_excuse(day: Str) -> Text {
  attempt("""
    insert into excuse (company_id, order_id, first_day, last_day, from_time, through_time, reason, filed_by)
    values (1, 2, {day}::text::date, {day}::text::date, '12:00', '12:00', 'A flood.', 2)
    """)
}

// Adds whichever of those a closing is refused for with this code.
fn add_open(refusal: Str, day: Str) -> Text {
  if refusal == open_challenge { add_challenge(day) } else { add_excuse(day) }
}

fn add_order(first_day: Str, last_day: Str) -> Text {
  attempt("""
    insert into service_order (company_id, contract_id, route, route_meters, first_day, last_day, timetables)
    values (1, 1, '476', 10000, {first_day}::text::date, {last_day}::text::date, '\{}')
    """)
}

// Replaces order 2's list.
fn set_holidays(days: Str) -> Text {
  attempt("""
    update service_order
    set timetables = jsonb_set(timetables, array['holidays'], to_jsonb(string_to_array({days}, ' ')))
    where id = 2
    """)
}

// Order 2 runs from January to March, and has record 1 and the upheld challenge 1 in February.
// Order 1 is within February, and has neither.
fn city_in_february() -> City {
  city = new_city()
  order_id = new_order(1, "475", "2027-01-10 2027-03-20")
  _ = send(city.operator, [record("475", "A", local(feb_1, "12:00"))])
  _ = rule(
    city.auditor,
    challenge(city.representative, order_id, feb_1, "08:00").int_at("id"),
    "upheld",
  )
  city
}

test "the database refuses to rewrite what's final" {
  with_server(() => {
    city = city_in_february()
    expect attempt("update contract set centavos_per_km = 1") == rule_broken
    expect attempt("update challenge set status = 'dismissed'") == rule_broken
    expect attempt("delete from challenge") == rule_broken
    expect close(city.auditor, "2027-02").status() == 200
    expect attempt("update challenge set status = 'dismissed'") == month_closed
    expect attempt("update closed_month set closed_by = 1") == rule_broken
    expect attempt("update payment set payable_centavos = 1") == rule_broken
    expect attempt("delete from payment") == rule_broken
    expect attempt("update route_hour set missing = 0") == rule_broken
    expect attempt("delete from route_hour") == rule_broken
    expect attempt("update closed_day set shown = ''") == rule_broken
    expect attempt("delete from closed_day") == rule_broken
    expect attempt("update company set name = 'Nova Real'") == "1"
  })
}

test "no statement rewrites or deletes a settled excuse" {
  with_server(() => {
    city = city_in_february()
    _ = decide(
      city.auditor,
      ask(city.operator, 1, feb_1, "08:00 08:00").int_at("id"),
      each("granted", "refused"),
    )
    expect attempt("update excuse set through_time = '12:00'") == rule_broken
    expect attempt("delete from excuse") == rule_broken
  })
}

test "no statement changes a ruling's list, or deletes a record that's on it" {
  with_server(() => {
    city = city_in_february()
    _ = challenge(city.representative, 2, feb_2, "08:00")
    expect add_record("2027-02-02") == "1" and rule(city.auditor, 2, "upheld", [2]).status() == 200
    expect attempt("insert into false_record values (1, 1, 1)") == rule_broken
    expect attempt("update false_record set record_id = 1") == rule_broken
    expect attempt("delete from false_record") == rule_broken
    expect attempt("delete from record where id = 2") == foreign_key_broken
  })
}

test "a statement that rules can only list a record of that day, and only by upholding" {
  with_server(() => {
    _ = city_in_february()
    expect add_record("2027-02-02") == "1" and add_challenge("2027-02-02") == "1"
    results = [("dismissed", 2), ("upheld", 1), ("upheld", 2)].map(
      ((status, record_id)) => attempt("""
        with ruled as (
          update challenge set status = {status}, settled_by = 4, settled_at = now() where id = 2)
        insert into false_record values (2, {record_id}, 1)
        """)
    )
    expect results.join(" ") == "{rule_broken} {rule_broken} 1"
  })
}

test "nothing is added to a closed month's statement" {
  with_server(() => {
    expect close(city_in_february().auditor, "2027-02").status() == 200
      and new_company("Pégaso") == 2
    expect attempt(
      "insert into payment values ('2027-02', 2, 1, 0, 0, 0, 0, 9, 9, 5, 0, 0, 5, 0, 0, 0)"
    ) == rule_broken
    expect attempt(
      "insert into route_hour values ('2027-02', 99, '474', 9, 1, 1, 1, 0, 0, 0, 9, 0)"
    ) == rule_broken
  })
}

test "no month is paid without its days, and no day is saved for an open month" {
  with_server(() => {
    _ = city_in_february()
    expect attempt("""
      with closed as (insert into closed_month (month, closed_by) values ('2027-02', 4))
      insert into payment values ('2027-02', 1, 1, 0, 0, 0, 0, 9, 9, 5, 0, 0, 5, 0, 0, 0)
      """)
      == rule_broken
    expect attempt("insert into closed_day values ('2027-02', 1, '2027-02-01', 1, '', '\{}')")
      == foreign_key_broken
  })
}

test "no statement leaves a record, a challenge or an excuse outside its order's days" {
  with_server(() => {
    _ = city_in_february()
    kind = each(0..3)
    results = ["2027-01-09", "2027-01-10", "2027-03-20", "2027-03-21"].map(day => match kind {
      0 => add_record(day)
      1 => add_challenge(day)
      else => add_excuse(day)
    })

    expect results.join(" ") == "{rule_broken} 1 1 {rule_broken}"
    expect attempt("update service_order set first_day = '2027-01-11' where id = 2") == rule_broken
    expect attempt("update service_order set last_day = '2027-03-19' where id = 2") == rule_broken
    expect attempt("update service_order set last_day = '2027-03-21' where id = 2") == "1"
  })
}

test "no statement changes a closed month" {
  with_server(() => {
    city = city_in_february()
    expect add_excuse("2027-02-02") == "1" and decide(city.auditor, 1, "granted").status() == 200
    expect close(city.auditor, "2027-02").status() == 200
    expect add_record("2027-01-31") == "1" and add_challenge("2027-01-31") == "1"
    expect add_excuse("2027-01-31") == "1"
    for refusal in [
      add_record("2027-02-01"),
      add_record("2027-02-28"),
      attempt("update record set meters = 1 where id = 1"),
      attempt("update record set day = '2027-03-01' where id = 1"),
      attempt("update record set day = '2027-02-01' where day = '2027-01-31'"),
      attempt("delete from record"),
      add_challenge("2027-02-28"),
      attempt("update challenge set day = '2027-02-01' where day = '2027-01-31'"),
      attempt("delete from challenge"),
      add_excuse("2027-02-28"),
      attempt("update excuse set first_day = '2027-02-01', last_day = '2027-02-01' where id = 2"),
      attempt("update excuse set first_day = '2027-03-01', last_day = '2027-03-01' where id = 1"),
      attempt("delete from excuse"),
      add_order("2027-02-28", "2027-03-01"),
      add_order("2020-01-01", "2027-02-01"),
      add_order("0001-01-01", "9999-12-31"),
      attempt("update service_order set route_meters = 1 where id = 2"),
      attempt("update service_order set timetables = '\{}' where id = 2"),
      attempt("update service_order set last_day = '2027-02-27' where id = 2"),
      attempt("update service_order set last_day = '2027-02-03' where id = 1"),
      attempt("update service_order set first_day = '2027-02-02' where id = 1"),
      attempt("delete from service_order where id = 1"),
    ] {
      expect refusal == month_closed
    }

    // It has to take the challenges too, and the rules on those refuse that.
    _ = attempt("truncate record cascade")
    expect attempt("select id from record where day = '2027-02-01'") == "1"
  })
}

test "the days on each side of a closed month can still be changed" {
  with_server(() => {
    expect close(city_in_february().auditor, "2027-02").status() == 200
    for changed in [
      add_record("2027-03-01"),
      attempt("update record set day = '2027-01-31' where day = '2027-03-01'"),
      attempt("delete from record where day = '2027-01-31'"),
      add_challenge("2027-01-31"),
      add_excuse("2027-03-01"),
      attempt("update excuse set first_day = '2027-01-31', last_day = '2027-01-31'"),
      attempt("delete from excuse"),
      add_order("2027-03-01", "9999-12-31"),
      add_order("0001-01-01", "2027-01-31"),
      attempt("update service_order set last_day = '2027-02-28' where id = 2"),
      attempt("update service_order set first_day = '2027-01-01' where id = 1"),
    ] {
      expect changed == "1"
    }
  })
}

test "no statement changes a closed month's holidays, and the order's others can still change" {
  with_server(() => {
    city = city_in_february()
    expect set_holidays("2027-02-09") == "1" and close(city.auditor, "2027-02").status() == 200
    for days in ["", "2027-02-09 2027-02-01", "2027-02-09 2027-03-01 2027-02-28", "2027-03-01"] {
      expect set_holidays(days) == month_closed
    }

    for refusal in [
      attempt("update service_order set timetables = timetables - 'holidays' where id = 2"),
      attempt("""
        update service_order
        set timetables = '\{"holidays": ["2027-02-09", "2027-03-01"]}' where id = 2
        """),
    ] {
      expect refusal == month_closed
    }

    for days in ["2027-01-31 2027-02-09 2027-03-01", "2027-02-09"] {
      expect set_holidays(days) == "1"
    }
  })
}

test "no statement closes a month over an open challenge or excuse" {
  with_server(() => {
    _ = city_in_february()
    (refusal, day) = (each(open_challenge, open_excuse), each("2027-02-01", "2027-02-28"))
    expect add_open(refusal, day) == "1"
    results = ["2027-01", "2027-02", "2027-03"].map(month => {
      attempt("insert into closed_month (month, closed_by) values ({month}, 4)")
    })

    expect results.join(" ") == "1 {refusal} 1"
  })
}

test "a write that takes no turn, and races a closing, is either counted or refused" {
  set_time_limit(120s)
  with_server(() => {
    city = city_in_february()
    trips = city.auditor.get("/months/2027-02").int_at("payments.0.service.trips")
    results = simulate(only: [], () => tasks.map_index(3, i => match i {
      0 => "{close(city.auditor, "2027-02").status()}"
      1 => add_record("2027-02-02")
      else => attempt("update service_order set last_day = '2027-02-03' where id = 1")
    }))

    expect results[0] == "200"
      and results[1..].all(result => result == "1" or result == month_closed)
    saved = city.auditor.get("/months/2027-02")
    expect saved.int_at("payments.0.earned_centavos")
      == if results[1] == "1" { 10_000 } else { 5000 }
    expect saved.int_at("payments.0.service.trips")
      == if results[2] == "1" { trips + 4 } else { trips }
  })
}

test "a closing waits for a slow write that took no turn" {
  with_server(() => {
    city = city_in_february()
    with db.Pool = db.new_pool(), Db = test_db.of_scene() {
      _ = tasks.map_index(2, i => if i == 0 {
        db.read_committed(tx => {
          _ = tx.execute_and_count("update record set meters = 4000")

          // A transaction can't sleep, but each round trip takes some of the scene's time.
          until = Clock.now() + 600ms
          while Clock.now() < until { _ = tx.one<Int>("select 1") }
        })
      } else {
        _ = tasks.sleep(300ms)
        expect close(city.auditor, "2027-02").status() == 200
      })
    }

    expect city.auditor.get("/months/2027-02").int_at("payments.0.earned_centavos") == 2000
  })
}

test "a challenge or an excuse, and a closing, that take no turns aren't both saved" {
  set_time_limit(120s)
  refusal = each(open_challenge, open_excuse)
  with_server(() => {
    _ = city_in_february()
    results = simulate(only: [], () => tasks.map_index(2, i => match i {
      0 => attempt("insert into closed_month (month, closed_by) values ('2027-02', 4)")
      else => add_open(refusal, "2027-02-02")
    })).join(" ")

    expect results == "1 {month_closed}" or results == "{refusal} 1"
  })
}

test "a write is refused if its snapshot could hide a closing from it" {
  with_server(() => {
    _ = city_in_february()
    with db.Pool = db.new_pool(), Db = test_db.of_scene() {
      expect db.transaction(tx => tx.execute("delete from record")) fails error.Error { code, .. }
        and code == not_read_committed
    }
  })
}
