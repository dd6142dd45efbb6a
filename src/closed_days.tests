// A closed month's days never change. A test has only one build, so it stands in for a later one's
// rules by changing what a day is worked out from, with the database's guards turned off.
import keys
import sql
import server/db { Db }
import server/scenarios { start }
import server/test_db
import ./main { with_server }
import ./scenes {
  City, add_holiday, admin, ask, challenge, close, dec_1, decide, local, new_city, new_order,
  record, rule, send, test_keys, weekdays,
}
import ./shown_days { summary, view }

with scenarios
with Keys, keys.KeyChecks = test_keys()

fn restart_after(changes: [sql.Statement]) {
  with db.Pool = db.new_pool(), Db = test_db.of_scene() {
    _ = db.execute("alter table contract disable trigger user")
    _ = db.execute("alter table service_order disable trigger user")
    _ = db.execute("alter table record disable trigger user")
    for change in changes { _ = db.execute(change) }
  }

  start([])
}

test "a closed day still shows the bus that was paid, once another would be picked" {
  with_server(() => {
    (city, order) = (new_city(), new_order(1, "A", dec_1, weekdays("07:00")))
    _ = send(city.operator, [
      record("A", "V1", local(dec_1, "06:59:20")),
      record("A", "V2", local(dec_1, "06:59:40"), meters: 3000),
    ])
    closed = close(city.auditor, "2026-12")
    expect closed.int_at("payments.0.payable_centavos") == 5000

    restart_after(["update contract set on_time_early_seconds = 30"])
    expect summary(order, dec_1) == "served 5000"
      and view(order, dec_1).int_at("trips.0.record_id") == 1
  })
}

test "a closed month has just the days that were ordered" {
  with_server(() => {
    (city, order) = (new_city(), new_order(1, "A", "2026-11-03", weekdays("08:00")))
    _ = send(city.operator, [record("A", "V1", local("2026-11-03", "08:00"))])
    expect close(city.auditor, "2026-11").int_at("payments.0.payable_centavos") == 5000
    expect view(order, "2026-11-04").status() == 404
    expect summary(order, "2026-11-03") == "served 5000"
  })
}

// ## Drawn days

const clocks = ["08:50", "08:55", "09:00", "09:05"]

type Pick = Int where 0 <= it <= 3
type Verb = run(Pick) | run_short(Pick) | uphold | falsify | grant

// A step that's refused, as for a repeat, just leaves the day as it was.
fn take_step(city: City, order: Int, vehicle: Str, verb: Verb, clock: Str) {
  match verb {
    :run(late) | :run_short(late) => {
      meters = if verb is :run(_) { 10_000 } else { 3000 }
      _ = send(city.operator, [
        record("A", vehicle, local(dec_1, clock) + 2m * late, meters: meters),
      ])
    }
    :uphold | :falsify => {
      filed = challenge(city.representative, order, dec_1, clock)
      if filed.status() != 201 { return }
      is_listed = verb is :falsify and filed.contains(`"record_id"`)
      false_ids: List<Int> = if is_listed { [filed.int_at("record_id")] } else { [] }
      _ = rule(city.auditor, filed.int_at("id"), "upheld", false_ids)
    }
    :grant => {
      filed = ask(city.operator, order, dec_1, "{clock} {clock}")
      if filed.status() == 201 { _ = decide(city.auditor, filed.int_at("id"), "granted") }
    }
  }
}

// The 2nd has no records, and the 5th has no trips.
fn some_days(order: Int) -> List<Text> {
  ["01", "02", "05"].map(day => view(order, "2026-12-{day}").body)
}

test "any day stays as it was just before its closing, whatever it would now come to" (
  steps: [(Verb, Pick); 12],
  is_holiday: Bool,
) {
  set_time_limit(120s)
  with_server(() => {
    (city, order) =
      (new_city(), new_order(1, "A", "2026-11-30 2027-01-01", weekdays(clocks.join(" "))))
    for number, (verb, trip) in steps { take_step(city, order, "V{number}", verb, clocks[trip]) }
    if is_holiday { _ = add_holiday(admin(), order, dec_1) }

    before = some_days(order)
    closed = close(city.auditor, "2026-12")
    expect closed.status() == 200 and some_days(order) == before

    restart_after([
      "update contract set centavos_per_km = 1, rush_fine_centavos = 1, quiet_fine_centavos = 1",
      "update service_order set route_meters = 2500, timetables = timetables - 'holidays'",
      "update record set second = second + 150",
    ])
    expect some_days(order) == before and admin().get("/months/2026-12").body == closed.body
    for open_day in ["2026-11-30", "2027-01-01"] {
      expect summary(order, open_day) == "missing missing missing missing -4"
    }
  })
}
