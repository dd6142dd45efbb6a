import json
import keys
import sql
import server/access_test { Customer }
import server/db { Schema }
import server/request_search
import server/scenarios { TestClient }
import server/test_db
import server/two_worlds
import ./scenes {
  City, Week, add_holiday, admin, ask, bounds, challenge, close, decide, feb_1, feb_2, local,
  new_account, new_city, new_company, new_contract, new_operator, new_order, record, remove_holiday,
  rule, send, set_clock, test_keys, timetable, usual_week,
}

with scenarios
with Keys, keys.KeyChecks = test_keys()

// The scene begins three days later than others do, so that February can be closed.
pub fn with_server(scene: fn()) {
  with_settings([], () => {
    set_clock("2027-03-04T06:00:00-03:00")
    scene()
  })
}

pub fn with_settings(given: [Str], scene: fn()) {
  test_db.run(main, database.Migrations.steps, settings: given, scene)
}

// Starts the server on an older build's database, which has these rows. Its last step was
// first_admin_has_no_stored_token.
pub fn with_upgrade(rows: Sql, given: [Str] = [], scene: fn()) {
  test_db.run(main, database.Migrations.steps[..23], settings: given, inserts: [rows], scene)
}

fn set_up_company(name: Str) -> Customer {
  (company_id, route) = (new_company(name), name.upper_ascii())
  contract_id = new_contract(name, company_id)
  order_id = new_order(contract_id, route)
  operator = new_operator(name, company_id)
  representative = new_account("{name} rider", "representative")
  auditor = new_account("{name} auditor", "auditor")
  _ = send(operator, [
    record(route, "{route}1", local(feb_1, "08:00"), reference: "{name}1"),
    record(route, "{route}2", local(feb_1, "12:00"), reference: "{name}2"),
  ])
  _ = send(operator, [record(route, "{route}3", local(feb_2, "08:00"), reference: "{name}3")])
  _ = operator.delete("/records/{operator.get("/records?reference={name}3").int_at("items.0.id")}")
  _ = challenge(representative, order_id, feb_1, "08:00")
  _ = ask(operator, order_id, feb_1, "07:00 09:00")
  _ = operator.delete("/excuses/{ask(operator, order_id, feb_1, "12:00 12:00").int_at("id")}")
  _ = operator.get("/orders/{order_id}/days/2027-02-01")
  _ = operator.get("/months/2027-02")
  _ = admin().delete("/orders/{new_order(contract_id, "{route}-X")}")
  _ = admin().post("/orders/{new_order(contract_id, "{route}-Y")}/end", `{"last_day":"2027-02-01"}`)
  _ = add_holiday(admin(), order_id, feb_2)
  _ = remove_holiday(admin(), order_id, feb_2)
  Customer {
    people: [operator],
    staff: [admin(), auditor, representative],
    staff_only: [
      "/accounts/*",
      "POST /companies",
      "POST /contracts",
      "POST /orders/*",
      "DELETE /orders/:id",
      "DELETE /orders/:id/holidays/:day",
      "POST /challenges/*",
      "POST /excuses/:id/ruling",
      "POST /months/:month/close",
    ],
  }
}

// Each company has a December of its own, so that its closing leaves the others' open.
fn settle_a_month(
  contract_id: Int,
  operator: TestClient,
  representative: TestClient,
  auditor: TestClient,
) {
  year = 2020 + contract_id
  (route, day) = ("R{year}", "{year}-12-01")
  order_id = new_order(contract_id, route, day)
  _ = send(operator, [record(route, "OLD", local(day, "08:00"))])
  filed = challenge(representative, order_id, day, "08:00")
  _ = rule(auditor, filed.int_at("id"), "upheld", [filed.int_at("record_id")])
  excuse_id = ask(operator, order_id, day, "08:00 12:00").int_at("id")
  _ = decide(auditor, excuse_id, "granted", bounds(day, "12:00 12:00"))
  _ = close(auditor, "{year}-12")
}

const whole_week = Week {
  ..usual_week,
  saturday: timetable("09:00"),
  sunday: timetable("10:00"),
  holidays: ["2027-02-02", "2027-02-09"],
}

// The request search below leaves these steps out, since with them it lost its auditor's token.
fn set_up_with_every_option(name: Str) -> Customer {
  customer = set_up_company(name)

  // Without a token of its own to revoke, the test finds the operator signed out.
  spare = admin()
    .post("/accounts", json.object().put("name", "{name} admin").put("role", "admin").finish())
  _ = admin().post("/accounts/{spare.int_at("id")}/token", "")
  _ = admin().delete("/accounts/{spare.int_at("id")}/token")
  contract_id = customer.people[0].get("/contracts").int_at("items.0.id")
  _ = new_order(contract_id, "{name.upper_ascii()}-W", week: whole_week)
  settle_a_month(contract_id, customer.people[0], customer.staff[2], customer.staff[1])
  customer
}

// This finds each route by itself, including any that are added later.
test "each route keeps companies apart" {
  set_time_limit(5m)
  access_test.run(with_server, set_up_with_every_option)
}

// Ids are counted across the city (NOTES.md), so both worlds have as many rows.
test "no reply to a company depends on another's trips, challenges, excuses or money" {
  set_time_limit(5m)
  is_closed = each(false, true)
  two_worlds.run(with_server, worlds => {
    (city, rival_id) = (new_city(), new_company("Pégaso"))
    _ = new_order(new_contract("2/2027", rival_id), "853")
    rival = new_operator("otto", rival_id)
    whole = record("474", "A", local(feb_1, "08:00"), reference: "a")
    short = record("474", "B", local(feb_1, "12:00"), meters: 4000, reference: "b")
    _ = worlds.secretly_either(
      owner: city.operator,
      outsiders: [rival],
      () => run_and_challenge(city, whole, "08:00", "dismissed", "refused"),
      () => run_and_challenge(city, short, "12:00", "upheld", "granted"),
    )

    // In one world, the first has the reference, the bus and the time of the other company's
    // record.
    _ = send(rival, [
      record("853", "A", local(feb_1, "08:00"), reference: "a"),
      record("853", "C", local(feb_2, "08:00"), reference: "c"),
    ])
    expect rival.delete("/records/1").status() == 404 and rival.delete("/records/3").status() == 204
    expect ask(rival, 1, feb_1, "12:00 12:00").status() == 404
      and rival.delete("/excuses/1").status() == 404
    expect decide(city.auditor, ask(rival, 2, feb_1, "12:00 12:00").int_at("id"), "granted")
        .status()
      == 200
    if is_closed {
      // That clash would keep the month open, so the bus now runs the 08:00 a day later.
      expect rival.delete("/records/2").status() == 204
      expect send(rival, [record("853", "A", local(feb_2, "08:00"), reference: "a")]).status()
        == 200
      expect close(city.auditor, "2027-02").status() == 200
    }

    worlds.also_get([
      "/months/2027-02",
      "/months/2027-02?limit=1",
      "/orders/1/days/2027-02-01",
      "/orders/2/days/2027-02-01",
      "/records?reference=a",
      "/challenges?status=upheld",
      "/excuses?status=granted",
      "/excuses?order_id=1",
    ])
  })
}

fn run_and_challenge(
  city: City,
  trip: Text,
  scheduled: Str,
  verdict: Str,
  decision: Str,
) -> scenarios.Reply {
  _ = decide(city.auditor, ask(city.operator, 1, feb_1, "07:30 {scheduled}").int_at("id"), decision)
  _ = send(city.operator, [trip])
  false_ids: List<Int> = if verdict == "upheld" { [1] } else { [] }
  rule(
    city.auditor,
    challenge(city.representative, 1, feb_1, scheduled).int_at("id"),
    verdict,
    false_ids,
  )
}

// A search takes half a minute on Postgres, so this has 12 of the library's 128 seeds.
type SearchSeed = u8 where it < 12

test "no generated request panics or gets a 500" (seed: SearchSeed) {
  set_time_limit(5m)
  request_search.run(with_server, seed, set_up_company, requests: 300)
}
