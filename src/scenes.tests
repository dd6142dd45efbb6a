// Steps for the tests that run the real server beside an empty database.
import json { Json }
import keys { FakeKeys }
import time
import server/scenarios { Reply, TestClient, as_user, checkpoint, move_clock }
import ./sample_days { usual_terms }

const admin_token: Str = "the admin's token for tests"

// The test database accepts any client, so its password is empty.
pub fn test_keys() -> FakeKeys {
  FakeKeys.with_keys([("DATABASE_URL", "".bytes), ("ADMIN_TOKEN", admin_token.bytes)])
}

pub fn set_clock(to: Str) {
  move_clock((time.parse(to) else panic("that's a time")) - Moment.from_ms(checkpoint().at))
}

pub fn with_token(name: Str, token: Str) -> TestClient {
  as_user(name).with_header("authorization", "Bearer {token}")
}

pub fn admin() -> TestClient { with_token("admin", admin_token) }

pub fn new_company(name: Str) -> Int {
  admin().post("/companies", json.object().put("name", name).finish()).int_at("id")
}

fn signed_in(name: Str, account: Str) -> TestClient {
  id = admin().post("/accounts", account).int_at("id")
  with_token(name, admin().post("/accounts/{id}/token", "").text_at("token"))
}

pub fn new_account(name: Str, role: Str) -> TestClient {
  signed_in(name, json.object().put("name", name).put("role", role).finish())
}

pub fn new_operator(name: Str, company_id: Int) -> TestClient {
  account = json.object().put("name", name).put("role", "operator").put("company_id", company_id)
  signed_in(name, account.finish())
}

pub fn contract_json(number: Str, company_id: Int) -> Text {
  json.object()
    .put("number", number)
    .put("company_id", company_id)
    .put("terms", usual_terms)
    .finish()
}

pub fn new_contract(number: Str, company_id: Int) -> Int {
  admin().post("/contracts", contract_json(number, company_id)).int_at("id")
}

// ## Orders

pub const dec_1: Str = "2026-12-01"  // This is a Tuesday.

// These aren't the server's own types, so a test can send what those refuse, and notices if they
// change.
pub data RushHour { from: Text, until: Text }
pub data Trips { departures: List<Text>, rush_hours: List<RushHour> }

pub data Week is Json {
  weekday: Trips? = none,
  saturday: Trips? = none,
  sunday: Trips? = none,
  holidays: List<Text>? = none,
}

// Takes "first last" apart. A single word is both.
fn ends(span: Str) -> (Str, Str) {
  (first, last) = span.cut(' ')
  (first, last else first)
}

// An example is `timetable("08:00 08:30 12:00", rush_hour: "07:00 09:00")`.
pub fn timetable(departures: Str, rush_hour: Str? = none) -> Trips {
  var rush_hours = List<RushHour>()
  if rush_hour is some(span) {
    (from, until) = ends(span)
    rush_hours.push(RushHour { from, until })
  }

  Trips { departures: departures.words().map(clock => copy clock), rush_hours }
}

// Rush hour is from 07:00 until 09:00, and the weekend has no trips.
pub fn weekdays(departures: Str) -> Week {
  Week { weekday: timetable(departures, rush_hour: "07:00 09:00") }
}

pub const usual_week = weekdays("07:30 08:00 12:00 00:30")

// These are a Monday and a Tuesday, in the month before a scene begins.
pub const usual_days: Str = "2027-02-01 2027-02-02"

// `days` is a day, or the first and the last. By default this orders 8 trips, and each is worth
// 5,000 centavos.
pub fn order_json(
  contract_id: Int,
  route: Str,
  days: Str = usual_days,
  week: Week = usual_week,
  route_meters: Int = 10_000,
) -> Text {
  (first_day, last_day) = ends(days)
  json.object()
    .put("contract_id", contract_id)
    .put("route", route)
    .put("route_meters", route_meters)
    .put("first_day", first_day)
    .put("last_day", last_day)
    .put("timetables", week)
    .finish()
}

pub fn new_order(
  contract_id: Int,
  route: Str,
  days: Str = usual_days,
  week: Week = usual_week,
) -> Int {
  admin().post("/orders", order_json(contract_id, route, days, week)).int_at("id")
}

pub fn add_holiday(client: TestClient, order_id: Int, day: Str) -> Reply {
  client.post("/orders/{order_id}/holidays", json.object().put("day", day).finish())
}

pub fn remove_holiday(client: TestClient, order_id: Int, day: Str) -> Reply {
  client.delete("/orders/{order_id}/holidays/{day}")
}

// Company 1 has order 1, for route 474.
pub data City { operator: TestClient, representative: TestClient, auditor: TestClient }

pub fn new_city() -> City {
  company_id = new_company("Real")
  _ = new_order(new_contract("1/2027", company_id), "474")
  City {
    operator: new_operator("olga", company_id),
    representative: new_account("rui", "representative"),
    auditor: new_account("ana", "auditor"),
  }
}

// A trip of 30 minutes that leaves at a local time in 2027, by a bus that's named after it.
pub fn record(reference: Str, departure: Str, meters: Int = 10_000, route: Str = "474") -> Text {
  departed_at = time.parse("2027-{departure}:00-03:00") else panic("that's a time")
  json.object()
    .put("reference", reference)
    .put("route", route)
    .put("vehicle", reference.upper_ascii())
    .put("departed_at", departed_at)
    .put("arrived_at", departed_at + 30m)
    .put("meters", meters)
    .finish()
}

pub fn send(operator: TestClient, records: [Text]) -> Reply {
  operator.post("/records", "\{\"records\": [{records.join(",")}]}")
}

pub fn challenge(
  client: TestClient,
  scheduled: Str,
  day: Str = "2027-02-01",
  order_id: Int = 1,
) -> Reply {
  trip = json.object().put("order_id", order_id).put("day", day).put("scheduled", scheduled)
  client.post("/challenges", trip.put("reason", "It never came.").finish())
}

// `days` is a day, or the first and the last. `times` has from and through, as in "08:00 09:00".
pub fn bounds(days: Str, times: Str) -> Text {
  (first, last) = days.cut(' ')
  (from, through) = times.cut(' ')
  json.object()
    .put("first_day", first)
    .put("last_day", last else first)
    .put("from", from)
    .put("through", through else panic("there are two times"))
    .finish()
}

pub fn ask(client: TestClient, times: Str, days: Str = "2027-02-01", order_id: Int = 1) -> Reply {
  rest = bounds(days, times).trim_prefix("\{")
  client.post("/excuses", "\{\"order_id\":{order_id},\"reason\":\"A flood.\",{rest}")
}

// `granted` is from `bounds`.
pub fn decide(client: TestClient, id: Int, status: Str, granted: Str? = none) -> Reply {
  more = if granted is some(object) { ",\"granted\":{object}" } else { "" }
  client.post(
    "/excuses/{id}/ruling",
    "\{\"status\":\"{status}\",\"ruling\":\"Checked the news.\"{more}}",
  )
}

pub fn rule(client: TestClient, id: Int, status: Str, false_ids: [Int] = []) -> Reply {
  body = json.object().put("status", status).put("ruling", "Checked the cameras.")
  client.post("/challenges/{id}/ruling", body.put("false_record_ids", false_ids).finish())
}
