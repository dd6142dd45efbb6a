// Steps for the tests that run the real server beside an empty database.
import json { Json }
import keys { FakeKeys }
import time
import server/scenarios { Reply, TestClient, as_user, checkpoint, move_clock }
import ./sample_days { usual_terms }

const admin_token: Str = "the admin's token for tests"

// The test database accepts any client, so its password is empty.
pub fn test_keys() -> FakeKeys {
  FakeKeys.with_keys([("DATABASE_URL", "".bytes), ("ADMIN_TOKEN", admin_token.bytes)])
}

// ## Days and times

// These are all weekdays. A scene begins in March 2027, so their months can be closed.
pub const dec_1: Str = "2026-12-01"
pub const dec_2: Str = "2026-12-02"
pub const feb_1: Str = "2027-02-01"
pub const feb_2: Str = "2027-02-02"

// Returns the moment when the city's clocks show this time, which may have seconds. `date` is the
// calendar's, so a time before 03:00 is in the service day before it.
pub fn local(date: Str, clock: Str) -> Moment {
  seconds = if clock.count(":") == 1 { ":00" } else { "" }
  time.parse("{date}T{clock}{seconds}-03:00") else panic("that's a time")
}

pub fn set_clock(to: Str) {
  move_clock((time.parse(to) else panic("that's a time")) - Moment.from_ms(checkpoint().at))
}

// Takes "first last" apart. A single word is both.
fn ends(span: Str) -> (Str, Str) {
  (first, last) = span.cut(' ')
  (first, last else first)
}

// ## Accounts and contracts

pub fn with_token(name: Str, token: Str) -> TestClient {
  as_user(name).with_header("authorization", "Bearer {token}")
}

pub fn admin() -> TestClient { with_token("admin", admin_token) }

pub fn new_company(name: Str) -> Int {
  admin().post("/companies", json.object().put("name", name).finish()).int_at("id")
}

fn signed_in(name: Str, account: Str) -> TestClient {
  id = admin().post("/accounts", account).int_at("id")
  with_token(name, admin().post("/accounts/{id}/token", "").text_at("token"))
}

pub fn new_account(name: Str, role: Str) -> TestClient {
  signed_in(name, json.object().put("name", name).put("role", role).finish())
}

pub fn new_operator(name: Str, company_id: Int) -> TestClient {
  account = json.object().put("name", name).put("role", "operator").put("company_id", company_id)
  signed_in(name, account.finish())
}

pub fn contract_json(number: Str, company_id: Int) -> Text {
  json.object()
    .put("number", number)
    .put("company_id", company_id)
    .put("terms", usual_terms)
    .finish()
}

pub fn new_contract(number: Str, company_id: Int) -> Int {
  admin().post("/contracts", contract_json(number, company_id)).int_at("id")
}

// ## Orders

// These aren't the server's own types, so a test can send what those refuse, and notices if they
// change.
pub data RushHour { from: Text, until: Text }
pub data Trips { departures: List<Text>, rush_hours: List<RushHour> }

pub data Week is Json {
  weekday: Trips? = none,
  saturday: Trips? = none,
  sunday: Trips? = none,
  holidays: List<Text>? = none,
}

// An example is `timetable("08:00 08:30 12:00", rush_hour: "07:00 09:00")`.
pub fn timetable(departures: Str, rush_hour: Str? = none) -> Trips {
  var rush_hours = List<RushHour>()
  if rush_hour is some(span) {
    (from, until) = ends(span)
    rush_hours.push(RushHour { from, until })
  }

  Trips { departures: departures.words().map(clock => copy clock), rush_hours }
}

// Rush hour is from 07:00 until 09:00, and the weekend has no trips.
pub fn weekdays(departures: Str) -> Week {
  Week { weekday: timetable(departures, rush_hour: "07:00 09:00") }
}

pub const usual_week = weekdays("07:30 08:00 12:00 00:30")
const usual_days: Str = "2027-02-01 2027-02-02"

// `days` is a day, or the first and the last. By default this orders 8 trips, and each is worth
// 5,000 centavos.
pub fn order_json(
  contract_id: Int,
  route: Str,
  days: Str = usual_days,
  week: Week = usual_week,
  route_meters: Int = 10_000,
) -> Text {
  (first_day, last_day) = ends(days)
  json.object()
    .put("contract_id", contract_id)
    .put("route", route)
    .put("route_meters", route_meters)
    .put("first_day", first_day)
    .put("last_day", last_day)
    .put("timetables", week)
    .finish()
}

pub fn new_order(
  contract_id: Int,
  route: Str,
  days: Str = usual_days,
  week: Week = usual_week,
) -> Int {
  admin().post("/orders", order_json(contract_id, route, days, week)).int_at("id")
}

pub fn add_holiday(client: TestClient, order_id: Int, day: Str) -> Reply {
  client.post("/orders/{order_id}/holidays", json.object().put("day", day).finish())
}

pub fn remove_holiday(client: TestClient, order_id: Int, day: Str) -> Reply {
  client.delete("/orders/{order_id}/holidays/{day}")
}

// Company 1 has contract 1 and order 1, which is for route 474 on `feb_1` and `feb_2`.
pub data City { operator: TestClient, representative: TestClient, auditor: TestClient }

pub fn new_city() -> City {
  company_id = new_company("Real")
  _ = new_order(new_contract("1/2027", company_id), "474")
  City {
    operator: new_operator("olga", company_id),
    representative: new_account("rui", "representative"),
    auditor: new_account("ana", "auditor"),
  }
}

// ## Records

// Unless it's given one, a record has a reference of its own for each vehicle and departure.
pub fn record(
  route: Str,
  vehicle: Str,
  departed_at: Moment,
  takes: Duration = 40m,
  meters: Int = 10_000,
  reference: Str? = none,
) -> Text {
  json.object()
    .put("reference", reference else "{vehicle} {departed_at}")
    .put("route", route)
    .put("vehicle", vehicle)
    .put("departed_at", departed_at)
    .put("arrived_at", departed_at + takes)
    .put("meters", meters)
    .finish()
}

pub fn send(operator: TestClient, records: [Text]) -> Reply {
  operator.post("/records", "\{\"records\": [{records.join(",")}]}")
}

// The test runs with the two records in each order, both in one upload and in two.
pub fn send_in_each_way(operator: TestClient, first: Text, second: Text) {
  records: List<Text> = if each(true, false) { [first, second] } else { [second, first] }
  for batch in records.chunks(each(1, 2)) { expect send(operator, batch).status() == 200 }
}

// ## Challenges

pub fn challenge(client: TestClient, order_id: Int, day: Str, scheduled: Str) -> Reply {
  trip = json.object().put("order_id", order_id).put("day", day).put("scheduled", scheduled)
  client.post("/challenges", trip.put("reason", "It never came.").finish())
}

pub fn rule(client: TestClient, id: Int, status: Str, false_ids: [Int] = []) -> Reply {
  body = json.object().put("status", status).put("ruling", "Checked the cameras.")
  client.post("/challenges/{id}/ruling", body.put("false_record_ids", false_ids).finish())
}

// ## Excuses

// `days` is a day, or the first and the last. `times` has from and through, as in "08:00 09:00".
pub fn bounds(days: Str, times: Str) -> Text {
  (first_day, last_day) = ends(days)
  (from, through) = ends(times)
  json.object()
    .put("first_day", first_day)
    .put("last_day", last_day)
    .put("from", from)
    .put("through", through)
    .finish()
}

pub fn ask(client: TestClient, order_id: Int, days: Str, times: Str) -> Reply {
  rest = bounds(days, times).trim_prefix("\{")
  client.post("/excuses", "\{\"order_id\":{order_id},\"reason\":\"A flood.\",{rest}")
}

// `granted` is from `bounds`.
pub fn decide(client: TestClient, id: Int, status: Str, granted: Str? = none) -> Reply {
  more = if granted is some(object) { ",\"granted\":{object}" } else { "" }
  client.post(
    "/excuses/{id}/ruling",
    "\{\"status\":\"{status}\",\"ruling\":\"Checked the news.\"{more}}",
  )
}

// ## Months

pub fn close(client: TestClient, month: Str) -> Reply { client.post("/months/{month}/close", "") }
