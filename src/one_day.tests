// Steps for scenes whose routes are 10 km long, and are by default ordered for 2026-12-01 alone.
import json
import time
import server/scenarios { Reply, TestClient }
import ./scenes { admin, send }

// `clock` is a local time, with its seconds.
pub fn at(clock: Str) -> Moment {
  time.parse("2026-12-01T{clock}-03:00") else panic("that's a time")
}

pub fn record(
  route: Str,
  vehicle: Str,
  departed_at: Moment,
  takes: Duration = 40m,
  meters: Int = 10_000,
) -> Text {
  json.object()
    .put("reference", "{vehicle} {departed_at}")
    .put("route", route)
    .put("vehicle", vehicle)
    .put("departed_at", departed_at)
    .put("arrived_at", departed_at + takes)
    .put("meters", meters)
    .finish()
}

// The test runs with the two records in each order, both in one upload and in two.
pub fn send_in_each_way(operator: TestClient, first: Text, second: Text) {
  records: List<Text> = if each(true, false) { [first, second] } else { [second, first] }
  for batch in records.chunks(each(1, 2)) { expect send(operator, batch).status() == 200 }
}

pub fn challenge(client: TestClient, order_id: Int, scheduled: Str) -> Reply {
  scenes.challenge(client, scheduled, "2026-12-01", order_id)
}

pub fn ask(client: TestClient, order_id: Int, times: Str) -> Reply {
  scenes.ask(client, times, "2026-12-01", order_id)
}

pub fn view(order_id: Int, date: Str = "2026-12-01") -> Reply {
  admin().get("/orders/{order_id}/days/{date}")
}

// Returns the vehicle that served each trip, or a dash.
pub fn vehicles(order_id: Int, date: Str = "2026-12-01") -> Text {
  records = admin().get("/records?order_id={order_id}&day={date}")
  var by_id = Map<Int, Text>()
  for i in 0..records.int_at("items.size") {
    by_id[records.int_at("items.{i}.id")] = records.text_at("items.{i}.vehicle")
  }

  day = view(order_id, date)
  var served = List<Text>()
  for i in 0..day.int_at("trips.size") {
    served.push(
      if day.text_at("trips.{i}.status") == "served" {
        by_id.get(day.int_at("trips.{i}.record_id")) else panic("it's one of the day's records")
      } else {
        "-"
      }
    )
  }

  served.join(" ")
}

// Returns each trip's status, and then the day's earnings less its deductions and fines.
pub fn summary(order_id: Int, date: Str = "2026-12-01") -> Text {
  day = view(order_id, date)
  var statuses = List<Text>(), balance = 0
  for i in 0..day.int_at("trips.size") {
    statuses.push(day.text_at("trips.{i}.status"))
    balance += day.int_at("trips.{i}.earned_centavos")
      - day.int_at("trips.{i}.deduction_centavos")
      - day.int_at("trips.{i}.fine_centavos")
  }

  "{statuses.join(" ")} {balance}"
}
