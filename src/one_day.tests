// Steps for scenes whose routes are 10 km long, and are by default ordered for 2026-12-01 alone.
import server/scenarios { Reply }
import ./scenes { admin }

pub fn view(order_id: Int, date: Str = "2026-12-01") -> Reply {
  admin().get("/orders/{order_id}/days/{date}")
}

// Returns the vehicle that served each trip, or a dash.
pub fn vehicles(order_id: Int, date: Str = "2026-12-01") -> Text {
  records = admin().get("/records?order_id={order_id}&day={date}")
  var by_id = Map<Int, Text>()
  for i in 0..records.int_at("items.size") {
    by_id[records.int_at("items.{i}.id")] = records.text_at("items.{i}.vehicle")
  }

  day = view(order_id, date)
  var served = List<Text>()
  for i in 0..day.int_at("trips.size") {
    served.push(
      if day.text_at("trips.{i}.status") == "served" {
        by_id.get(day.int_at("trips.{i}.record_id")) else panic("it's one of the day's records")
      } else {
        "-"
      }
    )
  }

  served.join(" ")
}

// Returns each trip's status, and then the day's earnings less its deductions and fines.
pub fn summary(order_id: Int, date: Str = "2026-12-01") -> Text {
  day = view(order_id, date)
  var statuses = List<Text>(), balance = 0
  for i in 0..day.int_at("trips.size") {
    statuses.push(day.text_at("trips.{i}.status"))
    balance += day.int_at("trips.{i}.earned_centavos")
      - day.int_at("trips.{i}.deduction_centavos")
      - day.int_at("trips.{i}.fine_centavos")
  }

  "{statuses.join(" ")} {balance}"
}
