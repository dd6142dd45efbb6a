// Reads an order's day back from the server, in forms that a test can compare at a glance.
import json { Json }
import server/scenarios { Reply }
import ./scenes { admin }

pub fn view(order_id: Int, day: Str) -> Reply { admin().get("/orders/{order_id}/days/{day}") }

pub data ShownTrip is Json {
  scheduled: Text,
  is_rush: Bool,
  status: Text,
  record_id: Int?,
  earned_centavos: Int,
  deduction_centavos: Int,
  fine_centavos: Int,
  excuse_id: Int?,
  waived_centavos: Int,
}

pub fn ShownTrip.balance(self) -> Int { @earned_centavos - @deduction_centavos - @fine_centavos }

pub fn shown_trips(order_id: Int, day: Str) -> List<ShownTrip> {
  json.decode<List<ShownTrip>>(view(order_id, day).json_at("trips"))
}

// Returns each trip's status, and then what the day comes to, as in "served missing 3000".
pub fn summary(order_id: Int, day: Str) -> Text {
  trips = shown_trips(order_id, day)
  "{trips.map(trip => trip.status[..]).join(" ")} {trips.sum(trip => trip.balance())}"
}

// Returns what's waived for each trip, with its excuse if it has one, as in "0 2000#1".
pub fn waivers(order_id: Int, day: Str) -> Text {
  shown_trips(order_id, day)
    .map(trip => "{trip.waived_centavos}{trip.excuse_id.map(id => "#{id}") else ""}")
    .join(" ")
}

data ShownRecord is Json { id: Int, vehicle: Text }

// Returns the vehicle that served each trip, or a dash, as in "V1 -".
pub fn vehicles(order_id: Int, day: Str) -> Text {
  listed = admin().get("/records?order_id={order_id}&day={day}")
  records = json.decode<List<ShownRecord>>(listed.json_at("items"))
  shown_trips(order_id, day).map(trip => trip.vehicle_among(records)).join(" ")
}

fn ShownTrip.vehicle_among(self, records: [ShownRecord]) -> Text {
  if @status != "served" { return "-" }
  record =
    records.first_where(each => each.id == @record_id) else panic("it's one of the day's records")
  record.vehicle
}
