// Which bus serves which trip never depends on the order of upload.
import keys
import server/scenarios
import ./main { with_server }
import ./one_day { at, record, send_in_each_way, summary, vehicles }
import ./scenes { new_city, test_keys }

with scenarios
with Keys, keys.KeyChecks = test_keys()

// Returns an order for trips at 08:00 and 08:10, which has these records.
fn order_with(first: Text, second: Text) -> Int {
  (city, order) = (new_city(), one_day.order(1, "A", "08:00 08:10"))
  send_in_each_way(city.operator, first, second)
  order
}

fn bus(vehicle: Str, clock: Str, meters: Int = 10_000) -> Text {
  record("A", vehicle, at(clock), meters: meters)
}

test "of two buses that left together, the one with more meters counts as earlier" {
  with_server(() => {
    order = order_with(bus("A", "08:05:00", 3000), bus("B", "08:05:00"))
    expect vehicles(order) == "B A" and summary(order) == "served served 6050"
    expect one_day.view(order).json_at("trips.1.is_bunched") == "true"
  })
}

test "tied buses keep that order, even where the other would pay more" {
  with_server(() => {
    order = order_with(bus("A", "08:10:00", 4000), bus("B", "08:10:00"))
    expect vehicles(order) == "- B" and summary(order) == "missing served 3000"
  })
}

test "buses that tie in meters too go by their vehicles, character by character" {
  with_server(() => {
    order = order_with(bus("9", "08:05:00"), bus("10", "08:05:00"))
    expect vehicles(order) == "10 9" and summary(order) == "served served 8500"
  })
}

test "a fraction of a second orders two buses, and adds nothing to a delay" {
  with_server(() => {
    order = order_with(bus("A", "08:05:00.900"), bus("B", "08:05:00.100"))
    expect vehicles(order) == "B A" and summary(order) == "served served 8500"
    expect [0, 1].map(i => one_day.view(order).int_at("trips.{i}.delay_seconds")) == [300, -300]
  })
}

test "a bus that left a fraction of a second earlier never serves a later trip" {
  with_server(() => {
    order = order_with(bus("A", "08:05:00.900"), bus("B", "08:05:00.100", 3000))
    expect vehicles(order) == "A -" and summary(order) == "served missing 3000"
  })
}
