// Which bus serves which trip never depends on the order of upload.
import keys
import random
import server/scenarios
import ./alignment
import ./main { with_server }
import ./route_day { Run }
import ./sample_days
import ./scenes {
  dec_1, local, new_city, new_order, record, send, send_in_each_way, test_keys, weekdays,
}
import ./shown_days { summary, vehicles, view }
import ./terms { Meters }

with scenarios
with Keys, keys.KeyChecks = test_keys()

// Returns an order for trips at 08:00 and 08:10, which has these records.
fn order_with(first: Text, second: Text) -> Int {
  (city, order) = (new_city(), new_order(1, "A", dec_1, weekdays("08:00 08:10")))
  send_in_each_way(city.operator, first, second)
  order
}

fn bus(vehicle: Str, clock: Str, meters: Int = 10_000) -> Text {
  record("A", vehicle, local(dec_1, clock), meters: meters)
}

test "of two buses that left together, the one with more meters counts as earlier" {
  with_server(() => {
    order = order_with(bus("A", "08:05:00", 3000), bus("B", "08:05:00"))
    expect vehicles(order, dec_1) == "B A" and summary(order, dec_1) == "served served 6050"
    expect view(order, dec_1).json_at("trips.1.is_bunched") == "true"
  })
}

test "tied buses keep that order, even where the other would pay more" {
  with_server(() => {
    order = order_with(bus("A", "08:10:00", 4000), bus("B", "08:10:00"))
    expect vehicles(order, dec_1) == "- B" and summary(order, dec_1) == "missing served 3000"
  })
}

test "buses that tie in meters too go by their vehicles, character by character" {
  with_server(() => {
    order = order_with(bus("9", "08:05:00"), bus("10", "08:05:00"))
    expect vehicles(order, dec_1) == "10 9" and summary(order, dec_1) == "served served 8500"
  })
}

test "a fraction of a second orders two buses, and adds nothing to a delay" {
  with_server(() => {
    order = order_with(bus("A", "08:05:00.900"), bus("B", "08:05:00.100"))
    expect vehicles(order, dec_1) == "B A" and summary(order, dec_1) == "served served 8500"
    expect [0, 1].map(i => view(order, dec_1).int_at("trips.{i}.delay_seconds")) == [300, -300]
  })
}

test "a bus that left a fraction of a second earlier never serves a later trip" {
  with_server(() => {
    order = order_with(bus("A", "08:05:00.900"), bus("B", "08:05:00.100", 3000))
    expect vehicles(order, dec_1) == "A -" and summary(order, dec_1) == "served missing 3000"
  })
}

// ## Drawn days

// These are in README.md's order.
const codes = ["09", "10", "9", "9A", "A", "A1", "AA", "B"]

table Length | meters: Meters {
  short      | 3000
  whole      | 10_000
  detour     | 12_000
}

// How long after 08:05 a bus left.
table Delay    | micros: Int {
  exact        | 0
  one_micro    | 1
  same_second  | 999_999
  next_second  | 1_000_000
  five_minutes | 300_000_000
}

data Bus { delay: Delay, length: Length, code: Size }

// Returns the vehicle that's owed each trip, or a dash.
fn model_vehicles(timetable: Str, buses: [Bus]) -> Text {
  in_order = buses.sorted_by(each => (each.delay.micros, -each.length.meters, each.code))
  runs = in_order.map(each => Run {
    at: sample_days.at("08:05") + each.delay.micros / 1_000_000,
    meters: each.length.meters,
  })

  alignment.align(sample_days.day_of(timetable, runs))
    .map(served => if served is some(run) { codes[in_order[run].code] } else { "-" })
    .join(" ")
}

test "however they're uploaded, buses go by exact departure, then meters, then vehicle" (
  drawn: [(Delay, Length); 8],
  seed: u8,
) {
  set_time_limit(120s)
  var buses = List<Bus>(), rng = random.new(seed)
  for code, (delay, length) in drawn { buses.push(Bus { delay, length, code }) }

  with_server(() => {
    timetable = "08:00 08:03 08:05 08:06 08:10"
    (city, order) = (new_city(), new_order(1, "A", "2026-12-01 2026-12-03", weekdays(timetable)))
    for day, batch_size in [8, 3, 1] {
      rng.shuffle(edit buses)
      records = buses.map(each => {
        departed_at = local(dec_1, "08:05") + 24h * day + 1us * each.delay.micros
        record("A", codes[each.code], departed_at, meters: each.length.meters)
      })

      for batch in records.chunks(batch_size) { expect send(city.operator, batch).status() == 200 }
      expect vehicles(order, "2026-12-0{day + 1}") == model_vehicles(timetable, buses)
    }
  })
}
