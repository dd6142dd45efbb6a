import ./sample_days { RushHours, SmallDay, at, bus, buses, day_of, usual_terms }

// Shows each trip's run by its position, or a dash.
fn shown(day: RouteDay) -> Text {
  align(day).map(served => served.map(run => "{run}") else "-").join(" ")
}

fn aligned(timetable: Str, departures: Str) -> Text { shown(day_of(timetable, buses(departures))) }

expect aligned("", "12:00") == ""
expect aligned("12:00", "") == "-"
expect aligned("23:55 00:10", "00:01 00:10") == "0 1"

test "one bus satisfies one trip, the nearest" {
  expect aligned("12:00 12:02 12:04", "12:02") == "- 0 -"
}

test "bunched buses satisfy their trips in order" {
  expect aligned("12:00 12:10 12:20", "12:11 12:11 12:20") == "0 1 2"
}

test "a bus counts up to the contract's limits" {
  expect aligned("12:00", each("11:55", "12:15")) == "0"
  expect aligned("12:00", each("11:54", "12:16")) == "-"
  expect shown(day_of("12:00", [bus("12:00", 2000)])) == "0"
  expect shown(day_of("12:00", [bus("12:00", 1999)])) == "-"
}

test "punctual buses aren't called late to hide a gap" {
  expect aligned("12:00 12:10 12:20", "12:10 12:20 12:30") == "- 0 1"
}

test "a late replacement counts in place of a bus that broke down" {
  expect shown(day_of("12:00", [bus("12:00", 3000), bus("12:08")])) == "1"
}

test "an extra bus at a quiet hour doesn't fill a gap at rush hour" {
  expect aligned("07:00", "06:56") == "-"
  expect aligned("08:55", "09:05") == "-"

  // Moving each bus back by one trip would leave all of them on time.
  expect aligned("08:45 08:50 08:55", "08:50 08:55 09:00") == "- 0 1"
  expect aligned("08:50 08:55 09:00", "08:55 09:00 09:05") == "- 0 1"
}

test "a rush trip's own bus counts from just outside rush hour" {
  expect shown(day_of("06:50 07:00", [Run { at: at("07:00") - 10, meters: 10_000 }])) == "- 0"
  expect aligned("08:59 09:10", "09:01 09:10") == "0 1"
}

test "a quiet bus doesn't replace a rush bus that was as near, unless that one broke down" {
  as_near = each("07:00", "07:01")
  expect shown(day_of("07:00", [bus("06:59"), bus(as_near, 2000)])) == "1"
  expect shown(day_of("07:00", [bus("06:59"), bus(as_near, 100)])) == "0"
  expect shown(day_of("07:00", [bus("06:59"), bus("07:02", each(100, 2000))])) == "0"
}

// ## Against a model that tries every alignment

fn model_is_quiet(day: RouteDay, second: Int) -> Bool {
  day.rush_hours.all(period => second < period.from.second or second >= period.until.second)
}

// Returns the weighted meters and the negated deviation, or none if the match isn't allowed.
fn model_worth(day: RouteDay, trip: Trip, run: Run) -> (Int, Int)? {
  (contract, delay) = (day.terms, run.at - trip.at)
  on_time = -contract.on_time_early_seconds <= delay <= contract.on_time_late_seconds
  if trip.is_struck or run.is_struck { return none }
  if run.meters * 100 / day.route_meters < contract.min_distance_percent { return none }
  if not -contract.max_early_seconds <= delay <= contract.max_late_seconds { return none }

  if not model_is_quiet(day, trip.at) and model_is_quiet(day, run.at) {
    trips_as_near = day.trips.count(other => (other.at - run.at).abs() <= delay.abs())
    runs_as_near = day.runs
      .filter(other => (other.at - trip.at).abs() <= delay.abs())
      .filter(other => other.meters * 100 / day.route_meters >= contract.min_distance_percent)
    if not on_time or trips_as_near > 1 { return none }
    if runs_as_near.any(other => not model_is_quiet(day, other.at)) { return none }
  }

  (min(run.meters, day.route_meters) * (if on_time { 2 } else { 1 }), -delay.abs())
}

fn model_best(day: RouteDay, trips: [Trip], runs: [Run]) -> (Int, Int) {
  trip = trips.first() else return (0, 0)
  var best = model_best(day, trips[1..], runs)
  for index, run in runs {
    worth = model_worth(day, trip, run) else continue
    rest = model_best(day, trips[1..], runs[index + 1..])
    total = (worth.0 + rest.0, worth.1 + rest.1)
    if total > best { best = total }
  }

  best
}

test "no alignment is better than the one chosen" (small: SmallDay) {
  day = small.built(each(RushHours.all), each(usual_terms, small.terms()))
  var total = (0, 0)
  for trip, served in align(day) {
    worth = model_worth(day, day.trips[trip], day.runs[served else continue])
      else panic("the match isn't allowed")
    total = (total.0 + worth.0, total.1 + worth.1)
  }

  expect total == model_best(day, day.trips, day.runs)
}
