import ./pricing
import ./sample_days { RushHours, SmallDay, buses, day_of, usual_terms }
import ./service_day { ClockTime }

fn fined_at_rush_hour(timetable: Str, departures: Str) -> Text {
  day = day_of(timetable, buses(departures).sorted_by(run => run.at))
  var fined = List<Text>()
  for trip, outcome in pricing.assess(day) {
    if outcome.fine == usual_terms.rush_fine_centavos {
      fined.push("{ClockTime { second: day.trips[trip].at }}")
    }
  }

  fined.join(" ")
}

test "a crowd of quiet buses fills only the first and last trips of rush hour" {
  crowd = "06:55 06:56 06:57 06:58 06:59 09:00 09:01 09:02 09:03 09:04"
  expect fined_at_rush_hour("07:00 07:01 08:58 08:59", crowd) == "07:01 08:58"
}

test "a quiet trip's own bus frees the rush bus that stood in for it" {
  timetable = "06:47 06:52 06:57 07:02 07:07 07:12"
  departures = "06:47 06:52 07:00 07:08 07:12"
  expect fined_at_rush_hour(timetable, departures) == "07:02"
  expect fined_at_rush_hour(timetable, "{departures} 06:57") == ""

  // With no rush bus to free, the gap stays.
  expect fined_at_rush_hour(timetable, "06:47 06:52 06:57 06:58 06:59 07:08 07:12") == "07:02"
}

test "a second quiet bus doesn't cost the first its place as a rush trip's own" {
  expect fined_at_rush_hour("07:00", each("06:59", "06:59 06:59")) == ""
}

test "a second quiet bus removes no fine from a row of late rush buses" {
  timetable = "07:00 07:03 07:04 07:07 07:09"
  departures = "06:59 07:11 07:14 07:15 07:15 07:18"
  expect fined_at_rush_hour(timetable, departures) == "07:03 07:04"
  expect fined_at_rush_hour(timetable, "{departures} 06:59") == "07:03 07:04"
}

// A run's position changes when another is taken out, so this gives its time instead.
fn results(day: RouteDay) -> List<(Int, Int, Int, Int)> {
  pricing.assess(day).map(outcome => {
    left: Int = if outcome.run is some(run) { day.runs[run].at } else { -1 }
    (left, outcome.earned, outcome.deduction, outcome.fine)
  })
}

test "a quiet bus that's left over changes nothing" (small: SmallDay) {
  day = small.built(each(RushHours.all), each(usual_terms, small.terms()))
  matched = alignment.align(day)
  for index, extra in day.runs {
    if day.is_rush(extra.at) or matched.has(index) { continue }
    var runs = copy day.runs
    runs.remove(index)
    expect results(RouteDay { ..day, runs }) == results(day)
  }
}
