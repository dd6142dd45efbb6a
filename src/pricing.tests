import ./sample_days { at, bus, buses, day_of, usual_terms }

// What each trip adds to the company's payment. A whole trip is worth 5,000.
fn amounts(day: RouteDay) -> List<Int> {
  assess(day).map(outcome => outcome.earned - outcome.deduction - outcome.fine)
}

test "a trip earns the distance that it covered, up to the route's" {
  runs = [bus("12:00"), bus("13:00", 4321), bus("14:00", 15_000)]
  day = day_of("12:00 13:00 14:00", runs)
  expect amounts(day) == [5000, 2160, 5000]
  expect assess(day).map(outcome => outcome.faults.is_shortened) == [false, true, false]
  expect assess(day).map(outcome => outcome.covered_meters) == [10_000, 4321, 10_000]
}

test "a missing trip is fined by its hour, and extra buses earn nothing" {
  day = day_of("06:59 07:00 08:59 09:00", buses("14:00 14:10 14:20"))
  expect amounts(day) == [-500, -2000, -2000, -500]
}

test "a bus that's early or late loses a share" {
  expect amounts(day_of("12:00", buses(each("11:59", "12:05")))) == [5000]
  expect amounts(day_of("12:00", buses(each("11:58", "12:06")))) == [4500]
  expect amounts(day_of("12:00", [bus("12:06", 5000)])) == [2250]
}

test "of two bunched buses, the one behind loses a share" {
  expect amounts(day_of("12:00 12:12", buses("12:09 12:12"))) == [4500, 5000]
  expect amounts(day_of("12:00 12:12", buses("12:10 12:12"))) == [4500, 3500]
}

test "a bus that's late and bunched loses only the larger share" {
  expect amounts(day_of("12:00 12:08", buses("12:14 12:15"))) == [4500, 3500]
}

test "an extra bus doesn't make the one behind it bunched" {
  expect amounts(day_of("12:00 12:30", buses("12:00 12:29 12:30"))) == [5000, 5000]
}

test "after a missing trip, the gap that counts is still the one to the trip before" {
  day = RouteDay {
    ..day_of("", buses("12:10 12:12")),
    trips: ["12:00", "12:08", "12:12"].map(clock => Trip {
      at: at(clock),
      is_struck: clock == "12:08",
    }),
  }

  expect amounts(day) == [4500, -500, 5000]
}

test "an on-time bus can lower a day's pay, since the alignment doesn't go by money" {
  (timetable, late) = ("12:00 12:03 12:04 12:07 12:09", "12:11 12:14 12:15 12:15 12:18")
  expect amounts(day_of(timetable, buses(late))).sum() == 21_500
  expect amounts(day_of(timetable, buses("12:00 {late}"))).sum() == 14_000
}

test "a struck trip is missing, whatever bus is near it" {
  day = RouteDay {
    ..day_of("", buses("08:00 08:01")),
    trips: [Trip { at: at("08:00"), is_struck: true }],
  }

  expect amounts(day) == [-2000]
}

test "a timetable that's run exactly is paid in full" (contract: Terms, minutes: List<u8>) {
  times = Set.of(minutes).keys().sorted().map(minute => at("06:00") + Int(minute) * 60)
  day = RouteDay {
    ..day_of("", []),
    terms: contract,
    trips: times.map(second => Trip { at: second }),
    runs: times.map(second => Run { at: second, meters: 10_000 }),
  }

  expect amounts(day) == times.map(_ => 10 * contract.centavos_per_km)
}
