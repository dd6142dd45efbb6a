import ./route_day { RouteDay, Run, Trip }
import ./sample_days { bus, buses, day_of, order_day_of, usual_terms }
import ./terms { Terms }

fn priced(day: RouteDay) -> PricedDay { priced_day.of(order_day_of(day)) }

test "a payment adds up a company's routes and days, and nobody else's" {
  var ledger = Ledger()
  ledger.add_day(2, "B", priced(day_of("12:00", buses("12:00"))))
  ledger.add_day(1, "A", priced(day_of("08:00 12:00 12:12", buses("12:10 12:12"))))
  ledger.add_day(1, "C", priced(day_of("12:00", [bus("12:00", 4000)])))
  expect ledger.payments().map(payment => payment.payable_centavos) == [8000, 5000]
  expect ledger.payments()[0] == Payment {
    company_id: 1,
    service: Service {
      trips: 4,
      missing: 1,
      shortened: 1,
      off_schedule: 1,
      bunched: 1,
      scheduled_meters: 40_000,
      covered_meters: 24_000,
    },
    earned_centavos: 12_000,
    deductions_centavos: 2000,
    fines_centavos: 2000,
    waived_centavos: 0,
    payable_centavos: 8000,
    uncollected_centavos: 0,
  }
}

test "a payment shows what was waived, and excused trips count and rank as they did" {
  day = day_of("08:00 08:30 12:00 13:00 14:00", buses("12:10 14:10"))
  var trips = day.trips
  for index in [0, 2, 3] { trips[index].excuse_id = 1 }
  var plain = Ledger(), excused = Ledger()
  plain.add_day(1, "A", priced(day))
  excused.add_day(1, "A", priced(RouteDay { ..day, trips }))

  before = plain.payments()[0]
  expect excused.payments()[0] == Payment {
    ..before,
    service: Service { ..before.service, missing_excused: 2 },
    deductions_centavos: 500,
    fines_centavos: 2000,
    waived_centavos: 3000,
    payable_centavos: 7500,
  }

  rows = excused.worst_served()
  expect rows.map(row => row.service.missing_excused) == [1, 1, 0, 0]
  expect rows.map(row => RouteHour {
    ..row,
    service: Service { ..row.service, missing_excused: 0 },
  }) == plain.worst_served()
}

test "a payment stops at zero" {
  var ledger = Ledger()
  ledger.add_day(1, "A", priced(day_of("07:00 07:30 08:00 12:00", buses("12:00"))))
  payment = ledger.payments()[0]
  expect payment.payable_centavos == 0 and payment.uncollected_centavos == 1000
}

test "hours rank by distance lost, then irregular buses, then size, and good ones are left out" {
  var ledger = Ledger()
  ledger.add_day(1, "B", priced(day_of("08:00 10:00 12:00 13:00", buses("10:00 12:10"))))
  ledger.add_day(1, "A", priced(day_of("08:00 14:00 15:00 15:30 01:00 01:30", [
    bus("14:00", 5000),
    bus("15:10"),
  ])))
  expect ledger.worst_served().map(row => "{row.route}{row.hour}").join(" ")
    == "A1 A8 B8 B13 A15 A14 B12"
}

test "an hour's days are added together" {
  var ledger = Ledger()
  for departures in ["08:00", "", "08:00"] {
    ledger.add_day(1, "A", priced(day_of("08:00", buses(departures))))
  }

  expect ledger.worst_served().map(row => (row.service.trips, row.service.missing)) == [(3, 1)]
}

test "the longest route at the highest rate, with a trip each minute, overflows nothing" {
  set_time_limit(120s)
  day = RouteDay {
    terms: Terms { ..usual_terms, centavos_per_km: 10_000_000 },
    route_meters: 1_000_000,
    rush_hours: [],
    trips: List.filled_by(1440, minute => Trip { at: minute * 60 }),
    runs: List.filled_by(1440, minute => Run { at: minute * 60, meters: 999_999 }),
  }

  var ledger = Ledger()
  ledger.add_day(1, "A", priced(day))
  expect ledger.payments()[0].payable_centavos == 1440 * 999_999 * 10_000
  expect ledger.worst_served().map(row => row.hour) == List.filled_by(24, hour => Int(hour))
}
