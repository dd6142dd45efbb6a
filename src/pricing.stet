// Works out what each scheduled trip earns or costs, under the contract.
import ./alignment
import ./route_day { RouteDay, Run, Trip }
import ./terms { Terms }

pub data Faults {
  is_shortened: Bool = false,
  is_off_schedule: Bool = false,
  is_bunched: Bool = false,
}

// Amounts are in centavos.
pub data Outcome {
  run: Size?,  // The run that satisfied the trip. It's none if the trip is missing.
  faults: Faults = Faults {},
  covered_meters: Int = 0,
  earned: Int = 0,
  deduction: Int = 0,
  fine: Int = 0,
}

// Returns the outcome of each of the day's trips.
pub fn assess(day: RouteDay) -> List<Outcome> {
  claim result.size == day.trips.size
  claim every trip, outcome in result { is_priced_by_contract(day, trip, outcome) }

  // No bus is paid for twice, and no two matches cross in time.
  claim every later in 0..result.size {
    every earlier in 0..later {
      if result[earlier].run is some(first) and result[later].run is some(second) {
        first != second and day.runs[first].at <= day.runs[second].at
      }
    }
  }

  // The city never pays for a meter that wasn't both ordered and driven.
  claim every outcome in result {
    driven = if outcome.run is some(run) { day.runs[run].meters } else { 0 }
    outcome.earned * 1000 <= min(driven, day.route_meters) * day.terms.centavos_per_km
  }

  // A company never loses money by running a trip.
  claim every outcome in result {
    0 <= outcome.deduction <= outcome.earned and (outcome.fine == 0 or outcome.run is none)
  }

  // An upheld challenge leaves its trip unpaid, and its record good for no other.
  claim every trip, outcome in result {
    if outcome.run is some(run) {
      not day.trips[trip].is_struck and not day.runs[run].is_struck
    }
  }

  // A bus at a quiet hour satisfies no rush trip but its own.
  claim every trip, outcome in result {
    if outcome.run is some(run) and day.is_rush(day.trips[trip].at) {
      day.is_rush(day.runs[run].at) or alignment.is_own_bus(day, trip, run)
    }
  }

  aligned = alignment.align(day)
  var outcomes = List<Outcome>(), last_departure: Int? = none
  for trip, served in aligned {
    invariant outcomes.size == trip
    invariant every done, outcome in outcomes {
      outcome.run == aligned[done] and is_priced_by_contract(day, done, outcome)
    }

    if served is some(run) {
      outcomes.push(price_run(day, run, faults_of(day, trip, day.runs[run], last_departure)))
      last_departure = day.runs[run].at
    } else {
      outcomes.push(Outcome { run: none, fine: fine_for(day, day.trips[trip]) })
    }
  }

  outcomes
}

// Fractions of a centavo are dropped, from both what's earned and what's deducted.
spec fn is_priced_by_contract(day: RouteDay, trip: Int, outcome: Outcome) -> Bool {
  scheduled = day.trips.get(trip) else return false
  contract = day.terms
  run = outcome.run else {
    fine = if day.is_rush(scheduled.at) {
      contract.rush_fine_centavos
    } else {
      contract.quiet_fine_centavos
    }

    return outcome.earned == 0 and outcome.deduction == 0 and outcome.fine == fine
  }

  bus = day.runs.get(run) else return false
  off_schedule = if outcome.faults.is_off_schedule {
    contract.off_schedule_deduction_percent
  } else {
    0
  }

  bunched = if outcome.faults.is_bunched { contract.bunched_deduction_percent } else { 0 }
  alignment.is_allowed(day, trip, run)
    and outcome.earned == min(bus.meters, day.route_meters) * contract.centavos_per_km / 1000
    and outcome.deduction == outcome.earned * max(off_schedule, bunched) / 100
    and outcome.fine == 0
}

fn fine_for(day: RouteDay, trip: Trip) -> Int {
  if day.is_rush(trip.at) { day.terms.rush_fine_centavos } else { day.terms.quiet_fine_centavos }
}

// `last_departure` is that of the last bus that satisfied a trip, so an extra bus bunches nobody.
fn faults_of(day: RouteDay, trip: Size, run: Run, last_departure: Int?) -> Faults {
  var is_bunched = false
  if last_departure is some(departure) {
    scheduled_gap = day.trips[trip].at - day.trips[trip - 1].at
    is_bunched = (run.at - departure) * 100 < scheduled_gap * day.terms.bunching_gap_percent
  }

  Faults {
    is_shortened: run.meters < day.route_meters,
    is_off_schedule: not day.is_on_time(day.trips[trip], run),
    is_bunched,
  }
}

// A bus that's both off schedule and bunched loses the larger share, and not both.
fn deduction_percent(contract: Terms, faults: Faults) -> terms.Percent {
  max(
    if faults.is_off_schedule { contract.off_schedule_deduction_percent } else { 0 },
    if faults.is_bunched { contract.bunched_deduction_percent } else { 0 },
  )
}

fn price_run(day: RouteDay, run: Size, faults: Faults) -> Outcome {
  covered_meters = day.covered_meters(day.runs[run])
  earned = covered_meters * day.terms.centavos_per_km / 1000
  deduction = earned * deduction_percent(day.terms, faults) / 100
  Outcome { run, faults, covered_meters, earned, deduction }
}
