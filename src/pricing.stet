// Works out what each scheduled trip earns or costs, under the contract.
import ./alignment
import ./route_day { RouteDay, Run, Trip, differ_only_in_excuses, lacks_only_a_short_bus }
import ./rush_limit
import ./service_day { Second }
import ./terms { Terms }

pub data Faults {
  is_shortened: Bool = false,
  is_off_schedule: Bool = false,
  is_bunched: Bool = false,
}

// Amounts are in centavos.
pub data Outcome {
  run: Size?,  // The run that satisfied the trip. It's none if the trip is missing.
  faults: Faults = Faults {},
  covered_meters: Int = 0,
  earned: Int = 0,
  deduction: Int = 0,
  fine: Int = 0,
  is_excused: Bool = false,
  waived: Int = 0,  // The fine or the deduction that an excuse lifted.
}

// Returns the outcome of each of the day's trips.
pub fn assess(day: RouteDay) -> List<Outcome> {
  claim result.size == day.trips.size
  claim every trip, outcome in result { is_priced_by_contract(day, trip, outcome) }
  claim every trip, outcome in result { has_true_faults(day, trip, outcome) }
  claim every trip, outcome in result {
    outcome.faults.is_bunched
      == any earlier in 0..trip { is_close_behind(day, trip, outcome.run, result[earlier].run) }
  }

  // A whole trip that left to the second is paid in full, unless a late bus was ahead of it.
  claim every trip, outcome in result {
    if outcome.run is some(run)
        and day.runs[run].at == day.trips[trip].at
        and day.runs[run].meters >= day.route_meters
        and (every earlier in 0..trip {
          if result[earlier].run is some(ahead) { day.runs[ahead].at <= day.trips[earlier].at }
        }) {
      outcome.earned == day.route_meters * day.terms.centavos_per_km / 1000
        and outcome.deduction == 0
    }
  }

  // No alignment is better, so no company is fined for a trip that a spare bus could have
  // satisfied.
  spec matches = result.map(outcome => outcome.run)
  claim alignment.is_best(day, matches) and alignment.is_first_best(day, matches)
  claim every trip in 0..day.trips.size {
    every run in 0..day.runs.size { not alignment.is_passed_over(day, matches, trip, run) }
  }

  // No bus is paid for twice, and no two matches cross in time.
  claim every later in 0..result.size {
    every earlier in 0..later {
      if result[earlier].run is some(first) and result[later].run is some(second) {
        first != second and day.runs[first].at <= day.runs[second].at
      }
    }
  }

  // The city never pays for a meter that wasn't both ordered and driven.
  claim every outcome in result {
    driven = if outcome.run is some(run) { day.runs[run].meters } else { 0 }
    outcome.earned * 1000 <= min(driven, day.route_meters) * day.terms.centavos_per_km
  }

  // A trip that's served never comes to less than nothing. Its bus can still lower what the other
  // trips come to (NOTES.md).
  claim every outcome in result {
    0 <= outcome.deduction <= outcome.earned and (outcome.fine == 0 or outcome.run is none)
  }

  // An upheld challenge leaves its trip unpaid, and its record good for no other.
  claim every trip, outcome in result {
    if outcome.run is some(run) {
      not day.trips[trip].is_struck and not day.runs[run].is_struck
    }
  }

  // Only an excused trip is let off anything, so any other that's struck is fined.
  claim every trip, outcome in result {
    if day.trips[trip].excuse_id is none {
      outcome.waived == 0
        and if day.trips[trip].is_struck { outcome.fine == fine_at(day, day.trips[trip].at) }
    }
  }

  // A bus at a quiet hour satisfies no rush trip but its own.
  claim every trip, outcome in result {
    if outcome.run is some(run) and day.is_rush(day.trips[trip].at) {
      day.is_rush(day.runs[run].at) or alignment.is_own_bus(day, trip, run)
    }
  }

  // However many quiet buses ran, they fill at most one gap at each edge of rush hour.
  claim every stretch: rush_limit.Stretch { rush_limit.is_kept(day, matches, stretch) } by {
    rush_limit.valid_alignments_keep_it(day, matches, stretch)
  }

  aligned = alignment.align(day)
  var outcomes = List<Outcome>(), last_departure: Int? = none
  for trip, served in aligned {
    invariant outcomes.size == trip
    invariant every done, outcome in outcomes {
      outcome.run == aligned[done]
        and is_priced_by_contract(day, done, outcome)
        and has_true_faults(day, done, outcome)
    }

    // Bunching goes by every earlier match, though the code only looks at the last.
    invariant every done, outcome in outcomes {
      outcome.faults.is_bunched
        == any earlier in 0..done { is_close_behind(day, done, aligned[done], aligned[earlier]) }
    }

    // `last_departure` is the latest of the buses that have been matched.
    invariant every done in 0..trip {
      if aligned[done] is some(run) { last_departure is some(last) and day.runs[run].at <= last }
    }

    invariant if last_departure is some(last) {
      any done in 0..trip { aligned[done] is some(run) and day.runs[run].at == last }
    }

    priced = if served is some(run) {
      price_run(day, run, faults_of(day, trip, day.runs[run], last_departure))
    } else {
      missed(day, day.trips[trip])
    }

    outcomes.push(if day.trips[trip].excuse_id is none { priced } else { priced.excused() })
    if served is some(run) { last_departure = day.runs[run].at }
  }

  prove outcomes.map(outcome => outcome.run) == aligned
  outcomes
}

// `granted` is the same day, with more of its trips excused.
pub proof fn a_grant_only_lifts_charges(day: RouteDay, granted: RouteDay) {
  require differ_only_in_excuses(day, granted)
  require every i, trip in day.trips {
    trip.excuse_id is none or granted.trips[i].excuse_id is not none
  }

  spec before = assess(day)
  spec after = assess(granted)
  claim every i, was in before {
    after[i].run == was.run
      and after[i].faults == was.faults
      and after[i].covered_meters == was.covered_meters
      and after[i].earned == was.earned
      and after[i].deduction <= was.deduction
      and after[i].fine <= was.fine
  }

  claim every i, trip in granted.trips {
    if trip.excuse_id is none { after[i] == before[i] }
  }

  // The day never comes to less.
  claim after.sum(outcome => outcome.earned - outcome.deduction - outcome.fine)
    >= before.sum(outcome => outcome.earned - outcome.deduction - outcome.fine)

  alignment.excuses_change_no_match(
    day,
    granted,
    before.map(outcome => outcome.run),
    after.map(outcome => outcome.run),
  )
}

// A company gains nothing by hiding a breakdown, and loses nothing by reporting one.
pub proof fn a_short_bus_changes_nothing(day: RouteDay, without: RouteDay, short: Int) {
  require lacks_only_a_short_bus(without, day, short)

  spec reported = assess(day)
  spec hidden = assess(without)
  claim every trip, outcome in reported {
    alignment.is_same_bus(outcome.run, hidden[trip].run, short)
      and outcome == Outcome { ..hidden[trip], run: outcome.run }
  }

  alignment.a_short_bus_changes_no_match(
    day,
    without,
    short,
    reported.map(outcome => outcome.run),
    hidden.map(outcome => outcome.run),
  )
}

// Fractions of a centavo are dropped, from both what's earned and what's deducted.
spec fn is_priced_by_contract(day: RouteDay, trip: Int, outcome: Outcome) -> Bool {
  scheduled = day.trips.get(trip) else return false
  contract = day.terms
  run = outcome.run else return outcome.earned == 0
    and is_charged(scheduled, outcome, 0, fine_at(day, scheduled.at))

  bus = day.runs.get(run) else return false
  off_schedule = if outcome.faults.is_off_schedule {
    contract.off_schedule_deduction_percent
  } else {
    0
  }

  bunched = if outcome.faults.is_bunched { contract.bunched_deduction_percent } else { 0 }
  alignment.is_allowed(day, trip, run)
    and outcome.earned == min(bus.meters, day.route_meters) * contract.centavos_per_km / 1000
    and is_charged(scheduled, outcome, outcome.earned * max(off_schedule, bunched) / 100, 0)
}

spec fn fine_at(day: RouteDay, at: Second) -> Int {
  if day.is_rush(at) { day.terms.rush_fine_centavos } else { day.terms.quiet_fine_centavos }
}

// The contract's deduction and fine are both waived if the trip is excused, and otherwise both
// stand.
spec fn is_charged(trip: Trip, outcome: Outcome, deduction: Int, fine: Int) -> Bool {
  if trip.excuse_id is none {
    not outcome.is_excused
      and outcome.deduction == deduction
      and outcome.fine == fine
      and outcome.waived == 0
  } else {
    outcome.is_excused
      and outcome.deduction == 0
      and outcome.fine == 0
      and outcome.waived == deduction + fine
  }
}

// A missing trip covers nothing, and has no other fault.
spec fn has_true_faults(day: RouteDay, trip: Int, outcome: Outcome) -> Bool {
  scheduled = day.trips.get(trip) else return false
  run = outcome.run else return outcome.covered_meters == 0 and outcome.faults == Faults {}
  bus = day.runs.get(run) else return false
  is_early = bus.at < scheduled.at - day.terms.on_time_early_seconds
  is_late = bus.at > scheduled.at + day.terms.on_time_late_seconds
  outcome.covered_meters == min(bus.meters, day.route_meters)
    and outcome.faults.is_shortened == (outcome.covered_meters != day.route_meters)
    and outcome.faults.is_off_schedule == (is_early or is_late)
}

// The trip's bus left after the one ahead by less than the contract's share of the scheduled gap.
spec fn is_close_behind(day: RouteDay, trip: Int, run: Size?, run_ahead: Size?) -> Bool {
  if not 1 <= trip < day.trips.size { return false }
  scheduled_gap = day.trips[trip].at - day.trips[trip - 1].at
  run is some(own)
    and day.runs.get(own) is some(bus)
    and run_ahead is some(other)
    and day.runs.get(other) is some(ahead)
    and 100 * (bus.at - ahead.at) < scheduled_gap * day.terms.bunching_gap_percent
}

// Returns the outcome of a trip that has no bus and no excuse.
pub fn missed(day: RouteDay, trip: Trip) -> Outcome {
  claim result == Outcome { run: none, fine: fine_at(day, trip.at) }

  Terms { rush_fine_centavos, quiet_fine_centavos, .. } = day.terms
  fine = if day.is_rush(trip.at) { rush_fine_centavos } else { quiet_fine_centavos }
  Outcome { run: none, fine }
}

// `last_departure` is that of the last bus that satisfied a trip, so an extra bus bunches nobody.
fn faults_of(day: RouteDay, trip: Size, run: Run, last_departure: Int?) -> Faults {
  var is_bunched = false
  if last_departure is some(departure) {
    scheduled_gap = day.trips[trip].at - day.trips[trip - 1].at
    is_bunched = (run.at - departure) * 100 < scheduled_gap * day.terms.bunching_gap_percent
  }

  Faults {
    is_shortened: run.meters < day.route_meters,
    is_off_schedule: not day.is_on_time(day.trips[trip], run),
    is_bunched,
  }
}

// A bus that's both off schedule and bunched loses the larger share, and not both.
fn deduction_percent(contract: Terms, faults: Faults) -> terms.Percent {
  max(
    if faults.is_off_schedule { contract.off_schedule_deduction_percent } else { 0 },
    if faults.is_bunched { contract.bunched_deduction_percent } else { 0 },
  )
}

fn price_run(day: RouteDay, run: Size, faults: Faults) -> Outcome {
  covered_meters = day.covered_meters(day.runs[run])
  earned = covered_meters * day.terms.centavos_per_km / 1000
  deduction = earned * deduction_percent(day.terms, faults) / 100
  Outcome { run, faults, covered_meters, earned, deduction }
}

fn Outcome.excused(self) -> Outcome {
  Outcome { ..self, deduction: 0, fine: 0, is_excused: true, waived: @deduction + @fine }
}
