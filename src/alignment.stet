// Decides which bus satisfied which scheduled trip.
part proofs/alignment, proofs/excuses, proofs/first_best, proofs/short_bus

import ./route_day {
  RouteDay, Run, Trip, differ_only_in_excuses, lacks_only_a_short_bus, max_trips, position_without,
}

// For each of the day's trips, the position of the run that satisfied it.
pub type Alignment = List<Size?>

// Returns the alignment that covers the most distance, where an on-time bus counts double. Among
// equals, it's the one that is nearest to the timetable.
pub fn align(day: RouteDay) -> Alignment {
  claim result.size == day.trips.size
  claim every trip, served in result {
    if served is some(run) { is_allowed(day, trip, run) }
  }

  claim is_in_order(result)
  claim is_best(day, result) by { top_score_is_best(day, result) }
  claim every trip in 0..day.trips.size {
    every run in 0..day.runs.size { not is_passed_over(day, result, trip, run) }
  } by {
    best_passes_over_no_bus(day, result)
  }

  claim is_first_best(day, result)

  rivals = rivals_in(day)
  best = BestScores.of(day, rivals)
  var alignment = Alignment(), next_run = 0
  for trip in 0..day.trips.size {
    invariant every earlier, served in alignment {
      if served is some(run) { run < next_run and is_allowed(day, earlier, run) }
    }

    invariant alignment.size == trip and next_run <= day.runs.size
    invariant total_score(day, alignment) + top_score(day, trip, next_run) == top_score(day, 0, 0)
    invariant next_run == first_free_after(alignment) and is_first_best(day, alignment)

    served = best.run_for(day, rivals, trip, next_run)
    if served is some(run) { next_run = run + 1 }
    alignment.push(served)
  }

  alignment
}

// A later trip has a later run. So no run is used twice, and no two matches cross.
pub spec fn is_in_order(alignment: [Size?]) -> Bool {
  every later in 0..alignment.size {
    every earlier in 0..later {
      if alignment[earlier] is some(first) and alignment[later] is some(second) { first < second }
    }
  }
}

// ## What makes one alignment better than another

pub spec fn is_valid(day: RouteDay, alignment: [Size?]) -> Bool {
  is_in_order(alignment) and every trip, served in alignment {
    if served is some(run) { is_allowed(day, trip, run) }
  }
}

pub spec fn is_best(day: RouteDay, chosen: [Size?]) -> Bool {
  opaque
  every other: Alignment {
    if is_valid(day, other) { not is_better(worth_of(day, other), worth_of(day, chosen)) }
  }
}

// The trip is called missing, though this bus could satisfy it and disturb no other match.
pub spec fn is_passed_over(day: RouteDay, alignment: [Size?], trip: Int, run: Int) -> Bool {
  is_allowed(day, trip, run) and every other, served in alignment {
    if served is some(taken) {
      (other < trip and taken < run) or (other > trip and taken > run)
    }
  }
}

// An on-time bus's meters count double.
spec data Worth { meters: Int, seconds_off: Int }

spec fn is_better(first: Worth, second: Worth) -> Bool {
  first.meters > second.meters
    or (first.meters == second.meters and first.seconds_off < second.seconds_off)
}

spec fn worth_of(day: RouteDay, alignment: [Size?]) -> Worth {
  if alignment.size == 0 { return Worth { meters: 0, seconds_off: 0 } }
  trip = alignment.size - 1
  (rest, last) =
    (worth_of(day, alignment[..trip]), worth_of_match(day, trip, alignment[trip] else -1))
  Worth { meters: rest.meters + last.meters, seconds_off: rest.seconds_off + last.seconds_off }
}

spec fn worth_of_match(day: RouteDay, trip: Int, run: Int) -> Worth {
  if not (0 <= trip < day.trips.size and 0 <= run < day.runs.size) {
    return Worth { meters: 0, seconds_off: 0 }
  }

  meters = min(day.runs[run].meters, day.route_meters)
  delay = day.runs[run].at - day.trips[trip].at
  is_on_time = -day.terms.on_time_early_seconds <= delay <= day.terms.on_time_late_seconds
  Worth { meters: if is_on_time { 2 * meters } else { meters }, seconds_off: delay.abs() }
}

// ## Which bus may satisfy which trip

pub spec fn is_allowed(day: RouteDay, trip: Int, run: Int) -> Bool {
  if not (0 <= trip < day.trips.size and 0 <= run < day.runs.size) { return false }
  (scheduled, bus) = (day.trips[trip], day.runs[run])
  not scheduled.is_struck
    and not bus.is_struck
    and scheduled.at - day.terms.max_early_seconds <= bus.at
    and bus.at <= scheduled.at + day.terms.max_late_seconds
    and bus.meters * 100 >= day.route_meters * day.terms.min_distance_percent
    and (day.is_rush(bus.at) or not day.is_rush(scheduled.at) or is_own_bus(day, trip, run))
}

// A quiet bus is on time for the trip, nearer to it than to any other trip, and nearer to it than
// any rival is. Other quiet buses have no say, or an extra one could move rush hour's fines.
pub spec fn is_own_bus(day: RouteDay, trip: Int, run: Int) -> Bool {
  if not (0 <= trip < day.trips.size and 0 <= run < day.runs.size) { return false }
  (due, left) = (day.trips[trip].at, day.runs[run].at)
  due - day.terms.on_time_early_seconds <= left <= due + day.terms.on_time_late_seconds
    and (every other in 0..day.trips.size {
      other == trip or (day.trips[other].at - left).abs() > (due - left).abs()
    })
    and (every other in day.runs {
      not is_rival(day, other) or (other.at - due).abs() > (due - left).abs()
    })
}

fn may_satisfy(day: RouteDay, rivals: [Run], trip: Size, run: Size) -> Bool {
  require trip < day.trips.size, run < day.runs.size
  proved require lists_rivals(day, rivals)
  claim result == is_allowed(day, trip, run)

  (scheduled, bus) = (day.trips[trip], day.runs[run])
  delay = bus.at - scheduled.at
  if delay < -day.terms.max_early_seconds or delay > day.terms.max_late_seconds { return false }
  if scheduled.is_struck or bus.is_struck { return false }
  if not is_long_enough(day, bus) { return false }

  // Being on time isn't enough here. Where trips are close together, every rush bus could then be
  // moved along by one, until an extra bus at the edge filled a gap in the middle.
  if day.is_rush(scheduled.at) and not day.is_rush(bus.at) {
    return belong_together(day, rivals, trip, run)
  }

  true
}

// Trips are in order, so only this one's neighbors could be nearer.
fn belong_together(day: RouteDay, rivals: [Run], trip: Size, run: Size) -> Bool {
  require trip < day.trips.size, run < day.runs.size
  proved require lists_rivals(day, rivals)
  claim result == is_own_bus(day, trip, run)

  (scheduled, bus) = (day.trips[trip], day.runs[run])
  gap = deviation(scheduled, bus)
  if day.trips.get(trip - 1) is some(other) and deviation(other, bus) <= gap { return false }
  if day.trips.get(trip + 1) is some(other) and deviation(other, bus) <= gap { return false }
  day.is_on_time(scheduled, bus)
    and not any_left_between(rivals, scheduled.at - gap, scheduled.at + gap)
}

pub fn is_long_enough(day: RouteDay, run: Run) -> Bool {
  run.meters * 100 >= day.route_meters * day.terms.min_distance_percent
}

// A rival is a bus that can stop a quiet one from being a trip's own, even if it's struck.
spec fn is_rival(day: RouteDay, run: Run) -> Bool {
  day.is_rush(run.at) and run.meters * 100 >= day.route_meters * day.terms.min_distance_percent
}

spec fn lists_rivals(day: RouteDay, rivals: [Run]) -> Bool {
  (every i in 1..rivals.size { rivals[i - 1].at <= rivals[i].at })
    and (every run in rivals { day.runs.has(run) and is_rival(day, run) })
    and (every run in day.runs { rivals.has(run) or not is_rival(day, run) })
}

fn rivals_in(day: RouteDay) -> List<Run> {
  claim lists_rivals(day, result)

  day.runs.filter(run => day.is_rush(run.at) and is_long_enough(day, run))
}

// This searches by halves, since each of a crowd of quiet buses may ask.
fn any_left_between(runs: [Run], first: Int, last: Int) -> Bool {
  proved require every i in 1..runs.size { runs[i - 1].at <= runs[i].at }
  claim result == any run in runs { first <= run.at <= last }

  runs.get(runs.partition_point(run => run.at < first)) is some(next) and next.at <= last
}

fn deviation(trip: Trip, run: Run) -> Int { (run.at - trip.at).abs() }

// ## Choosing among the alignments

// One meter outweighs the deviations of a whole day: a trip each minute, and each an hour off.
const score_per_meter = max_trips * 3600 + 1

// Counting an on-time bus double keeps a row of punctual buses from being called late, just to
// make room for one more match.
fn score(day: RouteDay, trip: Trip, run: Run) -> Int {
  weight = if day.is_on_time(trip, run) { 2 } else { 1 }
  day.covered_meters(run) * weight * score_per_meter - deviation(trip, run)
}

// For each trip and run, the best total score of the trips and runs from those on.
type BestScores { width: Size, cells: List<Int> }

fn BestScores.of(day: RouteDay, rivals: [Run]) -> BestScores {
  proved require lists_rivals(day, rivals)
  claim is_filled_from(day, result, 0, 0)

  width = day.runs.size + 1
  var best = BestScores { width, cells: List.filled((day.trips.size + 1) * width, 0) }
  for trip in reverse 0..day.trips.size {
    // Each row of the table is worked out from the one after it, which is already right.
    invariant is_filled_from(day, best, trip, 0)

    for run in reverse 0..day.runs.size {
      invariant is_filled_from(day, best, trip, run)

      var most = max(best.from(trip + 1, run), best.from(trip, run + 1))
      if may_satisfy(day, rivals, trip, run) { most = max(most, best.if_matched(day, trip, run)) }
      best.cells[trip * width + run] = most
    }
  }

  best
}

fn BestScores.from(self, trip: Int, run: Int) -> Int { @cells[trip * @width + run] }

fn BestScores.if_matched(self, day: RouteDay, trip: Size, run: Size) -> Int {
  score(day, day.trips[trip], day.runs[run]) + @from(trip + 1, run + 1)
}

// Returns the first run from `first_free` on that this trip has in a best alignment.
fn BestScores.run_for(self, day: RouteDay, rivals: [Run], trip: Size, first_free: Size) -> Size? {
  require trip < day.trips.size
  proved require lists_rivals(day, rivals)
  proved require first_free <= day.runs.size and is_filled_from(day, self, 0, 0)
  claim if result is some(run) { run >= first_free and is_allowed(day, trip, run) }
  claim top_score(day, trip, first_free)
    == if result is some(run) {
      match_score(day, trip, run) + top_score(day, trip + 1, run + 1)
    } else {
      top_score(day, trip + 1, first_free)
    }

  claim result == first_best_run(day, trip, first_free, first_free)

  target = @from(trip, first_free)
  for run in first_free..day.runs.size {
    invariant target == max(top_score(day, trip + 1, first_free), top_score(day, trip, run))
    invariant first_best_run(day, trip, first_free, run)
      == first_best_run(day, trip, first_free, first_free)

    proof fewer_runs_score_no_more(day, trip + 1, first_free, run)
    if may_satisfy(day, rivals, trip, run) and @if_matched(day, trip, run) == target { return run }
  }

  none
}
