// Why `align` finds a best alignment. Its table holds `top_score`, which no valid alignment beats,
// and a higher score is a better alignment.
part of alignment

spec fn total_score(day: RouteDay, alignment: [Size?]) -> Int {
  worth_of(day, alignment).meters * score_per_meter - worth_of(day, alignment).seconds_off
}

spec fn match_score(day: RouteDay, trip: Int, run: Int) -> Int {
  worth = worth_of_match(day, trip, run)
  worth.meters * score_per_meter - worth.seconds_off
}

// The most that the trips and runs from these on can score.
spec fn top_score(day: RouteDay, trip: Int, run: Int) -> Int {
  decreases max(day.trips.size - trip, 0) + max(day.runs.size - run, 0)
  claim result >= 0

  if trip >= day.trips.size or run >= day.runs.size { return 0 }
  unmatched = max(top_score(day, trip + 1, run), top_score(day, trip, run + 1))
  if not is_allowed(day, trip, run) { return unmatched }
  max(unmatched, match_score(day, trip, run) + top_score(day, trip + 1, run + 1))
}

// The table is right from this cell to its end, and zero before that.
spec fn is_filled_from(day: RouteDay, best: BestScores, first_trip: Int, first_run: Int) -> Bool {
  width = day.runs.size + 1
  best.width == width
    and best.cells.size == (day.trips.size + 1) * width
    and every at, cell in best.cells {
      cell
        == if at >= first_trip * width + first_run {
          top_score(day, at / width, at % width)
        } else {
          0
        }
    }
}

proof fn fewer_runs_score_no_more(day: RouteDay, trip: Int, first: Int, later: Int) {
  require first <= later
  decreases later - first
  claim top_score(day, trip, later) <= top_score(day, trip, first)

  if first < later { fewer_runs_score_no_more(day, trip, first + 1, later) }
}

// `start` aligns the day's first trips, with runs before `next_run`.
proof fn none_beats_top_score(day: RouteDay, start: [Size?], next_run: Int) {
  require is_valid(day, start), next_run >= 0
  require every served in start {
    if served is some(run) { run < next_run }
  }

  decreases start.size
  claim total_score(day, start) + top_score(day, start.size, next_run) <= top_score(day, 0, 0)

  trip = start.size - 1
  if start.size == 0 {
    fewer_runs_score_no_more(day, 0, 0, next_run)
  } else if start[trip] is some(run) {
    none_beats_top_score(day, start[..trip], run)
    fewer_runs_score_no_more(day, trip + 1, run + 1, next_run)
  } else {
    none_beats_top_score(day, start[..trip], next_run)
  }
}

proof fn each_trip_is_within_an_hour(day: RouteDay, alignment: [Size?]) {
  require is_valid(day, alignment)
  decreases alignment.size
  claim 0 <= worth_of(day, alignment).seconds_off <= 3600 * min(alignment.size, day.trips.size)

  if alignment.size > 0 {
    each_trip_is_within_an_hour(day, alignment[..alignment.size - 1])
  }
}

proof fn top_score_is_best(day: RouteDay, chosen: [Size?]) {
  require is_valid(day, chosen), total_score(day, chosen) == top_score(day, 0, 0)
  claim is_best(day, chosen)

  each_trip_is_within_an_hour(day, chosen)
  prove every other: Alignment {
    if is_valid(day, other) { not is_better(worth_of(day, other), worth_of(day, chosen)) }
  } by {
    none_beats_top_score(day, other, day.runs.size)
  }
}

proof fn one_more_match_adds_meters(day: RouteDay, alignment: [Size?], trip: Int, run: Size) {
  require 0 <= trip < alignment.size, alignment[trip] is none, is_allowed(day, trip, run)
  decreases alignment.size
  claim worth_of(day, alignment.with_item_at(trip, run)).meters > worth_of(day, alignment).meters

  last = alignment.size - 1
  if trip < last {
    one_more_match_adds_meters(day, alignment[..last], trip, run)
  }
}

proof fn best_passes_over_no_bus(day: RouteDay, chosen: [Size?]) {
  require chosen.size == day.trips.size, is_valid(day, chosen), is_best(day, chosen)
  claim every trip in 0..day.trips.size {
    every run in 0..day.runs.size { not is_passed_over(day, chosen, trip, run) }
  }

  prove every trip in 0..day.trips.size {
    every run in 0..day.runs.size { not is_passed_over(day, chosen, trip, run) }
  } by {
    if is_passed_over(day, chosen, trip, run) { one_more_match_adds_meters(day, chosen, trip, run) }
  }
}
