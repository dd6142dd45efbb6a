// Why a bus that's too short changes no match. It's allowed no trip, and has no say in which others
// are, so the scores with it are those without it, one position along.
part of alignment

pub proof fn a_short_bus_changes_no_match(
  day: RouteDay,
  without: RouteDay,
  short: Int,
  of_day: [Size?],
  of_without: [Size?],
) {
  require lacks_only_a_short_bus(without, day, short), of_day.size == of_without.size
  require is_first_best(day, of_day), is_first_best(without, of_without)
  decreases of_day.size
  claim every trip, served in of_day { is_same_bus(served, of_without[trip], short) }
  claim first_free_after(of_without) == position_without(short, first_free_after(of_day))

  if of_day.size > 0 {
    trip = of_day.size - 1
    a_short_bus_changes_no_match(day, without, short, of_day[..trip], of_without[..trip])
    first_free = first_free_after(of_day[..trip])
    best_run_skips_it(day, without, short, trip, first_free, first_free)
  }
}

// `other` is a position among the runs that are left once `short` is taken out.
pub spec fn is_same_bus(served: Size?, other: Size?, short: Int) -> Bool {
  run = served else return other is none
  run != short and other is some(moved) and moved == position_without(short, run)
}

proof fn best_run_skips_it(
  day: RouteDay,
  without: RouteDay,
  short: Int,
  trip: Int,
  first_free: Int,
  run: Int,
) {
  require lacks_only_a_short_bus(without, day, short)
  decreases max(day.runs.size - run, 0)
  claim is_same_bus(
    first_best_run(day, trip, first_free, run),
    first_best_run(
      without,
      trip,
      position_without(short, first_free),
      position_without(short, run),
    ),
    short,
  )

  if 0 <= run < day.runs.size {
    if run != short { match_ignores_it(day, without, short, trip, run) }
    top_score_ignores_it(day, without, short, trip, first_free)
    best_run_skips_it(day, without, short, trip, first_free, run + 1)
  }
}

proof fn top_score_ignores_it(day: RouteDay, without: RouteDay, short: Int, trip: Int, run: Int) {
  require lacks_only_a_short_bus(without, day, short)
  decreases max(day.trips.size - trip, 0) + max(day.runs.size - run, 0)
  claim top_score(day, trip, run) == top_score(without, trip, position_without(short, run))

  if trip < day.trips.size and run < day.runs.size {
    if run != short { match_ignores_it(day, without, short, trip, run) }
    top_score_ignores_it(day, without, short, trip + 1, run)
    top_score_ignores_it(day, without, short, trip, run + 1)
    top_score_ignores_it(day, without, short, trip + 1, run + 1)
  }
}

proof fn match_ignores_it(day: RouteDay, without: RouteDay, short: Int, trip: Int, run: Int) {
  require lacks_only_a_short_bus(without, day, short), run != short
  claim is_allowed(day, trip, run) == is_allowed(without, trip, position_without(short, run))
  claim match_score(day, trip, run) == match_score(without, trip, position_without(short, run))
}
