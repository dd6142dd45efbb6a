// Why an excuse never changes a match. Several alignments can be best, so this says which of them
// `align` picks, and that no part of that choice reads an excuse.
part of alignment

// Each trip has the earliest free run that it can have in a best alignment.
pub spec fn breaks_ties_early(day: RouteDay, alignment: [Size?]) -> Bool {
  if alignment.size == 0 { return true }
  trip = alignment.size - 1
  first_free = first_free_after(alignment[..trip])
  breaks_ties_early(day, alignment[..trip])
    and alignment[trip] == first_best_run(day, trip, first_free, first_free)
}

spec fn first_free_after(alignment: [Size?]) -> Int {
  last = alignment.last() else return 0
  if last is some(run) { run + 1 } else { first_free_after(alignment[..alignment.size - 1]) }
}

// This looks at the runs from `run` on.
spec fn first_best_run(day: RouteDay, trip: Int, first_free: Int, run: Int) -> Size? {
  decreases max(day.runs.size - run, 0)

  if not 0 <= run < day.runs.size { return none }
  if_matched = match_score(day, trip, run) + top_score(day, trip + 1, run + 1)
  if is_allowed(day, trip, run) and if_matched == top_score(day, trip, first_free) { return run }
  first_best_run(day, trip, first_free, run + 1)
}

pub proof fn excuses_change_no_match(a: RouteDay, b: RouteDay, of_a: [Size?], of_b: [Size?]) {
  require differ_only_in_excuses(a, b), of_a.size == of_b.size
  require breaks_ties_early(a, of_a), breaks_ties_early(b, of_b)
  decreases of_a.size
  claim of_a == of_b

  if of_a.size > 0 {
    trip = of_a.size - 1
    excuses_change_no_match(a, b, of_a[..trip], of_b[..trip])
    first_free = first_free_after(of_a[..trip])
    same_best_run(a, b, trip, first_free, first_free)
  }
}

proof fn same_best_run(a: RouteDay, b: RouteDay, trip: Int, first_free: Int, run: Int) {
  require differ_only_in_excuses(a, b)
  decreases max(a.runs.size - run, 0)
  claim first_best_run(a, trip, first_free, run) == first_best_run(b, trip, first_free, run)

  if 0 <= run < a.runs.size {
    same_match(a, b, trip, run)
    same_top_score(a, b, trip, first_free)
    same_best_run(a, b, trip, first_free, run + 1)
  }
}

proof fn same_top_score(a: RouteDay, b: RouteDay, trip: Int, run: Int) {
  require differ_only_in_excuses(a, b)
  decreases max(a.trips.size - trip, 0) + max(a.runs.size - run, 0)
  claim top_score(a, trip, run) == top_score(b, trip, run)

  if trip < a.trips.size and run < a.runs.size {
    same_match(a, b, trip, run)
    same_top_score(a, b, trip + 1, run)
    same_top_score(a, b, trip, run + 1)
    same_top_score(a, b, trip + 1, run + 1)
  }
}

proof fn same_match(a: RouteDay, b: RouteDay, trip: Int, run: Int) {
  require differ_only_in_excuses(a, b)
  claim is_allowed(a, trip, run) == is_allowed(b, trip, run)
  claim match_score(a, trip, run) == match_score(b, trip, run)
}
