// Several alignments can be best, so this says which of them `align` picks. The proofs that an
// excuse or a short bus changes no match both rest on it.
part of alignment

// Each trip has the earliest free run that it can have in a best alignment.
pub spec fn is_first_best(day: RouteDay, alignment: [Size?]) -> Bool {
  if alignment.size == 0 { return true }
  trip = alignment.size - 1
  first_free = first_free_after(alignment[..trip])
  is_first_best(day, alignment[..trip])
    and alignment[trip] == first_best_run(day, trip, first_free, first_free)
}

spec fn first_free_after(alignment: [Size?]) -> Int {
  last = alignment.last() else return 0
  if last is some(run) { run + 1 } else { first_free_after(alignment[..alignment.size - 1]) }
}

// This looks at the runs from `run` on.
spec fn first_best_run(day: RouteDay, trip: Int, first_free: Int, run: Int) -> Size? {
  decreases max(day.runs.size - run, 0)

  if not 0 <= run < day.runs.size { return none }
  if_matched = match_score(day, trip, run) + top_score(day, trip + 1, run + 1)
  if is_allowed(day, trip, run) and if_matched == top_score(day, trip, first_free) { return run }
  first_best_run(day, trip, first_free, run + 1)
}
