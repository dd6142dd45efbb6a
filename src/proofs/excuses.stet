// Why an excuse never changes a match: no part of `align`'s choice reads one.
part of alignment

pub proof fn excuses_change_no_match(a: RouteDay, b: RouteDay, of_a: [Size?], of_b: [Size?]) {
  require differ_only_in_excuses(a, b), of_a.size == of_b.size
  require is_first_best(a, of_a), is_first_best(b, of_b)
  decreases of_a.size
  claim of_a == of_b

  if of_a.size > 0 {
    trip = of_a.size - 1
    excuses_change_no_match(a, b, of_a[..trip], of_b[..trip])
    first_free = first_free_after(of_a[..trip])
    same_best_run(a, b, trip, first_free, first_free)
  }
}

proof fn same_best_run(a: RouteDay, b: RouteDay, trip: Int, first_free: Int, run: Int) {
  require differ_only_in_excuses(a, b)
  decreases max(a.runs.size - run, 0)
  claim first_best_run(a, trip, first_free, run) == first_best_run(b, trip, first_free, run)

  if 0 <= run < a.runs.size {
    same_match(a, b, trip, run)
    same_top_score(a, b, trip, first_free)
    same_best_run(a, b, trip, first_free, run + 1)
  }
}

proof fn same_top_score(a: RouteDay, b: RouteDay, trip: Int, run: Int) {
  require differ_only_in_excuses(a, b)
  decreases max(a.trips.size - trip, 0) + max(a.runs.size - run, 0)
  claim top_score(a, trip, run) == top_score(b, trip, run)

  if trip < a.trips.size and run < a.runs.size {
    same_match(a, b, trip, run)
    same_top_score(a, b, trip + 1, run)
    same_top_score(a, b, trip, run + 1)
    same_top_score(a, b, trip + 1, run + 1)
  }
}

proof fn same_match(a: RouteDay, b: RouteDay, trip: Int, run: Int) {
  require differ_only_in_excuses(a, b)
  claim is_allowed(a, trip, run) == is_allowed(b, trip, run)
  claim match_score(a, trip, run) == match_score(b, trip, run)
}
