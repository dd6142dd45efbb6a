// A sort only works if its comparison is an order, which isn't plain for cross-multiplied shares.
part of ledger

proof fn ranking_is_an_order(rows: [RouteHour]) {
  require every row in rows { has_trips(row.service) }
  claim is_strict_weak_order(rows, (a, b) => a.service.is_worse_than(b.service))

  prove every a in rows {
    every b in rows {
      every c in rows {
        not ranks_above(a.service, c.service)
          or ranks_above(a.service, b.service)
          or ranks_above(b.service, c.service)
      }
    }
  } by {
    ranking_is_transitive(a.service, b.service, c.service)
  }
}

proof fn ranking_is_transitive(a: Service, b: Service, c: Service) {
  require has_trips(a), has_trips(b), has_trips(c)
  claim not ranks_above(a, c) or ranks_above(a, b) or ranks_above(b, c)

  // The share of distance that was covered comes first.
  shares_are_ordered(
    Share { part: a.covered_meters, whole: a.scheduled_meters },
    Share { part: b.covered_meters, whole: b.scheduled_meters },
    Share { part: c.covered_meters, whole: c.scheduled_meters },
  )

  // Ties go by a second share, where more is worse.
  shares_are_ordered(
    Share { part: c.off_schedule + c.bunched, whole: c.trips },
    Share { part: b.off_schedule + b.bunched, whole: b.trips },
    Share { part: a.off_schedule + a.bunched, whole: a.trips },
  )
}

spec data Share { part: Int, whole: Int }

// This has the sign of the first share less the second.
spec fn excess(a: Share, b: Share) -> Int { a.part * b.whole - b.part * a.whole }

proof fn shares_are_ordered(a: Share, b: Share, c: Share) {
  require a.whole > 0, b.whole > 0, c.whole > 0
  claim if excess(a, b) >= 0 and excess(b, c) >= 0 {
    excess(a, c) >= 0 and (excess(a, c) == 0) == (excess(a, b) == 0 and excess(b, c) == 0)
  }

  prove excess(a, c) * b.whole == excess(a, b) * c.whole + excess(b, c) * a.whole
}
