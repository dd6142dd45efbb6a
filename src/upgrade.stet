// Older builds closed a month without saving its days. This saves them, before the server serves.
import time { YearMonth }
import server/db { Tx }
import ./access
import ./alignment
import ./closed_days
import ./day_rows
import ./order_day { OrderDay }
import ./priced_day
import ./route_day { RouteDay, Run }

// Each month has its own transaction, so a start that's cut short loses only that month's work.
pub fn save_closed_days() {
  for month in db.read_committed(tx => months_without_days(edit tx)) {
    db.read_committed(tx => save_days_of(edit tx, month))
  }
}

fn months_without_days(edit tx: Tx) -> List<YearMonth> {
  tx.all<YearMonth>("""
    select month from {access.closed_months()}
    where not exists (select 1 from {access.closed_days(access.whole_city())} where month = closed_month.month)
    order by month
    """)
}

fn save_days_of(edit tx: Tx, month: YearMonth) {
  lock = access.lock_month(edit tx, month)

  // Another copy may have saved them during the wait for the lock.
  if not months_without_days(edit tx).has(month) { return }

  (first, last) = (month.first_day(), month.last_day())
  day_rows.load_each(edit tx, access.whole_city(), first, last, (same_tx, order, day) => {
    closed_days.save_day(edit same_tx, lock, order, priced_day.of(by_older_rules(day)))
  })

  tx.log_after_commit("upgrade: saved the days of {month.year}-{month.month.zero_pad(2)}")
}

// Returns a day that today's rules match as the last of those builds matched this one. A database
// may skip builds, so any later change of the rules has to keep that true.
fn by_older_rules(day: OrderDay) -> OrderDay {
  var buses = List<(Run, Int)>()
  for index, run in day.route_day.runs {
    // A bus that was too short satisfied no trip, but still barred a quiet one, as a struck bus
    // does.
    struck = Run { ..run, meters: day.route_day.route_meters, is_struck: true }
    counted = if alignment.is_long_enough(day.route_day, run) { run } else { struck }
    buses.push((counted, day.record_ids[index]))
  }

  // Buses that left in the same second went in the order of their upload.
  buses.sort_by(((run, id)) => (run.at, id))
  OrderDay {
    ..day,
    route_day: RouteDay { ..day.route_day, runs: buses.map(((run, _)) => run) },
    record_ids: buses.map(((_, id)) => id),
  }
}
