// A closed month's days are saved as they were shown, so that no later build's rules can change
// them.
import json { AsText }
import sql { Row }
import time { Date, YearMonth }
import server/db { Tx }
import ./access { Auditor, Closing, MonthLock, Viewer }
import ./day_rows
import ./day_view { DayView }
import ./ledger { Ledger }
import ./orders { Order }
import ./priced_day { PricedDay }

data ClosedDay is Row {
  month: YearMonth,
  order_id: Int,
  day: Date,
  company_id: Int,
  shown: AsText<DayView>,
  paid_record_ids: List<Int>,  // A closing looks among these for a vehicle clash.
}

// Shows that all of the month's days are saved. `totals` is what they add up to.
pub check SavedDays { pub month: YearMonth, pub totals: Ledger }

pub fn save_month(edit tx: Tx, auditor: Auditor, closing: Closing) -> SavedDays {
  (first, last) = (closing.month.first_day(), closing.month.last_day())
  var totals = Ledger()
  day_rows.load_each(edit tx, auditor.viewer, first, last, (same_tx, order, day) => {
    priced = priced_day.of(day)
    totals.add_day(order.company_id, order.route, priced)
    save_day(edit same_tx, closing.lock, order, priced)
  })

  SavedDays { month: closing.month, totals }
}

pub fn save_day(edit tx: Tx, lock: MonthLock, order: Order, day: PricedDay) {
  tx.insert(access.closed_days_to_add(lock), ClosedDay {
    month: lock.month,
    order_id: order.id,
    day: day.date,
    company_id: order.company_id,
    shown: AsText(day_view.of(order.route, day)),
    paid_record_ids: day.paid_record_ids(),
  })
}

// Returns none if the day's month is open.
pub fn find(edit tx: Tx, viewer: Viewer, order: Order, day: Date) -> DayView? {
  saved = try tx.one<ClosedDay>("""
    select * from {access.closed_days(viewer)}
    where month = {day.year_month()} and order_id = {order.id} and day = {day}
    """)
  saved.shown.value
}
