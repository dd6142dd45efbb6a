// A month's statement: each company's payment, and the routes and hours that were served worst.
import json { Json }
import settings
import sql { Row }
import time { YearMonth }
import server/db { Tx }
import server/http
import server/verbs { Verbs }
import ./access { Auditor, Closing, Viewer }
import ./day_rows
import ./ledger { Ledger, Payment, RouteHour }
import ./priced_day
import ./service_day { CityClock }

// For a route that aligns a whole city's month. It waits for the database at each order, so other
// requests still get their turns.
pub const whole_month_limits = http.Options { cpu: 10s, time_limit: 10m }

pub fn add_routes(edit router: http.Router<Text>) {
  router.with(whole_month_limits, group => group.query("GET /months/:month", show_month))
}

pub type Status = open | closed

pub data Statement is Json {
  month: YearMonth,
  status: Status,
  closed_by: Int? = none,
  closed_at: Moment? = none,
  payments: List<Payment>,
  worst_served: List<RouteHour>,
}

type RowCount = Int where 0 <= it <= 100_000

// How many rows of the table of routes and hours to show.
pub data Wanted is http.Query { limit: RowCount = 50 }

data ClosedMonth is Row { closed_by: Int, closed_at: Moment }
data SavedPayment is Row { month: YearMonth, payment: Payment }
data SavedHour is Row { month: YearMonth, rank: Int, row: RouteHour }

// An open month is worked out afresh. A closed one is shown as it was saved.
fn show_month(viewer: Viewer, edit tx: Tx, month: YearMonth, wanted: Wanted) -> Statement {
  if find_saved(edit tx, viewer, month, wanted) is some(saved) { return saved }
  totals = add_up_ended_days(edit tx, viewer, month)
  Statement {
    month,
    status: :open,
    payments: totals.payments(),
    worst_served: copy totals.worst_served().first_items(wanted.limit),
  }
}

fn add_up_ended_days(edit tx: Tx, viewer: Viewer, month: YearMonth) -> Ledger {
  clock = settings.Given<CityClock>.get()
  (yesterday, _) = clock.locate(Clock.now() - 24h) else panic("the clock is within the calendar")
  (first, last) = (month.first_day(), min(month.last_day(), yesterday))

  var totals = Ledger()
  if last < first { return totals }
  day_rows.load_each(edit tx, viewer, first, last, (_, order, day) => {
    totals.add_day(order.company_id, order.route, priced_day.of(day))
  })

  totals
}

// Returns none if the month is open.
pub fn find_saved(edit tx: Tx, viewer: Viewer, month: YearMonth, wanted: Wanted) -> Statement? {
  closed = try tx.one<ClosedMonth>(
    "select closed_by, closed_at from {access.closed_months()} where month = {month}"
  )
  payments = tx.all<SavedPayment>(
    "select * from {access.payments(viewer)} where month = {month} order by company_id"
  )
  hours = tx.all<SavedHour>(
    "select * from {access.route_hours(viewer)} where month = {month} order by rank limit {wanted.limit}"
  )
  Statement {
    month,
    status: :closed,
    closed_by: closed.closed_by,
    closed_at: closed.closed_at,
    payments: payments.map(saved => saved.payment),
    worst_served: hours.map(saved => copy saved.row),
  }
}

pub fn save(edit tx: Tx, auditor: Auditor, closing: Closing, totals: Ledger) {
  month = closing.month
  payments = totals.payments().map(payment => SavedPayment { month, payment })
  var hours = List<SavedHour>()
  for index, row in totals.worst_served() { hours.push(SavedHour { month, rank: index + 1, row }) }

  tx.execute(
    "insert into {access.closed_months_to_add(closing)} (month, closed_by) values ({month}, {auditor.id})"
  )
  _ = tx.insert_all(access.payments_to_add(closing), payments)
  _ = tx.insert_all(access.route_hours_to_add(closing), hours)
}
