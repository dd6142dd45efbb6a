// A month's statement: each company's payment, and the routes and hours that were served worst.
import json { Json }
import settings
import time { YearMonth }
import server/db { Tx }
import server/http
import server/verbs { Verbs }
import ./access { Viewer }
import ./days
import ./ledger { Ledger, Payment, RouteHour }
import ./orders { Order }
import ./service_day { CityClock }

pub fn add_routes(edit router: http.Router<Text>) {
  // These align a whole city's month. They wait for the database at each order, so other requests
  // still get their turns.
  router.with(http.Options { cpu: 60s, time_limit: 10m }, group => {
    group.query("GET /months/:month", show_month)
  })
}

data Statement is Json { month: YearMonth, payments: List<Payment>, worst_served: List<RouteHour> }

type RowCount = Int where 0 <= it <= 100_000

// How many rows of the table of routes and hours to show.
data Wanted is http.Query { limit: RowCount = 50 }

fn show_month(viewer: Viewer, edit tx: Tx, month: YearMonth, wanted: Wanted) -> Statement {
  totals = add_up(edit tx, viewer, month)
  Statement {
    month,
    payments: totals.payments(),
    worst_served: copy totals.worst_served().first_items(wanted.limit),
  }
}

// Counts the service days that have ended.
fn add_up(edit tx: Tx, viewer: Viewer, month: YearMonth) -> Ledger {
  clock = settings.Given<CityClock>.get()
  (yesterday, _) = clock.locate(Clock.now() - 24h) else panic("the clock is within the calendar")
  (first, last) = (month.first_day(), min(month.last_day(), yesterday))

  var totals = Ledger()
  if last < first { return totals }
  in_force = tx.all<Order>("""
    select * from {access.orders(viewer)} where first_day <= {last} and last_day >= {first} order by id
    """)
  for order in in_force {
    for day in days.load(
      edit tx,
      viewer,
      order,
      max(first, order.first_day),
      min(last, order.last_day),
    ) {
      totals.add_day(order.company_id, order.route, day.route_day)
    }
  }

  totals
}
