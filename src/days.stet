// Shows how each of a day's trips was matched and priced. Nothing of that is stored until its month
// is closed, so an open day always follows the records as they are.
import time { Date }
import server/db { Tx }
import server/http
import server/verbs { Verbs }
import ./access { Viewer }
import ./closed_days
import ./day_rows
import ./day_view { DayView }
import ./orders
import ./priced_day

pub fn add_routes(edit router: http.Router<Text>) {
  router.query("GET /orders/:id/days/:day", show_day)
}

fn show_day(viewer: Viewer, edit tx: Tx, id: Int, day: Date) -> DayView {
  order = orders.find(edit tx, viewer, id)
  if closed_days.find(edit tx, viewer, order, day) is some(saved) { return saved }

  loaded = day_rows.load_one(edit tx, viewer, order, day)
  var view = day_view.of(order.route, priced_day.of(loaded))

  // A trip that has no bus is left out while one could still come.
  view.trips.retain(trip => trip.status == :served or not loaded.is_awaited(trip.scheduled.second))
  view
}
