// Shows how each of a day's trips was matched and priced. Nothing of that is stored until its month
// is closed, so an open day always follows the records as they are.
import time { Date }
import server/db { Tx }
import server/http
import server/verbs { Verbs }
import ./access { Viewer }
import ./closed_days
import ./day_rows
import ./day_view { DayView }
import ./orders
import ./pricing

pub fn add_routes(edit router: http.Router<Text>) {
  router.query("GET /orders/:id/days/:day", show_day)
}

fn show_day(viewer: Viewer, edit tx: Tx, id: Int, day: Date) -> DayView {
  order = orders.find(edit tx, viewer, id)
  if closed_days.find(edit tx, viewer, order, day) is some(saved) { return saved }
  loaded = day_rows.load_one(edit tx, viewer, order, day)
  day_view.of(loaded, order.route, pricing.assess(loaded.route_day), trip => loaded.is_due(trip))
}
