// The city declares a holiday after an order is issued, or takes one back. An open month's matches
// and prices aren't stored, so the day follows its new timetable from then on.
import error
import json { AsText, Json }
import time { Date }
import server/db { Tx }
import server/http { Staff }
import server/row
import server/verbs { Verbs }
import ./access { Turn }
import ./orders { Order }
import ./timetables { Timetables }

pub fn add_routes(edit router: http.Router<Text>) {
  router.change("POST /orders/:id/holidays", add_holiday)
  router.change("DELETE /orders/:id/holidays/:day", remove_holiday)
}

data NewHoliday is Json { day: Date }

fn add_holiday(admin: Staff<Text>, edit tx: Tx, id: Int, new: NewHoliday) -> Order {
  (turn, order) = take_turn_for_day(edit tx, admin, id, new.day)
  save(edit tx, turn, order, order.timetables.value.with_holiday(new.day))
}

fn remove_holiday(admin: Staff<Text>, edit tx: Tx, id: Int, day: Date) -> Order {
  (turn, order) = take_turn_for_day(edit tx, admin, id, day)
  save(edit tx, turn, order, order.timetables.value.without_holiday(day))
}

fn take_turn_for_day(edit tx: Tx, admin: Staff<Text>, id: Int, day: Date) -> (Turn, Order) {
  company_id = error.found(tx.find<Order>(access.orders_for_admin(admin), id)).company_id

  // A 404 comes before month_closed.
  turn = access.take_turn_even_if_closed(edit tx, company_id, [day.year_month()])

  // The order's days or holidays may have changed during the wait for the turn.
  order = error.found(tx.find<Order>(access.orders_in(turn), id))
  order.refuse_day_outside(day)
  access.refuse_closed(edit tx, [day.year_month()])
  (turn, order)
}

fn save(edit tx: Tx, turn: Turn, take order: Order, take changed: Timetables) -> Order {
  if changed.holidays == order.timetables.value.holidays { return order }
  row.required(tx.execute_one<Order>("""
    update {access.orders_in(turn)} set timetables = {AsText(changed)}
    where id = {order.id} returning *
    """))
}
