// Takes back a record, or some of an order's days, while nothing depends on them.
import error
import json { Json }
import sql { Row }
import time { Date }
import server/db { Tx }
import server/http { Staff }
import server/row
import server/verbs { Verbs }
import ./access { Operator, Turn }
import ./orders { Order }

pub fn add_routes(edit router: http.Router<Text>) {
  router.change("DELETE /records/:id", withdraw_record)
  router.change("POST /orders/:id/end", end_order)
  router.change("DELETE /orders/:id", cancel_order)
}

data RecordDay is Row { id: Int, day: Date }

// A record that has been challenged or struck stays, as evidence.
fn withdraw_record(operator: Operator, edit tx: Tx, id: Int) {
  record = error.found(tx.find<RecordDay>(access.own_records(operator), id))
  turn = access.take_turn(edit tx, operator.company_id, [record.day.year_month()])
  named_by = tx.one<Int>("""
    select id from {access.challenges_in(turn)} where record_id = {id}
    union all select challenge_id from {access.false_records_in(turn)} where record_id = {id}
    limit 1
    """)
  if named_by is some(challenge) {
    fail error.conflict("Challenge {challenge} names that record.", code: "challenged")
  }

  tx.must_change("delete from {access.records_in(turn)} where id = {id}")
}

data Ending is Json { last_day: Date }

// To change a timetable, the city ends its order early and adds another.
fn end_order(admin: Staff<Text>, edit tx: Tx, id: Int, ending: Ending) -> Order {
  order = error.found(tx.find<Order>(access.orders_for_admin(admin), id))
  if ending.last_day == order.last_day { return order }
  if not order.first_day <= ending.last_day < order.last_day { fail outside_order() }

  first_dropped = ending.last_day.plus_days(1) else panic("it's before another day")
  turn = release_days(edit tx, order, first_dropped)

  // Another request may have ended it sooner during the wait for the turn.
  tx.execute_one<Order>("""
    update {access.orders_in(turn)} set last_day = {ending.last_day}
    where id = {id} and last_day >= {ending.last_day} returning *
    """)
    else fail outside_order()
}

fn outside_order() -> error.Error {
  error.conflict("last_day must be one of the order's days.", code: "outside_order")
}

fn cancel_order(admin: Staff<Text>, edit tx: Tx, id: Int) {
  order = error.found(tx.find<Order>(access.orders_for_admin(admin), id))
  turn = release_days(edit tx, order, order.first_day)
  tx.must_change("delete from {access.orders_in(turn)} where id = {id}")
}

// Fails unless the order's days from `first` on are in open months, and nothing depends on them.
fn release_days(edit tx: Tx, order: Order, first: Date) -> Turn {
  months = first.year_month().through(order.last_day.year_month())
  turn = access.take_turn(edit tx, order.company_id, months)
  is_used = row.required(tx.one<Bool>("""
    select exists (select 1 from {access.records_in(turn)} where order_id = {order.id} and day >= {first})
      or exists (select 1 from {access.challenges_in(turn)} where order_id = {order.id} and day >= {first})
      or exists (select 1 from {access.excuses_in(turn)} where order_id = {order.id} and last_day >= {first})
    """))
  if is_used {
    fail error.conflict("Those days have records, challenges or excuses.", code: "days_in_use")
  }

  turn
}
