// A service order has a company run one route, in one direction, for a span of days.
import error
import json { AsText, Json }
import sql { Row }
import time { Date }
import server/db { Page, Tx }
import server/http { Created, Staff }
import server/owned
import server/verbs { Verbs }
import ./access { Viewer }
import ./contracts { Contract }
import ./terms { Meters }
import ./timetables { Timetables }

pub fn add_routes(edit router: http.Router<Text>) {
  router.query("GET /orders", list_orders)
  router.query("GET /orders/:id", show_order)
  router.change("POST /orders", add_order)
}

// A route has one spelling, so that two orders for it always collide.
pub type Route = Text
  where 1 <= it.size <= 40 and it.bytes.all(c => c is 'A'..='Z' | '0'..='9' | '-'),
    "must be up to 40 capitals, digits and dashes"

pub data Order is Json, Row {
  id: Int,
  company_id: Int,
  contract_id: Int,
  route: Text,
  route_meters: Meters,
  first_day: Date,
  last_day: Date,
  timetables: AsText<Timetables>,
}

pub fn Order.refuse_day_outside(self, day: Date) {
  if not @first_day <= day <= @last_day {
    fail error.not_found("The order doesn't cover that day.")
  }
}

data Filter is http.Query { route: Route? = none }

fn list_orders(
  viewer: Viewer,
  edit tx: Tx,
  filter: Filter,
  paging: owned.Wanted<100>,
) -> Page<Order> {
  var rows = access.orders(viewer)
  if filter.route is some(route) { rows = rows.where("route = {route}") }
  tx.page<Order>(rows, "id", paging.page())
}

fn show_order(viewer: Viewer, edit tx: Tx, id: Int) -> Order { find(edit tx, viewer, id) }

pub fn find(edit tx: Tx, viewer: Viewer, id: Int) -> Order {
  tx.find<Order>(access.orders(viewer), id) else fail error.not_found("There's no such order.")
}

data NewOrder {
  contract_id: Int,
  route: Route,
  route_meters: Meters,
  first_day: Date,
  last_day: Date,
  timetables: Timetables,
} where first_day <= last_day, "last_day can't be before first_day"

NewOrder is Json

fn add_order(admin: Staff<Text>, edit tx: Tx, new: NewOrder) -> Created<Order> {
  contract = tx.find<Contract>(access.contracts_for_admin(admin), new.contract_id)
    else fail error.not_found("There's no such contract.")
  months = new.first_day.year_month().through(new.last_day.year_month())
  turn = access.take_turn(edit tx, contract.company_id, months)
  added = tx.execute_one<Order>("""
    insert into {access.orders_in(turn)}
      (company_id, contract_id, route, route_meters, first_day, last_day, timetables)
    values ({contract.company_id}, {contract.id}, {new.route}, {new.route_meters},
      {new.first_day}, {new.last_day}, {AsText(copy new.timetables)})
    on conflict do nothing returning *
    """)
  Created(
    added else fail error.conflict(
      "The route has an order for some of those days.",
      code: "orders_overlap",
    )
  )
}
