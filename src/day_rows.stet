// Reads the rows that an order's days are laid out from.
import time { Date }
import server/db { Tx }
import ./access { Viewer }
import ./contracts { Contract }
import ./order_day { Departure, Grant, OrderDay, Strike }
import ./orders { Order }

// Returns the order's days from `first` to `last`, which have to be within its span.
pub fn load(edit tx: Tx, viewer: Viewer, order: Order, first: Date, last: Date) -> List<OrderDay> {
  contract = tx.find<Contract>(access.contracts(viewer), order.contract_id)
    else panic("an order has a contract")

  // No two records tie in all of these, since a company has a vehicle on one trip at a time.
  departures = tx.all<Departure>("""
    select id, day, second, meters from {access.records(viewer)}
    where order_id = {order.id} and day between {first} and {last}
    order by second, departed_at, meters desc, vehicle collate "C"
    """)
  strikes = tx.all<Strike>("""
    select day, scheduled, false_record.record_id from {access.challenges(viewer)}
    left join {access.false_records(viewer)} on challenge_id = challenge.id
    where order_id = {order.id} and day between {first} and {last} and status = 'upheld'
    """)
  grants = tx.all<Grant>("""
    select id as excuse_id, granted from {access.excuses(viewer)}
    where order_id = {order.id} and first_day <= {last} and last_day >= {first} and granted is not null
    """)
  by_day = departures.group_by(departure => departure.day)
  first.through(last).map(
    date => order_day.lay_out(
      order,
      contract.terms,
      date,
      by_day.get(date) else [],
      strikes,
      grants,
    )
  )
}

pub fn load_one(edit tx: Tx, viewer: Viewer, order: Order, date: Date) -> OrderDay {
  order.refuse_day_outside(date)
  var days = load(edit tx, viewer, order, date, date)
  days.pop() else panic("one day was loaded")
}

// Gives `on_day` each order's days from `first` to `last`, with one order's in memory at a time.
pub fn load_each(
  edit tx: Tx,
  viewer: Viewer,
  first: Date,
  last: Date,
  on_day: fn(edit Tx, Order, OrderDay),
) {
  in_force = tx.all<Order>("""
    select * from {access.orders(viewer)} where first_day <= {last} and last_day >= {first} order by id
    """)
  for order in in_force {
    (from, through) = (max(first, order.first_day), min(last, order.last_day))
    for day in load(edit tx, viewer, order, from, through) { on_day(edit tx, order, day) }
  }
}
