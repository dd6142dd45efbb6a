// A month's statement: each company's payment, and the routes and hours that were served worst.
import error
import json { Json }
import settings
import sql { Row }
import time { Date, YearMonth }
import server/db { Tx }
import server/http
import server/verbs { Verbs }
import ./access { Auditor, Viewer }
import ./closed_days
import ./day_rows
import ./ledger { Ledger, Payment, RouteHour }
import ./orders { Order }
import ./priced_day { PricedDay }
import ./service_day { CityClock }

pub fn add_routes(edit router: http.Router<Text>) {
  // These align a whole city's month. They wait for the database at each order, so other requests
  // still get their turns.
  router.with(http.Options { cpu: 10s, time_limit: 10m }, group => {
    group.query("GET /months/:month", show_month)
    group.change("POST /months/:month/close", close_month)
  })
}

type Status = open | closed

data Statement is Json {
  month: YearMonth,
  status: Status,
  closed_by: Int? = none,
  closed_at: Moment? = none,
  payments: List<Payment>,
  worst_served: List<RouteHour>,
}

type RowCount = Int where 0 <= it <= 100_000

// How many rows of the table of routes and hours to show.
data Wanted is http.Query { limit: RowCount = 50 }

data ClosedMonth is Row { closed_by: Int, closed_at: Moment }
data SavedPayment is Row { month: YearMonth, payment: Payment }
data SavedHour is Row { month: YearMonth, rank: Int, row: RouteHour }

// An open month is worked out afresh. A closed one is shown as it was saved.
fn show_month(viewer: Viewer, edit tx: Tx, month: YearMonth, wanted: Wanted) -> Statement {
  if saved_statement(edit tx, viewer, month, wanted) is some(saved) { return saved }
  totals = add_up(edit tx, viewer, month, (_, _, _) => {})
  Statement {
    month,
    status: :open,
    payments: totals.payments(),
    worst_served: copy totals.worst_served().first_items(wanted.limit),
  }
}

fn saved_statement(edit tx: Tx, viewer: Viewer, month: YearMonth, wanted: Wanted) -> Statement? {
  closed = try tx.one<ClosedMonth>(
    "select closed_by, closed_at from {access.closed_months()} where month = {month}"
  )
  payments = tx.all<SavedPayment>(
    "select * from {access.payments(viewer)} where month = {month} order by company_id"
  )
  hours = tx.all<SavedHour>(
    "select * from {access.route_hours(viewer)} where month = {month} order by rank limit {wanted.limit}"
  )
  Statement {
    month,
    status: :closed,
    closed_by: closed.closed_by,
    closed_at: closed.closed_at,
    payments: payments.map(saved => saved.payment),
    worst_served: hours.map(saved => copy saved.row),
  }
}

fn close_month(auditor: Auditor, edit tx: Tx, month: YearMonth, wanted: Wanted) -> Statement {
  (clock, now) = (settings.Given<CityClock>.get(), Clock.now())
  if not clock.has_ended(month, now) {
    fail error.conflict("That month isn't over.", code: "month_not_over")
  }

  // This comes first, so that a month which an older build closed early is called closed.
  closing = access.begin_closing(edit tx, auditor, month)
  earliest = clock.earliest_closing(month)
  if now < earliest {
    fail error.conflict(
      "That month can be closed from {earliest}, which is 03:00 local time.",
      code: "grace_period",
    )
  }

  refuse_open_challenges(edit tx, auditor.viewer, month)
  refuse_open_excuses(edit tx, auditor.viewer, month)
  totals = add_up(edit tx, auditor.viewer, month, (same, order, day) => {
    closed_days.save(edit same, closing, order, day)
  })

  payments = totals.payments().map(payment => SavedPayment { month, payment })

  // Closing can't be undone, so this stops a mistyped month from barring its orders for good.
  if payments.is_empty() {
    fail error.conflict("That month has no orders.", code: "no_orders")
  }

  refuse_vehicle_clash(edit tx, auditor, month)

  var hours = List<SavedHour>()
  for index, row in totals.worst_served() { hours.push(SavedHour { month, rank: index + 1, row }) }

  tx.execute(
    "insert into {access.closed_months_to_add(closing)} (month, closed_by) values ({month}, {auditor.id})"
  )
  _ = tx.insert_all(access.payments_to_add(closing), payments)
  _ = tx.insert_all(access.route_hours_to_add(closing), hours)
  saved_statement(edit tx, auditor.viewer, month, wanted) else panic("the month was just closed")
}

fn refuse_open_challenges(edit tx: Tx, viewer: Viewer, month: YearMonth) {
  unsettled = tx.one<Int>("""
    select id from {access.challenges(viewer)}
    where status = 'open' and day between {month.first_day()} and {month.last_day()} order by id limit 1
    """)
  if unsettled is some(id) {
    fail error.conflict("Challenge {id} hasn't been settled.", code: "open_challenges")
  }
}

fn refuse_open_excuses(edit tx: Tx, viewer: Viewer, month: YearMonth) {
  unsettled = tx.one<Int>("""
    select id from {access.excuses(viewer)}
    where status = 'open' and first_day between {month.first_day()} and {month.last_day()} order by id limit 1
    """)
  if unsettled is some(id) {
    fail error.conflict("Excuse {id} hasn't been settled.", code: "open_excuses")
  }
}

data Clash is Row { earlier_id: Int, later_id: Int }

// An upload is only checked against its own company's records, or it would reveal the others'. If
// any two of a vehicle's trips overlap, so do two that follow each other in order of departure.
// The paid records come from the days just saved, since a large month's wouldn't fit in memory.
fn refuse_vehicle_clash(edit tx: Tx, auditor: Auditor, month: YearMonth) {
  // Without the last `order by`, Postgres bets on an early clash, and its plan is quadratic for a
  // city that has none. The first keeps it reading records that were uploaded together.
  clash = tx.one<Clash>("""
    select earlier_id, later_id from (
      select lag(id) over by_vehicle as earlier_id, id as later_id,
        departed_at < lag(arrived_at) over by_vehicle as is_overlap
      from (select paid_record_ids from {access.closed_days(auditor.viewer)} where month = {month} order by day) days
      join {access.records(auditor.viewer)} on id = any(paid_record_ids)
      window by_vehicle as (partition by vehicle collate "C" order by departed_at, id)) pairs
    where is_overlap order by later_id limit 1
    """)
    else return
  Clash { earlier_id, later_id } = clash
  earlier = describe_paid_trip(edit tx, auditor.viewer, earlier_id)
  later = describe_paid_trip(edit tx, auditor.viewer, later_id)
  fail error.conflict(
    "Records {earlier_id} and {later_id} have one vehicle on two trips at once: {earlier}, and {later}.",
    code: "vehicle_clash",
  )
}

data RecordDay is Row { id: Int, order_id: Int, day: Date }

// Names the trip that the record satisfies, with all that a challenge to it needs.
fn describe_paid_trip(edit tx: Tx, viewer: Viewer, record_id: Int) -> error.Sentence {
  RecordDay { order_id, day, .. } = tx.find<RecordDay>(access.records(viewer), record_id)
    else panic("a closing keeps its month's records")
  loaded = day_rows.load_one(edit tx, viewer, orders.find(edit tx, viewer, order_id), day)
  trip = priced_day.of(loaded).trip_served_by(record_id) else panic("the record was paid")
  "record {record_id} on order {order_id}'s {service_day.describe(day, trip.at)}"
}

// Counts the service days that have ended, and gives each to `on_day`.
fn add_up(
  edit tx: Tx,
  viewer: Viewer,
  month: YearMonth,
  on_day: fn(edit Tx, Order, PricedDay),
) -> Ledger {
  clock = settings.Given<CityClock>.get()
  (yesterday, _) = clock.locate(Clock.now() - 24h) else panic("the clock is within the calendar")
  (first, last) = (month.first_day(), min(month.last_day(), yesterday))

  var totals = Ledger()
  if last < first { return totals }
  day_rows.load_each(edit tx, viewer, first, last, (same, order, day) => {
    priced = priced_day.of(day)
    totals.add_day(order.company_id, order.route, priced)
    on_day(edit same, order, priced)
  })

  totals
}
