// Operators upload a departure and an arrival for each trip that they ran.
import error
import format
import json { Json }
import settings
import sql { Row }
import time { Date }
import server/db { Page, Tx }
import server/http
import server/owned
import server/verbs { Verbs }
import ./access { Operator, Turn, Viewer }
import ./orders { Route }
import ./service_day { CityClock, Second }
import ./terms { Meters }

pub fn add_routes(edit router: http.Router<Text>) {
  router.query("GET /records", list_records)
  router.with(
    http.Options { max_body: 4 << 20, cpu: 2s },
    group => group.change("POST /records", upload),
  )
}

// Over two a minute. This bounds the work of aligning a day.
const max_records_a_day = 3000

const max_km_per_hour = 100

// What the operator says happened. `reference` is their own id for it.
pub data Report is Json, Row {
  reference: Text,
  order_id: Int,
  day: Date,
  vehicle: Text,
  departed_at: Moment,
  arrived_at: Moment,
  meters: Meters,
}

fn Report.is_too_fast(self) -> Bool {
  // At 100 km/h a meter takes 36 ms.
  claim result == (@arrived_at.micros() - @departed_at.micros() < @meters * 36_000)

  @arrived_at - @departed_at < 1h * @meters / (max_km_per_hour * 1000)
}

pub data RecordView is Json, Row { id: Int, report: format.Flat<Report> }

data Filter is http.Query { order_id: Int? = none, day: Date? = none, reference: Reference? = none }

fn list_records(
  viewer: Viewer,
  edit tx: Tx,
  filter: Filter,
  paging: owned.Wanted<1000>,
) -> Page<RecordView> {
  var rows = access.records(viewer)
  if filter.order_id is some(order_id) { rows = rows.where("order_id = {order_id}") }
  if filter.day is some(day) { rows = rows.where("day = {day}") }
  if filter.reference is some(reference) { rows = rows.where("reference = {reference}") }
  tx.page<RecordView>(rows, "id", paging.page())
}

// ## Uploading

type Reference = Text where 1 <= it.size <= 100

// A bus has one spelling, so that it can't be in two places under two names.
type Vehicle = Text
  where 1 <= it.size <= 20 and it.bytes.all(c => c is 'A'..='Z' | '0'..='9'),
    "must be up to 20 capitals and digits"

data Sent {
  reference: Reference,
  route: Route,
  vehicle: Vehicle,
  departed_at: Moment,
  arrived_at: Moment,
  meters: Meters,
} where departed_at < arrived_at, "must arrive after it departs"

type Batch = List<Sent> where it.size <= 10_000, "has over 10,000 records"

data Upload is Json { records: Batch }
data Receipt is Json { added: Int, repeated: Int }
data NewRecord is Row { company_id: Int, report: Report, second: Second }

// An upload is saved whole or not at all. Records that were sent before are skipped, so it's safe
// to send one again, even after its month is closed.
fn upload(operator: Operator, edit tx: Tx, sent: Upload) -> Receipt {
  times = service_times(sent.records)
  months = Set.of(times.map(((day, _)) => day.year_month())).keys()
  turn = access.take_turn_even_if_closed(edit tx, operator.company_id, months)
  placed = place_in_orders(edit tx, turn, sent.records, times)
  fresh = without_repeats(edit tx, turn, placed)
  closed = access.closed_among(edit tx, months)
  if fresh.first_where(index => closed.has(placed[index].report.day.year_month())) is some(index) {
    fail refusal(index, access.month_closed())
  }

  if fresh.first_where(index => placed[index].report.is_too_fast()) is some(index) {
    fail refusal(
      index,
      error.bad_request("That trip averages over {max_km_per_hour} km/h.", code: "too_fast"),
    )
  }

  save(edit tx, turn, fresh.map(index => copy placed[index]), fresh)
  check_quota(edit tx, turn, placed)
  Receipt { added: fresh.size, repeated: placed.size - fresh.size }
}

fn refusal(index: Int, take e: error.Error) -> error.Error {
  error.with_field(e, "records[{index}]")
}

// Returns each record's service day, and its departure in that day.
fn service_times(batch: [Sent]) -> List<(Date, Second)> {
  (clock, now) = (settings.Given<CityClock>.get(), Clock.now())
  var times = List<(Date, Second)>()
  for index, sent in batch {
    if sent.arrived_at > now {
      fail refusal(index, error.bad_request("That trip hasn't arrived yet.", code: "in_future"))
    }

    times.push(clock.locate(sent.departed_at) else fail no_order(index))
  }

  times
}

data Span is Row { id: Int, route: Text, first_day: Date, last_day: Date }

// Finds the order that each record belongs to.
fn place_in_orders(
  edit tx: Tx,
  turn: Turn,
  batch: [Sent],
  times: [(Date, Second)],
) -> List<NewRecord> {
  routes = Set.of(batch.map(sent => copy sent.route)).keys()
  spans = tx.all<Span>("""
    select id, route, first_day, last_day from {access.orders_in(turn)} where route = any({routes})
    """)
    .group_by(span => copy span.route)

  var placed = List<NewRecord>()
  for index, sent in batch {
    (day, second) = times[index]
    route_spans = spans.get(sent.route) else fail no_order(index)
    span = route_spans.first_where(each => each.first_day <= day <= each.last_day)
      else fail no_order(index)
    Sent { reference, vehicle, departed_at, arrived_at, meters, .. } = sent
    report = Report { reference, order_id: span.id, day, vehicle, departed_at, arrived_at, meters }
    placed.push(NewRecord { company_id: turn.company_id, report, second })
  }

  placed
}

fn no_order(index: Int) -> error.Error {
  refusal(
    index,
    error.conflict("Your company has no order for that route on that day.", code: "no_order"),
  )
}

// Returns the positions of the records that are new.
fn without_repeats(edit tx: Tx, turn: Turn, placed: [NewRecord]) -> List<Int> {
  saved = saved_reports(edit tx, turn, placed)
  var known = Map.of(saved, report => (copy report.reference, copy report)), fresh = List<Int>()
  for index, record in placed {
    earlier = known.get(record.report.reference) else {
      known[record.report.reference] = record.report
      fresh.push(index)
      continue
    }

    if earlier != record.report {
      fail refusal(
        index,
        error.conflict("Another record has that reference.", code: "reference_taken"),
      )
    }
  }

  fresh
}

fn saved_reports(edit tx: Tx, turn: Turn, records: [NewRecord]) -> List<Report> {
  references = records.map(record => copy record.report.reference)

  // The `limit` makes Postgres look each one up by its index. Given a long list to join or to
  // filter by, it may read every month's records.
  tx.all<Report>("""
    select reference, order_id, day, vehicle, departed_at, arrived_at, meters
    from unnest({references}::text[]) sent (wanted),
      lateral (select * from {access.records_in(turn)} where reference = sent.wanted limit 1) saved
    """)
}

// `positions` says where each record was in the upload.
fn save(edit tx: Tx, turn: Turn, records: [NewRecord], positions: [Int]) {
  if tx.insert_all(access.records_in(turn), records, "do nothing") == records.size { return }

  // The references are new, so any that were skipped broke the constraint one_trip_at_a_time.
  saved = Set.of(saved_reports(edit tx, turn, records).map(report => copy report.reference))
  skipped = records.find_where(record => not saved.has(record.report.reference))
    else panic("a record was skipped")
  fail refusal(
    positions[skipped],
    error.conflict("That bus was on another trip at the time.", code: "vehicle_busy"),
  )
}

fn check_quota(edit tx: Tx, turn: Turn, placed: [NewRecord]) {
  days = Set.of(placed.map(record => (record.report.order_id, record.report.day))).keys()
  (order_ids, dates) = (days.map(day => day.0), days.map(day => day.1))

  // Each day is counted by itself, since a join may read every month's records.
  crowded = tx.one<Int>("""
    select order_id from unnest({order_ids}::bigint[], {dates}::date[]) sent (order_id, day)
    where {max_records_a_day} < (
      select count(*) from {access.records_in(turn)} where order_id = sent.order_id and day = sent.day)
    order by order_id limit 1
    """)
  if crowded is some(order_id) {
    fail error.conflict(
      "Order {order_id} would have over {max_records_a_day} records on one day.",
      code: "too_many_records",
    )
  }
}
