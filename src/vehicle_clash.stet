// No month is closed that pays for one vehicle on two trips at once. An upload is only checked
// against its own company's records, or it would reveal the others', so a closing checks them all.
import error
import sql { Row }
import time { Date }
import server/db { Tx }
import ./access { Auditor, Viewer }
import ./closed_days { SavedDays }
import ./day_rows
import ./orders
import ./priced_day
import ./service_day

data Clash is Row { earlier_id: Int, later_id: Int }

// If any two of a vehicle's trips overlap, so do two that follow each other in order of departure.
// The paid records come from the saved days, since a large month's wouldn't fit in memory.
pub fn refuse_any(edit tx: Tx, auditor: Auditor, saved: SavedDays) {
  month = saved.month

  // Without the last `order by`, Postgres bets on an early clash, and its plan is quadratic for a
  // city that has none. The first keeps it reading records that were uploaded together.
  clash = tx.one<Clash>("""
    select earlier_id, later_id from (
      select lag(id) over by_vehicle as earlier_id, id as later_id,
        departed_at < lag(arrived_at) over by_vehicle as is_overlap
      from (select paid_record_ids from {access.closed_days(auditor.viewer)} where month = {month} order by day) days
      join {access.records(auditor.viewer)} on id = any(paid_record_ids)
      window by_vehicle as (partition by vehicle collate "C" order by departed_at, id)) pairs
    where is_overlap order by later_id limit 1
    """)
    else return
  Clash { earlier_id, later_id } = clash
  earlier = describe_paid_trip(edit tx, auditor.viewer, earlier_id)
  later = describe_paid_trip(edit tx, auditor.viewer, later_id)
  fail error.conflict(
    "Records {earlier_id} and {later_id} have one vehicle on two trips at once: {earlier}, and {later}.",
    code: "vehicle_clash",
  )
}

data RecordDay is Row { id: Int, order_id: Int, day: Date }

// Names the trip that the record satisfies, with all that a challenge to it needs.
fn describe_paid_trip(edit tx: Tx, viewer: Viewer, record_id: Int) -> error.Sentence {
  RecordDay { order_id, day, .. } = tx.find<RecordDay>(access.records(viewer), record_id)
    else panic("a closing keeps its month's records")
  loaded = day_rows.load_one(edit tx, viewer, orders.find(edit tx, viewer, order_id), day)
  trip = priced_day.of(loaded).trip_served_by(record_id) else panic("the record was paid")
  "record {record_id} on order {order_id}'s {service_day.describe(day, trip.at)}"
}
