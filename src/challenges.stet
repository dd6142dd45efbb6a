// Riders' representatives challenge trips that never came, and auditors settle those challenges.
import error
import json { Json }
import sql { Row }
import time { Date, YearMonth }
import server/db { Page, Tx }
import server/http { Created }
import server/owned
import server/verbs { Verbs }
import ./access { Auditor, Representative, Viewer }
import ./days
import ./orders { Order }
import ./pricing
import ./service_day { ClockTime }

pub fn add_routes(edit router: http.Router<Text>) {
  router.query("GET /challenges", list_challenges)
  router.query("GET /challenges/:id", show_challenge)
  router.change("POST /challenges", file_challenge)
  router.change("POST /challenges/:id/ruling", settle)
}

type Status = open | upheld | dismissed
Status is Row

data Challenge is Json, Row {
  id: Int,
  company_id: Int,
  order_id: Int,
  day: Date,
  scheduled: ClockTime,
  record_id: Int?,  // The record that satisfied the trip when this was filed, if any did.
  reason: Text,
  filed_by: Int,
  filed_at: Moment,
  status: Status,
  ruling: Text?,
  settled_by: Int?,
  settled_at: Moment?,
}

data Filter is http.Query {
  status: Status? = none,
  month: YearMonth? = none,
  order_id: Int? = none,
}

fn list_challenges(
  viewer: Viewer,
  edit tx: Tx,
  filter: Filter,
  paging: owned.Wanted<200>,
) -> Page<Challenge> {
  var rows = access.challenges(viewer)
  if filter.status is some(status) { rows = rows.where("status = {status}") }
  if filter.order_id is some(order_id) { rows = rows.where("order_id = {order_id}") }
  if filter.month is some(month) {
    rows = rows.where("day between {month.first_day()} and {month.last_day()}")
  }

  tx.page<Challenge>(rows, "id", paging.page())
}

fn show_challenge(viewer: Viewer, edit tx: Tx, id: Int) -> Challenge {
  error.found(tx.find<Challenge>(access.challenges(viewer), id))
}

type Reason = Text where 1 <= it.char_count() <= 5000

data NewChallenge is Json { order_id: Int, day: Date, scheduled: ClockTime, reason: Reason }

// A trip that has no record can be challenged too, since the operator may still upload one.
fn file_challenge(filer: Representative, edit tx: Tx, new: NewChallenge) -> Created<Challenge> {
  company_id = orders.find(edit tx, filer.viewer, new.order_id).company_id
  turn = access.take_turn(edit tx, company_id, [new.day.year_month()])

  // The order may have changed during the wait for the turn.
  order = orders.find(edit tx, filer.viewer, new.order_id)
  loaded = days.load_one(edit tx, filer.viewer, order, new.day)
  index = loaded.route_day.trips.find_where(trip => trip.at == new.scheduled.second)
    else fail error.not_found("No trip was scheduled at that time.")
  if not loaded.is_due(loaded.route_day.trips[index]) {
    fail error.conflict("A bus could still come for that trip.", code: "not_due")
  }

  record_id = pricing.assess(loaded.route_day)[index].run.map(run => loaded.record_ids[run])
  added = tx.execute_one<Challenge>("""
    insert into {access.challenges_in(turn)}
      (company_id, order_id, day, scheduled, record_id, reason, filed_by)
    values ({company_id}, {order.id}, {new.day}, {new.scheduled}, {record_id}, {new.reason}, {filer.id})
    on conflict (order_id, day, scheduled, filed_by) do nothing returning *
    """)
  Created(
    added
      else fail error.conflict("You've already challenged that trip.", code: "already_challenged")
  )
}

type Verdict = upheld | dismissed
Verdict is Row

data Ruling is Json { status: Verdict, ruling: Reason }

fn settle(auditor: Auditor, edit tx: Tx, id: Int, given: Ruling) -> Challenge {
  challenges = access.challenges_to_settle(auditor)
  _ = error.found(tx.find<Challenge>(challenges, id))
  tx.execute_one<Challenge>("""
    update {challenges}
    set status = {given.status}, ruling = {given.ruling}, settled_by = {auditor.id}, settled_at = now()
    where id = {id} and status = 'open' returning *
    """)
    else fail error.conflict("That challenge has been settled.", code: "already_settled")
}
