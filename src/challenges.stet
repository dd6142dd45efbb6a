// Riders' representatives and auditors challenge trips that never came, and auditors settle those.
import error
import json { Json }
import sql { Row }
import time { Date }
import server/db { Page, Tx }
import server/http { Created }
import server/owned
import server/verbs { Verbs }
import ./access { Auditor, Challenger, Viewer }
import ./day_rows
import ./filings { Filings, Filter, Reason }
import ./orders { Order }
import ./priced_day
import ./service_day { ClockTime }

pub fn add_routes(edit router: http.Router<Text>) {
  router.query("GET /challenges", list_challenges)
  router.query("GET /challenges/:id", show_challenge)
  router.change("POST /challenges", file_challenge)
  router.change("POST /challenges/:id/ruling", settle)
}

pub type Status = open | upheld | dismissed
pub Status is Row

pub data Challenge is Json, Row {
  id: Int,
  company_id: Int,
  order_id: Int,
  day: Date,
  scheduled: ClockTime,
  record_id: Int?,  // The record that satisfied the trip when this was filed, if any did.
  reason: Text,
  filed_by: Int,
  filed_at: Moment,
  status: Status,
  ruling: Text?,
  settled_by: Int?,
  settled_at: Moment?,
  false_record_ids: List<Int>,  // The records that its ruling struck.
}

pub fn seen_by(viewer: Viewer) -> Filings<Challenge> {
  rows: sql.Rows<Challenge> = """
    select *, array(
      select record_id from {access.false_records(viewer)}
      where challenge_id = challenge.id order by record_id) as false_record_ids
    from {access.challenges(viewer)}
    """
  Filings { rows, day: "day" }
}

fn list_challenges(
  viewer: Viewer,
  edit tx: Tx,
  filter: Filter<Status>,
  paging: owned.Wanted<200>,
) -> Page<Challenge> {
  tx.page<Challenge>(seen_by(viewer).matching(filter), "id", paging.page())
}

fn show_challenge(viewer: Viewer, edit tx: Tx, id: Int) -> Challenge {
  error.found(tx.find<Challenge>(seen_by(viewer).rows, id))
}

data NewChallenge is Json { order_id: Int, day: Date, scheduled: ClockTime, reason: Reason }

// A trip that has no record can be challenged too, since the operator may still upload one.
fn file_challenge(filer: Challenger, edit tx: Tx, new: NewChallenge) -> Created<Challenge> {
  company_id = orders.find(edit tx, filer.viewer, new.order_id).company_id
  turn = access.take_turn(edit tx, company_id, [new.day.year_month()])

  // The order may have changed during the wait for the turn.
  order = orders.find(edit tx, filer.viewer, new.order_id)
  (day, at) = (day_rows.load_one(edit tx, filer.viewer, order, new.day), new.scheduled.second)
  if not day.is_in_timetable(at) { fail error.not_found("No trip was scheduled at that time.") }
  if not day.is_due(at) {
    fail error.conflict("A bus could still come for that trip.", code: "not_due")
  }

  record_id = priced_day.of(day).record_id_at(at)
  id = tx.execute_one<Int>("""
    insert into {access.challenges_in(turn)}
      (company_id, order_id, day, scheduled, record_id, reason, filed_by)
    values ({company_id}, {order.id}, {new.day}, {new.scheduled}, {record_id}, {new.reason}, {filer.id})
    on conflict (order_id, day, scheduled, filed_by) do nothing returning id
    """)
    else fail error.conflict("You've already challenged that trip.", code: "already_challenged")
  Created(show_challenge(filer.viewer, edit tx, id))
}

type Verdict = upheld | dismissed
Verdict is Row

data Ruling { status: Verdict, ruling: Reason, false_record_ids: List<Int>? }
  where status == :dismissed or false_record_ids is not none,
    "upholding needs false_record_ids, which may be empty",
    status == :upheld or (false_record_ids else []).is_empty(),
    "a dismissal can't have any false_record_ids"

Ruling is Json

data FalseRecord is Row { challenge_id: Int, record_id: Int, company_id: Int }

fn settle(auditor: Auditor, edit tx: Tx, id: Int, given: Ruling) -> Challenge {
  challenge = show_challenge(auditor.viewer, edit tx, id)
  company_id = challenge.company_id

  // The turn keeps the listed records from being withdrawn meanwhile. A closed month has only
  // settled challenges, which are refused as such.
  turn = access.take_turn_even_if_closed(edit tx, company_id, [challenge.day.year_month()])
  _ = tx.execute_one<Int>("""
    update {access.challenges_to_settle(auditor, turn)}
    set status = {given.status}, ruling = {given.ruling}, settled_by = {auditor.id}, settled_at = now()
    where id = {id} and status = 'open' returning id
    """)
    else fail error.conflict("That challenge has been settled.", code: "already_settled")

  listed = Set.of(given.false_record_ids else []).keys()
  refuse_out_of_reach(edit tx, auditor.viewer, challenge, listed)
  _ = tx.insert_all(
    access.false_records_to_add(auditor, turn),
    listed.map(record_id => FalseRecord { challenge_id: id, record_id, company_id }),
  )
  show_challenge(auditor.viewer, edit tx, id)
}

fn refuse_out_of_reach(edit tx: Tx, viewer: Viewer, challenge: Challenge, record_ids: [Int]) {
  order = orders.find(edit tx, viewer, challenge.order_id)
  loaded = day_rows.load_one(edit tx, viewer, order, challenge.day)
  in_reach = loaded.records_in_reach(challenge.scheduled.second)
  if record_ids.first_where(id => not in_reach.has(id)) is some(id) {
    fail error.conflict(
      "Record {id} isn't one of that order and day that left within the trip's max_ limits.",
      code: "record_out_of_reach",
    )
  }
}
