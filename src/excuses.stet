// A company asks to be excused for some trips, as for a flood, and an auditor grants or refuses
// that.
import error
import format { Flat }
import json { AsText, Json }
import sql { Row }
import server/db { Page, Tx }
import server/http { Created }
import server/owned
import server/row
import server/verbs { Verbs }
import ./access { Auditor, Operator, Turn, Viewer }
import ./bounds { Bounds }
import ./day_rows
import ./filings { Filings, Filter, Reason }
import ./orders { Order }

pub fn add_routes(edit router: http.Router<Text>) {
  router.query("GET /excuses", list_excuses)
  router.query("GET /excuses/:id", show_excuse)
  router.change("POST /excuses", file_excuse)
  router.change("POST /excuses/:id/ruling", settle)
  router.change("DELETE /excuses/:id", withdraw)
}

type Status = open | granted | refused
Status is Row

data Excuse is Json, Row {
  id: Int,
  company_id: Int,
  order_id: Int,
  asked: Flat<Bounds>,
  reason: Text,
  filed_by: Int,
  filed_at: Moment,
  status: Status,
  granted: AsText<Bounds>?,
  ruling: Text?,
  settled_by: Int?,
  settled_at: Moment?,
}

pub fn seen_by(viewer: Viewer) -> Filings<access.Excuses> {
  Filings { rows: access.excuses(viewer), day: "first_day" }
}

fn list_excuses(
  viewer: Viewer,
  edit tx: Tx,
  filter: Filter<Status>,
  paging: owned.Wanted<200>,
) -> Page<Excuse> {
  tx.page<Excuse>(seen_by(viewer).matching(filter), "id", paging.page())
}

fn show_excuse(viewer: Viewer, edit tx: Tx, id: Int) -> Excuse {
  error.found(tx.find<Excuse>(access.excuses(viewer), id))
}

// ## Asking

data NewExcuse { order_id: Int, asked: Flat<Bounds>, reason: Reason }
  where asked.value.first_day.year_month() == asked.value.last_day.year_month(),
    "first_day and last_day must be in one month"

NewExcuse is Json

fn file_excuse(filer: Operator, edit tx: Tx, new: NewExcuse) -> Created<Excuse> {
  asked = new.asked.value
  month = asked.first_day.year_month()

  // A 404 comes before month_closed.
  turn = access.take_turn_even_if_closed(edit tx, filer.company_id, [month])
  order = orders.find(edit tx, filer.viewer, new.order_id)
  if asked.first_day < order.first_day or asked.last_day > order.last_day {
    fail error.not_found("The order doesn't cover all of those days.")
  }

  (day, at) = asked.trips_in(order.timetables.value).max()
    else fail error.not_found("No trip was scheduled at those times.")
  access.refuse_closed(edit tx, [month])
  if not day_rows.load_one(edit tx, filer.viewer, order, day).is_due(at) {
    fail error.conflict("A bus could still come for the last of those trips.", code: "not_due")
  }

  refuse_already_asked(edit tx, turn, order, asked)
  Created(row.required(tx.execute_one<Excuse>("""
    insert into {access.excuses_in(turn)}
      (company_id, order_id, first_day, last_day, from_time, through_time, reason, filed_by)
    values ({turn.company_id}, {order.id}, {asked.first_day}, {asked.last_day},
      {asked.from}, {asked.through}, {new.reason}, {filer.id})
    returning *
    """)))
}

data Request is Row { id: Int, asked: Bounds }

// Two excuses may overlap where no trip is scheduled.
fn refuse_already_asked(edit tx: Tx, turn: Turn, order: Order, asked: Bounds) {
  others = tx.all<Request>("""
    select id, first_day, last_day, from_time, through_time from {access.excuses_in(turn)}
    where order_id = {order.id} and first_day <= {asked.last_day} and last_day >= {asked.first_day}
    order by id
    """)
  for other in others {
    if other.asked.overlap(asked) is some(both)
        and not both.trips_in(order.timetables.value).is_empty() {
      fail error.conflict("Excuse {other.id} asked for one of those trips.", code: "already_asked")
    }
  }
}

// ## Settling and withdrawing

type Verdict = granted | refused
Verdict is Row

data Ruling { status: Verdict, ruling: Reason, granted: Bounds? }
  where status == :granted or granted is none, "a refusal can't have any granted bounds"

Ruling is Json

fn settle(auditor: Auditor, edit tx: Tx, id: Int, given: Ruling) -> Excuse {
  (turn, excuse) = take_turn_while_open(edit tx, auditor.viewer, id)
  bounds = given.granted else excuse.asked.value
  if not excuse.asked.value.includes(bounds) {
    fail error.conflict("A grant can't go beyond what was asked.", code: "beyond_request")
  }

  granted: AsText<Bounds>? = if given.status == :granted { AsText(bounds) } else { none }
  row.required(tx.execute_one<Excuse>("""
    update {access.excuses_to_settle(auditor, turn)}
    set status = {given.status}, granted = {granted}, ruling = {given.ruling},
      settled_by = {auditor.id}, settled_at = now()
    where id = {id} returning *
    """))
}

fn withdraw(operator: Operator, edit tx: Tx, id: Int) {
  (turn, _) = take_turn_while_open(edit tx, operator.viewer, id)
  tx.must_change("delete from {access.excuses_in(turn)} where id = {id}")
}

// A closed month has only settled excuses, which are refused as such.
fn take_turn_while_open(edit tx: Tx, viewer: Viewer, id: Int) -> (Turn, Excuse) {
  Excuse { company_id, asked, .. } = show_excuse(viewer, edit tx, id)
  turn = access.take_turn_even_if_closed(edit tx, company_id, [asked.value.first_day.year_month()])

  // It may have been settled or withdrawn during the wait for the turn.
  excuse = show_excuse(viewer, edit tx, id)
  if excuse.status != :open {
    fail error.conflict("That excuse has been settled.", code: "already_settled")
  }

  (turn, excuse)
}
