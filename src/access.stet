// Who is calling, and which rows they may reach. A statement can only take a table from one of
// these functions.

import error
import json { Json }
import keys
import sql { Row }
import time { YearMonth }
import server/auth
import server/db { Tx }
import server/http { SignedIn, Staff }
import server/row
import server/tables
import server/verbs

// ## Callers

// The library knows a role by its number, and takes the last one as its `Staff`. No role includes
// another's work, so an admin can't settle a challenge.
pub type Role = representative | operator | auditor | admin
pub Role is Json
pub Role is Row

// The migration that creates the accounts adds this one.
pub const first_admin_id = 1

data Identity is Row { id: Int, role: Role, company_id: Int? }

// The first admin's token is a setting. Every other is stored, as its hash.
pub fn sign_in(request: http.SignInRequest, admin_token: keys.Key) -> auth.SignIn<Text> {
  proof = auth.verify_key("ADMIN_TOKEN", request.bearer(), admin_token) catch e {
    return auth.key_unavailable(e)
  }

  if proof is not none {
    return auth.by_proof_lookup(proof, _ => :found("{first_admin_id}", Int(Role.admin)))
  }

  auth.by_hash(request.bearer(), hash => {
    owner = Accounts.whole().find_by_token<Identity>("token_hash", hash) else return :unknown
    :found("{owner.id}", Int(owner.role))
  })
}

fn identify(edit tx: Tx, by: SignedIn<Text>) -> Identity {
  id = by.id.to_int() else panic("sign_in gives an account's id")
  row.required(tx.find<Identity>(Accounts.rows(), id))
}

// Anyone who's signed in. An operator sees only their own company, and the others see the city.
pub check Viewer { identity: Identity }

pub Viewer is verbs.Caller<Text> {
  checks = []
  fn admit(take by: SignedIn<Text>, _: (), edit tx: Tx) -> Viewer {
    Viewer { identity: identify(edit tx, by) }
  }
}

// For an upgrade, which has no caller.
pub fn whole_city() -> Viewer {
  Viewer { identity: Identity { id: first_admin_id, role: :admin, company_id: none } }
}

pub check Operator { pub id: Int, pub company_id: Int, pub viewer: Viewer }

pub Operator is verbs.Caller<Text> {
  checks = ["operator"]
  fn admit(take by: SignedIn<Text>, _: (), edit tx: Tx) -> Operator {
    identity = identify_as(edit tx, by, :operator)
    company_id = identity.company_id else panic("an operator has a company")
    Operator { id: identity.id, company_id, viewer: Viewer { identity } }
  }
}

pub check Challenger { pub id: Int, pub viewer: Viewer }

pub Challenger is verbs.Caller<Text> {
  checks = ["representative or auditor"]
  fn admit(take by: SignedIn<Text>, _: (), edit tx: Tx) -> Challenger {
    identity = identify(edit tx, by)
    if identity.role is not :representative | :auditor {
      fail error.forbidden("That's only for the representative and auditor roles.")
    }

    Challenger { id: identity.id, viewer: Viewer { identity } }
  }
}

pub check Auditor { pub id: Int, pub viewer: Viewer }

pub Auditor is verbs.Caller<Text> {
  checks = ["auditor"]
  fn admit(take by: SignedIn<Text>, _: (), edit tx: Tx) -> Auditor {
    identity = identify_as(edit tx, by, :auditor)
    Auditor { id: identity.id, viewer: Viewer { identity } }
  }
}

fn identify_as(edit tx: Tx, by: SignedIn<Text>, role: Role) -> Identity {
  identity = identify(edit tx, by)
  if identity.role != role { fail error.forbidden("That's only for the {role} role.") }
  identity
}

// ## Turns
// Whatever could change a payment takes a turn first, and closing a month waits for those. Months
// are locked before the company, so that a write which waits for a closing holds up no other.

// Shows that, until the transaction ends, no month that was named can be closed, and nobody else
// can change this company's trips.
pub check Turn { pub company_id: Int }

pub fn take_turn(edit tx: Tx, company_id: Int, months: [YearMonth]) -> Turn {
  turn = take_turn_even_if_closed(edit tx, company_id, months)
  refuse_closed(edit tx, months)
  turn
}

// This leaves closed months to its caller. One that may change nothing in a month, or has refusals
// that come first, asks `closed_among` or `refuse_closed` later. One that only changes an open
// challenge or excuse needn't ask, since a closed month has none.
pub fn take_turn_even_if_closed(edit tx: Tx, company_id: Int, months: [YearMonth]) -> Turn {
  for lock in Set.of(months.map(lock_number)).keys().sorted() {
    tx.execute("select pg_advisory_xact_lock_shared(hashtext(current_schema()), {lock}::int)")
  }

  _ = row.required(
    tx.execute_one<Int>(
      "select id from {Companies.rows()} where id = {company_id} for no key update"
    )
  )
  Turn { company_id }
}

// Shows that every turn in the month has ended, and that no other can begin until the transaction
// ends. The month may be open or closed.
pub check MonthLock { pub month: YearMonth }

pub fn lock_month(edit tx: Tx, month: YearMonth) -> MonthLock {
  tx.execute("select pg_advisory_xact_lock(hashtext(current_schema()), {lock_number(month)}::int)")
  MonthLock { month }
}

// Shows that an auditor has locked a month that's still open.
pub check Closing { pub month: YearMonth, pub lock: MonthLock }

pub fn begin_closing(edit tx: Tx, _: Auditor, month: YearMonth) -> Closing {
  lock = lock_month(edit tx, month)
  refuse_closed(edit tx, [month])
  Closing { month, lock }
}

// Every January shares a lock, so an order of any length needs twelve at most. The triggers in
// database.stet take the same locks.
fn lock_number(month: YearMonth) -> Int { month.month }

pub fn refuse_closed(edit tx: Tx, months: [YearMonth]) {
  if not closed_among(edit tx, months).is_empty() { fail month_closed() }
}

pub fn closed_among(edit tx: Tx, months: [YearMonth]) -> List<YearMonth> {
  tx.all<YearMonth>("select month from {closed_months()} where month = any({months})")
}

pub fn month_closed() -> error.Error {
  error.conflict("That month is closed.", code: "month_closed")
}

// ## Tables

pub type Accounts {}
Accounts is tables.Shared { name = "account" }

pub fn accounts(_: Staff<Text>) -> sql.Writable<Accounts, sql.Everyone> { Accounts.rows() }

pub type Companies {}
Companies is tables.Shared { name = "company" }

pub fn companies_for_admin(_: Staff<Text>) -> sql.Writable<Companies, sql.Everyone> {
  Companies.rows()
}

pub fn companies(viewer: Viewer) -> sql.Rows<Companies> {
  own = viewer.identity.company_id else return Companies.rows().read_only()
  Companies.rows().where("id = {own}").read_only()
}

fn seen_by<T: sql.Named>(viewer: Viewer, take rows: sql.Writable<T, sql.Everyone>) -> sql.Rows<T> {
  own = viewer.identity.company_id else return rows.read_only()
  rows.where("company_id = {own}").read_only()
}

pub type Contracts {}
Contracts is tables.Shared { name = "contract" }

pub fn contracts(viewer: Viewer) -> sql.Rows<Contracts> { seen_by(viewer, Contracts.rows()) }

pub fn contracts_for_admin(_: Staff<Text>) -> sql.Writable<Contracts, sql.Everyone> {
  Contracts.rows()
}

pub type Orders {}
Orders is tables.Shared { name = "service_order" }

pub fn orders(viewer: Viewer) -> sql.Rows<Orders> { seen_by(viewer, Orders.rows()) }

pub fn orders_for_admin(_: Staff<Text>) -> sql.Rows<Orders> { Orders.rows().read_only() }

pub fn orders_in(turn: Turn) -> sql.Writable<Orders, sql.Everyone> {
  Orders.rows().where("company_id = {turn.company_id}")
}

pub type Records {}
Records is tables.Shared { name = "record" }

pub fn records(viewer: Viewer) -> sql.Rows<Records> { seen_by(viewer, Records.rows()) }

pub fn own_records(operator: Operator) -> sql.Rows<Records> {
  Records.rows().where("company_id = {operator.company_id}").read_only()
}

pub fn records_in(turn: Turn) -> sql.Writable<Records, sql.Everyone> {
  Records.rows().where("company_id = {turn.company_id}")
}

pub type Challenges {}
Challenges is tables.Shared { name = "challenge" }

pub fn challenges(viewer: Viewer) -> sql.Rows<Challenges> { seen_by(viewer, Challenges.rows()) }

pub fn challenges_in(turn: Turn) -> sql.Writable<Challenges, sql.Everyone> {
  Challenges.rows().where("company_id = {turn.company_id}")
}

pub fn challenges_to_settle(_: Auditor, turn: Turn) -> sql.Writable<Challenges, sql.Everyone> {
  challenges_in(turn)
}

// The records that each upheld challenge lists.
pub type FalseRecords {}
FalseRecords is tables.Shared { name = "false_record" }

pub fn false_records(viewer: Viewer) -> sql.Rows<FalseRecords> {
  seen_by(viewer, FalseRecords.rows())
}

pub fn false_records_in(turn: Turn) -> sql.Rows<FalseRecords> {
  FalseRecords.rows().where("company_id = {turn.company_id}").read_only()
}

pub fn false_records_to_add(_: Auditor, _: Turn) -> sql.Writable<FalseRecords, sql.Everyone> {
  FalseRecords.rows()
}

pub type Excuses {}
Excuses is tables.Shared { name = "excuse" }

pub fn excuses(viewer: Viewer) -> sql.Rows<Excuses> { seen_by(viewer, Excuses.rows()) }

pub fn excuses_in(turn: Turn) -> sql.Writable<Excuses, sql.Everyone> {
  Excuses.rows().where("company_id = {turn.company_id}")
}

pub fn excuses_to_settle(_: Auditor, turn: Turn) -> sql.Writable<Excuses, sql.Everyone> {
  excuses_in(turn)
}

pub type ClosedMonths {}
ClosedMonths is tables.Shared { name = "closed_month" }

pub fn closed_months() -> sql.Rows<ClosedMonths> { ClosedMonths.rows().read_only() }

pub fn closed_months_to_add(_: Closing) -> sql.Writable<ClosedMonths, sql.Everyone> {
  ClosedMonths.rows()
}

pub type ClosedDays {}
ClosedDays is tables.Shared { name = "closed_day" }

pub fn closed_days(viewer: Viewer) -> sql.Rows<ClosedDays> { seen_by(viewer, ClosedDays.rows()) }

pub fn closed_days_to_add(_: MonthLock) -> sql.Writable<ClosedDays, sql.Everyone> {
  ClosedDays.rows()
}

pub type Payments {}
Payments is tables.Shared { name = "payment" }

pub fn payments(viewer: Viewer) -> sql.Rows<Payments> { seen_by(viewer, Payments.rows()) }

pub fn payments_to_add(_: Closing) -> sql.Writable<Payments, sql.Everyone> { Payments.rows() }

pub type RouteHours {}
RouteHours is tables.Shared { name = "route_hour" }

pub fn route_hours(viewer: Viewer) -> sql.Rows<RouteHours> { seen_by(viewer, RouteHours.rows()) }

pub fn route_hours_to_add(_: Closing) -> sql.Writable<RouteHours, sql.Everyone> {
  RouteHours.rows()
}

// This has one row, which main adds or compares with its setting before there's any caller.
pub type TimeZone {}
TimeZone is tables.Shared { name = "time_zone" }

pub fn time_zone() -> sql.Writable<TimeZone, sql.Everyone> { TimeZone.rows() }
