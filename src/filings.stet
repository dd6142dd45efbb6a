// What challenges and excuses have in common: each is filed about an order's trips in one month,
// and is open until an auditor settles it.
import sql { Row }
import time { YearMonth }
import server/db { Tx }
import server/http

pub type Reason = Text where 1 <= it.char_count() <= 5000

pub data Filter<S> { status: S? = none, month: YearMonth? = none, order_id: Int? = none }

pub Filter<S: http.Query> is http.Query

// Some challenges, or some excuses. `day` is the column that says which month each is in.
pub data Filings<T> { rows: sql.Rows<T>, day: sql.Fragment<T> }

pub fn Filings.matching<T: sql.Named, S: Row + sql.Hole>(self, filter: Filter<S>) -> sql.Rows<T> {
  var rows = if filter.month is some(month) { @in_month(month) } else { @rows }
  if filter.status is some(status) { rows = rows.where("status = {status}") }
  if filter.order_id is some(order_id) { rows = rows.where("order_id = {order_id}") }
  rows
}

pub fn Filings.first_open<T: sql.Named>(self, edit tx: Tx, month: YearMonth) -> Int? {
  tx.one<Int>("select id from {@in_month(month)} where status = 'open' order by id limit 1")
}

fn Filings.in_month<T: sql.Named>(self, month: YearMonth) -> sql.Rows<T> {
  @rows.where("{@day} between {month.first_day()} and {month.last_day()}")
}
