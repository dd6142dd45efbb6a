// A closed month's days never change. A test has only one build, so it stands in for a later one's
// rules by changing what a day is worked out from, with the database's guards turned off.
import keys
import sql
import server/db { Db }
import server/scenarios { start }
import server/test_db
import ./main { with_server }
import ./one_day { at, record, summary, view }
import ./scenes { new_city, send, test_keys }

with scenarios
with Keys, keys.KeyChecks = test_keys()

fn restart_after(changes: [sql.Statement]) {
  with db.Pool = db.new_pool(), Db = test_db.of_scene() {
    _ = db.execute("alter table contract disable trigger user")
    for change in changes { _ = db.execute(change) }
  }

  start([])
}

test "a closed day still shows the bus that was paid, once another would be picked" {
  with_server(() => {
    (city, order) = (new_city(), one_day.order(1, "A", "07:00"))
    _ = send(city.operator, [
      record("A", "V1", at("06:59:20")),
      record("A", "V2", at("06:59:40"), meters: 3000),
    ])
    closed = city.auditor.post("/months/2026-12/close", "")
    expect closed.int_at("payments.0.payable_centavos") == 5000

    restart_after(["update contract set on_time_early_seconds = 30"])
    expect summary(order) == "served 5000" and view(order).int_at("trips.0.record_id") == 1
  })
}
