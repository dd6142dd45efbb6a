// Which rush buses stop a quiet bus from being a rush trip's own.
import keys
import server/scenarios
import ./main { with_server }
import ./scenes {
  challenge, dec_1, local, new_city, new_order, record, rule, send, send_in_each_way, test_keys,
  weekdays,
}
import ./shown_days { summary, vehicles, view }

with scenarios
with Keys, keys.KeyChecks = test_keys()

test "a bus that broke down doesn't get its punctual replacement fined" {
  with_server(() => {
    (city, order) = (new_city(), new_order(1, "A", dec_1, weekdays("08:58")))
    broken = record("A", "BROKEN", local(dec_1, "08:58"), meters: 100)
    send_in_each_way(city.operator, broken, record("A", "SPARE", local(dec_1, "09:01")))
    expect vehicles(order, dec_1) == "SPARE" and summary(order, dec_1) == "served 5000"
    expect view(order, dec_1).int_at("unmatched_record_ids.size") == 1
  })
}

test "a nearer rush bus takes the trip only if it covered the minimum" {
  with_server(() => {
    (city, order) = (new_city(), new_order(1, "A", dec_1, weekdays("07:00")))
    (meters, owed) = each((1999, "QUIET served 5000"), (2000, "RUSH served 1000"))
    rush = record("A", "RUSH", local(dec_1, "07:00:20"), meters: meters)
    send_in_each_way(city.operator, record("A", "QUIET", local(dec_1, "06:59:30")), rush)
    expect "{vehicles(order, dec_1)} {summary(order, dec_1)}" == owed
  })
}

test "a nearer rush bus that's long enough still counts once it's struck" {
  with_server(() => {
    (city, order) = (new_city(), new_order(1, "A", dec_1, weekdays("07:00 07:05")))
    _ = send(city.operator, [
      record("A", "QUIET", local(dec_1, "06:59:30")),
      record("A", "RUSH", local(dec_1, "07:00:20")),
    ])
    _ = challenge(city.representative, order, dec_1, "07:05")
    _ = rule(city.auditor, 1, "upheld", [2])
    expect summary(order, dec_1) == "missing struck -4000"
  })
}
