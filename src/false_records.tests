// Which records an upheld challenge strikes.
import keys
import server/scenarios { Reply }
import ./main { with_server }
import ./one_day { at, challenge, record, summary }
import ./scenes { City, new_city, rule, send, test_keys }

with scenarios
with Keys, keys.KeyChecks = test_keys()

// A ruling has no way yet to say which records the auditor found to be false.
fn uphold(city: City, id: Int, _false_ids: [Int]) -> Reply { rule(city.auditor, id, "upheld") }

test "a false record is struck, whether it was uploaded before or after the filing" {
  with_server(() => {
    (city, order) = (new_city(), one_day.order(1, "A", "08:00 08:05"))
    false_record = [record("A", "V1", at("08:05:00"))]
    if each(true, false) { _ = send(city.operator, false_record) }
    _ = challenge(city.representative, order, "08:05")
    expect send(city.operator, false_record).status() == 200

    expect uphold(city, 1, [1]).status() == 200
    expect summary(order) == "missing struck -4000"
    withdrawal = city.operator.delete("/records/1")
    expect withdrawal.status() == 409 and withdrawal.text_at("code") == "challenged"
  })
}

test "a real late bus isn't struck for being nearest to the skipped trip" {
  with_server(() => {
    (city, order) = (new_city(), one_day.order(1, "A", "08:00 08:10"))
    _ = send(city.operator, [record("A", "V1", at("08:09:00"))])
    expect challenge(city.representative, order, "08:10").int_at("record_id") == 1

    expect uphold(city, 1, []).int_at("record_id") == 1
    expect summary(order) == "served struck 2500"
    expect city.operator.delete("/records/1").text_at("code") == "challenged"
  })
}
