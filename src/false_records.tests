// Which records an upheld challenge strikes.
import json
import keys
import server/scenarios { Reply }
import ./main { with_server }
import ./one_day { at, challenge, record, summary }
import ./scenes { City, new_city, rule, send, test_keys }

with scenarios
with Keys, keys.KeyChecks = test_keys()

// A ruling has no way yet to say which records the auditor found to be false.
fn uphold(city: City, id: Int, _false_ids: [Int]) -> Reply { rule(city.auditor, id, "upheld") }

test "a false record is struck, whether it was uploaded before or after the filing" {
  with_server(() => {
    (city, order) = (new_city(), one_day.order(1, "A", "08:00 08:05"))
    false_record = [record("A", "V1", at("08:05:00"))]
    if each(true, false) { _ = send(city.operator, false_record) }
    _ = challenge(city.representative, order, "08:05")
    expect send(city.operator, false_record).status() == 200

    expect uphold(city, 1, [1]).status() == 200
    expect summary(order) == "missing struck -4000"
    withdrawal = city.operator.delete("/records/1")
    expect withdrawal.status() == 409 and withdrawal.text_at("code") == "challenged"
  })
}

test "a real late bus isn't struck for being nearest to the skipped trip" {
  with_server(() => {
    (city, order) = (new_city(), one_day.order(1, "A", "08:00 08:10"))
    _ = send(city.operator, [record("A", "V1", at("08:09:00"))])
    expect challenge(city.representative, order, "08:10").int_at("record_id") == 1

    expect uphold(city, 1, []).int_at("record_id") == 1
    expect summary(order) == "served struck 2500"
    expect city.operator.delete("/records/1").text_at("code") == "challenged"
  })
}

data Bus { is_sent_before_filing: Bool, is_false: Bool }

// Each of these is within the max_ limits of all three trips.
const departures = ["08:05:00", "08:06:00", "08:10:00", "08:15:00"]

test "a day is paid as if just its false records had never been sent" (buses: [Bus?; 4]) {
  set_time_limit(120s)
  with_server(() => {
    city = new_city()
    for number, scheduled in ["08:00", "08:05", "08:10"] {
      (route, twin_route) = ("A{number}", "B{number}")
      order = one_day.order(1, route, "08:00 08:05 08:10")
      twin = one_day.order(1, twin_route, "08:00 08:05 08:10")

      // The twin's trip is struck before it has any record, and then it gets the real ones.
      _ = uphold(city, challenge(city.representative, twin, scheduled).int_at("id"), [])
      _ = send_buses(city, twin_route, buses, bus => not bus.is_false)

      var sent = send_buses(city, route, buses, bus => bus.is_sent_before_filing)
      filed = challenge(city.representative, order, scheduled)
      sent += send_buses(city, route, buses, bus => not bus.is_sent_before_filing)
      false_ids = sent.filter(((_, bus)) => bus.is_false).map(((id, _)) => id)
      expect uphold(city, filed.int_at("id"), false_ids).status() == 200
      expect summary(order) == summary(twin)

      evidence = json.parse(filed.body).at("record_id").opt_int()
      for (id, bus) in sent {
        is_kept = bus.is_false or evidence == id
        expect city.operator.delete("/records/{id}").status() == if is_kept { 409 } else { 204 }
      }
    }
  })
}

// Returns each bus that it sent, with its record's id.
fn send_buses(
  city: City,
  route: Str,
  buses: [Bus?],
  is_wanted: fn(Bus) -> Bool,
) -> List<(Int, Bus)> {
  var sent = List<(Int, Bus)>()
  for index, drawn in buses {
    if drawn is some(bus) and is_wanted(bus) {
      _ = send(city.operator, [record(route, "{route}V{index}", at(departures[index]))])
      saved = city.operator.get("/records")
      sent.push((saved.int_at("items.{saved.int_at("items.size") - 1}.id"), bus))
    }
  }

  sent
}
