// Which records an upheld challenge strikes.
import json
import keys
import sql
import tasks
import server/scenarios { Reply }
import ./main { with_server, with_upgrade }
import ./scenes {
  City, admin, challenge, dec_1, feb_1, feb_2, local, new_account, new_city, new_order, record,
  rule, send, test_keys, weekdays,
}
import ./shown_days { summary }

with scenarios
with Keys, keys.KeyChecks = test_keys()

fn uphold(city: City, id: Int, false_ids: [Int]) -> Reply {
  rule(city.auditor, id, "upheld", false_ids)
}

test "a false record is struck, whether it was uploaded before or after the filing" {
  with_server(() => {
    (city, order) = (new_city(), new_order(1, "A", dec_1, weekdays("08:00 08:05")))
    false_record = [record("A", "V1", local(dec_1, "08:05"))]
    if each(true, false) { _ = send(city.operator, false_record) }
    _ = challenge(city.representative, order, dec_1, "08:05")
    expect send(city.operator, false_record).status() == 200

    expect uphold(city, 1, [1]).status() == 200
    expect summary(order, dec_1) == "missing struck -4000"
    withdrawal = city.operator.delete("/records/1")
    expect withdrawal.status() == 409 and withdrawal.text_at("code") == "challenged"
  })
}

test "a real late bus isn't struck for being nearest to the skipped trip" {
  with_server(() => {
    (city, order) = (new_city(), new_order(1, "A", dec_1, weekdays("08:00 08:10")))
    _ = send(city.operator, [record("A", "V1", local(dec_1, "08:09"))])
    expect challenge(city.representative, order, dec_1, "08:10").int_at("record_id") == 1

    expect uphold(city, 1, []).int_at("record_id") == 1
    expect summary(order, dec_1) == "served struck 2500"
    expect city.operator.delete("/records/1").text_at("code") == "challenged"
  })
}

test "a struck record still keeps its bus busy" {
  with_server(() => {
    city = new_city()
    orders = ["E", "F"].map(route => new_order(1, route, dec_1, weekdays("08:00")))
    _ = send(city.operator, [record("E", "BUS1", local(dec_1, "08:00"))])
    _ = challenge(city.representative, orders[0], dec_1, "08:00")
    expect uphold(city, 1, [1]).status() == 200

    refused = send(city.operator, [record("F", "BUS1", local(dec_1, "08:00"), reference: "true")])
    expect refused.status() == 409 and refused.text_at("code") == "vehicle_busy"
    expect orders.map(order => summary(order, dec_1)).join(", ") == "struck -2000, missing -2000"
  })
}

test "a ruling strikes just the records that it lists, and shows each once, in order" {
  with_server(() => {
    (city, order) = (new_city(), new_order(1, "A", dec_1, weekdays("08:00 08:05")))
    _ = send(city.operator, [
      record("A", "V1", local(dec_1, "08:05")),
      record("A", "V2", local(dec_1, "08:06")),
    ])
    expect challenge(city.representative, order, dec_1, "08:05").json_at("false_record_ids") == "[]"
    if each(true, false) {
      expect uphold(city, 1, [2, 1, 2]).json_at("false_record_ids") == "[1,2]"
      expect city.operator.get("/challenges/1").json_at("false_record_ids") == "[1,2]"
      expect city.operator.get("/challenges").json_at("items.0.false_record_ids") == "[1,2]"
    } else {
      expect uphold(city, 1, [1]).json_at("false_record_ids") == "[1]"
      expect summary(order, dec_1) == "served struck 2500"

      // Another challenge may list a record that's struck already.
      _ = challenge(new_account("rosa", "representative"), order, dec_1, "08:05")
      expect uphold(city, 2, [1, 2]).json_at("false_record_ids") == "[1,2]"
      expect city.operator.get("/challenges/1").json_at("false_record_ids") == "[1]"
    }

    expect summary(order, dec_1) == "missing struck -4000"
  })
}

test "a ruling is refused without its list, or for a record out of reach, and changes nothing" {
  with_server(() => {
    (city, order, _) = (
      new_city(),
      new_order(1, "A", dec_1, weekdays("08:00")),
      new_order(1, "B", dec_1, weekdays("08:00")),
    )
    _ = send(city.operator, [
      record("A", "V1", local(dec_1, "08:15")),
      record("A", "V2", local(dec_1, "08:15:01")),
      record("B", "V3", local(dec_1, "08:00")),
    ])
    filed = challenge(city.representative, order, dec_1, "08:00")
    for body in [
      `{"status":"upheld","ruling":"No bus."}`,
      `{"status":"upheld","ruling":"No bus.","false_record_ids":null}`,
      `{"status":"dismissed","ruling":"It came.","false_record_ids":[1]}`,
    ] {
      expect city.auditor.post("/challenges/1/ruling", body).status() == 400
    }

    for refused in [uphold(city, 1, [1, 2]), uphold(city, 1, [99]), uphold(city, 1, [3])] {
      expect refused.status() == 409 and refused.text_at("code") == "record_out_of_reach"
    }

    expect city.auditor.get("/challenges/1").body == filed.body
      and summary(order, dec_1) == "served 4500"
    if each(true, false) {
      expect uphold(city, 1, [1]).status() == 200 and summary(order, dec_1) == "struck -2000"
    } else {
      dismissed =
        city.auditor.post("/challenges/1/ruling", `{"status":"dismissed","ruling":"It came."}`)
      expect dismissed.json_at("false_record_ids") == "[]"
        and summary(order, dec_1) == "served 4500"
    }
  })
}

test "a ruling reaches a record that's too short to be paid, but not an earlier one or another day's" {
  with_server(() => {
    city = new_city()
    _ = send(city.operator, [
      record("474", "SHORT", local(feb_1, "07:55"), meters: 1),
      record("474", "EARLY", local(feb_1, "07:54")),
      record("474", "TUESDAY", local(feb_2, "08:00")),
    ])
    _ = challenge(city.representative, 1, feb_1, "08:00")
    expect [3, 2, 1].map(id => uphold(city, 1, [id]).status()) == [409, 409, 200]
  })
}

test "a record that's withdrawn as it's ruled on is either struck or gone" {
  set_time_limit(120s)
  with_server(() => {
    (city, order) = (new_city(), new_order(1, "A", dec_1, weekdays("08:00")))
    _ = challenge(city.representative, order, dec_1, "08:00")
    _ = send(city.operator, [record("A", "V1", local(dec_1, "08:00"))])
    replies = simulate(only: [], () => tasks.map_index(2, i => {
      if i == 0 { uphold(city, 1, [1]) } else { city.operator.delete("/records/1") }
    }))

    if replies[0].status() == 200 {
      expect replies[1].text_at("code") == "challenged"
    } else {
      expect replies[0].text_at("code") == "record_out_of_reach" and replies[1].status() == 204
    }
  })
}

data Bus { is_sent_before_filing: Bool, is_false: Bool }

// Each of these is within the max_ limits of all three trips. They're all at rush hour, since even
// a struck bus can cost a quiet one its place as a trip's own (README.md).
const departures = ["08:05", "08:06", "08:10", "08:15"]

test "a day is paid as if just its false records had never been sent" (buses: [Bus?; 4]) {
  set_time_limit(120s)
  with_server(() => {
    city = new_city()
    for number, scheduled in ["08:00", "08:05", "08:10"] {
      (route, twin_route) = ("A{number}", "B{number}")
      order = new_order(1, route, dec_1, weekdays("08:00 08:05 08:10"))
      twin = new_order(1, twin_route, dec_1, weekdays("08:00 08:05 08:10"))

      // The twin's trip is struck before it has any record, and then it gets the real ones.
      _ = uphold(city, challenge(city.representative, twin, dec_1, scheduled).int_at("id"), [])
      _ = send_buses(city, twin_route, buses, bus => not bus.is_false)

      var sent = send_buses(city, route, buses, bus => bus.is_sent_before_filing)
      filed = challenge(city.representative, order, dec_1, scheduled)
      sent += send_buses(city, route, buses, bus => not bus.is_sent_before_filing)
      false_ids = sent.filter(((_, bus)) => bus.is_false).map(((id, _)) => id)
      expect uphold(city, filed.int_at("id"), false_ids).status() == 200
      expect summary(order, dec_1) == summary(twin, dec_1)

      evidence = json.parse(filed.body).at("record_id").opt_int()
      for (id, bus) in sent {
        is_kept = bus.is_false or evidence == id
        expect city.operator.delete("/records/{id}").status() == if is_kept { 409 } else { 204 }
      }
    }
  })
}

// Returns each bus that it sent, with its record's id.
fn send_buses(
  city: City,
  route: Str,
  buses: [Bus?],
  is_wanted: fn(Bus) -> Bool,
) -> List<(Int, Bus)> {
  var sent = List<(Int, Bus)>()
  for index, drawn in buses {
    if drawn is some(bus) and is_wanted(bus) {
      _ = send(city.operator, [record(route, "{route}V{index}", local(dec_1, departures[index]))])
      saved = city.operator.get("/records")
      sent.push((saved.int_at("items.{saved.int_at("items.size") - 1}.id"), bus))
    }
  }

  sent
}

// On each of three days, trips at 08:00 and 08:05 have one record, which left at 08:05. The month
// was closed after a challenge to each 08:05, and the last of those was filed before its record
// came.
const before_lists: Sql = """
  insert into company (name) values ('Real');
  insert into contract values (1, '1/2026', 1, 500, 60, 300, 300, 900, 20, 25, 10, 30, 2000, 500);
  insert into service_order values (1, 1, 1, 'A', 10000, '2026-12-01', '2026-12-03',
    '\{"weekday": \{"departures": ["08:00", "08:05"], "rush_hours": []}}');
  insert into record
  select n, 1, n, 1, day, 18300, 'V', day + timetz '08:05-03', day + timetz '08:45-03', 10000
  from generate_series(1, 3) n, make_date(2026, 12, n) day;
  insert into challenge (company_id, order_id, day, scheduled, record_id, reason, filed_by, status, settled_by)
  values (1, 1, '2026-12-01', '08:05', 1, 'No bus.', 1, 'upheld', 1),
    (1, 1, '2026-12-02', '08:05', 2, 'No bus.', 1, 'dismissed', 1),
    (1, 1, '2026-12-03', '08:05', null, 'No bus.', 1, 'upheld', 1);
  insert into closed_month (month, closed_by) values ('2026-12', 1)
  """

test "a challenge that was upheld before rulings had lists keeps its effect, and lists what it struck" {
  with_upgrade(before_lists, () => {
    expect [1, 2, 3]
        .map(id => admin().get("/challenges/{id}").json_at("false_record_ids"))
        .join(" ")
      == "[1] [] []"
    expect [1, 2, 3]
        .map(day => admin().get("/orders/1/days/2026-12-0{day}").text_at("trips.0.status"))
        .join(" ")
      == "missing missing served"
    expect admin().get("/orders/1/days/2026-12-02").text_at("trips.1.status") == "served"
  })
}
