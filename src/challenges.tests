import keys
import tasks
import server/scenarios
import ./main { with_server }
import ./scenes {
  admin, challenge, dec_1, feb_1, feb_2, local, new_account, new_city, new_company, new_operator,
  new_order, record, rule, send, set_clock, test_keys, weekdays,
}
import ./shown_days { summary }

with scenarios
with Keys, keys.KeyChecks = test_keys()

const monday: Str = "/orders/1/days/2027-02-01"

test "a trip is paid while it's challenged, and missing once that's upheld" {
  with_server(() => {
    city = new_city()
    _ = send(city.operator, [
      record("474", "A", local(feb_1, "07:30")),
      record("474", "B", local(feb_1, "08:00")),
      record("474", "C", local(feb_2, "08:00")),
    ])
    expect challenge(city.representative, 1, feb_1, "07:30").int_at("record_id") == 1
    expect challenge(city.representative, 1, feb_1, "08:00").int_at("record_id") == 2
    expect city.operator.get(monday).int_at("trips.1.earned_centavos") == 5000

    expect rule(city.auditor, 1, "dismissed").text_at("status") == "dismissed"
    expect rule(city.auditor, 2, "upheld", [2]).text_at("status") == "upheld"
    day = city.operator.get(monday)
    expect day.text_at("trips.0.status") == "served" and day.text_at("trips.1.status") == "struck"
    expect day.int_at("trips.1.earned_centavos") == 0
      and day.int_at("trips.1.fine_centavos") == 2000
    expect city.operator.get("/orders/1/days/2027-02-02").text_at("trips.1.status") == "served"

    expect city.operator.get("/challenges?status=upheld&month=2027-02&order_id=1")
        .int_at("items.size")
      == 1
    expect city.operator.get("/challenges?month=2027-01").int_at("items.size") == 0
  })
}

test "an upheld challenge strikes nothing on another route" {
  with_server(() => {
    (city, other) = (new_city(), new_order(1, "475"))
    _ = send(city.operator, [
      record("474", "A", local(feb_1, "08:00")),
      record("475", "B", local(feb_1, "08:00")),
    ])
    expect challenge(city.representative, other, feb_1, "08:00").int_at("record_id") == 2
    expect rule(city.auditor, 1, "upheld", [2]).status() == 200
    expect city.operator.get(monday).text_at("trips.1.status") == "served"
  })
}

test "no later upload revives a struck trip" {
  with_server(() => {
    city = new_city()
    _ = rule(city.auditor, challenge(city.representative, 1, feb_1, "08:00").int_at("id"), "upheld")
    _ = send(city.operator, [record("474", "A", local(feb_1, "08:00"))])
    expect city.operator.get(monday).text_at("trips.1.status") == "struck"
  })
}

test "a struck record doesn't move to the next trip" {
  with_server(() => {
    city = new_city()
    _ = new_order(1, "475", week: weekdays("07:58 08:00 12:00 00:30"))
    _ = send(city.operator, [record("475", "A", local(feb_1, "08:00"))])
    _ = rule(
      city.auditor,
      challenge(city.representative, 2, feb_1, "08:00").int_at("id"),
      "upheld",
      [1],
    )
    expect city.operator.get("/orders/2/days/2027-02-01").text_at("trips.0.status") == "missing"
  })
}

test "a record that the ruling doesn't list isn't struck, and can move" {
  with_server(() => {
    city = new_city()
    _ = new_order(1, "475", week: weekdays("07:58 08:00 12:00 00:30"))
    id = challenge(city.representative, 2, feb_1, "08:00").int_at("id")
    _ = send(city.operator, [record("475", "A", local(feb_1, "08:00"))])
    _ = rule(city.auditor, id, "upheld")
    day = city.operator.get("/orders/2/days/2027-02-01")
    expect day.text_at("trips.0.status") == "served" and day.text_at("trips.1.status") == "struck"
  })
}

test "a challenge is to a trip that was due, and each representative has one" {
  with_server(() => {
    set_clock("2027-03-01T06:00:00-03:00")
    rui = new_city().representative
    expect challenge(rui, 1, feb_1, "08:01").status() == 404
    expect challenge(rui, 1, "2027-02-03", "08:00").status() == 404
    expect challenge(rui, 9, feb_1, "08:00").status() == 404
    order_id = new_order(1, "475", "2027-03-01")
    expect challenge(rui, order_id, "2027-03-01", "08:00").text_at("code") == "not_due"

    expect challenge(rui, 1, feb_1, "08:00").status() == 201
    expect challenge(rui, 1, feb_1, "08:00").text_at("code") == "already_challenged"
    expect challenge(new_account("rosa", "representative"), 1, feb_1, "08:00").status() == 201
  })
}

test "a dismissal leaves the trip paid, but gives no second try and frees no record" {
  with_server(() => {
    (city, order) = (new_city(), new_order(1, "A", dec_1, weekdays("08:00")))
    _ = send(city.operator, [record("A", "V1", local(dec_1, "08:00"))])
    _ = challenge(city.representative, order, dec_1, "08:00")
    expect rule(city.auditor, 1, "dismissed").status() == 200

    second_try = challenge(city.representative, order, dec_1, "08:00")
    expect second_try.status() == 409 and second_try.text_at("code") == "already_challenged"
    withdrawal = city.operator.delete("/records/1")
    expect withdrawal.status() == 409 and withdrawal.text_at("code") == "challenged"
    expect summary(order, dec_1) == "served 5000"
  })
}

test "an auditor challenges as a representative does, and any auditor settles that" {
  with_server(() => {
    (city, alba) = (new_city(), new_account("alba", "auditor"))
    _ = send(city.operator, [record("474", "A", local(feb_1, "08:00"))])
    filed = challenge(city.auditor, 1, feb_1, "08:00")
    expect filed.status() == 201
      and filed.int_at("record_id") == 1
      and filed.int_at("filed_by") == 4
    expect challenge(city.auditor, 1, feb_1, "08:00").text_at("code") == "already_challenged"
    expect rule(if each(true, false) { city.auditor } else { alba }, 1, "upheld", [1]).status()
      == 200
    expect city.operator.get(monday).text_at("trips.1.status") == "struck"
  })
}

test "no operator or admin challenges, only auditors settle, and other companies see nothing" {
  with_server(() => {
    city = new_city()
    for other in [admin(), city.operator] {
      expect challenge(other, 1, feb_1, "08:00").status() == 403
    }

    id = challenge(city.representative, 1, feb_1, "08:00").int_at("id")
    for other in [admin(), city.operator, city.representative] {
      expect rule(other, id, "dismissed").status() == 403
    }

    expect rule(city.auditor, id, "open").status() == 400
    expect rule(city.auditor, 9, "upheld").status() == 404
    expect new_operator("otto", new_company("Pégaso")).get("/challenges/{id}").status() == 404
  })
}

test "when two auditors rule at once, one ruling stands" {
  with_server(() => {
    city = new_city()
    (auditors, verdicts) =
      ([copy city.auditor, new_account("alba", "auditor")], ["upheld", "dismissed"])
    id = challenge(city.representative, 1, feb_1, "08:00").int_at("id")
    statuses = tasks.map_index(2, i => rule(auditors[i], id, verdicts[i]).status())
    expect statuses.sorted() == [200, 409]
    winner = if statuses[0] == 200 { 0 } else { 1 }
    expect city.operator.get("/challenges/{id}").text_at("status") == verdicts[winner]
  })
}
