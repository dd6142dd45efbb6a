import keys
import server/scenarios { wait }
import ./main { with_server }
import ./scenes {
  dec_1, dec_2, feb_1, feb_2, local, new_city, new_company, new_operator, new_order, record, send,
  set_clock, test_keys, weekdays,
}
import ./shown_days { shown_trips, summary, view }

with scenarios
with Keys, keys.KeyChecks = test_keys()

test "a day shows each trip's bus and amounts, and the buses that were left over" {
  with_server(() => {
    city = new_city()
    _ = send(city.operator, [
      record("474", "NIGHT", local(feb_2, "00:31")),
      record("474", "LATE", local(feb_1, "08:10"), meters: 6000),
      record("474", "EXTRA", local(feb_1, "14:00")),
      record("474", "TUESDAY", local(feb_2, "07:30")),
    ])

    day = city.representative.get("/orders/1/days/2027-02-01")
    expect [0, 1, 2, 3].map(i => day.text_at("trips.{i}.status")).join(" ")
      == "missing served missing served"
    expect day.int_at("trips.0.fine_centavos") == 2000
      and day.int_at("trips.2.fine_centavos") == 500
    expect day.json_at("trips.1")
      == `{"scheduled":"08:00","is_rush":true,"status":"served",`
        + `"record_id":2,"delay_seconds":600,"is_shortened":true,"is_off_schedule":true,`
        + `"is_bunched":false,"covered_meters":6000,"earned_centavos":3000,`
        + `"deduction_centavos":300,"fine_centavos":0,"waived_centavos":0}`
    expect day.int_at("trips.3.record_id") == 1
    expect day.json_at("unmatched_record_ids") == "[3]"
  })
}

test "a bus that leaves just before 03:00 satisfies no trip of the next service day" {
  with_server(() => {
    (city, order) = (new_city(), new_order(1, "A", "{dec_1} {dec_2}", weekdays("03:00")))
    _ = send(city.operator, [record("A", "V1", local(dec_2, "02:59:50"))])
    expect view(order, dec_1).json_at("unmatched_record_ids") == "[1]"
    expect summary(order, dec_2) == "missing -500"
  })
}

test "a fraction of a centavo is dropped from a trip's earnings, and from its deduction" {
  with_server(() => {
    (city, order) = (new_city(), new_order(1, "A", dec_1, weekdays("12:00")))
    _ = send(city.operator, [record("A", "V1", local(dec_1, "12:06"), meters: 4339)])
    trip = shown_trips(order, dec_1)[0]
    expect trip.earned_centavos == 2169 and trip.deduction_centavos == 216
  })
}

test "a day outside the order, or another company's, isn't found" {
  with_server(() => {
    expect new_city().operator.get("/orders/1/days/2027-02-03").status() == 404
    otto = new_operator("otto", new_company("Pégaso"))
    expect otto.get("/orders/1/days/2027-02-01").status() == 404
  })
}

test "a trip isn't called missing while its bus could still come" {
  with_server(() => {
    set_clock("2027-03-01T06:00:00-03:00")
    city = new_city()
    today = "/orders/{new_order(1, "475", "2027-03-01")}/days/2027-03-01"
    wait(100m)  // It's now 07:40 in the city.
    expect city.auditor.get(today).int_at("trips.size") == 0
    wait(10m)
    expect city.auditor.get(today).int_at("trips.size") == 1
  })
}
