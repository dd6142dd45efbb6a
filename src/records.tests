import keys
import tasks
import server/scenarios
import ./main { with_server, with_settings, with_upgrade }
import ./scenes {
  admin, close, dec_1, feb_1, feb_2, local, new_city, new_company, new_operator, new_order, record,
  send, test_keys, weekdays,
}
import ./shown_days { summary }
import ./terms { Meters }

with scenarios
with Keys, keys.KeyChecks = test_keys()

test "a record is kept under its service day, and sending it again adds nothing" {
  with_server(() => {
    olga = new_city().operator
    night = record("474", "A", local(feb_2, "00:30"), reference: "a")
    morning = record("474", "B", local(feb_2, "08:00"), reference: "b")
    expect send(olga, [night, night]).body == `{"added":1,"repeated":1}`
    expect send(olga, [night, morning]).body == `{"added":1,"repeated":1}`
    expect send(olga, []).body == `{"added":0,"repeated":0}`

    listed = olga.get("/records?order_id=1&day=2027-02-01")
    expect listed.int_at("items.size") == 1 and listed.text_at("items.0.reference") == "a"
    expect olga.get("/records?reference=b").text_at("items.0.day") == "2027-02-02"
  })
}

test "a city in another time zone has its own service days" {
  with_settings(["UTC_OFFSET_HOURS=-5"], () => {
    olga = new_city().operator
    _ = send(olga, [
      record("474", "A", local(feb_2, "04:59")),
      record("474", "B", local(feb_2, "05:00")),
    ])
    expect [0, 1].map(i => olga.get("/records").text_at("items.{i}.day")).join(" ")
      == "2027-02-01 2027-02-02"
  })
}

test "one bad record refuses the whole upload, and is named" {
  with_server(() => {
    olga = new_city().operator
    _ = send(olga, [record("474", "A", local(feb_1, "08:00"), reference: "a")])
    for (bad, code) in [
      (record("474", "A", local(feb_1, "08:01"), reference: "a"), "reference_taken"),
      (record("474", "A", local(feb_1, "08:01")), "vehicle_busy"),
      (record("474", "B", local(feb_1, "12:01")), "vehicle_busy"),
      (record("474", "C", local(feb_1, "02:59")), "no_order"),
      (record("474", "C", local("2027-02-03", "03:00")), "no_order"),
      (record("475", "C", local(feb_1, "08:00")), "no_order"),
      (record("474", "C", local("2027-03-04", "05:50")), "in_future"),
    ] {
      reply = send(olga, [record("474", "B", local(feb_1, "12:00")), bad])
      expect reply.text_at("code") == code and reply.text_at("field") == "records[1]"
    }

    expect send(olga, [record("474", "c-1", local(feb_1, "12:00"))]).status() == 400
    expect olga.get("/records").int_at("items.size") == 1
  })
}

test "a bus may leave again as it arrives" {
  with_server(() => {
    trips = ["08:00", "08:30"].map(clock => record("474", "A", local(feb_1, clock), takes: 30m))
    expect send(new_city().operator, trips).int_at("added") == 2
  })
}

test "only the ordered company uploads, and no other sees its records" {
  with_server(() => {
    (city, otto) = (new_city(), new_operator("otto", new_company("Pégaso")))
    trip = record("474", "A", local(feb_1, "08:00"))
    for other in [admin(), city.auditor, city.representative] {
      expect send(other, [trip]).status() == 403
    }

    expect send(otto, [trip]).text_at("code") == "no_order"
    expect send(city.operator, [trip]).status() == 200
    expect otto.get("/records").int_at("items.size") == 0
    expect city.representative.get("/records").int_at("items.size") == 1
  })
}

test "a trip that's sent several times at once is kept once" {
  with_server(() => {
    olga = new_city().operator
    _ = tasks.map_index(4, i => send(olga, [
      record("474", "A", local(feb_1, "08:00"), reference: "r{i / 2}"),
    ]))
    expect olga.get("/records").int_at("items.size") == 1
  })
}

test "an upload whose reply was lost can be sent again" {
  with_server(() => {
    olga = new_city().operator
    batch = [record("474", "A", local(feb_1, "08:00")), record("474", "B", local(feb_1, "12:00"))]
    _ = simulate(only: [:lost_reply], () => send(olga, batch))
    expect send(olga, batch).status() == 200
    expect olga.get("/records").int_at("items.size") == 2
  })
}

test "a record that's sent again is skipped, even once its month is closed" {
  with_server(() => {
    city = new_city()
    _ = new_order(1, "475", "2027-01-29 2027-02-01")
    january = record("475", "A", local("2027-01-29", "08:00"))
    february = record("475", "B", local(feb_1, "08:00"))
    expect send(city.operator, [january]).status() == 200
    expect close(city.auditor, "2027-01").status() == 200

    expect send(city.operator, [january]).body == `{"added":0,"repeated":1}`
    expect send(city.operator, [january, february]).body == `{"added":1,"repeated":1}`
  })
}

// Two trips in January, and two in February.
const trips_of_two_months = [
  local("2027-01-29", "08:00"),
  local("2027-01-30", "00:30"),
  local(feb_1, "08:00"),
  local(feb_1, "12:00"),
]

type Pick = Int where 0 <= it <= 3

test "an upload is refused only for a new record in a closed month, which it names" (
  earlier: [Pick; 3],
  later: [Pick; 3],
) {
  set_time_limit(120s)
  with_server(() => {
    city = new_city()
    _ = new_order(1, "475", "2027-01-29 2027-02-01")
    trips = [0, 1, 2, 3].map(pick => record("475", "T{pick}", trips_of_two_months[pick]))
    expect send(city.operator, earlier.map(pick => copy trips[pick])).status() == 200
    expect close(city.auditor, "2027-01").status() == 200

    reply = send(city.operator, later.map(pick => copy trips[pick]))
    var kept = Set.of(earlier)
    if later.find_where(pick => pick < 2 and not kept.has(pick)) is some(index) {
      expect reply.text_at("code") == "month_closed"
        and reply.text_at("field") == "records[{index}]"
    } else {
      added = Set.of(later).difference(kept).size
      expect reply.int_at("added") == added and reply.int_at("repeated") == later.size - added
      kept.extend(later)
    }

    expect city.operator.get("/records").int_at("items.size") == kept.size
  })
}

// ## Speed

test "a record that averages over 100 km/h refuses its upload" {
  with_server(() => {
    (olga, _) = (new_city().operator, new_order(1, "A", dec_1, weekdays("08:00")))
    fast = record("A", "V1", local(dec_1, "08:00"), takes: 360s)
    refused = send(olga, [fast, record("A", "V2", local(dec_1, "08:00"), takes: 359s)])
    expect refused.status() == 400
    expect refused.text_at("code") == "too_fast" and refused.text_at("field") == "records[1]"
    expect olga.get("/records").int_at("items.size") == 0
    expect send(olga, [fast]).int_at("added") == 1
  })
}

type KmPerHour = Int where 1 <= it <= 40_000

test "a record of any length is kept exactly when it averages 100 km/h or less" (
  meters: Meters,
  speed: KmPerHour,
) {
  set_time_limit(120s)
  with_server(() => {
    (olga, _) = (new_city().operator, new_order(1, "A", dec_1, weekdays("08:00")))
    at_limit = 1h * meters / 100_000
    for number, takes in [1h * meters / (speed * 1000), at_limit, at_limit - 1us, 1us] {
      reply = send(olga, [record("A", "V{number}", local(dec_1, "08:00"), takes, meters)])
      expect olga.get("/records").contains("V{number}") == (takes >= at_limit)
      expect if takes >= at_limit {
        reply.status() == 200
      } else {
        reply.text_at("code") == "too_fast"
      }
    }
  })
}

const saved_in_one_second: Sql = """
  insert into company (name) values ('Real');
  insert into contract values (1, '1/2026', 1, 500, 60, 300, 300, 900, 20, 25, 10, 30, 2000, 500);
  insert into service_order values (1, 1, 1, 'A', 10000, '2026-12-01', '2026-12-01',
    '\{"weekday": \{"departures": ["08:00"], "rush_hours": []}}');
  insert into record values (default, 1, 'V1 2026-12-01T11:00:00.000Z', 1, '2026-12-01', 18000, 'V1',
    '2026-12-01 08:00:00-03', '2026-12-01 08:00:01-03', 10000)
  """

test "a record from before the speed limit is still paid, and skipped when it's sent again" {
  with_upgrade(saved_in_one_second, () => {
    batch = [
      record("A", "V1", local(dec_1, "08:00"), takes: 1s),
      record("A", "V2", local(dec_1, "12:00")),
    ]
    expect send(new_operator("olga", 1), batch).body == `{"added":1,"repeated":1}`
    expect summary(1, dec_1) == "served 5000"
  })
}
