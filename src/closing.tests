import keys
import tasks
import server/scenarios { kill, start }
import ./main { with_server, with_settings, with_upgrade }
import ./scenes {
  Week, admin, ask, challenge, close, dec_1, decide, feb_1, feb_2, local, new_city, new_company,
  new_operator, new_order, order_json, record, rule, send, set_clock, test_keys, timetable,
  weekdays,
}
import ./statements { city_with_records, february }

with scenarios
with Keys, keys.KeyChecks = test_keys()

test "closing saves the statement as it stood, with upheld challenges taken off" {
  with_server(() => {
    city = city_with_records()
    id = challenge(city.representative, 1, feb_1, "08:00").int_at("id")
    expect close(city.auditor, "2027-02").text_at("code") == "open_challenges"
    _ = rule(city.auditor, id, "upheld", [1])

    (draft, closed) = (city.auditor.get(february), close(city.auditor, "2027-02"))
    expect draft.text_at("status") == "open" and closed.text_at("status") == "closed"
    expect closed.int_at("payments.0.payable_centavos") == 23_000 - 5000 - 2000
    for part in ["payments", "worst_served"] { expect closed.json_at(part) == draft.json_at(part) }

    kill()
    start([])
    expect city.operator.get(february).body == closed.body
    seen = new_operator("otto", new_company("Pégaso")).get(february)
    expect seen.int_at("payments.size") == 0 and seen.int_at("worst_served.size") == 0
  })
}

test "a month's open excuses are refused after its open challenges, and one is named" {
  with_server(() => {
    (city, order) = (new_city(), new_order(1, "475", "2027-01-29 2027-03-01"))
    for day in ["2027-01-29", "2027-03-01", "2027-02-01", "2027-02-26"] {
      expect ask(city.operator, order, day, "08:00 08:00").status() == 201
    }

    _ = challenge(city.representative, 1, feb_1, "08:00")
    expect close(city.auditor, "2027-02").text_at("code") == "open_challenges"
    _ = rule(city.auditor, 1, "dismissed")
    expect close(city.auditor, "2027-02").text_at("code") == "open_excuses"
      and close(city.auditor, "2027-02").contains("Excuse 3 ")
    _ = decide(city.auditor, 3, "refused")
    expect close(city.auditor, "2027-02").status() == 409
      and close(city.auditor, "2027-02").contains("Excuse 4 ")
    _ = city.operator.delete("/excuses/4")
    expect close(city.auditor, "2027-02").status() == 200
  })
}

test "closing saves the whole table of hours in order, however little of it is shown" {
  with_server(() => {
    city = new_city()
    _ = send(city.operator, [
      record("474", "A", local(feb_1, "07:30")),
      record("474", "B", local(feb_2, "00:30"), meters: 4000),
    ])
    expect city.auditor.post("{february}/close?limit=1", "").int_at("worst_served.size") == 1
    saved = city.auditor.get(february)
    expect [0, 1, 2, 3].map(i => saved.int_at("worst_served.{i}.hour")) == [8, 12, 0, 7]
  })
}

test "only an auditor closes a month, and only one that's over and has orders" {
  with_server(() => {
    city = new_city()
    for other in [admin(), city.operator, city.representative] {
      expect close(other, "2027-02").status() == 403
    }

    expect close(city.auditor, "2027-03").text_at("code") == "month_not_over"
    expect close(city.auditor, "2027-01").text_at("code") == "no_orders"
  })
}

test "a month can't be closed until three more service days have ended" {
  with_server(() => {
    (city, order) = (new_city(), new_order(1, "A", dec_1, weekdays("08:00")))
    for (moment, code) in [
      ("2027-01-01T02:59:59-03:00", "month_not_over"),
      ("2027-01-01T03:00:00-03:00", "grace_period"),
      ("2027-01-04T02:59:59-03:00", "grace_period"),
    ] {
      set_clock(moment)
      refused = close(city.auditor, "2026-12")
      expect refused.status() == 409 and refused.text_at("code") == code
      expect code == "month_not_over" or refused.contains("2027-01-04T06:00:00.000Z")
    }

    // It's the closing that ends the time for records and challenges.
    set_clock("2027-01-04T03:00:00-03:00")
    expect send(city.operator, [record("A", "V1", local(dec_1, "08:00"))]).status() == 200
    expect challenge(city.representative, order, dec_1, "08:00").status() == 201
    _ = rule(city.auditor, 1, "dismissed")
    expect close(city.auditor, "2026-12").int_at("payments.0.payable_centavos") == 5000
  })
}

test "a month that was closed before there was a grace period stays closed during it" {
  with_upgrade("insert into closed_month (month, closed_by) values ('2026-12', 1)", () => {
    set_clock("2027-01-02T12:00:00-03:00")
    city = new_city()
    expect close(city.auditor, "2026-12").text_at("code") == "month_closed"
    expect city.auditor.get("/months/2026-12").text_at("status") == "closed"
  })
}

type OffsetHours = Int where -12 <= it <= 14
type MonthNumber = Int where 1 <= it <= 12

test "in any month and time zone, the last bus has three days to be uploaded and paid" (
  offset: OffsetHours,
  number: MonthNumber,
) {
  set_time_limit(120s)
  with_settings(["UTC_OFFSET_HOURS={offset}"], () => {
    month = YearMonth { year: 2028, month: number }
    next = if number == 12 { "2029-01" } else { "2028-{(number + 1).zero_pad(2)}" }
    zone = "{if offset < 0 { "-" } else { "+" }}{offset.abs().zero_pad(2)}:00"
    (city, last_bus) = (new_city(), timetable("02:59"))
    every_night = Week { weekday: last_bus, saturday: last_bus, sunday: last_bus }
    _ = new_order(1, "A", "{month.last_day()}", every_night)
    for moment in ["01T03:00:00", "02T12:00:00", "04T02:59:59"] {
      set_clock("{next}-{moment}{zone}")
      expect close(city.auditor, "{month}").status() == 409
    }

    departed_at = time.parse("{next}-01T02:59:00{zone}") else panic("that's a time")
    _ = send(city.operator, [record("A", "V1", departed_at)])
    set_clock("{next}-04T03:00:00{zone}")
    expect close(city.auditor, "{month}").int_at("payments.0.payable_centavos") == 5000
  })
}

test "a closed month takes nothing more, and the months around it still do" {
  with_server(() => {
    city = city_with_records()
    _ = new_order(1, "475", "2027-01-01 2027-03-31")
    expect close(city.auditor, "2027-02").status() == 200
    for refused in [
      close(city.auditor, "2027-02"),
      send(city.operator, [record("474", "LATE", local(feb_1, "07:30"))]),
      send(city.operator, [record("475", "NIGHT", local("2027-03-01", "00:30"))]),
      challenge(city.representative, 1, feb_1, "08:00"),
      admin().post("/orders", order_json(1, "476", "2027-01-01 2029-12-31")),
    ] {
      expect refused.text_at("code") == "month_closed"
    }

    around = [
      record("475", "X", local(feb_1, "00:30")),
      record("475", "Y", local("2027-03-01", "04:00")),
    ]
    expect send(city.operator, around).int_at("added") == 2
    expect admin().post("/orders", order_json(1, "476", "2028-02-01 2028-02-29")).status() == 201
  })
}

test "a write that races a closing is either counted or refused" {
  set_time_limit(120s)
  with_server(() => {
    city = city_with_records()
    replies = simulate(only: [], () => tasks.map_index(4, i => match i {
      0 | 1 => close(city.auditor, "2027-02")
      2 => send(city.operator, [record("474", "LATE", local(feb_1, "07:30"))])
      else => admin().post("/orders", order_json(1, "475"))
    }))

    expect [replies[0].status(), replies[1].status()].sorted() == [200, 409]
    for refused in replies.filter(reply => reply.status() >= 300) {
      expect refused.text_at("code") == "month_closed"
    }

    saved = city.auditor.get(february)
    expect saved.int_at("payments.0.earned_centavos")
      == if replies[2].status() == 200 { 32_000 } else { 27_000 }
    expect saved.int_at("payments.0.service.trips")
      == if replies[3].status() == 201 { 16 } else { 8 }
  })
}

test "a repeat that races a closing is skipped, whichever comes first" {
  set_time_limit(120s)
  with_server(() => {
    city = city_with_records()
    statuses = simulate(only: [], () => tasks.map_index(2, i => {
      (if i == 0 {
        close(city.auditor, "2027-02")
      } else {
        send(city.operator, [record("474", "A", local(feb_1, "08:00"))])
      }).status()
    }))

    expect statuses == [200, 200]
  })
}

test "a challenge or an excuse that races a closing either stops it or is refused" {
  set_time_limit(120s)
  is_excuse = each(false, true)
  with_server(() => {
    city = new_city()
    statuses = simulate(only: [], () => tasks.map_index(2, i => {
      (if i == 0 {
        close(city.auditor, "2027-02")
      } else if is_excuse {
        ask(city.operator, 1, feb_1, "08:00 08:00")
      } else {
        challenge(city.representative, 1, feb_1, "08:00")
      }).status()
    }))

    expect statuses == [200, 409] or statuses == [409, 201]
  })
}

test "a closing that's cut short by any fault is all or nothing" {
  set_time_limit(120s)
  with_server(() => {
    city = city_with_records()
    draft = city.auditor.get(february)
    _ = simulate(() => close(city.auditor, "2027-02"))
    _ = close(city.auditor, "2027-02")

    saved = city.auditor.get(february)
    expect saved.text_at("status") == "closed"
    for part in ["payments", "worst_served"] { expect saved.json_at(part) == draft.json_at(part) }
  })
}
