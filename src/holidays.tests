import keys
import tasks
import server/scenarios { Reply, TestClient }
import ./main { with_server }
import ./scenes {
  Week, admin, ask, challenge, close, decide, local, new_city, new_order, record, rule, send,
  set_clock, test_keys, timetable, weekdays,
}
import ./shown_days { summary, view }

with scenarios
with Keys, keys.KeyChecks = test_keys()

const tuesday: Str = "2026-12-08"
const working_week = weekdays("08:00 08:30 12:00")

fn order_with_sunday(departures: Str = "08:00 10:00", first_day: Str = "2026-12-07") -> Int {
  week = Week { ..working_week, sunday: timetable(departures) }
  new_order(1, "A", "{first_day} 2026-12-09", week)
}

// This has no trips on a Sunday, and so none on a holiday.
fn order_with_holidays(take holidays: List<Text>) -> Int {
  new_order(1, "A", "2026-12-07 2026-12-09", Week { ..working_week, holidays })
}

fn add(order: Int, day: Str = tuesday) -> Reply { scenes.add_holiday(admin(), order, day) }

fn remove(order: Int, day: Str = tuesday) -> Reply { scenes.remove_holiday(admin(), order, day) }

fn listed(reply: Reply) -> Text {
  expect reply.status() == 200
  json.decode<List<Text>>(reply.json_at("timetables.holidays")).join(" ")
}

fn run_on_tuesday(operator: TestClient, clocks: Str) {
  records = clocks.words().map(clock => record("A", clock.replace(":", ""), local(tuesday, clock)))
  expect send(operator, records).status() == 200
}

fn trips_and_fines() -> (Int, Int) {
  statement = admin().get("/months/2026-12")
  (statement.int_at("payments.0.service.trips"), statement.int_at("payments.0.fines_centavos"))
}

test "a holiday has Sunday's trips until it's removed, and a repeat of either changes nothing" {
  with_server(() => {
    (_, order) = (new_city(), order_with_sunday())
    for _ in 0..2 {
      expect listed(add(order)) == tuesday and trips_and_fines() == (8, 10_000)
      expect [7, 8, 9].map(day => summary(order, "2026-12-0{day}")).join(", ")
        == "missing missing missing -4500, missing missing -1000, missing missing missing -4500"
    }

    for _ in 0..2 {
      expect listed(remove(order)) == "" and trips_and_fines() == (9, 13_500)
    }
  })
}

test "a holiday's records are matched again, and its month closes that way" {
  with_server(() => {
    (city, order) = (new_city(), order_with_sunday())
    run_on_tuesday(city.operator, "08:00 10:00 12:00")
    expect summary(order, tuesday) == "served missing served 8000"
    expect view(order, tuesday).json_at("unmatched_record_ids") == "[2]"
    _ = add(order)
    expect summary(order, tuesday) == "served served 10000"
    expect view(order, tuesday).json_at("unmatched_record_ids") == "[3]"

    closed = close(city.auditor, "2026-12")
    expect ["earned", "fines", "payable"].map(name => closed.int_at("payments.0.{name}_centavos"))
      == [10_000, 9000, 1000]
  })
}

test "challenges stay on file, and apply to the holiday's trips at their times" {
  with_server(() => {
    (city, order) = (new_city(), order_with_sunday())
    for scheduled in ["08:00", "08:30"] {
      filed = challenge(city.representative, order, tuesday, scheduled)
      _ = rule(city.auditor, filed.int_at("id"), "upheld")
    }

    expect add(order).status() == 200 and summary(order, tuesday) == "struck missing -1000"
    expect view(order, tuesday).int_at("trips.0.fine_centavos") == 500
    for id in [1, 2] {
      expect city.operator.get("/challenges/{id}").text_at("status") == "upheld"
    }

    expect challenge(city.representative, order, tuesday, "12:00").status() == 404
    expect challenge(city.representative, order, tuesday, "10:00").status() == 201
  })
}

test "one removal takes off a day that the order came with twice" {
  with_server(() => {
    (_, order) = (new_city(), order_with_holidays(["2026-12-08", "2026-12-08"]))
    expect view(order, tuesday).int_at("trips.size") == 0
    expect listed(add(order)) == "{tuesday} {tuesday}"
    expect listed(remove(order)) == ""
      and summary(order, tuesday) == "missing missing missing -4500"
  })
}

test "a day goes at the end of the list, even a future one, and the others keep their places" {
  with_server(() => {
    set_clock("2026-12-01T12:00:00-03:00")
    (_, order) = (new_city(), order_with_holidays(["2026-12-09", "0000-01-01", "2026-12-09"]))
    issued = admin().get("/orders/{order}")
    expect listed(add(order)) == "2026-12-09 0000-01-01 2026-12-09 2026-12-08"
    expect remove(order).body == issued.body
  })
}

// ## Excuses

test "a trip that two grants now cover shows the lower id, whichever was granted first" {
  with_server(() => {
    (city, order) = (new_city(), order_with_sunday())
    for times in ["08:30 11:00", "09:00 12:00"] { _ = ask(city.operator, order, tuesday, times) }
    for id in each([1, 2], [2, 1]) { _ = decide(city.auditor, id, "granted") }
    expect summary(order, tuesday) == "missing missing missing -2000"
    _ = add(order)
    expect summary(order, tuesday) == "missing missing -500"

    day = view(order, tuesday)
    expect day.int_at("trips.1.excuse_id") == 1 and day.int_at("trips.1.waived_centavos") == 500
  })
}

test "a new excuse goes by the holiday's trips, and one that lost its trips is still settled" {
  with_server(() => {
    (city, order) = (new_city(), order_with_sunday())
    for times in ["08:30 11:00", "12:00 12:00"] { _ = ask(city.operator, order, tuesday, times) }
    _ = decide(city.auditor, 1, "refused")
    _ = add(order)
    expect ask(city.operator, order, tuesday, "08:30 08:30").status() == 404
    expect ask(city.operator, order, tuesday, "10:00 10:00").text_at("code") == "already_asked"
    expect close(city.auditor, "2026-12").text_at("code") == "open_excuses"
    expect decide(city.auditor, 2, "granted").status() == 200
    expect close(city.auditor, "2026-12").int_at("payments.0.waived_centavos") == 0
  })
}

// ## False records

test "a trip with a false record is still fined, whether the holiday came before its ruling or after" {
  with_server(() => {
    (city, order) = (new_city(), order_with_sunday())
    run_on_tuesday(city.operator, "08:30")
    _ = challenge(city.representative, order, tuesday, "08:30")
    _ = challenge(city.auditor, order, tuesday, "08:30")
    _ = ask(city.operator, order, tuesday, "08:30 08:30")
    _ = decide(city.auditor, 1, "granted")
    if each(true, false) {
      expect add(order).status() == 200 and summary(order, tuesday) == "missing missing -1000"
      expect close(city.auditor, "2026-12").text_at("code") == "open_challenges"
    }

    for id in [1, 2] { expect rule(city.auditor, id, "upheld", [1]).status() == 200 }
    expect add(order).status() == 200 and summary(order, tuesday) == "missing struck missing -1500"
    expect challenge(city.representative, order, tuesday, "08:30").status() == 404
    expect trips_and_fines() == (9, 10_500)
    expect close(city.auditor, "2026-12").status() == 200
    expect trips_and_fines() == (9, 10_500)
  })
}

test "removing a holiday doesn't let off a Sunday trip that has a false record" {
  with_server(() => {
    (city, order) = (new_city(), order_with_sunday())
    _ = add(order)
    run_on_tuesday(city.operator, "10:00")
    _ = challenge(city.representative, order, tuesday, "10:00")
    _ = rule(city.auditor, 1, "upheld", [1])
    _ = remove(order)
    expect summary(order, tuesday) == "missing missing struck missing -5000"
  })
}

test "a dropped trip's false record stays struck, and the trip shortens no scheduled gap" {
  with_server(() => {
    (city, order) = (new_city(), order_with_sunday("08:14 08:34"))
    run_on_tuesday(city.operator, "08:28 08:32 08:34")
    _ = challenge(city.representative, order, tuesday, "08:30")
    _ = rule(city.auditor, 1, "upheld", [3])
    _ = add(order)

    // The 08:34's bus is bunched in a gap of 20 minutes, as it wouldn't be in one of 4.
    expect summary(order, tuesday) == "served struck served {4500 - 500 + 3500}"
    expect view(order, tuesday).json_at("unmatched_record_ids") == "[3]"
  })
}

// ## Refusals

test "only a holiday in a closed month is refused, whether or not it's listed" {
  with_server(() => {
    (city, order) = (new_city(), order_with_sunday(first_day: "2026-11-30"))
    if each(false, true) { _ = add(order, "2026-11-30") }
    expect close(city.auditor, "2026-11").status() == 200
    expect add(order).status() == 200 and remove(order).status() == 200
    for refused in [add(order, "2026-11-30"), remove(order, "2026-11-30")] {
      expect refused.status() == 409 and refused.text_at("code") == "month_closed"
    }

    expect add(order, "2026-11-29").status() == 404 and remove(order, "2026-11-29").status() == 404
  })
}

test "a holiday needs an admin, an order and one of its days" {
  with_server(() => {
    (city, order) = (new_city(), order_with_sunday())
    for (id, day) in [(order, "2026-12-10"), (order, "0000-12-08"), (99, tuesday)] {
      expect add(id, day).status() == 404 and remove(id, day).status() == 404
    }

    expect add(order, "2026-02-30").status() == 400 and remove(order, "2026-02-30").status() == 404
    for other in [city.operator, city.representative, city.auditor] {
      expect scenes.add_holiday(other, order, tuesday).status() == 403
      expect scenes.remove_holiday(other, order, tuesday).status() == 403
    }
  })
}

// ## Races

test "changes of holidays that are sent at once are all kept" {
  set_time_limit(120s)
  with_server(() => {
    (_, order) = (new_city(), order_with_holidays(["2026-12-08"]))
    statuses = simulate(only: [], () => tasks.map_index(3, i => {
      (if i == 1 { remove(order) } else { add(order, "2026-12-0{7 + i}") }).status()
    }))

    expect statuses == [200, 200, 200]
    expect listed(admin().get("/orders/{order}")) is "2026-12-07 2026-12-09"
      | "2026-12-09 2026-12-07"
  })
}

test "a holiday that races a closing is either counted or refused" {
  set_time_limit(120s)
  with_server(() => {
    (city, order) = (new_city(), order_with_sunday())
    statuses = simulate(only: [], () => tasks.map_index(2, i => {
      (if i == 0 { close(city.auditor, "2026-12") } else { add(order) }).status()
    }))

    expect statuses == [200, 200] or statuses == [200, 409]
    expect trips_and_fines() == if statuses[1] == 200 { (8, 10_000) } else { (9, 13_500) }
  })
}
