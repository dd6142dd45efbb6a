// What a grant does to a company's pay.
import keys
import sql
import server/scenarios
import ./main { with_server, with_upgrade }
import ./scenes {
  admin, ask, bounds, challenge, close, dec_1, decide, local, new_city, new_order, record, rule,
  send, test_keys, weekdays,
}
import ./shown_days { shown_trips, summary, view, waivers }

with scenarios
with Keys, keys.KeyChecks = test_keys()

test "a grant lifts the fines of the trips that it covers, and an open or refused excuse lifts none" {
  with_server(() => {
    (city, order) = (new_city(), new_order(1, "A", dec_1, weekdays("08:00 08:30 09:00 12:00")))
    other = new_order(1, "B", dec_1, weekdays("08:30"))
    _ = ask(city.operator, order, dec_1, "08:30 09:00")
    if each(true, false) {
      expect summary(order, dec_1) == "missing missing missing missing -5000"
      _ = decide(city.auditor, 1, "granted")
      expect summary(order, dec_1) == "missing missing missing missing -2500"
      expect waivers(order, dec_1) == "0 2000#1 500#1 0" and waivers(other, dec_1) == "0"
    } else {
      _ = decide(city.auditor, 1, "refused")
      expect summary(order, dec_1) == "missing missing missing missing -5000"
        and waivers(order, dec_1) == "0 0 0 0"
    }
  })
}

test "a grant lifts deductions, and leaves matches, faults and earnings as they were" {
  with_server(() => {
    (city, order) = (new_city(), new_order(1, "A", dec_1, weekdays("08:00 08:10 08:20")))
    _ = send(city.operator, [
      record("A", "V1", local(dec_1, "08:09"), meters: 6000),
      record("A", "V2", local(dec_1, "08:10")),
      record("A", "V3", local(dec_1, "08:26")),
    ])
    expect summary(order, dec_1) == "served served served 10700"
    _ = decide(
      city.auditor,
      ask(city.operator, order, dec_1, "08:00 08:10").int_at("id"),
      "granted",
    )
    expect summary(order, dec_1) == "served served served 12500"
      and waivers(order, dec_1) == "300#1 1500#1 0"

    day = view(order, dec_1)
    for fault in ["0.is_shortened", "0.is_off_schedule", "1.is_bunched"] {
      expect day.json_at("trips.{fault}") == "true"
    }

    expect day.int_at("trips.0.earned_centavos") == 3000
    expect day.int_at("trips.2.deduction_centavos") == 500
  })
}

test "a trip with a false record is fined, whether the grant came first or last" {
  with_server(() => {
    (city, order) = (new_city(), new_order(1, "A", dec_1, weekdays("08:00 08:30")))
    _ = send(city.operator, [record("A", "V1", local(dec_1, "08:30"))])
    _ = ask(city.operator, order, dec_1, "08:00 08:30")
    is_first = each(true, false)
    if is_first { _ = decide(city.auditor, 1, "granted") }
    _ = challenge(city.representative, order, dec_1, "08:00")
    _ = rule(city.auditor, 1, "upheld")
    _ = challenge(city.representative, order, dec_1, "08:30")
    _ = rule(city.auditor, 2, "upheld", [1])
    if not is_first { _ = decide(city.auditor, 1, "granted") }
    expect summary(order, dec_1) == "struck struck -2000" and waivers(order, dec_1) == "2000#1 0"

    // Another ruling on that trip, with an empty list, doesn't let it off.
    _ = rule(city.auditor, challenge(city.auditor, order, dec_1, "08:30").int_at("id"), "upheld")
    expect waivers(order, dec_1) == "2000#1 0"
  })
}

test "a false record costs its trip's excuse, even if it was too short to satisfy the trip" {
  with_server(() => {
    (city, order) = (new_city(), new_order(1, "A", dec_1, weekdays("08:00")))
    _ = send(city.operator, [record("A", "V1", local(dec_1, "08:00"), meters: 100)])
    _ = ask(city.operator, order, dec_1, "08:00 08:00")
    _ = decide(city.auditor, 1, "granted")
    expect summary(order, dec_1) == "missing 0"

    _ = challenge(city.representative, order, dec_1, "08:00")
    _ = rule(city.auditor, 1, "upheld", [1])
    expect summary(order, dec_1) == "struck -2000"
    expect shown_trips(order, dec_1)[0].excuse_id is none
  })
}

test "a false record costs only the excuse of the trip whose challenge lists it" {
  with_server(() => {
    (city, order) =
      (new_city(), new_order(1, "A", "2026-12-01 2026-12-02", weekdays("08:00 08:05")))
    _ = send(city.operator, [record("A", "V1", local(dec_1, "08:00"))])
    _ = ask(city.operator, order, "2026-12-01 2026-12-02", "08:00 08:05")
    _ = decide(city.auditor, 1, "granted")
    expect waivers(order, dec_1) == "0#1 2000#1"
    _ = challenge(city.representative, order, dec_1, "08:05")
    _ = rule(city.auditor, 1, "upheld", [1])
    expect summary(order, dec_1) == "missing struck -2000" and waivers(order, dec_1) == "2000#1 0"
    expect city.auditor.get("/months/2026-12").int_at("payments.0.fines_centavos") == 2000
  })
}

test "a narrower grant covers just its own days and times, and the rest stay asked for" {
  with_server(() => {
    (city, days) = (new_city(), "2026-12-01 2026-12-03")
    order = new_order(1, "A", "2026-12-01 2026-12-03", weekdays("08:00 23:30 01:00"))
    _ = ask(city.operator, order, days, "23:00 02:59")
    beyond = decide(city.auditor, 1, "granted", bounds(days, "22:59 02:59"))
    expect beyond.status() == 409 and beyond.text_at("code") == "beyond_request"
    expect city.operator.get("/excuses/1").text_at("status") == "open"

    _ = decide(city.auditor, 1, "granted", bounds("2026-12-02 2026-12-03", "00:00 02:59"))
    expect [1, 2, 3].map(day => summary(order, "2026-12-0{day}"))
      == [-3000, -2500, -2500].map(balance => "missing missing missing {balance}")
    for again in [decide(city.auditor, 1, "granted"), city.operator.delete("/excuses/1")] {
      expect again.text_at("code") == "already_settled"
    }

    expect ask(city.operator, order, dec_1, "23:30 23:30").text_at("code") == "already_asked"
    expect ask(city.operator, order, dec_1, "03:00 23:29").status() == 201
  })
}

// ## Statements

test "a month closes once its excuse is granted, and shows what was waived" {
  with_server(() => {
    (city, order) = (new_city(), new_order(1, "A", dec_1, weekdays("08:00 12:00")))
    _ = send(city.operator, [record("A", "V1", local(dec_1, "12:00"))])
    _ = ask(city.operator, order, dec_1, "03:00 02:59")
    expect close(city.auditor, "2026-12").text_at("code") == "open_excuses"

    _ = decide(city.auditor, 1, "granted")
    for statement in [
      city.operator.get("/months/2026-12"),
      close(city.auditor, "2026-12"),
      city.operator.get("/months/2026-12"),
    ] {
      expect ["earned", "fines", "waived", "payable"].map(
        name => statement.int_at("payments.0.{name}_centavos")
      ) == [5000, 0, 2000, 5000]
      expect statement.int_at("worst_served.size") == 1
        and statement.int_at("worst_served.0.hour") == 8
      for row in ["payments.0", "worst_served.0"] {
        expect statement.int_at("{row}.service.missing") == 1
          and statement.int_at("{row}.service.missing_excused") == 1
      }
    }

    expect ask(city.operator, order, dec_1, "08:00 08:00").text_at("code") == "month_closed"
  })
}

const closed_before_excuses: Sql = """
  insert into company (name) values ('Real');
  insert into closed_month (month, closed_by) values ('2026-12', 1);
  insert into payment values ('2026-12', 1, 2, 1, 0, 0, 0, 20000, 10000, 5000, 0, 2000, 3000, 0);
  insert into route_hour values ('2026-12', 1, 'A', 8, 1, 1, 1, 0, 0, 0, 10000, 0)
  """

test "a month that was closed before there were excuses shows none" {
  with_upgrade(closed_before_excuses, () => {
    saved = admin().get("/months/2026-12")
    expect [
      "payments.0.payable_centavos",
      "payments.0.waived_centavos",
      "payments.0.service.missing_excused",
      "worst_served.0.service.missing_excused",
    ].map(path => saved.int_at(path)) == [3000, 0, 0, 0]
  })
}
