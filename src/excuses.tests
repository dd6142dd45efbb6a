import keys
import tasks
import server/scenarios { Reply }
import ./main { with_server }
import ./scenes {
  admin, ask, bounds, close, dec_1, decide, feb_1, new_account, new_city, new_company, new_operator,
  new_order, set_clock, test_keys, weekdays,
}

with scenarios
with Keys, keys.KeyChecks = test_keys()

// Returns the code of a 409, or else the status.
fn answer(reply: Reply) -> Text {
  if reply.status() == 409 { reply.text_at("code") } else { "{reply.status()}" }
}

// ## Asking

test "an excuse shows what was asked, by whom and when" {
  with_server(() => {
    city = new_city()
    filed = ask(city.operator, 1, "2027-02-01 2027-02-02", "23:00 00:30")
    expect filed.status() == 201 and filed.text_at("filed_at").starts_with("2027-03-04T09:00")
    expect filed.body
      == `{"id":1,"company_id":1,"order_id":1,"first_day":"2027-02-01","last_day":"2027-02-02",`
        + `"from":"23:00","through":"00:30","reason":"A flood.","filed_by":2,`
        + `"filed_at":`
        + filed.json_at("filed_at")
        + `,"status":"open"}`
    for reader in [admin(), city.operator, city.representative, city.auditor] {
      expect reader.get("/excuses/1").body == filed.body
      expect reader.get("/excuses").json_at("items") == "[{filed.body}]"
    }
  })
}

test "an excuse is for trips of its order that were due, in one month, and keeps its days" {
  with_server(() => {
    olga = new_city().operator
    order = new_order(1, "A", "2026-11-30 2026-12-02", weekdays("08:00"))
    expect answer(ask(olga, order, "2026-11-30 2026-12-01", "08:00 08:00")) == "400"
    expect answer(ask(olga, order, "2026-12-02 2026-12-01", "08:00 08:00")) == "400"
    expect answer(ask(olga, order, "2025-12-01 2026-12-01", "08:00 08:00")) == "400"
    expect answer(ask(olga, order, dec_1, "01:00 23:00")) == "400"
    expect answer(ask(olga, order, "2026-12-02 2026-12-03", "08:00 08:00")) == "404"
    expect answer(ask(olga, order, "2026-11-29 2026-11-30", "08:00 08:00")) == "404"
    expect answer(ask(olga, order, dec_1, "08:01 12:00")) == "404"

    // A scene's clock runs on during a request, so days.tests tries 08:15:00 exactly.
    set_clock("2026-12-02T08:14:59.800-03:00")
    expect answer(ask(olga, order, "2026-12-01 2026-12-02", "08:00 08:00")) == "not_due"
    set_clock("2026-12-02T08:15:01-03:00")
    expect answer(ask(olga, order, "2026-12-01 2026-12-02", "08:00 08:00")) == "201"

    (end, last_day) = ("/orders/{order}/end", `{"last_day":"2026-12-01"}`)
    expect answer(admin().post(end, last_day)) == "days_in_use"
    expect olga.delete("/excuses/1").status() == 204
    expect admin().post(end, last_day).status() == 200
  })
}

test "an excuse needs each of its fields, and takes no other" {
  with_server(() => {
    olga = new_city().operator
    body = `{"order_id":1,"first_day":"2027-02-01","last_day":"2027-02-01",`
      + `"from":"08:00","through":"09:00","reason":"A flood."}`
    for (part, other) in [
      ("A flood.", ""),
      ("A flood.", "ã".repeat(5001)),
      (`"from":"08:00",`, ""),
      ("09:00", "24:00"),
      (`"reason"`, `"status":"granted","reason"`),
    ] {
      expect olga.post("/excuses", body.replace(part, other)).status() == 400
    }

    expect olga.post("/excuses", body.replace("A flood.", "ã".repeat(5000))).status() == 201
  })
}

test "it's the trips that can't be asked for twice or too soon, and not the bounds around them" {
  with_server(() => {
    olga = new_city().operator

    // It has no trips at the weekend, which is the 5th and the 6th.
    order = new_order(1, "A", "2026-12-04 2026-12-13", weekdays("12:00 08:00 01:00"))
    set_clock("2026-12-12T01:15:01-03:00")
    expect [
      ("03:00 11:59", "2026-12-04 2026-12-06"),
      ("08:01 02:59", "2026-12-04"),
      ("03:00 02:59", "2026-12-05 2026-12-13"),
      ("03:00 02:59", "2026-12-05 2026-12-06"),
      ("01:00 01:00", "2026-12-11"),
      ("07:00 08:00", "2026-12-04 2026-12-05"),
    ]
        .map(((times, days)) => answer(ask(olga, order, days, times)))
        .join(" ")
      == "201 201 201 404 already_asked already_asked"
    other = new_order(1, "B", "2026-12-11", weekdays("01:01 08:00"))
    expect answer(ask(olga, other, "2026-12-11", "08:00 08:00")) == "201"
    expect answer(ask(olga, other, "2026-12-11", "03:00 02:59")) == "not_due"
  })
}

test "a closed month is refused after a 400 or a 404, and before a trip that isn't due" {
  with_server(() => {
    city = new_city()
    expect close(city.auditor, "2027-02").status() == 200
    set_clock("2027-02-01T06:00:00-03:00")
    expect ["09:00 08:00", "09:00 10:00", "08:00 09:00"]
        .map(times => answer(ask(city.operator, 1, feb_1, times)))
        .join(" ")
      == "400 404 month_closed"
  })
}

test "excuses are filtered and paged as challenges are" {
  with_server(() => {
    olga = new_city().operator
    order = new_order(1, "475", "2027-01-29 2027-02-01")
    _ = ask(olga, 1, feb_1, "08:00 08:00")
    _ = ask(olga, order, "2027-01-29 2027-01-31", "08:00 08:00")
    _ = ask(olga, order, feb_1, "08:00 08:00")
    expect [
      "status=open", "status=granted", "month=2027-01", "order_id=2", "order_id=2&month=2027-02",
    ].map(query => olga.get("/excuses?{query}").int_at("items.size")) == [3, 0, 1, 2, 1]
    next = olga.get("/excuses?limit=2").text_at("next")
    expect olga.get("/excuses?after={next}").int_at("items.0.id") == 3
  })
}

test "only its company's operators ask or withdraw, and other companies see nothing" {
  with_server(() => {
    (city, otto) = (new_city(), new_operator("otto", new_company("Pégaso")))
    expect ask(city.operator, 1, feb_1, "08:00 08:00").status() == 201
    expect otto.get("/excuses").json_at("items") == "[]" and otto.get("/excuses/1").status() == 404
    expect ask(otto, 1, feb_1, "08:00 08:00").status() == 404
      and otto.delete("/excuses/1").status() == 404
    for other in [admin(), city.representative, city.auditor] {
      expect ask(other, 1, feb_1, "12:00 12:00").status() == 403
        and other.delete("/excuses/1").status() == 403
    }

    expect new_operator("oscar", 1).delete("/excuses/1").status() == 204
  })
}

test "when two operators ask for one trip at once, one excuse is saved" {
  set_time_limit(120s)
  with_server(() => {
    operators = [new_city().operator, new_operator("oscar", 1)]
    answers = simulate(only: [], () => tasks.map_index(2, i => {
      answer(ask(operators[i], 1, feb_1, ["07:30 08:00", "08:00 12:00"][i]))
    }))

    expect answers.sorted().join(" ") == "201 already_asked"
  })
}

// ## Settling

test "a ruling shows who settled and when, and a grant shows its bounds" {
  with_server(() => {
    city = new_city()
    for times in ["07:00 07:45", "08:00 09:00", "12:00 13:00"] {
      _ = ask(city.operator, 1, feb_1, times)
    }

    narrow = bounds(feb_1, "08:30 08:45")
    rulings = [
      decide(city.auditor, 1, "granted"),
      decide(city.auditor, 2, "granted", narrow),
      decide(city.auditor, 3, "refused"),
    ]
    expect rulings.map(reply => reply.text_at("status")).join(" ") == "granted granted refused"
    expect rulings[0].json_at("granted") == bounds(feb_1, "07:00 07:45")
    expect rulings[1].json_at("granted") == narrow and rulings[1].text_at("from") == "08:00"
    expect not rulings[2].contains("granted")
    for index, reply in rulings {
      expect reply.status() == 200 and reply.text_at("ruling") == "Checked the news."
      expect reply.int_at("settled_by") == 4
        and reply.text_at("settled_at").starts_with("2027-03-04")
      expect city.operator.get("/excuses/{index + 1}").body == reply.body
    }

    expect city.operator.get("/excuses?status=refused").int_at("items.0.id") == 3
  })
}

test "a grant stays within the request, and a refused ruling changes nothing" {
  with_server(() => {
    city = new_city()
    order = new_order(1, "A", "2026-11-30 2026-12-04", weekdays("08:00 23:30 01:00"))
    filed = ask(city.operator, order, "2026-12-01 2026-12-03", "23:00 02:00")
    for (days, times, expected) in [
      ("2026-12-01 2026-12-03", "22:59 02:00", "beyond_request"),
      ("2026-12-01 2026-12-03", "23:00 02:01", "beyond_request"),
      ("2026-11-30 2026-12-03", "23:00 02:00", "beyond_request"),
      ("2026-12-01 2026-12-04", "23:00 02:00", "beyond_request"),
      ("2026-12-03 2026-12-01", "23:00 02:00", "400"),
      ("2026-12-01 2026-12-03", "01:00 23:30", "400"),
    ] {
      expect answer(decide(city.auditor, 1, "granted", bounds(days, times))) == expected
    }

    for refused in [
      decide(city.auditor, 1, "refused", bounds(dec_1, "23:00 02:00")),
      decide(city.auditor, 1, "granted", `{"from":"23:00","through":"02:00"}`),
      decide(city.auditor, 1, "open"),
      city.auditor.post("/excuses/1/ruling", `{"status":"granted"}`),
    ] {
      expect refused.status() == 400
    }

    expect city.auditor.get("/excuses/1").body == filed.body
  })
}

test "only an auditor rules, once, and the trips stay asked for whatever was ruled" {
  with_server(() => {
    city = new_city()
    _ = ask(city.operator, 1, feb_1, "08:00 12:00")
    for other in [admin(), city.operator, city.representative] {
      expect decide(other, 1, "granted").status() == 403
    }

    expect decide(city.auditor, 9, "granted").status() == 404
    ruled = decide(city.auditor, 1, each("granted", "refused"))
    expect answer(ask(city.operator, 1, feb_1, "12:00 12:00")) == "already_asked"
    if each(true, false) { expect close(city.auditor, "2027-02").status() == 200 }

    for again in [
      city.operator.delete("/excuses/1"),
      decide(city.auditor, 1, "refused"),
      decide(city.auditor, 1, "granted", bounds(feb_1, "07:00 12:00")),
    ] {
      expect answer(again) == "already_settled"
    }

    expect city.operator.get("/excuses/1").body == ruled.body
  })
}

test "when two auditors rule on an excuse at once, one ruling stands" {
  set_time_limit(120s)
  with_server(() => {
    city = new_city()
    auditors = [copy city.auditor, new_account("alba", "auditor")]
    _ = ask(city.operator, 1, feb_1, "08:00 08:00")
    replies = simulate(only: [], () => tasks.map_index(2, i => {
      decide(auditors[i], 1, ["granted", "refused"][i])
    }))

    expect replies.map(reply => answer(reply)).sorted().join(" ") == "200 already_settled"
    saved = city.operator.get("/excuses/1")
    expect replies.any(reply => reply.body == saved.body)
  })
}

// ## Withdrawing

test "a withdrawn excuse is gone, and its trips are free" {
  with_server(() => {
    city = new_city()
    _ = ask(city.operator, 1, feb_1, "08:00 12:00")
    expect city.operator.delete("/excuses/1").status() == 204
    for gone in [
      city.operator.get("/excuses/1"),
      city.operator.delete("/excuses/1"),
      decide(city.auditor, 1, "granted"),
    ] {
      expect gone.status() == 404
    }

    expect ask(city.operator, 1, feb_1, "08:00 12:00").status() == 201
  })
}

test "an excuse that's withdrawn as it's ruled on is either settled or gone" {
  set_time_limit(120s)
  with_server(() => {
    city = new_city()
    _ = ask(city.operator, 1, feb_1, "08:00 08:00")
    answers = simulate(only: [], () => tasks.map_index(2, i => {
      answer(
        if i == 0 { decide(city.auditor, 1, "granted") } else { city.operator.delete("/excuses/1") }
      )
    })).join(" ")

    is_kept = city.operator.get("/excuses/1").status() == 200
    expect answers == if is_kept { "200 already_settled" } else { "404 204" }
  })
}
