import keys
import tasks
import server/scenarios { Reply }
import ./main { with_server }
import ./scenes {
  admin, ask, bounds, challenge, close, decide, feb_1, feb_2, local, new_city, new_company,
  new_operator, new_order, record, send, test_keys,
}

with scenarios
with Keys, keys.KeyChecks = test_keys()

fn end_on(id: Int, last_day: Str) -> Reply {
  admin().post("/orders/{id}/end", json.object().put("last_day", last_day).finish())
}

test "an operator withdraws their own record, unless it has been challenged" {
  with_server(() => {
    city = new_city()
    _ = send(city.operator, [
      record("474", "A", local(feb_1, "08:00")),
      record("474", "B", local(feb_1, "12:00"), reference: "b"),
    ])
    _ = challenge(city.representative, 1, feb_1, "08:00")
    expect city.operator.delete("/records/1").text_at("code") == "challenged"
    expect new_operator("otto", new_company("Pégaso")).delete("/records/2").status() == 404
    expect city.auditor.delete("/records/2").status() == 403
    expect city.operator.delete("/records/2").status() == 204
    expect send(city.operator, [record("474", "B", local(feb_1, "12:01"), reference: "b")])
        .int_at("added")
      == 1
  })
}

test "an order ends early to make room for another" {
  with_server(() => {
    city = new_city()
    for day in ["2027-01-31", "2027-02-03"] {
      expect end_on(1, day).text_at("code") == "outside_order"
    }

    expect city.operator.post("/orders/1/end", `{"last_day":"2027-02-01"}`).status() == 403
    for _ in 0..2 {
      expect end_on(1, "2027-02-01").text_at("last_day") == "2027-02-01"
    }

    next = new_order(1, "474", "2027-02-02")
    _ = send(city.operator, [record("474", "A", local(feb_2, "08:00"))])
    expect city.operator.get("/records").int_at("items.0.order_id") == next
  })
}

test "days that have a record or a challenge aren't taken back" {
  with_server(() => {
    city = new_city()
    _ = send(city.operator, [record("474", "A", local(feb_2, "08:00"))])
    expect end_on(1, "2027-02-01").text_at("code") == "days_in_use"

    (challenged, unused) = (new_order(1, "475"), new_order(1, "476"))
    _ = challenge(city.representative, challenged, feb_1, "08:00")
    expect admin().delete("/orders/{challenged}").text_at("code") == "days_in_use"
    expect city.operator.delete("/orders/{unused}").status() == 403
    expect admin().delete("/orders/{unused}").status() == 204
  })
}

test "the days that an excuse asked for aren't taken back, whatever was ruled" {
  with_server(() => {
    (city, order) = (new_city(), new_order(1, "475", "2027-02-01 2027-02-03"))
    _ = ask(city.operator, order, "2027-02-01 2027-02-02", "08:00 08:00")
    _ = if each(true, false) {
      decide(city.auditor, 1, "granted", bounds(feb_1, "08:00 08:00"))
    } else {
      decide(city.auditor, 1, "refused")
    }

    expect end_on(order, "2027-02-01").text_at("code") == "days_in_use"
    expect admin().delete("/orders/{order}").text_at("code") == "days_in_use"
    expect end_on(order, "2027-02-02").status() == 200
      and admin().delete("/orders/1").status() == 204
  })
}

test "an order can end on a day that has a record and a challenge" {
  with_server(() => {
    city = new_city()
    expect send(city.operator, [record("474", "A", local(feb_1, "08:00"))]).status() == 200
    expect challenge(city.representative, 1, feb_1, "08:00").status() == 201
    expect end_on(1, "2027-02-01").status() == 200
  })
}

test "nothing is taken back from a closed month" {
  with_server(() => {
    city = new_city()
    id = new_order(1, "475", "2027-02-01 2027-12-31")
    _ = send(city.operator, [record("474", "A", local(feb_1, "08:00"))])
    _ = close(city.auditor, "2027-02")
    for refused in [
      city.operator.delete("/records/1"),
      admin().delete("/orders/{id}"),
      end_on(id, "2027-02-27"),
    ] {
      expect refused.text_at("code") == "month_closed"
    }

    expect end_on(id, "2027-02-28").status() == 200
  })
}

test "an upload that races the end of its order isn't left outside it" {
  set_time_limit(120s)
  with_server(() => {
    city = new_city()
    statuses = simulate(only: [], () => tasks.map_index(2, i => {
      reply = if i == 0 {
        end_on(1, "2027-02-01")
      } else {
        send(city.operator, [record("474", "A", local(feb_2, "08:00"))])
      }

      reply.status()
    }))

    expect statuses.sorted() == [200, 409]
  })
}

test "an excuse that races the end of its order isn't left outside it" {
  set_time_limit(120s)
  with_server(() => {
    city = new_city()
    statuses = simulate(only: [], () => tasks.map_index(2, i => {
      reply = if i == 0 {
        end_on(1, "2027-02-01")
      } else {
        ask(city.operator, 1, feb_2, "08:00 08:00")
      }

      reply.status()
    }))

    expect statuses == [200, 404] or statuses == [409, 201]
  })
}
