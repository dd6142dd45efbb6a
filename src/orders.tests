import keys
import tasks
import server/scenarios
import ./main { with_server }
import ./scenes {
  Week, admin, new_company, new_contract, new_operator, new_order, order_json, test_keys, timetable,
  weekdays,
}

with scenarios
with Keys, keys.KeyChecks = test_keys()

test "an order is shown to its company, and to no other" {
  with_server(() => {
    (first, second) = (new_company("Real"), new_company("Pégaso"))
    id = new_order(new_contract("1/2027", first), "474")
    (olga, otto) = (new_operator("olga", first), new_operator("otto", second))
    expect olga.get("/orders/{id}").text_at("timetables.weekday.departures.1") == "08:00"
    expect olga.get("/orders?route=474").int_at("items.size") == 1
    expect olga.get("/orders?route=475").int_at("items.size") == 0
    expect otto.get("/orders/{id}").status() == 404
    expect olga.post("/orders", order_json(1, "475")).status() == 403
  })
}

test "a route has one order for each day, even if two are sent at once" {
  with_server(() => {
    contracts = ["Real", "Pégaso"].map(name => new_contract(name, new_company(name)))
    statuses =
      tasks.map_index(2, i => admin().post("/orders", order_json(contracts[i], "474")).status())
    expect statuses.sorted() == [201, 409]

    overlapping = order_json(contracts[0], "474", "2027-02-02 2027-03-31")
    expect admin().post("/orders", overlapping).text_at("code") == "orders_overlap"
    following = order_json(contracts[0], "474", "2027-02-03 2027-03-31")
    expect admin().post("/orders", following).status() == 201
  })
}

test "an order that makes no sense is refused" {
  with_server(() => {
    contract_id = new_contract("1/2027", new_company("Real"))
    backward_rush_hour = Week { weekday: timetable("08:00", rush_hour: "07:00 06:00") }
    for bad in [
      order_json(contract_id, "474 ida"),
      order_json(contract_id, "474", week: weekdays("07:30 08:00 08:00 00:30")),
      order_json(contract_id, "474", week: weekdays("07:30 08:00 24:00 00:30")),
      order_json(contract_id, "474", week: backward_rush_hour),
      order_json(contract_id, "474", "2027-02-01 2027-01-31"),
      order_json(contract_id, "474", "0000-02-01 2027-02-02"),
      order_json(contract_id, "474", route_meters: 0),
    ] {
      expect admin().post("/orders", bad).status() == 400
    }

    expect admin().post("/orders", order_json(9, "474")).status() == 404
  })
}
