import keys
import server/scenarios { wait }
import ./main { with_server }
import ./scenes {
  City, admin, contract_json, feb_1, feb_2, local, new_city, new_company, new_contract,
  new_operator, new_order, order_json, record, send, set_clock, test_keys,
}

with scenarios
with Keys, keys.KeyChecks = test_keys()

pub const february: Str = "/months/2027-02"

// Of 8 trips, 5 are whole, one covers 4 km, and the two at 07:30 are missing. So the company earns
// 27,000 and is fined 4,000.
pub fn city_with_records() -> City {
  city = new_city()
  _ = send(city.operator, [
    record("474", "A", local(feb_1, "08:00")),
    record("474", "B", local(feb_1, "12:00"), meters: 4000),
    record("474", "C", local(feb_2, "00:30")),
    record("474", "D", local(feb_2, "08:00")),
    record("474", "E", local(feb_2, "12:00")),
    record("474", "F", local("2027-02-03", "00:30")),
    record("474", "EXTRA1", local(feb_1, "10:00")),
    record("474", "EXTRA2", local(feb_2, "10:00")),
  ])
  city
}

test "a statement has each company's payment, and the hours that were served worst" {
  with_server(() => {
    city = city_with_records()
    statement = city.representative.get(february)
    expect statement.int_at("payments.0.earned_centavos") == 27_000
    expect statement.int_at("payments.0.payable_centavos") == 23_000
    expect statement.int_at("worst_served.size") == 2
    expect statement.int_at("worst_served.0.hour") == 7
      and statement.int_at("worst_served.1.hour") == 12
    expect statement.int_at("worst_served.0.service.missing") == 2
    expect city.auditor.get("{february}?limit=1").int_at("worst_served.size") == 1
  })
}

test "an operator's statement has only their own company" {
  with_server(() => {
    (city, other) = (city_with_records(), new_company("Pégaso"))
    _ = new_order(new_contract("2/2027", other), "853")
    expect city.auditor.get(february).int_at("payments.size") == 2

    own = new_operator("otto", other).get(february)
    expect own.int_at("payments.size") == 1 and own.int_at("payments.0.company_id") == other
    expect not own.contains(`"474"`)
  })
}

test "an order that spans months counts in each, up to the last day that has ended" {
  with_server(() => {
    set_clock("2027-03-01T06:00:00-03:00")
    ana = new_city().auditor
    _ = new_order(1, "475", "2027-01-29 2027-03-31")
    expect ana.get("/months/2027-01").int_at("payments.0.service.trips") == 4
    expect ana.get(february).int_at("payments.0.service.trips") == 8 + 20 * 4
    expect ana.get("/months/2027-03").int_at("payments.size") == 0
    wait(21h)
    expect ana.get("/months/2027-03").int_at("payments.0.service.trips") == 4
  })
}

test "each order is paid by its own contract and length, to its own company" {
  with_server(() => {
    city = city_with_records()
    dearer = admin().post("/contracts", contract_json("2/2027", 1).replace(`km":500`, `km":700`))
    _ = admin().post("/orders", order_json(dearer.int_at("id"), "475", route_meters: 8000))
    _ = send(city.operator, [record("475", "G", local(feb_1, "08:00"))])
    statement = city.auditor.get(february)
    expect statement.int_at("payments.size") == 1
    expect statement.int_at("payments.0.earned_centavos") == 27_000 + 8 * 700
  })
}
