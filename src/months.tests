import keys
import server/scenarios { wait }
import ./main { with_server }
import ./scenes {
  City, new_city, new_company, new_contract, new_operator, new_order, record, send, test_keys,
}

with scenarios
with Keys, keys.KeyChecks = test_keys()

const february: Str = "/months/2027-02"

// Of 8 trips, 5 are whole, one covers 4 km, and the two at 07:30 are missing. So the company earns
// 27,000 and is fined 4,000.
fn city_with_records() -> City {
  city = new_city()
  _ = send(city.operator, [
    record("a", "02-01T08:00"),
    record("b", "02-01T12:00", 4000),
    record("c", "02-02T00:30"),
    record("d", "02-02T08:00"),
    record("e", "02-02T12:00"),
    record("f", "02-03T00:30"),
    record("extra1", "02-01T10:00"),
    record("extra2", "02-02T10:00"),
  ])
  city
}

test "a statement has each company's payment, and the hours that were served worst" {
  with_server(() => {
    city = city_with_records()
    statement = city.representative.get(february)
    expect statement.int_at("payments.0.earned_centavos") == 27_000
    expect statement.int_at("payments.0.payable_centavos") == 23_000
    expect statement.int_at("worst_served.size") == 2
    expect statement.int_at("worst_served.0.hour") == 7
      and statement.int_at("worst_served.1.hour") == 12
    expect statement.int_at("worst_served.0.service.missing") == 2
    expect city.auditor.get("{february}?limit=1").int_at("worst_served.size") == 1
  })
}

test "an operator's statement has only their own company" {
  with_server(() => {
    (city, other) = (city_with_records(), new_company("Pégaso"))
    _ = new_order(new_contract("2/2027", other), "853")
    expect city.auditor.get(february).int_at("payments.size") == 2

    own = new_operator("otto", other).get(february)
    expect own.int_at("payments.size") == 1 and own.int_at("payments.0.company_id") == other
    expect not own.contains(`"474"`)
  })
}

test "an order that spans months counts in each, up to the last day that has ended" {
  with_server(() => {
    ana = new_city().auditor
    _ = new_order(1, "475", "2027-01-29", "2027-03-31")
    expect ana.get("/months/2027-01").int_at("payments.0.service.trips") == 4
    expect ana.get(february).int_at("payments.0.service.trips") == 8 + 20 * 4
    expect ana.get("/months/2027-03").int_at("payments.size") == 0
    wait(21h)
    expect ana.get("/months/2027-03").int_at("payments.0.service.trips") == 4
  })
}
