// No month is closed that pays for one vehicle on two trips at once.
import keys
import server/scenarios { Reply, TestClient }
import ./main { with_server }
import ./one_day { at, record }
import ./scenes { new_account, new_company, new_contract, new_operator, send, test_keys }

with scenarios
with Keys, keys.KeyChecks = test_keys()

// Returns the operator of a new company, which has one order.
fn operator_of(route: Str, departures: Str) -> TestClient {
  company_id = new_company(route)
  _ = one_day.order(new_contract(route, company_id), route, departures)
  new_operator(route, company_id)
}

fn close(auditor: TestClient) -> Reply { auditor.post("/months/2026-12/close", "") }

fn is_clash(reply: Reply, first: Int, second: Int) -> Bool {
  reply.status() == 409
    and reply.text_at("code") == "vehicle_clash"
    and reply.contains("Records {first} and {second} ")
}

fn pays_only_the_first(closed: Reply) -> Bool {
  closed.text_at("status") == "closed"
    and closed.int_at("payments.0.payable_centavos") == 5000
    and closed.int_at("payments.1.payable_centavos") == 0
    and closed.int_at("payments.1.uncollected_centavos") == 500
}

test "a month stays open while two companies would be paid for one vehicle at one time" {
  with_server(() => {
    (first, second) = (operator_of("A", "12:00"), operator_of("B", "12:00"))
    ana = new_account("ana", "auditor")
    expect send(first, [record("A", "RIO2A18", at("12:00:00"))]).int_at("added") == 1
    expect send(second, [record("B", "RIO2A18", at("12:00:00"))]).int_at("added") == 1
    expect is_clash(close(ana), 1, 2)
    draft = ana.get("/months/2026-12")
    expect draft.text_at("status") == "open"
    expect [0, 1].map(i => draft.int_at("payments.{i}.payable_centavos")) == [5000, 5000]

    expect second.delete("/records/2").status() == 204
    expect pays_only_the_first(close(ana))
  })
}

test "a record that satisfies no trip clashes with none" {
  with_server(() => {
    _ = send(operator_of("A", "12:00"), [record("A", "RIO2A18", at("12:00:00"))])
    expect send(operator_of("B", "12:00"), [record("B", "RIO2A18", at("12:20:00"))]).status() == 200
    expect pays_only_the_first(close(new_account("ana", "auditor")))
  })
}
