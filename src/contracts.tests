import keys
import server/scenarios
import ./main { with_server }
import ./sample_days { usual_terms }
import ./scenes { admin, contract_json, new_company, new_contract, new_operator, test_keys }

with scenarios
with Keys, keys.KeyChecks = test_keys()

test "a contract keeps its terms, and another company can't see it" {
  with_server(() => {
    (first, second) = (new_company("Real"), new_company("Pégaso"))
    id = new_contract("1/2027", first)
    olga = new_operator("olga", first)
    expect olga.get("/contracts/{id}").json_at("terms") == json.encode(usual_terms)
    expect olga.post("/contracts", contract_json("2/2027", first)).status() == 403

    otto = new_operator("otto", second)
    expect otto.get("/contracts/{id}").status() == 404
    expect otto.get("/contracts").int_at("items.size") == 0
  })
}

test "a contract needs a company, a new number and terms that make sense" {
  with_server(() => {
    body = contract_json("1/2027", 1)
    expect admin().post("/contracts", body).status() == 404
    _ = new_company("Real")
    for (good, bad) in [(`km":500`, `km":-1`), (`max_late_seconds":900`, `max_late_seconds":299`)] {
      expect admin().post("/contracts", body.replace(good, bad)).status() == 400
    }

    expect admin().post("/contracts", body).status() == 201
    expect admin().post("/contracts", body).text_at("code") == "number_taken"
  })
}
