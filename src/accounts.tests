import keys
import server/scenarios { anonymous }
import ./main { with_server }
import ./scenes { admin, new_account, new_company, new_operator, test_keys }

with scenarios
with Keys, keys.KeyChecks = test_keys()

test "only an admin hands out tokens, and a new token ends the last one" {
  with_server(() => {
    ana = new_account("ana", "auditor")
    expect ana.get("/companies").status() == 200 and anonymous().get("/companies").status() == 401
    expect ana.post("/accounts/2/token", "").status() == 403
    expect ana.get("/accounts").status() == 403
    expect admin().get("/accounts").text_at("items.1.role") == "auditor"
    expect admin().post("/accounts/2/token", "").status() == 201
    expect ana.get("/companies").status() == 401
  })
}

test "a revoked token stops working" {
  with_server(() => {
    ana = new_account("ana", "auditor")
    expect admin().delete("/accounts/2/token").status() == 204
    expect ana.get("/companies").status() == 401
  })
}

test "any account's token ends exactly when the admin is told that it has" {
  with_server(() => {
    holders = [
      admin(),
      new_account("adão", "admin"),
      new_account("ana", "auditor"),
      new_account("rui", "representative"),
      new_operator("olga", new_company("Real")),
    ]
    (asker, ended) = (each(0, 1), each(0..5))
    path = "/accounts/{ended + 1}/token"
    reply = if each(true, false) {
      holders[asker].delete(path)
    } else {
      holders[asker].post(path, "")
    }

    for index, holder in holders {
      has_ended = index == ended and reply.status() < 300
      expect holder.get("/companies").status() == if has_ended { 401 } else { 200 }
    }

    // Only the first admin's may be refused.
    expect ended == 0 or reply.status() < 300
  })
}

test "the first admin's token is a setting, so no route pretends to end it" {
  with_server(() => {
    for reply in [admin().delete("/accounts/1/token"), admin().post("/accounts/1/token", "")] {
      expect reply.status() == 409 and reply.text_at("code") == "token_is_setting"
    }
  })
}

test "an operator belongs to one company, and sees only that" {
  with_server(() => {
    (_, second) = (new_company("Real"), new_company("Pégaso"))
    expect admin().post("/accounts", `{"name":"a","role":"operator"}`).status() == 400
    expect admin().post("/accounts", `{"name":"a","role":"auditor","company_id":1}`).status() == 400
    expect admin().post("/accounts", `{"name":"a","role":"operator","company_id":9}`).status()
      == 404

    seen = new_operator("olga", second).get("/companies")
    expect seen.int_at("items.size") == 1 and seen.text_at("items.0.name") == "Pégaso"
    expect new_account("rui", "representative").get("/companies").int_at("items.size") == 2
  })
}
