import keys
import server/scenarios { anonymous }
import ./main { with_server }
import ./scenes { admin, new_company, test_keys }

with scenarios
with Keys, keys.KeyChecks = test_keys()

test "the admin adds a company, once" {
  with_server(() => {
    expect anonymous().post("/companies", `{"name":"Real"}`).status() == 401
    expect new_company("Real") == 1
    expect admin().post("/companies", `{"name":"Real"}`).text_at("code") == "name_taken"
    expect admin().post("/companies", `{"name":""}`).status() == 400
  })
}
