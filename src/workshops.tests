import keys
import server/scenarios { anonymous }
import ./mill { admin, with_server }

with scenarios
with Keys, keys.KeyChecks = mill.fake_keys()

test "a workshop needs a name of its own" {
  with_server(() => {
    expect mill.add_workshop("Dyers") == 1
    expect admin().post("/workshops", `{"name":"Dyers"}`).text_at("code") == "name_taken"
    expect admin().post("/workshops", `{"name":" "}`).status() == 400
    expect anonymous().post("/workshops", `{"name":"Knitters"}`).status() == 401
  })
}
