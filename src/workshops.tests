import keys
import server/scenarios { anonymous }
import ./mill { admin, conflict, with_server }

with scenarios
with Keys, keys.KeyChecks = mill.fake_keys()

test "a workshop needs a name of its own" {
  with_server(() => {
    expect mill.workshop("Dyers").id == 1
    expect conflict(admin().post("/workshops", `{"name":"Dyers"}`)) == "name_taken"
    expect admin().post("/workshops", `{"name":" "}`).status() == 400
    expect anonymous().post("/workshops", `{"name":"Knitters"}`).status() == 401
  })
}

test "a clerk sees every workshop, and a workshop only itself" {
  with_server(() => {
    (_, knitter) = (mill.workshop("Dyers"), mill.workshop("Knitters").client)
    expect mill.clerk().get("/workshops").int_at("items.size") == 2
    expect knitter.get("/workshops").json_at("items") == `[{"id":2,"name":"Knitters"}]`
  })
}
