import keys
import server/scenarios { anonymous }
import ./helpers { admin, with_server, with_token }

with scenarios
with Keys, keys.KeyChecks = helpers.fake_keys()

test "the admin adds hotels and laundries, each under its own name" {
  with_server(() => {
    grand = `{"name":"Grand","kind":"hotel"}`
    expect anonymous().post("/organizations", grand).status() == 401
    expect with_token("eve", "a guess").post("/organizations", grand).status() == 401
    expect admin().post("/organizations", grand).body == `{"id":1,"name":"Grand","kind":"hotel"}`
    expect admin().post("/organizations", grand).text_at("code") == "name_taken"
    expect admin().post("/organizations", `{"name":" ","kind":"hotel"}`).status() == 400
    expect admin().post("/organizations", `{"name":"Spa","kind":"spa"}`).status() == 400
  })
}
