import keys
import server/scenarios { anonymous }
import ./helpers {
  new_item_type, new_member, new_organization, new_site, admin, with_server, with_token,
}

with scenarios
with Keys, keys.KeyChecks = helpers.fake_keys()

test "the admin adds hotels and laundries, each under its own name" {
  with_server(() => {
    grand = `{"name":"Grand","kind":"hotel"}`
    expect anonymous().post("/organizations", grand).status() == 401
    expect with_token("eve", "a guess").post("/organizations", grand).status() == 401
    expect admin().post("/organizations", grand).body == `{"id":1,"name":"Grand","kind":"hotel"}`
    expect admin().post("/organizations", grand).text_at("code") == "name_taken"
    expect admin().post("/organizations", `{"name":" ","kind":"hotel"}`).status() == 400
    expect admin().post("/organizations", `{"name":"Spa","kind":"spa"}`).status() == 400
  })
}

test "a site's name is unique within its organization, and an item type's everywhere" {
  with_server(() => {
    for name in ["Grand", "Plaza"] { _ = new_site(new_organization(name, "hotel"), "Main") }
    expect admin().post("/sites", `{"organization_id":1,"name":"Main"}`).status() == 409
    expect admin().post("/sites", `{"organization_id":3,"name":"Main"}`).status() == 404
    _ = new_item_type("Sheet")
    expect admin().post("/item-types", `{"name":"Sheet"}`).status() == 409
  })
}

test "members read the directory a page at a time, but can't add to it" {
  with_server(() => {
    hotel = new_organization("Grand", "hotel")
    for name in ["North", "South"] { _ = new_site(hotel, name) }
    _ = new_item_type("Sheet")
    manager = new_member(hotel, "mo", "manager")
    expect manager.get("/organizations").text_at("items.0.name") == "Grand"
    expect manager.get("/item-types").text_at("items.0.name") == "Sheet"
    next = manager.get("/sites?limit=1").text_at("next")
    expect manager.get("/sites?after={next}").text_at("items.0.name") == "South"
    for path in ["/organizations", "/sites", "/item-types"] {
      expect anonymous().get(path).status() == 401
      expect manager.post(path, `{"name":"Mine"}`).status() == 403
    }
  })
}
