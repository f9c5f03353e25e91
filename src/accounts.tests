import keys
import tasks
import server/scenarios { anonymous, wait }
import ./helpers { hotel_and_laundry, new_member, new_organization, admin, with_server, with_token }

with scenarios
with Keys, keys.KeyChecks = helpers.fake_keys()

test "a token signs in a member of one organization" {
  with_server(() => {
    ann = new_member(new_organization("Grand", "hotel"), "ann", "clerk")
    expect ann.get("/me").body == `{"id":1,"organization_id":1,"name":"ann","role":"clerk"}`
    expect anonymous().get("/me").status() == 401
    expect admin().get("/me").status() == 403
  })
}

test "a token ends when it's replaced or revoked" {
  with_server(() => {
    before = new_member(new_organization("Grand", "hotel"), "ann", "clerk")
    after = with_token("ann", admin().post("/accounts/1/token", "").text_at("token"))
    expect before.get("/me").status() == 401 and after.get("/me").status() == 200
    expect admin().delete("/accounts/1/token").status() == 204
    expect after.get("/me").status() == 401
    expect admin().post("/accounts/2/token", "").status() == 404
  })
}

test "a dismissed clerk can't settle a delivery by finishing a request that they had begun" {
  with_server(() => {
    (hotel, laundry) = hotel_and_laundry()
    _ = laundry.issue(100)
    id = laundry.send(hotel, 100)
    token_path = "/accounts/{hotel.clerk.get("/me").int_at("id")}/token"
    (counted, _) = tasks.all(
      () => hotel.clerk.with_slow_body(2s).post("/deliveries/{id}/counts", `{"pieces":100}`),
      () => {
        wait(1s)
        expect admin().delete(token_path).status() == 204
      },
    )

    expect hotel.manager.get("/deliveries/{id}").text_at("status") == "awaiting_count"
    expect counted.status() == 401
  })
}

test "only the admin makes accounts and tokens, and can't make another admin" {
  with_server(() => {
    manager = new_member(new_organization("Grand", "hotel"), "mo", "manager")
    clerk = `{"organization_id":1,"name":"bo","role":"clerk"}`
    expect manager.post("/accounts", clerk).status() == 403
    expect manager.post("/accounts/1/token", "").status() == 403
    expect manager.delete("/accounts/1/token").status() == 403
    expect admin().post("/accounts", clerk.replace("clerk", "admin")).status() == 400
    expect admin().post("/accounts", clerk.replace("1", "2")).status() == 404
  })
}
