import keys
import tasks
import server/scenarios { TestClient, anonymous, served_routes, wait }
import server/test_db
import ./helpers { hotel_and_laundry, new_member, new_organization, admin, with_server, with_token }

with scenarios
with Keys, keys.KeyChecks = helpers.fake_keys()

test "a token signs in a member of one organization" {
  with_server(() => {
    ann = new_member(new_organization("Grand", "hotel"), "ann", "clerk")
    expect ann.get("/me").body == `{"id":1,"organization_id":1,"name":"ann","role":"clerk"}`
    expect anonymous().get("/me").status() == 401
    expect admin().get("/me").status() == 403
  })
}

test "a token ends when it's replaced or revoked" {
  with_server(() => {
    before = new_member(new_organization("Grand", "hotel"), "ann", "clerk")
    after = with_token("ann", admin().post("/accounts/1/token", "").text_at("token"))
    expect before.get("/me").status() == 401 and after.get("/me").status() == 200
    expect admin().delete("/accounts/1/token").status() == 204
    expect after.get("/me").status() == 401
    expect admin().post("/accounts/2/token", "").status() == 404
  })
}

fn token_path(member: TestClient) -> Text { "/accounts/{member.get("/me").int_at("id")}/token" }

test "a dismissed clerk can't settle a delivery by finishing a request that they had begun" {
  with_server(() => {
    (hotel, laundry) = hotel_and_laundry()
    _ = laundry.issue(100)
    id = laundry.send(hotel, 100)
    token = token_path(hotel.clerk)
    (counted, _) = tasks.all(
      () => hotel.clerk.with_slow_body(2s).post("/deliveries/{id}/counts", `{"pieces":100}`),
      () => {
        wait(1s)
        expect admin().delete(token).status() == 204
      },
    )

    expect hotel.manager.get("/deliveries/{id}").text_at("status") == "awaiting_count"
    expect counted.status() == 401
  })
}

// This finds each route by itself, including any that's added later.
test "no route serves a request whose token ended while it was arriving" {
  (is_clerk, ending) = (each(true, false), each("DELETE", "POST"))
  with_server(() => {
    (hotel, _) = hotel_and_laundry()
    member = if is_clerk { hotel.clerk } else { hotel.manager }
    token = token_path(member)

    // A route that isn't for their role refuses them before it waits for the body.
    routes = served_routes()
      .map(((method, pattern)) => (copy method, pattern.replace(":id", "{hotel.id}")))
      .filter(((method, path)) => {
        path != "/healthz" and member.call(method, path, "\{}").status() != 403
      })

    (replies, _) = tasks.all(
      () => tasks.map(routes, ((method, path)) => {
        (copy method, copy path, member.with_slow_body(2s).call(method, path, "\{}").status())
      }),
      () => {
        wait(1s)
        expect admin().call(ending, token, "").status() is 201 | 204
      },
    )

    expect replies.size >= 13 and replies.filter(reply => reply.2 != 401) == []
  })
}

test "no linen moves once a revocation is answered, even for a request that was held up" {
  route = each(
    "issues",
    "uses",
    "washes",
    "losses",
    "condemnations",
    "finds",
    "deliveries",
    "counts",
    "reversal",
  )
  with_server(() => {
    (hotel, laundry) = hotel_and_laundry()
    _ = (hotel.issue(100), hotel.use("used", hotel, 10))
    _ = hotel.lose("lost", hotel, 1, "clean")
    id = hotel.send(laundry, 10)
    mistaken = hotel.issue(1, "mistaken").int_at("id")
    (member, path, body): (TestClient, Text, Text) = match route {
      "issues" => (hotel.manager, "/issues", hotel.entry("late", hotel, 1))
      "uses" | "washes" => (hotel.clerk, "/{route}", hotel.entry("late", hotel, 1))
      "deliveries" => (hotel.clerk, "/deliveries", hotel.docket("late", laundry, hotel, 1))
      "counts" => (hotel.clerk, "/deliveries/{id}/counts", `{"pieces":11,"revision":2}`)
      "reversal" => (hotel.manager, "/movements/{mistaken}/reversal", "\{}")
      else => (hotel.manager, "/{route}", hotel.entry("late", hotel, 1, "clean"))
    }

    token = token_path(member)
    before = test_db.rows("select * from stock")
    (status, when_revoked) = helpers.while_locked(
      helpers.stock_lock,
      held_up: () => member.post(path, body).status(),
      meanwhile: () => {
        expect admin().delete(token).status() == 204
        test_db.rows("select * from stock")
      },
    )

    // Either the request was refused, or the revocation waited until it was saved.
    expect test_db.rows("select * from stock") == when_revoked
    expect if when_revoked == before { status == 401 } else { status is 200 | 201 }
  })
}

test "no stocktake is counted or decided once a revocation is answered" {
  route = each("stocktakes", "approval", "rejection")
  helpers.with_rented_sheets((grand, suds) => {
    // Nothing differs, so an approval makes no entry that would name its manager.
    lines: List<Text> = [helpers.line(suds, 100)]
    _ = grand.take_stock("May", lines)
    (member, path, body): (TestClient, Text, Text) = match route {
      "stocktakes" => (grand.clerk, "/stocktakes", grand.count_sheet("late", lines))
      else => (grand.manager, "/stocktakes/1/{route}", "\{}")
    }

    token = token_path(member)
    before = test_db.rows("select * from stocktake")
    (status, when_revoked) = helpers.while_locked(
      "lock table stocktake in exclusive mode",
      held_up: () => member.post(path, body).status(),
      meanwhile: () => {
        expect admin().delete(token).status() == 204
        test_db.rows("select * from stocktake")
      },
    )

    expect test_db.rows("select * from stocktake") == when_revoked
    expect if when_revoked == before { status == 401 } else { status is 200 | 201 }
  })
}

test "only the admin makes accounts and tokens, and can't make another admin" {
  with_server(() => {
    manager = new_member(new_organization("Grand", "hotel"), "mo", "manager")
    clerk = `{"organization_id":1,"name":"bo","role":"clerk"}`
    expect manager.post("/accounts", clerk).status() == 403
    expect manager.post("/accounts/1/token", "").status() == 403
    expect manager.delete("/accounts/1/token").status() == 403
    expect admin().post("/accounts", clerk.replace("clerk", "admin")).status() == 400
    expect admin().post("/accounts", clerk.replace("1", "2")).status() == 404
  })
}
