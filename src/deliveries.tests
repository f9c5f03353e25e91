import keys
import tasks
import server/scenarios { day, kill, start, wait }
import ./helpers {
  column, hotel_and_laundry, new_party, pages_of, summaries, with_rented_sheets, with_server,
}

with scenarios
with Keys, keys.KeyChecks = helpers.fake_keys()

test "a delivery leaves the sender's stock at once, and only its two sides see it" {
  with_server(() => {
    (hotel, laundry) = hotel_and_laundry()
    rival = new_party("Plaza", "hotel")
    _ = laundry.issue(100)
    id = laundry.send(hotel, 60)
    expect laundry.stock_of(laundry) == [40, 0, 0, 0] and hotel.stock_of(laundry) == [0, 0, 0, 0]
    for party in [hotel, laundry] {
      expect party.manager.get("/deliveries/{id}").text_at("status") == "awaiting_count"
      expect party.clerk.get("/deliveries?status=awaiting_count").int_at("items.0.id") == id
      expect party.clerk.get("/deliveries?status=disputed").int_at("items.size") == 0
    }

    expect rival.manager.get("/deliveries/{id}").status() == 404
    expect rival.manager.get("/deliveries").int_at("items.size") == 0
  })
}

test "a clerk sends what their own site has, between its owner and the other trade" {
  with_server(() => {
    (hotel, laundry) = hotel_and_laundry()
    rival = new_party("Plaza", "hotel")
    _ = hotel.issue(10)
    good = hotel.docket("a", laundry, hotel, 10)
    expect hotel.manager.post("/deliveries", good).status() == 403
    expect laundry.clerk.post("/deliveries", good).status() == 403
    expect hotel.clerk.post("/deliveries", hotel.docket("a", laundry, hotel, 0)).status() == 400
    for (body, code) in [
      (hotel.docket("a", laundry, hotel, 11), "not_enough_stock"),
      (hotel.docket("a", laundry, hotel, 1, "soiled"), "not_enough_stock"),
      (hotel.docket("a", laundry, laundry, 1), "not_enough_stock"),
      (hotel.docket("a", hotel, hotel, 1), "same_trade"),
      (hotel.docket("a", rival, hotel, 1), "same_trade"),
      (hotel.docket("a", laundry, rival, 1), "owner_not_a_side"),
    ] {
      expect hotel.clerk.post("/deliveries", body).text_at("code") == code
    }

    expect hotel.clerk.post("/deliveries", good).status() == 201
  })
}

test "a delivery that's sent again, even at the same time, leaves once" {
  with_server(() => {
    (hotel, laundry) = hotel_and_laundry()
    rival = new_party("Bubbles", "laundry")
    _ = hotel.issue(100)
    ids = tasks.map_index(3, _ => hotel.send(laundry, 30))
    expect ids.all(id => id == ids[0])
    for body in [
      hotel.docket("docket", laundry, hotel, 31),
      hotel.docket("docket", laundry, hotel, 30, "soiled"),
      hotel.docket("docket", laundry, laundry, 30),
      hotel.docket("docket", rival, hotel, 30),
      hotel.docket("docket", laundry, hotel, 30).replace(`"item_type_id":1`, `"item_type_id":2`),
    ] {
      expect hotel.clerk.post("/deliveries", body).text_at("code") == "reference_reused"
    }

    expect hotel.stock_of(hotel) == [70, 0, 0, 0]
  })
}

test "rented linen goes round, and each matching count settles its delivery" {
  with_server(() => {
    (hotel, laundry) = hotel_and_laundry()
    _ = laundry.issue(100)
    out = laundry.send(hotel, 60)
    expect hotel.clerk.post("/deliveries/{out}/counts", `{"pieces":60}`).text_at("status")
      == "settled"
    _ = hotel.use("a", laundry, 50)
    _ = hotel.lose("b", laundry, 2, "soiled")
    back = hotel.clerk.post("/deliveries", hotel.docket("c", laundry, laundry, 48, "soiled"))
    expect laundry.count(back.int_at("id"), 48).text_at("status") == "settled"
    expect hotel.stock_of(laundry) == [10, 0, 2, 0] and laundry.stock_of(laundry) == [40, 48, 0, 0]

    // The owner sees its linen at the hotel, and the hotel doesn't see the laundry's shelves.
    expect laundry.manager.get("/stock").int_at("items.size") == 2
    expect hotel.manager.get("/stock").int_at("items.size") == 1
    expect laundry.manager.get("/movements?site_id={hotel.site}").text_at("items.1.kind") == "loss"
  })
}

test "a dispute moves nothing until both sides accept one figure, and is then final" {
  with_server(() => {
    (hotel, laundry) = hotel_and_laundry()
    _ = hotel.issue(100)
    id = hotel.send(laundry, 100)
    expect laundry.count(id, 95).text_at("status") == "disputed"
    expect hotel.count(id, 97, 2).text_at("status") == "disputed"
    expect hotel.stock_of(hotel) == [0, 0, 0, 0] and laundry.stock_of(hotel) == [0, 0, 0, 0]
    expect laundry.count(id, 97, 3).text_at("code") == "revision_skipped"
    expect laundry.count(id, 97).text_at("code") == "revision_used"
    expect laundry.count(id, 97, 2).text_at("status") == "settled"
    expect hotel.count(id, 90, 3).text_at("code") == "already_settled"
    expect hotel.stock_of(hotel) == [3, 0, 0, 0] and laundry.stock_of(hotel) == [97, 0, 0, 0]

    log = hotel.manager.get("/deliveries/{id}/counts")
    expect summaries(log, ["side", "pieces"])
      == ["sender 100", "receiver 95", "sender 97", "receiver 97"]
  })
}

test "nobody but the receiver's clerk confirms for the receiver" {
  with_server(() => {
    (hotel, laundry) = hotel_and_laundry()
    rival = new_party("Bubbles", "laundry")
    _ = hotel.issue(10)
    path = "/deliveries/{hotel.send(laundry, 10)}/counts"
    colleague = helpers.new_member(hotel.id, "bo", "clerk")
    expect colleague.post(path, `{"pieces":10}`).text_at("status") == "awaiting_count"
    expect colleague.post(path, `{"pieces":10,"revision":2}`).text_at("status") == "awaiting_count"
    expect colleague.post(path, `{"pieces":10,"side":"receiver"}`).status() == 400
    expect rival.clerk.post(path, `{"pieces":10}`).status() == 404
    expect rival.clerk.get(path).status() == 404
    for client in [hotel.manager, laundry.manager, helpers.admin()] {
      expect client.post(path, `{"pieces":10}`).status() == 403
    }

    expect laundry.stock_of(hotel) == [0, 0, 0, 0]
  })
}

test "a higher figure settles only once the sender's stock has the extra pieces" {
  with_server(() => {
    (hotel, laundry) = hotel_and_laundry()
    _ = hotel.issue(102)
    id = hotel.send(laundry, 100)
    expect laundry.count(id, 105).text_at("status") == "disputed"
    expect hotel.count(id, 105, 2).text_at("code") == "not_enough_stock"
    _ = hotel.issue(3, "found in a cupboard")
    expect hotel.count(id, 105, 2).text_at("status") == "settled"
    expect hotel.stock_of(hotel) == [0, 0, 0, 0] and laundry.stock_of(hotel) == [105, 0, 0, 0]
  })
}

test "a sender's higher figure sets the extra aside, so the receiver can always accept it" {
  with_server(() => {
    (hotel, laundry) = hotel_and_laundry()
    _ = hotel.issue(110)
    id = hotel.send(laundry, 100)
    expect hotel.count(id, 111, 2).text_at("code") == "not_enough_stock"
    for _ in 0..2 { expect hotel.count(id, 108, 2).int_at("set_aside") == 8 }
    expect hotel.stock_of(hotel) == [2, 0, 0, 0]
    expect hotel.manager.get("/owners/{hotel.id}/balance").int_at("total.provisional") == 108

    expect hotel.count(id, 105, 3).int_at("set_aside") == 5
    expect hotel.use("the rest", hotel, 5).status() == 201
    expect laundry.count(id, 105).text_at("status") == "settled"
    expect hotel.stock_of(hotel) == [0, 5, 0, 0] and laundry.stock_of(hotel) == [105, 0, 0, 0]
  })
}

test "a confirmation moves stock once, whether it's repeated at once or a year later" {
  with_server(() => {
    (hotel, laundry) = hotel_and_laundry()
    _ = hotel.issue(100)
    id = hotel.send(laundry, 40)
    expect tasks
      .map_index(4, _ => laundry.count(id, 40).text_at("status"))
      .all(it => it == "settled")
    kill()
    wait(day * 365)
    start([])
    expect laundry.count(id, 40).status() == 200 and hotel.send(laundry, 40) == id
    expect hotel.stock_of(hotel) == [60, 0, 0, 0] and laundry.stock_of(hotel) == [40, 0, 0, 0]
  })
}

test "when both sides give way at once, the first settles it and the second is told so" {
  with_server(() => {
    (hotel, laundry) = hotel_and_laundry()
    _ = hotel.issue(100)
    id = hotel.send(laundry, 100)
    _ = laundry.count(id, 95)
    statuses = tasks.map_index(2, i => {
      (if i == 0 { hotel.count(id, 95, 2) } else { laundry.count(id, 100, 2) }).status()
    })

    expect statuses.sorted() == [200, 409]
    agreed = if statuses[0] == 200 { 95 } else { 100 }
    expect hotel.stock_of(hotel)[0] == 100 - agreed and laundry.stock_of(hotel)[0] == agreed
  })
}

test "when a higher figure and a use race for the last pieces, only one gets them" {
  with_server(() => {
    (hotel, laundry) = hotel_and_laundry()
    _ = hotel.issue(105)
    id = hotel.send(laundry, 100)
    (raised, used, accepted) = tasks.all(
      () => hotel.count(id, 105, 2).status(),
      () => hotel.use("the rest", hotel, 5).status(),
      () => laundry.count(id, 105).status(),
    )

    expect accepted == 200 and (raised, used) is (200, 409) | (409, 201)
    expect hotel.stock_of(hotel) == [0, if used == 201 { 5 } else { 0 }, 0, 0]
    expect laundry.stock_of(hotel) == [if raised == 200 { 105 } else { 0 }, 0, 0, 0]
  })
}

test "a delivery's counts are listed in order, a page at a time" {
  with_rented_sheets((grand, suds) => {
    id = suds.send(grand, 50)
    _ = (grand.count(id, 48), suds.count(id, 49, 2))
    pages = pages_of(suds.clerk, "/deliveries/{id}/counts", limit: 2)
    expect pages.map(page => column(page, "pieces")) == [[50, 48], [49]]
  })
}
