import keys
import tasks
import server/scenarios
import ./helpers { hotel_and_laundry, new_party, with_server }

with scenarios
with Keys, keys.KeyChecks = helpers.fake_keys()

test "a delivery leaves the sender's stock at once, and only its two sides see it" {
  with_server(() => {
    (hotel, laundry) = hotel_and_laundry()
    rival = new_party("Plaza", "hotel")
    _ = laundry.issue(100)
    id = laundry.send(hotel, 60)
    expect laundry.stock_of(laundry) == [40, 0, 0, 0] and hotel.stock_of(laundry) == [0, 0, 0, 0]
    for party in [hotel, laundry] {
      expect party.manager.get("/deliveries/{id}").text_at("status") == "awaiting_count"
      expect party.clerk.get("/deliveries?status=awaiting_count").int_at("items.0.id") == id
      expect party.clerk.get("/deliveries?status=disputed").int_at("items.size") == 0
    }

    expect rival.manager.get("/deliveries/{id}").status() == 404
    expect rival.manager.get("/deliveries").int_at("items.size") == 0
  })
}

test "a clerk sends what their own site has, between its owner and the other trade" {
  with_server(() => {
    (hotel, laundry) = hotel_and_laundry()
    rival = new_party("Plaza", "hotel")
    _ = hotel.issue(10)
    good = hotel.docket("a", laundry, hotel, 10)
    expect hotel.manager.post("/deliveries", good).status() == 403
    expect laundry.clerk.post("/deliveries", good).status() == 403
    expect hotel.clerk.post("/deliveries", hotel.docket("a", laundry, hotel, 0)).status() == 400
    for (body, code) in [
      (hotel.docket("a", laundry, hotel, 11), "not_enough_stock"),
      (hotel.docket("a", laundry, hotel, 1, "soiled"), "not_enough_stock"),
      (hotel.docket("a", laundry, laundry, 1), "not_enough_stock"),
      (hotel.docket("a", hotel, hotel, 1), "same_trade"),
      (hotel.docket("a", rival, hotel, 1), "same_trade"),
      (hotel.docket("a", laundry, rival, 1), "owner_not_a_side"),
    ] {
      expect hotel.clerk.post("/deliveries", body).text_at("code") == code
    }

    expect hotel.clerk.post("/deliveries", good).status() == 201
  })
}

test "a delivery that's sent again, even at the same time, leaves once" {
  with_server(() => {
    (hotel, laundry) = hotel_and_laundry()
    rival = new_party("Bubbles", "laundry")
    _ = hotel.issue(100)
    ids = tasks.map_index(3, _ => hotel.send(laundry, 30))
    expect ids.all(id => id == ids[0])
    for body in [
      hotel.docket("docket", laundry, hotel, 31),
      hotel.docket("docket", laundry, hotel, 30, "soiled"),
      hotel.docket("docket", laundry, laundry, 30),
      hotel.docket("docket", rival, hotel, 30),
      hotel.docket("docket", laundry, hotel, 30).replace(`"item_type_id":1`, `"item_type_id":2`),
    ] {
      expect hotel.clerk.post("/deliveries", body).text_at("code") == "reference_reused"
    }

    expect hotel.stock_of(hotel) == [70, 0, 0, 0]
  })
}
