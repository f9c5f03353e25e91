import keys
import tasks
import server/scenarios
import ./helpers { hotel_and_laundry, with_server }

with scenarios
with Keys, keys.KeyChecks = helpers.fake_keys()

test "a manager puts their own linen into circulation, at their own site" {
  with_server(() => {
    (hotel, laundry) = hotel_and_laundry()
    expect hotel.issue(100).status() == 201 and hotel.issue(20, "more").status() == 201
    expect hotel.clerk.post("/issues", hotel.entry("a", hotel, 1)).status() == 403
    expect hotel.manager.post("/issues", hotel.entry("a", laundry, 1)).status() == 403
    expect hotel.manager.post("/issues", laundry.entry("a", hotel, 1)).status() == 403
    expect hotel.stock_of(hotel) == [120, 0, 0, 0]
    expect laundry.manager.get("/stock").int_at("items.size") == 0
  })
}

test "an entry needs a real item type, a reference, and 1 to a million pieces" {
  with_server(() => {
    (hotel, _) = hotel_and_laundry()
    for pieces in [-1, 0, 1_000_001] { expect hotel.issue(pieces).status() == 400 }
    for reference in ["", " ", "x".repeat(101)] { expect hotel.issue(1, reference).status() == 400 }
    unknown = hotel.entry("a", hotel, 1).replace(`"item_type_id":1`, `"item_type_id":2`)
    expect hotel.manager.post("/issues", unknown).status() == 404
    expect hotel.issue(1_000_000).status() == 201
  })
}

test "an entry that's sent again, even at the same time, moves stock once" {
  with_server(() => {
    (hotel, laundry) = hotel_and_laundry()
    replies = tasks.map_index(3, _ => hotel.issue(100))
    expect replies.all(reply => reply.status() == 201 and reply.body == replies[0].body)
    expect hotel.issue(99).text_at("code") == "reference_reused"
    expect hotel.stock_of(hotel) == [100, 0, 0, 0]

    // Each site has references of its own.
    expect laundry.issue(7).status() == 201
  })
}
