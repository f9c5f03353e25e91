import keys
import server/scenarios
import ./helpers { hotel_and_laundry, new_party, with_server }

with scenarios
with Keys, keys.KeyChecks = helpers.fake_keys()

test "a balance covers every site and delivery, and says what's tied up in disputes" {
  with_server(() => {
    (hotel, laundry) = hotel_and_laundry()
    plaza = new_party("Plaza", "hotel")
    _ = (laundry.issue(1000), hotel.issue(77))  // The hotel's own sheets aren't the laundry's.
    _ = hotel.send(laundry, 7)

    _ = hotel.count(laundry.send(hotel, 300, "settled"), 300)
    _ = hotel.use("a", laundry, 120)
    _ = hotel.lose("b", laundry, 4, "soiled")
    _ = laundry.condemn("c", laundry, 9, "clean")
    _ = laundry.send(hotel, 50, "uncounted")
    _ = hotel.count(laundry.send(hotel, 200, "short"), 190)
    _ = plaza.count(laundry.send(plaza, 100, "over"), 103)

    towel = helpers.new_item_type("Towel")
    towels = laundry.entry("d", laundry, 25).replace(`"item_type_id":1`, "\"item_type_id\":{towel}")
    _ = laundry.manager.post("/issues", towels)

    sheets = Figures {
      issued: 1000,
      clean: 521,
      soiled: 116,
      lost: 4,
      condemned: 9,
      provisional: 350,
      disputed: 300,
      disputed_deliveries: 2,
      disputed_difference: 13,
    }

    balance = json.decode<Balance>(laundry.manager.get("/owners/{laundry.id}/balance").body)
    expect balance.items.map(item => item.name) == ["Sheet", "Towel"]
    expect balance.items[0].figures.value == sheets
    expect balance.total == Figures { ..sheets, issued: 1025, clean: 546 }
  })
}

test "only an owner's managers see its balance, which starts empty" {
  with_server(() => {
    (hotel, laundry) = hotel_and_laundry()
    path = "/owners/{hotel.id}/balance"
    for client in [hotel.clerk, laundry.manager, helpers.admin()] {
      expect client.get(path).status() == 403
    }

    reply = hotel.manager.get(path)
    expect reply.int_at("total.issued") == 0 and reply.int_at("items.size") == 0
  })
}
