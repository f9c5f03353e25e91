import keys
import tasks
import server/scenarios { Reply }
import ./helpers {
  Party, hotel_and_laundry, item_paths, summaries, with_rented_sheets, with_server,
}

with scenarios
with Keys, keys.KeyChecks = helpers.fake_keys()

test "a manager puts their own linen into circulation, at their own site" {
  with_server(() => {
    (hotel, laundry) = hotel_and_laundry()
    expect hotel.issue(100).status() == 201 and hotel.issue(20, "more").status() == 201
    expect hotel.clerk.post("/issues", hotel.entry("a", hotel, 1)).status() == 403
    expect hotel.manager.post("/issues", hotel.entry("a", laundry, 1)).status() == 403
    expect hotel.manager.post("/issues", laundry.entry("a", hotel, 1)).status() == 403
    expect hotel.stock_of(hotel) == [120, 0, 0, 0]
    expect laundry.manager.get("/stock").int_at("items.size") == 0
  })
}

test "an entry needs a real item type, a reference, and 1 to a million pieces" {
  with_server(() => {
    (hotel, _) = hotel_and_laundry()
    for pieces in [-1, 0, 1_000_001] { expect hotel.issue(pieces).status() == 400 }
    for reference in ["", " ", "x".repeat(101)] { expect hotel.issue(1, reference).status() == 400 }
    unknown = hotel.entry("a", hotel, 1).replace(`"item_type_id":1`, `"item_type_id":2`)
    expect hotel.manager.post("/issues", unknown).status() == 404
    expect hotel.issue(1_000_000).status() == 201
  })
}

test "an entry that's sent again, even at the same time, moves stock once" {
  with_server(() => {
    (hotel, laundry) = hotel_and_laundry()
    replies = tasks.map_index(3, _ => hotel.issue(100))
    expect replies.all(reply => reply.status() == 201 and reply.body == replies[0].body)
    expect hotel.issue(99).text_at("code") == "reference_reused"
    expect hotel.stock_of(hotel) == [100, 0, 0, 0]

    // Each site has references of its own.
    expect laundry.issue(7).status() == 201
  })
}

test "clerks use and wash linen, and managers write it off" {
  with_server(() => {
    (hotel, _) = hotel_and_laundry()
    _ = hotel.issue(100)
    expect hotel.use("a", hotel, 60).status() == 201
    expect hotel.wash("b", hotel, 10).status() == 201
    expect hotel.lose("c", hotel, 3, "clean").status() == 201
    expect hotel.condemn("d", hotel, 7, "soiled").status() == 201
    expect hotel.stock_of(hotel) == [47, 43, 3, 7]

    log = hotel.manager.get("/movements")
    expect summaries(log, ["kind"]) == ["issue", "use", "wash", "loss", "condemnation"]
    expect log.int_at("items.4.account_id") == hotel.manager.get("/me").int_at("id")
  })
}

test "only a site's own manager writes off what's there, and no more than that" {
  with_server(() => {
    (hotel, laundry) = hotel_and_laundry()
    _ = hotel.issue(10)
    for path in ["/losses", "/condemnations"] {
      expect hotel.clerk.post(path, hotel.entry("a", hotel, 1, "clean")).status() == 403
      expect laundry.manager.post(path, hotel.entry("a", hotel, 1, "clean")).status() == 403
      expect hotel.manager.post(path, hotel.entry("a", hotel, 1)).status() == 400
      for body in [
        hotel.entry("a", hotel, 11, "clean"),
        hotel.entry("a", hotel, 1, "soiled"),
        hotel.entry("a", laundry, 1, "clean"),
      ] {
        expect hotel.manager.post(path, body).text_at("code") == "not_enough_stock"
      }
    }

    expect hotel.stock_of(hotel) == [10, 0, 0, 0]
    expect hotel.manager.get("/movements").int_at("items.size") == 1
    expect laundry.manager.get("/movements").int_at("items.size") == 0
  })
}

test "a repeated loss is answered even once the stock is gone, but no other entry can take its reference" {
  with_server(() => {
    (hotel, laundry) = hotel_and_laundry()
    towels = Party { ..copy hotel, item_type: helpers.new_item_type("Towel") }
    _ = hotel.issue(10)
    expect hotel.lose("a", hotel, 10, "clean").body == hotel.lose("a", hotel, 10, "clean").body
    for other in [
      hotel.condemn("a", hotel, 10, "clean"),
      hotel.lose("a", hotel, 10, "soiled"),
      hotel.lose("a", laundry, 10, "clean"),
      towels.lose("a", hotel, 10, "clean"),
    ] {
      expect other.text_at("code") == "reference_reused"
    }

    expect hotel.stock_of(hotel) == [0, 0, 10, 0]
  })
}

test "when several entries race for the same pieces, only those that fit are recorded" {
  with_server(() => {
    (hotel, _) = hotel_and_laundry()
    _ = hotel.issue(10)
    statuses = tasks.map_index(4, i => hotel.use("{i}", hotel, 4).status())
    expect statuses.sorted() == [201, 201, 409, 409]
    expect hotel.stock_of(hotel) == [2, 8, 0, 0]
  })
}

test "a site's manager finds rented linen again, once, and no more than the site has lost" {
  with_rented_sheets((grand, suds) => {
    _ = grand.lose("gone", suds, 10, "clean")
    first = grand.find("back", suds, 4, "soiled")
    expect first.status() == 201
    expect first.text_at("kind") == "find" and first.text_at("condition") == "soiled"
    expect grand.find("back", suds, 4, "soiled").body == first.body
    expect grand.lose("back", suds, 4, "soiled").text_at("code") == "reference_reused"

    expect grand.find("more", suds, 7, "clean").text_at("code") == "not_enough_stock"
    for caller in [grand.clerk, suds.manager] {
      expect caller.post("/finds", grand.entry("more", suds, 1, "clean")).status() == 403
    }

    // What was lost at the hotel can't be found at the laundry.
    expect suds.find("more", suds, 1, "clean").text_at("code") == "not_enough_stock"
    expect grand.stock_of(suds) == [90, 4, 6, 0]
    expect suds.balance() == [500, 490, 4, 6, 0]
  })
}

// ## Reversals

test "a mistyped issue is reversed once, however old it is, and both entries are listed" {
  with_rented_sheets((_, suds) => {
    mistaken = suds.issue(5000, "PO-2")
    scenarios.move_clock(24h * 400)
    reversal = suds.reverse(mistaken)
    expect reversal.status() == 201 and reversal.is_time_near("recorded_at", 0s)
    expect reversal.body.replace(reversal.text_at("recorded_at"), "now")
      == `{"id":3,"reference":"PO-2","site_id":2,"owner_id":2,"item_type_id":1,"kind":"reversal",`
        + `"condition":"clean","pieces":5000,"account_id":4,"recorded_at":"now",`
        + `"stocktake_id":null,"reverses":2}`
    expect suds.stock_of(suds) == [400, 0, 0, 0] and suds.balance() == [500, 500, 0, 0, 0]

    again = suds.reverse(mistaken)
    expect again.status() == 201 and again.body == reversal.body
    expect suds.balance() == [500, 500, 0, 0, 0]
    all = suds.clerk.get("/movements")
    expect item_paths(all).map(entry => all.json_at("{entry}.reverses")) == ["null", "null", "2"]
    log = suds.clerk.get("/movements?site_id={suds.site}")
    expect log.json_at("items.1") == mistaken.body and log.json_at("items.2") == reversal.body
  })
}

test "any of the site's managers reverses a condemnation, back to the pile that it came from" {
  with_rented_sheets((grand, suds) => {
    _ = grand.use("used", suds, 60)
    night = helpers.new_staff(grand.id, grand.site, "Night")
    reversal = night.reverse(grand.condemn("C-1", suds, 40, "soiled"))
    expect reversal.int_at("account_id") == night.manager.get("/me").int_at("id")
    expect reversal.text_at("condition") == "soiled" and grand.stock_of(suds) == [40, 60, 0, 0]

    expect grand.condemn("C-1", suds, 4, "soiled").status() == 201
    expect grand.stock_of(suds) == [40, 56, 0, 4]
    expect summaries(suds.clerk.get("/movements"), ["kind"])
      == ["issue", "use", "condemnation", "reversal", "condemnation"]
    expect suds.balance() == [500, 440, 56, 0, 0]
  })
}

test "only the site's manager reverses an entry, and only those who see it learn that it exists" {
  with_rented_sheets((grand, suds) => {
    plaza = helpers.new_party("Plaza", "hotel")
    condemned = grand.condemn("C-1", suds, 40, "clean")
    used = grand.use("used", suds, 1)
    _ = grand.wash("washed", suds, 1)
    others = [Party { ..copy grand, manager: grand.clerk }, suds, plaza]
    for entry in [condemned, used] {
      expect others.map(party => party.reverse(entry).status()) == [403, 403, 404]
    }

    for id in [1, 99] {
      expect grand.manager.post("/movements/{id}/reversal", "\{}").status() == 404
    }

    expect grand.manager.post("/movements/2/reversal", `{"pieces":36}`).status() == 400
    expect grand.stock_of(suds) == [60, 0, 0, 40]

    // Nor is a repeat answered for them.
    expect grand.reverse(condemned).status() == 201
    expect others.map(party => party.reverse(condemned).status()) == [403, 403, 404]
  })
}

test "no other kind of entry is reversed" {
  with_rented_sheets((grand, suds) => {
    entries = [
      grand.use("a", suds, 10),
      grand.wash("b", suds, 10),
      grand.lose("c", suds, 5, "clean"),
      grand.find("d", suds, 2, "clean"),
      grand.reverse(grand.condemn("e", suds, 1, "clean")),
    ]

    for entry in entries {
      refused = grand.reverse(entry)
      expect refused.status() == 409 and refused.text_at("code") == "not_reversible"
    }

    expect grand.stock_of(suds) == [97, 0, 3, 0]
  })
}

test "an item whose only issue is reversed keeps its line in the balance" {
  with_rented_sheets((_, suds) => {
    towels = Party { ..copy suds, item_type: helpers.new_item_type("Towel") }
    expect suds.reverse(towels.issue(30, "PO-2")).status() == 201
    balance = suds.manager.get("/owners/{suds.id}/balance")
    expect balance.int_at("total.issued") == 500
    expect balance.json_at("items.1")
      == `{"item_type_id":2,"name":"Towel","issued":0,"clean":0,"soiled":0,"lost":0,"condemned":0,`
        + `"provisional":0,"disputed":0,"disputed_deliveries":0,"disputed_difference":0}`
  })
}

test "an issue isn't reversed until its own site has that many clean pieces" {
  with_rented_sheets((grand, suds) => {
    mistaken = suds.issue(50, "PO-2")
    _ = (suds.send(grand, 301, "on its way"), suds.use("a", suds, 50))
    _ = suds.lose("b", suds, 50, "clean")
    refused = suds.reverse(mistaken)
    expect refused.status() == 409 and refused.text_at("code") == "not_enough_stock"
    expect suds.balance() == [550, 149, 50, 50, 301]
    expect suds.issue(5, "PO-2").text_at("code") == "reference_reused"

    _ = suds.wash("c", suds, 1)
    reversal = suds.reverse(mistaken)
    expect reversal.status() == 201 and suds.reverse(mistaken).body == reversal.body
    expect suds.stock_of(suds) == [0, 49, 50, 0] and suds.balance() == [500, 100, 49, 50, 301]
  })
}

test "an entry that several managers reverse at once has one reversal" {
  with_rented_sheets((_, suds) => {
    _ = suds.condemn("rightly", suds, 100, "clean")
    mistaken = if each(true, false) {
      suds.issue(9, "a")
    } else {
      suds.condemn("a", suds, 9, "clean")
    }

    night = helpers.new_staff(suds.id, suds.site, "Night")
    replies = tasks.map([suds, night, suds], party => party.reverse(mistaken))
    expect replies.all(reply => reply.status() == 201 and reply.body == replies[0].body)
    expect suds.stock_of(suds) == [300, 0, 0, 100]
  })
}

test "when a reversal races a delivery for the same pieces, one of them is refused" {
  with_rented_sheets((grand, suds) => {
    mistaken = suds.issue(50, "PO-2")
    statuses = tasks.all(
      () => suds.reverse(mistaken).status(),
      () => suds.clerk.post("/deliveries", suds.docket("most", grand, suds, 420)).status(),
    )

    expect (statuses, suds.stock_of(suds)[0]) is ((201, 409), 400) | ((409, 201), 30)
  })
}

test "a reversal frees its reference, and the next entry uses it up again" {
  with_rented_sheets((_, suds) => {
    mistaken = suds.issue(5000, "PO-2")
    reversal = suds.reverse(mistaken)
    fifty = suds.issue(50, "PO-2")
    expect fifty.status() == 201 and fifty.int_at("id") == 4 and suds.stock_of(suds)[0] == 450
    expect suds.reverse(mistaken).body == reversal.body
    expect suds.issue(60, "PO-2").text_at("code") == "reference_reused"
    expect suds.reverse(fifty).status() == 201 and suds.issue(60, "PO-2").status() == 201
    expect suds.stock_of(suds)[0] == 460 and suds.balance()[0] == 560
  })
}

fn is_already_reversed(reply: Reply) -> Bool {
  reply.status() == 409
    and reply.text_at("code") == "already_reversed"
    and reply.text_at("error").contains("another reference")
}

test "a reversed issue can only be entered again under another reference" {
  with_rented_sheets((_, suds) => {
    mistaken = suds.issue(5000, "PO-2")
    reversal = suds.reverse(mistaken)
    expect is_already_reversed(suds.issue(5000, "PO-2")) and suds.stock_of(suds)[0] == 400

    fifty = suds.issue(50, "PO-2")
    expect fifty.status() == 201 and is_already_reversed(suds.issue(5000, "PO-2"))
    repeat = suds.issue(50, "PO-2")
    expect repeat.status() == 201 and repeat.body == fifty.body
    expect suds.issue(60, "PO-2").text_at("code") == "reference_reused"

    again = suds.reverse(mistaken)
    expect again.status() == 201 and again.body == reversal.body and suds.stock_of(suds)[0] == 450
    expect suds.issue(5000, "PO-3").status() == 201 and suds.stock_of(suds)[0] == 5450
  })
}

test "a late copy of a reversed entry is refused, and leaves the reference free" {
  with_rented_sheets((_, suds) => {
    (path, condition): (Str, Str?) = if each(true, false) {
      ("/issues", none)
    } else {
      ("/condemnations", "clean")
    }

    (wrong, right) = (suds.entry("a", suds, 40, condition), suds.entry("a", suds, 4, condition))
    mistaken = suds.manager.post(path, wrong)
    _ = suds.reverse(mistaken)
    expect is_already_reversed(suds.manager.post(path, wrong))
    expect suds.stock_of(suds) == [400, 0, 0, 0]

    corrected = suds.manager.post(path, right)
    expect is_already_reversed(suds.manager.post(path, wrong))
    expect suds.manager.post(path, right).body == corrected.body
    expect suds.stock_of(suds) == if path == "/issues" { [404, 0, 0, 0] } else { [396, 0, 0, 4] }
  })
}

test "a reversed entry's first reply is only repeated under its own idempotency key" {
  with_rented_sheets((_, suds) => {
    keyed = ["first", "second"].map(key => Party {
      ..copy suds,
      manager: suds.manager.with_header("idempotency-key", key),
    })

    mistaken = keyed[0].issue(50, "PO-2")
    _ = suds.reverse(mistaken)
    expect keyed[0].issue(50, "PO-2").body == mistaken.body
    expect is_already_reversed(keyed[1].issue(50, "PO-2")) and suds.stock_of(suds)[0] == 400
  })
}

test "when entries of different linen race for a freed reference, one of them gets it" {
  with_rented_sheets((_, suds) => {
    _ = suds.reverse(suds.issue(5000, "PO-2"))
    items = [helpers.sheet, helpers.new_item_type("Towel"), helpers.new_item_type("Robe")]
    statuses =
      tasks.map(items, item_type => Party { ..copy suds, item_type }.issue(50, "PO-2").status())
    expect statuses.sorted() == [201, 409, 409] and suds.balance()[0] == 550
  })
}
