import keys
import tasks
import server/scenarios
import ../helpers {
  Party, expected, figures, line, moves_of, new_item_type, new_party, outcome, stocktake_ids,
  with_delivery, with_rented_sheets,
}

with scenarios
with Keys, keys.KeyChecks = helpers.fake_keys()

// ## Who decides, and that a decision is final

test "only the site's manager decides, and only those who can see a stocktake learn that it exists" {
  with_rented_sheets((grand, suds) => {
    plaza = new_party("Plaza", "hotel")
    _ = grand.take_stock("both", [line(suds, 90), line(grand, 45)])
    _ = grand.take_stock("own", [line(grand, 45)])
    for decision in ["approval", "rejection"] {
      for (caller, id, status) in [
        (grand.clerk, 1, 403),
        (suds.manager, 1, 403),
        (suds.manager, 2, 404),
        (plaza.manager, 1, 404),
        (plaza.clerk, 1, 403),
        (helpers.admin(), 1, 403),
        (grand.manager, 3, 404),
      ] {
        expect caller.post("/stocktakes/{id}/{decision}", "\{}").status() == status
      }

      // A decision is about all of the lines.
      expect grand.manager.post("/stocktakes/1/{decision}", `{"lines":[]}`).status() == 400
    }

    expect stocktake_ids(grand.clerk, "?status=open") == [1, 2]
  })
}

test "a rejection moves nothing, and a repeat gets the same" {
  with_rented_sheets((grand, suds) => {
    counted = grand.take_stock("May", [line(suds, 90)])
    rejected = grand.reject(1)
    expect rejected.status() == 200
    expect rejected.body == counted.body.replace(`"open"`, `"rejected"`)
    expect grand.reject(1).body == rejected.body
    expect grand.approve(1).text_at("code") == "already_decided"
    expect grand.take_stock("May", [line(suds, 90)]).body == rejected.body
    expect grand.stock_of(suds) == [100, 0, 0, 0]
    expect stocktake_ids(suds.clerk, "?status=rejected") == [1]
      and stocktake_ids(suds.clerk, "?status=open") == []
  })
}

test "when an approval races a rejection, one of them stands" {
  with_rented_sheets((grand, suds) => {
    _ = grand.take_stock("May", [line(suds, 90)])
    statuses = tasks.all(() => grand.approve(1).status(), () => grand.reject(1).status())
    expect statuses is (200, 409) | (409, 200)
    expect grand.stock_of(suds)[2] == if statuses.0 == 200 { 10 } else { 0 }
  })
}

test "an approval is final, and the next stocktake makes up for a delivery corrected after it" {
  with_delivery((grand, suds, delivery) => {
    _ = (grand.count(delivery, 95), grand.take_stock("May", [line(suds, 193)]))
    approved = grand.approve(1)
    _ = (grand.count(delivery, 93, 2), suds.count(delivery, 93, 2))
    expect grand.approve(1).status() == 200 and grand.approve(1).body == approved.body
    expect grand.stock_of(suds) == [191, 0, 2, 0]

    expect figures(grand.take_stock("June", [line(suds, 193)]), expected) == [[191, 0]]
    expect figures(grand.approve(2), outcome) == [[0, 2, 0]]
    expect grand.stock_of(suds) == [193, 0, 0, 0]
  })
}

// ## What an approval moves

test "an approval applies the differences to the stock as it then is, once" {
  with_rented_sheets((grand, suds) => {
    _ = grand.take_stock("May", [line(suds, 70, 22)])
    used = grand.use("used", suds, 50)
    expect used.json_at("stocktake_id") == "null"

    approved = grand.approve(1)
    expect approved.status() == 200 and approved.text_at("status") == "approved"
    expect figures(approved, outcome) == [[8, 0, 0]]
    expect grand.approve(1).body == approved.body
    expect grand.reject(1).status() == 409 and grand.reject(1).text_at("code") == "already_decided"
    expect grand.stock_of(suds) == [20, 72, 8, 0]
    for party in [grand, suds] {
      expect moves_of(party.clerk, 1) == ["use 22 clean", "loss 8 clean"]
    }

    log = grand.clerk.get("/movements")
    for at in 1..=2 {
      expect log.text_at("items.{at}.reference") == "May"
      expect log.int_at("items.{at}.account_id") == grand.manager.get("/me").int_at("id")
    }
  })
}

test "what's over is found as far as the site has lost any, and the rest isn't added" {
  with_rented_sheets((grand, suds) => {
    _ = grand.lose("gone", suds, 7, "clean")

    // The hotel has never issued a sheet.
    counted = grand.take_stock("May", [line(suds, 98, 5), line(grand, 2, 4)])
    expect figures(counted, expected) == [[0, 0], [93, 0]]
    expect figures(grand.approve(1), outcome) == [[0, 0, 6], [0, 7, 3]]
    expect moves_of(grand.clerk, 1) == ["find 5 clean", "find 2 soiled"]
    expect grand.stock_of(suds) == [98, 2, 0, 0] and suds.balance() == [500, 498, 2, 0, 0]
    expect grand.clerk.get("/stock").int_at("items.size") == 1
  })
}

test "an approval leaves what's provisional alone" {
  with_rented_sheets((grand, suds) => {
    disputed = suds.send(grand, 100, "disputed")
    _ = (grand.count(disputed, 95), suds.send(grand, 40, "uncounted"))
    expect figures(grand.take_stock("May", [line(suds, 193)]), expected) == [[195, 0]]
    expect grand.approve(1).status() == 200
    expect grand.stock_of(suds) == [98, 0, 2, 0] and suds.balance() == [500, 358, 0, 2, 140]
    expect grand.clerk.get("/deliveries/{disputed}").text_at("status") == "disputed"
  })
}

test "if one line is short of stock, no line is applied" {
  with_rented_sheets((grand, suds) => {
    towels = Party { ..copy grand, item_type: new_item_type("Towel") }
    _ = towels.issue(50)
    _ = grand.take_stock("May", [line(suds, 90), line(grand, 45, 0, towels.item_type)])
    sent = grand.clerk.post("/deliveries", grand.docket("back", suds, suds, 95)).int_at("id")

    refused = grand.approve(1)
    expect refused.status() == 409 and refused.text_at("code") == "not_enough_stock"
    expect stocktake_ids(grand.clerk, "?status=open") == [1] and moves_of(grand.clerk, 1) == []
    expect grand.clerk.get("/stocktakes/1").json_at("lines.0.lost") == "null"
    expect towels.stock_of(grand) == [50, 0, 0, 0]

    _ = (suds.count(sent, 0), grand.count(sent, 0, 2))
    expect figures(grand.approve(1), outcome) == [[5, 0, 0], [10, 0, 0]]
    expect towels.stock_of(grand) == [45, 0, 5, 0] and grand.stock_of(suds) == [90, 0, 10, 0]
    expect moves_of(suds.clerk, 1) == ["loss 10 clean"]
  })
}

test "an approval can lose more pieces than an entry may name" {
  with_rented_sheets((grand, _) => {
    for name in ["a", "b", "c"] { _ = grand.issue(1_000_000, name) }
    _ = (grand.take_stock("May", [line(grand, 0, 1)]), grand.approve(1))
    expect moves_of(grand.clerk, 1) == ["use 1 clean", "loss 2999999 clean"]
    expect grand.stock_of(grand) == [0, 1, 2_999_999, 0]
  })
}

test "a stocktake's entries use up no reference, and don't clash with one that's used" {
  with_rented_sheets((grand, suds) => {
    _ = (grand.take_stock("May", [line(suds, 90, 10)]), grand.approve(1))

    // This isn't a repeat, though it's just like the approval's own entry.
    first = grand.use("May", suds, 10)
    expect first.status() == 201 and grand.use("May", suds, 10).body == first.body
    expect grand.stock_of(suds) == [80, 20, 0, 0]

    _ = grand.wash("June", suds, 1)
    _ = (grand.take_stock("June", [line(suds, 85, 12)]), grand.approve(2))
    expect moves_of(grand.clerk, 2) == ["wash 4 soiled", "loss 3 soiled"]
  })
}
