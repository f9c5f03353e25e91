import keys
import tasks
import server/scenarios
import ../helpers {
  Party, expected, figures, line, moves_of, new_item_type, new_party, outcome, with_delivery,
  with_rented_sheets,
}

with scenarios
with Keys, keys.KeyChecks = helpers.fake_keys()

// ## What a line expects

test "a count moves nothing, and what it expects is fixed from then on" {
  with_rented_sheets((grand, suds) => {
    counted = grand.take_stock("May", [line(suds, 70, 22)])
    expect counted.status() == 201 and counted.is_time_near("counted_at", 0s)
    expect counted.body.replace(counted.text_at("counted_at"), "now")
      == `{"id":1,"reference":"May","site_id":1,"counted_at":"now","status":"open","lines":[`
        + `{"owner_id":2,"item_type_id":1,"clean":70,"soiled":22,"expected_clean":100,`
        + `"expected_soiled":0,"lost":null,"found":null,"unexplained":null}]}`
    expect grand.stock_of(suds) == [100, 0, 0, 0]

    expect grand.use("May", suds, 50).status() == 201
    expect grand.manager.get("/stocktakes/1").body == counted.body
    expect grand.take_stock("May", [line(suds, 70, 22)]).body == counted.body
  })
}

test "a line expects the site's own latest figure for each disputed delivery that's coming to it" {
  with_rented_sheets((grand, suds) => {
    clean = suds.send(grand, 100, "clean")
    _ = (grand.count(clean, 90), grand.count(clean, 95, 2), suds.count(clean, 99, 2))
    _ = grand.count(suds.send(grand, 10, "more"), 12)
    _ = suds.use("used", suds, 8)
    soiled = suds.clerk.post("/deliveries", suds.docket("soiled", grand, suds, 8, "soiled"))
    _ = grand.count(soiled.int_at("id"), 7)

    // These add nothing: one that isn't counted, one that the site sent, and one to another site.
    _ = suds.send(grand, 40, "uncounted")
    returned = grand.clerk.post("/deliveries", grand.docket("returned", suds, suds, 30))
    _ = suds.count(returned.int_at("id"), 29)
    annex = Party { ..copy grand, site: helpers.new_site(grand.id, "Annex") }
    _ = annex.count(suds.send(annex, 5, "annex"), 4)

    towel = new_item_type("Towel")
    counted = grand.take_stock("May", [line(suds, 0, 0, towel), line(suds, 0), line(grand, 0)])
    expect figures(counted, ["owner_id", "item_type_id"]) == [[1, 1], [2, 1], [2, 2]]
    expect figures(counted, expected) == [[0, 0], [70 + 95 + 12, 7], [0, 0]]
    expect figures(annex.take_stock("May", [line(suds, 0)]), expected) == [[4, 0]]
  })
}

test "pieces that a sender has said it never sent are expected, and come back once" {
  with_delivery((grand, suds, delivery) => {
    _ = suds.lose("gone", suds, 20, "clean")
    _ = suds.count(delivery, 90, 2)
    expect figures(suds.take_stock("May", [line(suds, 290)]), expected) == [[290, 0]]
    expect figures(suds.approve(1), outcome) == [[0, 0, 0]]
    expect suds.stock_of(suds) == [280, 0, 20, 0] and suds.balance()[4] == 100

    _ = grand.count(delivery, 90)
    expect suds.stock_of(suds) == [290, 0, 20, 0]
  })
}

test "what a sender never sent is expected at its own site, in the delivery's condition" {
  with_rented_sheets((grand, suds) => {
    _ = grand.use("used", suds, 60)
    id = grand.clerk.post("/deliveries", grand.docket("back", suds, suds, 60, "soiled"))
      .int_at("id")
    _ = (suds.count(id, 45), grand.count(id, 50, 2))
    expect figures(suds.take_stock("May", [line(suds, 400, 45)]), expected) == [[400, 45]]
    expect figures(grand.take_stock("May", [line(suds, 38, 10)]), expected) == [[40, 10]]
    annex = Party { ..copy grand, site: helpers.new_site(grand.id, "Annex") }
    expect figures(annex.take_stock("May", [line(suds, 0)]), expected) == [[0, 0]]
    expect grand.approve(2).status() == 200 and moves_of(grand.clerk, 2) == ["loss 2 clean"]

    _ = suds.count(id, 50, 2)
    expect grand.stock_of(suds) == [38, 10, 2, 0]
  })
}

// ## Refusals and repeats

test "a stocktake that's refused doesn't use up its reference" {
  with_rented_sheets((grand, suds) => {
    sheets = line(suds, 1)
    malformed: List<List<Text>> = [
      [],
      List.filled_by(501, item_type => line(suds, 1, 0, item_type + 1)),
      [sheets, line(grand, 1), line(suds, 2)],
      [line(suds, -1)],
      [line(suds, 0, -1)],
      [line(suds, 1_000_001)],
      [line(suds, 0, 1_000_001)],
    ]

    for lines in malformed { expect grand.take_stock("May", lines).status() == 400 }
    for unknown in [line(Party { ..copy suds, id: 9 }, 1), line(suds, 1, 0, 9)] {
      expect grand.take_stock("May", [sheets, unknown]).status() == 404
    }

    expect Party { ..copy grand, site: 9 }.take_stock("May", [sheets]).status() == 404
    expect Party { ..copy grand, site: suds.site }.take_stock("May", [sheets]).status() == 403
    expect Party { ..copy grand, clerk: grand.manager }.take_stock("May", [sheets]).status() == 403
    for party in [grand, suds] {
      expect party.take_stock("May", [line(suds, 1_000_000, 1_000_000)]).status() == 201
    }
  })
}

test "the same lines in any order, even at the same time, are one stocktake" {
  with_rented_sheets((grand, suds) => {
    lines: List<Text> = [line(suds, 90), line(grand, 3)]
    replies = tasks.map_index(3, i => {
      grand.take_stock("May", if i == 0 { lines.reversed() } else { copy lines })
    })

    expect replies.all(reply => reply.status() == 201 and reply.body == replies[0].body)
    others: List<List<Text>> = [
      [line(suds, 90)],
      [line(suds, 90, 1), line(grand, 3)],
      [line(suds, 3), line(grand, 90)],
      lines + [line(new_party("Plaza", "hotel"), 0)],
    ]

    for other in others {
      expect grand.take_stock("May", other).text_at("code") == "reference_reused"
    }
  })
}

test "an approved stocktake that's sent again comes back as it now stands" {
  with_rented_sheets((grand, suds) => {
    _ = grand.take_stock("May", [line(grand, 1), line(suds, 90)])
    approved = grand.approve(1)
    expect grand.take_stock("May", [line(suds, 90), line(grand, 1)]).body == approved.body
    expect figures(approved, expected) == [[0, 0], [100, 0]]
    expect grand.take_stock("May", [line(suds, 91), line(grand, 1)]).text_at("code")
      == "reference_reused"
  })
}
