import keys
import tasks
import server/scenarios { Reply, TestClient, wait }
import ./stock { Move, Stock }
import ./helpers {
  Party, expected, figures, is_out_of_date, line, new_item_type, new_party, outcome,
  with_rented_sheets,
}

with scenarios
with Keys, keys.KeyChecks = helpers.fake_keys()

// ## Counting

test "a count moves nothing, and what it expects is fixed from then on" {
  with_rented_sheets((grand, suds) => {
    counted = grand.take_stock("May", [line(suds, 70, 22)])
    expect counted.status() == 201 and counted.is_time_near("counted_at", 0s)
    expect counted.body.replace(counted.text_at("counted_at"), "now")
      == `{"id":1,"reference":"May","site_id":1,"counted_at":"now","status":"open","lines":[`
        + `{"owner_id":2,"item_type_id":1,"clean":70,"soiled":22,"expected_clean":100,`
        + `"expected_soiled":0,"lost":null,"found":null,"unexplained":null}]}`
    expect grand.stock_of(suds) == [100, 0, 0, 0]

    expect grand.use("May", suds, 50).status() == 201
    expect grand.manager.get("/stocktakes/1").body == counted.body
    expect grand.take_stock("May", [line(suds, 70, 22)]).body == counted.body
  })
}

test "a line expects the site's own latest figure for each disputed delivery that's coming to it" {
  with_rented_sheets((grand, suds) => {
    clean = suds.send(grand, 100, "clean")
    _ = (grand.count(clean, 90), grand.count(clean, 95, 2), suds.count(clean, 99, 2))
    _ = grand.count(suds.send(grand, 10, "more"), 12)
    _ = suds.use("used", suds, 8)
    soiled = suds.clerk.post("/deliveries", suds.docket("soiled", grand, suds, 8, "soiled"))
    _ = grand.count(soiled.int_at("id"), 7)

    // These add nothing: one that isn't counted, one that the site sent, and one to another site.
    _ = suds.send(grand, 40, "uncounted")
    returned = grand.clerk.post("/deliveries", grand.docket("returned", suds, suds, 30))
    _ = suds.count(returned.int_at("id"), 29)
    annex = Party { ..copy grand, site: helpers.new_site(grand.id, "Annex") }
    _ = annex.count(suds.send(annex, 5, "annex"), 4)

    towel = new_item_type("Towel")
    counted = grand.take_stock("May", [line(suds, 0, 0, towel), line(suds, 0), line(grand, 0)])
    expect figures(counted, ["owner_id", "item_type_id"]) == [[1, 1], [2, 1], [2, 2]]
    expect figures(counted, expected) == [[0, 0], [70 + 95 + 12, 7], [0, 0]]
    expect figures(annex.take_stock("May", [line(suds, 0)]), expected) == [[4, 0]]
  })
}

test "a stocktake that's refused doesn't use up its reference" {
  with_rented_sheets((grand, suds) => {
    sheets = line(suds, 1)
    malformed: List<List<Text>> = [
      [],
      List.filled_by(501, item_type => line(suds, 1, 0, item_type + 1)),
      [sheets, line(grand, 1), line(suds, 2)],
      [line(suds, -1)],
      [line(suds, 0, -1)],
      [line(suds, 1_000_001)],
      [line(suds, 0, 1_000_001)],
    ]

    for lines in malformed { expect grand.take_stock("May", lines).status() == 400 }
    for unknown in [line(Party { ..copy suds, id: 9 }, 1), line(suds, 1, 0, 9)] {
      expect grand.take_stock("May", [sheets, unknown]).status() == 404
    }

    expect Party { ..copy grand, site: 9 }.take_stock("May", [sheets]).status() == 404
    expect Party { ..copy grand, site: suds.site }.take_stock("May", [sheets]).status() == 403
    expect Party { ..copy grand, clerk: grand.manager }.take_stock("May", [sheets]).status() == 403
    for party in [grand, suds] {
      expect party.take_stock("May", [line(suds, 1_000_000, 1_000_000)]).status() == 201
    }
  })
}

test "the same lines in any order, even at the same time, are one stocktake" {
  with_rented_sheets((grand, suds) => {
    lines: List<Text> = [line(suds, 90), line(grand, 3)]
    replies = tasks.map_index(3, i => {
      grand.take_stock("May", if i == 0 { lines.reversed() } else { copy lines })
    })

    expect replies.all(reply => reply.status() == 201 and reply.body == replies[0].body)
    others: List<List<Text>> = [
      [line(suds, 90)],
      [line(suds, 90, 1), line(grand, 3)],
      [line(suds, 3), line(grand, 90)],
      lines + [line(new_party("Plaza", "hotel"), 0)],
    ]

    for other in others {
      expect grand.take_stock("May", other).text_at("code") == "reference_reused"
    }
  })
}

// ## Looking

fn stocktake_ids(client: TestClient, query: Str = "") -> List<Int> {
  helpers.column(client.get("/stocktakes{query}"), "id")
}

test "an owner sees only the stocktakes and the lines that name its linen" {
  with_rented_sheets((grand, suds) => {
    (towel, plaza) = (new_item_type("Towel"), new_party("Plaza", "hotel"))
    _ = grand.take_stock("both", [line(suds, 90), line(grand, 45, 0, towel)])
    _ = grand.take_stock("towels", [line(grand, 45, 0, towel)])
    for staff in [grand.clerk, grand.manager] {
      expect figures(staff.get("/stocktakes/1"), ["owner_id"]) == [[grand.id], [suds.id]]
      expect stocktake_ids(staff) == [1, 2]
    }

    for staff in [suds.clerk, suds.manager] {
      expect figures(staff.get("/stocktakes/1"), ["owner_id", "clean"]) == [[suds.id, 90]]
      expect staff.get("/stocktakes/2").status() == 404 and stocktake_ids(staff) == [1]
    }

    expect plaza.manager.get("/stocktakes/1").status() == 404 and stocktake_ids(plaza.manager) == []
    expect helpers.admin().get("/stocktakes/1").status() == 403
  })
}

test "stocktakes are listed once each, without their lines, a page at a time" {
  with_rented_sheets((grand, suds) => {
    lines: List<Text> = [line(suds, 1), line(suds, 1, 0, new_item_type("Towel"))]
    for (party, month) in [(grand, "May"), (suds, "May"), (grand, "June")] {
      _ = party.take_stock(month, lines)
    }

    first = suds.clerk.get("/stocktakes?limit=2")
    expect first.int_at("items.size") == 2 and not first.body.contains("lines")
    expect stocktake_ids(suds.clerk, "?after={first.text_at("next")}") == [3]
    expect stocktake_ids(suds.clerk, "?site_id={grand.site}") == [1, 3]
    expect stocktake_ids(grand.clerk, "?site_id={suds.site}") == []
    expect stocktake_ids(suds.clerk, "?status=open") == [1, 2, 3]
    expect stocktake_ids(suds.clerk, "?status=approved") == []
    expect suds.clerk.get("/stocktakes?status=lost").status() == 400
  })
}

// ## Deciding

test "a rejection moves nothing, and a repeat gets the same" {
  with_rented_sheets((grand, suds) => {
    counted = grand.take_stock("May", [line(suds, 90)])
    rejected = grand.reject(1)
    expect rejected.status() == 200
    expect rejected.body == counted.body.replace(`"open"`, `"rejected"`)
    expect grand.reject(1).body == rejected.body
    expect grand.approve(1).text_at("code") == "already_decided"
    expect grand.take_stock("May", [line(suds, 90)]).body == rejected.body
    expect grand.stock_of(suds) == [100, 0, 0, 0]
    expect stocktake_ids(suds.clerk, "?status=rejected") == [1]
      and stocktake_ids(suds.clerk, "?status=open") == []
  })
}

test "only the site's manager decides, and only those who can see a stocktake learn that it exists" {
  with_rented_sheets((grand, suds) => {
    plaza = new_party("Plaza", "hotel")
    _ = grand.take_stock("both", [line(suds, 90), line(grand, 45)])
    _ = grand.take_stock("own", [line(grand, 45)])
    for decision in ["approval", "rejection"] {
      for (caller, id, status) in [
        (grand.clerk, 1, 403),
        (suds.manager, 1, 403),
        (suds.manager, 2, 404),
        (plaza.manager, 1, 404),
        (plaza.clerk, 1, 403),
        (helpers.admin(), 1, 403),
        (grand.manager, 3, 404),
      ] {
        expect caller.post("/stocktakes/{id}/{decision}", "\{}").status() == status
      }

      // A decision is about all of the lines.
      expect grand.manager.post("/stocktakes/1/{decision}", `{"lines":[]}`).status() == 400
    }

    expect stocktake_ids(grand.clerk, "?status=open") == [1, 2]
  })
}

// The entries that a client sees of one stocktake.
fn moves_of(client: TestClient, stocktake: Int) -> List<Text> {
  log = client.get("/movements")
  helpers.item_paths(log)
    .filter(entry => log.json_at("{entry}.stocktake_id") == "{stocktake}")
    .map(entry => {
      ["kind", "pieces", "condition"].map(name => log.text_at("{entry}.{name}")).join(" ")
    })
}

test "an approval applies the differences to the stock as it then is, once" {
  with_rented_sheets((grand, suds) => {
    _ = grand.take_stock("May", [line(suds, 70, 22)])
    used = grand.use("used", suds, 50)
    expect used.json_at("stocktake_id") == "null"

    approved = grand.approve(1)
    expect approved.status() == 200 and approved.text_at("status") == "approved"
    expect figures(approved, outcome) == [[8, 0, 0]]
    expect grand.approve(1).body == approved.body
    expect grand.reject(1).status() == 409 and grand.reject(1).text_at("code") == "already_decided"
    expect grand.stock_of(suds) == [20, 72, 8, 0]
    for party in [grand, suds] {
      expect moves_of(party.clerk, 1) == ["use 22 clean", "loss 8 clean"]
    }

    log = grand.clerk.get("/movements")
    for at in 1..=2 {
      expect log.text_at("items.{at}.reference") == "May"
      expect log.int_at("items.{at}.account_id") == grand.manager.get("/me").int_at("id")
    }
  })
}

test "a stocktake's entries use up no reference, and don't clash with one that's used" {
  with_rented_sheets((grand, suds) => {
    _ = (grand.take_stock("May", [line(suds, 90, 10)]), grand.approve(1))

    // This isn't a repeat, though it's just like the approval's own entry.
    first = grand.use("May", suds, 10)
    expect first.status() == 201 and grand.use("May", suds, 10).body == first.body
    expect grand.stock_of(suds) == [80, 20, 0, 0]

    _ = grand.wash("June", suds, 1)
    _ = (grand.take_stock("June", [line(suds, 85, 12)]), grand.approve(2))
    expect moves_of(grand.clerk, 2) == ["wash 4 soiled", "loss 3 soiled"]
  })
}

test "what's over is found as far as the site has lost any, and the rest isn't added" {
  with_rented_sheets((grand, suds) => {
    _ = grand.lose("gone", suds, 7, "clean")

    // The hotel has never issued a sheet.
    counted = grand.take_stock("May", [line(suds, 98, 5), line(grand, 2, 4)])
    expect figures(counted, expected) == [[0, 0], [93, 0]]
    expect figures(grand.approve(1), outcome) == [[0, 0, 6], [0, 7, 3]]
    expect moves_of(grand.clerk, 1) == ["find 5 clean", "find 2 soiled"]
    expect grand.stock_of(suds) == [98, 2, 0, 0] and suds.balance() == [500, 498, 2, 0, 0]
    expect grand.clerk.get("/stock").int_at("items.size") == 1
  })
}

test "an approval leaves what's provisional alone" {
  with_rented_sheets((grand, suds) => {
    disputed = suds.send(grand, 100, "disputed")
    _ = (grand.count(disputed, 95), suds.send(grand, 40, "uncounted"))
    expect figures(grand.take_stock("May", [line(suds, 193)]), expected) == [[195, 0]]
    expect grand.approve(1).status() == 200
    expect grand.stock_of(suds) == [98, 0, 2, 0] and suds.balance() == [500, 358, 0, 2, 140]
    expect grand.clerk.get("/deliveries/{disputed}").text_at("status") == "disputed"
  })
}

test "if one line is short of stock, no line is applied" {
  with_rented_sheets((grand, suds) => {
    towels = Party { ..copy grand, item_type: new_item_type("Towel") }
    _ = towels.issue(50)
    _ = grand.take_stock("May", [line(suds, 90), line(grand, 45, 0, towels.item_type)])
    sent = grand.clerk.post("/deliveries", grand.docket("back", suds, suds, 95)).int_at("id")

    refused = grand.approve(1)
    expect refused.status() == 409 and refused.text_at("code") == "not_enough_stock"
    expect stocktake_ids(grand.clerk, "?status=open") == [1] and moves_of(grand.clerk, 1) == []
    expect grand.clerk.get("/stocktakes/1").json_at("lines.0.lost") == "null"
    expect towels.stock_of(grand) == [50, 0, 0, 0]

    _ = (suds.count(sent, 0), grand.count(sent, 0, 2))
    expect figures(grand.approve(1), outcome) == [[5, 0, 0], [10, 0, 0]]
    expect towels.stock_of(grand) == [45, 0, 5, 0] and grand.stock_of(suds) == [90, 0, 10, 0]
    expect moves_of(suds.clerk, 1) == ["loss 10 clean"]
  })
}

test "an approved stocktake that's sent again comes back as it now stands" {
  with_rented_sheets((grand, suds) => {
    _ = grand.take_stock("May", [line(grand, 1), line(suds, 90)])
    approved = grand.approve(1)
    expect grand.take_stock("May", [line(suds, 90), line(grand, 1)]).body == approved.body
    expect figures(approved, expected) == [[0, 0], [100, 0]]
    expect grand.take_stock("May", [line(suds, 91), line(grand, 1)]).text_at("code")
      == "reference_reused"
  })
}

test "an approval can lose more pieces than an entry may name" {
  with_rented_sheets((grand, _) => {
    for name in ["a", "b", "c"] { _ = grand.issue(1_000_000, name) }
    _ = (grand.take_stock("May", [line(grand, 0, 1)]), grand.approve(1))
    expect moves_of(grand.clerk, 1) == ["use 1 clean", "loss 2999999 clean"]
    expect grand.stock_of(grand) == [0, 1, 2_999_999, 0]
  })
}

// ## Counts that are out of date

test "pieces that two stocktakes miss, or a stocktake and a manager, are written off once" {
  with_rented_sheets((grand, suds) => {
    for name in ["first", "second"] { _ = grand.take_stock(name, [line(suds, 90)]) }
    expect figures(grand.approve(2), outcome) == [[10, 0, 0]]
    refused = grand.approve(1)
    expect refused.status() == 409 and refused.text_at("code") == "out_of_date"
    expect stocktake_ids(grand.clerk, "?status=open") == [1] and grand.reject(1).status() == 200

    expect figures(grand.take_stock("third", [line(suds, 85)]), expected) == [[90, 0]]
    _ = grand.lose("by hand", suds, 5, "clean")
    expect grand.approve(3).text_at("code") == "out_of_date"
    expect grand.approve(2).status() == 200
    expect grand.stock_of(suds) == [85, 0, 15, 0]
  })
}

test "a find, or an approval that moved nothing, puts a count out of date, before any shortage" {
  since = each("find", "loss and find", "approval", "approval of new linen")
  with_rented_sheets((grand, suds) => {
    _ = grand.lose("before", suds, 1, "clean")
    towels = line(suds, 0, 0, new_item_type("Towel"))
    _ = grand.issue(5)
    _ = grand.take_stock("May", [line(grand, 0), line(suds, 90), towels])
    _ = grand.use("used", grand, 5)
    expect grand.approve(1).text_at("code") == "not_enough_stock"

    if since == "loss and find" { _ = grand.lose("loss", suds, 1, "clean") }

    if since.ends_with("find") {
      _ = grand.find("find", suds, 1, "clean")
    } else {
      _ = grand.take_stock("June", [if since == "approval" { line(suds, 99) } else { towels }])
      expect figures(grand.approve(2), outcome) == [[0, 0, 0]]
    }

    expect grand.approve(1).text_at("code") == "out_of_date"
  })
}

test "no other work puts a count out of date" {
  with_rented_sheets((grand, suds) => {
    towels = Party { ..copy grand, item_type: new_item_type("Towel") }
    annex = Party { ..copy grand, site: helpers.new_site(grand.id, "Annex") }
    _ = (grand.issue(9), towels.issue(9, "towels"), annex.count(suds.send(annex, 9, "annex"), 9))
    _ = grand.lose("earlier", suds, 1, "clean")
    _ = (grand.take_stock("April", [line(suds, 98)]), grand.approve(1))
    id = grand.take_stock("May", [line(suds, 90)]).int_at("id")

    _ = grand.count(suds.send(grand, 20, "more"), 20)
    for (party, owner) in [(grand, grand), (towels, grand), (annex, suds), (suds, suds)] {
      name = "item {party.item_type}"
      expect party.lose(name, owner, 1, "clean").status() == 201
      other = party.take_stock(name, [line(owner, 1, 0, party.item_type)])
      expect party.approve(other.int_at("id")).status() == 200
    }

    _ = (grand.lose("earlier", suds, 1, "clean"), grand.approve(1))
    _ = grand.reject(grand.take_stock("June", [line(suds, 0)]).int_at("id"))
    expect figures(grand.approve(id), outcome) == [[8, 0, 0]]
    expect grand.stock_of(suds) == [110, 0, 10, 0]
  })
}

test "when two stocktakes of the same linen are approved at once, one is out of date" {
  (owner_is_hotel, counted) = each((false, 90), (false, 100), (true, 0))
  with_rented_sheets((grand, suds) => {
    owner = if owner_is_hotel { grand } else { suds }
    for name in ["first", "second"] { _ = grand.take_stock(name, [line(owner, counted)]) }
    replies = tasks.map([1, 2, 1, 2], id => grand.approve(id))
    expect replies[0].body == replies[2].body or replies[1].body == replies[3].body
    expect replies.count(reply => reply.status() == 200) == 2
    expect replies.all(reply => reply.status() == 200 or reply.text_at("code") == "out_of_date")
    expect grand.stock_of(owner)[0] == counted
  })
}

test "when an approval races a rejection, one of them stands" {
  with_rented_sheets((grand, suds) => {
    _ = grand.take_stock("May", [line(suds, 90)])
    statuses = tasks.all(() => grand.approve(1).status(), () => grand.reject(1).status())
    expect statuses is (200, 409) | (409, 200)
    expect grand.stock_of(suds)[2] == if statuses.0 == 200 { 10 } else { 0 }
  })
}

test "a manager's entry that began before a count, and was saved after it, puts it out of date" {
  move = each(Move.loss(:clean), Move.condemnation(:clean), Move.issue)
  with_rented_sheets((_, suds) => {
    (entered, counted) = helpers.while_locked(
      helpers.stock_lock,
      held_up: () => enter(suds, move, "by hand"),
      meanwhile: () => suds.take_stock("May", [line(suds, 390)]),
    )

    expect entered.status() == 201 and figures(counted, expected) == [[400, 0]]
    expect suds.approve(counted.int_at("id")).text_at("code") == "out_of_date"
  })
}

test "a reversed issue puts its own site's count out of date, and no other site's" {
  with_rented_sheets((grand, suds) => {
    mistaken = suds.issue(50, "PO-2")
    expect figures(suds.take_stock("May", [line(suds, 400)]), expected) == [[450, 0]]
    expect figures(grand.take_stock("May", [line(suds, 98)]), expected) == [[100, 0]]
    expect suds.reverse(mistaken).status() == 201
    expect suds.approve(1).text_at("code") == "out_of_date"
    expect suds.stock_of(suds) == [400, 0, 0, 0]
    expect figures(grand.approve(2), outcome) == [[2, 0, 0]]

    // Nor does a repeat date one, or a reversal of other linen.
    expect figures(suds.take_stock("June", [line(suds, 400)]), expected) == [[400, 0]]
    towels = Party { ..copy suds, item_type: new_item_type("Towel") }
    for entry in [mistaken, towels.issue(9, "PO-3")] { expect suds.reverse(entry).status() == 201 }
    expect suds.approve(3).text_at("status") == "approved"
  })
}

test "a reversal that began before a count, and was saved after it, puts it out of date" {
  with_rented_sheets((grand, suds) => {
    mistaken = grand.condemn("C-1", suds, 40, "clean")
    (reversal, counted) = helpers.while_locked(
      helpers.stock_lock,
      held_up: () => grand.reverse(mistaken),
      meanwhile: () => grand.take_stock("May", [line(suds, 100)]),
    )

    expect reversal.status() == 201 and figures(counted, expected) == [[60, 0]]
    expect grand.approve(counted.int_at("id")).text_at("code") == "out_of_date"
  })
}

test "an approval that's waiting for a lock doesn't write off an issue that's reversed meanwhile" {
  with_rented_sheets((_, suds) => {
    mistaken = suds.issue(50, "PO-2")
    _ = suds.take_stock("May", [line(suds, 400)])
    (approval, reversal) = helpers.while_locked(
      helpers.stocktake_lock,
      held_up: () => suds.approve(1),
      meanwhile: () => suds.reverse(mistaken),
    )

    expect reversal.status() == 201 and approval.text_at("code") == "out_of_date"
    expect suds.stock_of(suds) == [400, 0, 0, 0]
  })
}

test "a condemnation puts its site's count out of date" {
  with_rented_sheets((grand, suds) => {
    expect figures(grand.take_stock("May", [line(suds, 96)]), expected) == [[100, 0]]
    _ = grand.condemn("C-1", suds, 4, "clean")
    expect is_out_of_date(grand, 1) and grand.stock_of(suds) == [96, 0, 0, 4]

    expect figures(grand.take_stock("June", [line(suds, 96)]), expected) == [[96, 0]]
    expect figures(grand.approve(2), outcome) == [[0, 0, 0]]
  })
}

test "an issue puts its site's count out of date" {
  with_rented_sheets((_, suds) => {
    expect figures(suds.take_stock("May", [line(suds, 400)]), expected) == [[400, 0]]
    _ = suds.issue(50, "PO-2")
    expect is_out_of_date(suds, 1) and suds.stock_of(suds) == [450, 0, 0, 0]

    expect figures(suds.take_stock("June", [line(suds, 400)]), expected) == [[450, 0]]
    expect suds.approve(2).status() == 200 and suds.stock_of(suds) == [400, 0, 50, 0]
  })
}

test "a count stands if a condemnation or an issue is a repeat, refused, or of other stock" {
  with_rented_sheets((grand, suds) => {
    towels = Party { ..copy grand, item_type: new_item_type("Towel") }
    _ = grand.condemn("C-1", suds, 4, "clean")
    expect figures(grand.take_stock("May", [line(suds, 94)]), expected) == [[96, 0]]
    expect grand.condemn("C-2", suds, 500, "clean").text_at("code") == "not_enough_stock"
    taken = [
      grand.condemn("C-1", suds, 4, "clean"),
      towels.issue(20),
      grand.use("used", suds, 10),
      grand.clerk.post("/deliveries", grand.docket("back", suds, suds, 20)),
      suds.issue(50, "PO-2"),
      suds.condemn("C-1", suds, 5, "clean"),
    ]

    expect taken.all(reply => reply.status() == 201)
    expect grand.approve(1).status() == 200 and grand.stock_of(suds) == [64, 10, 2, 4]
  })
}

type Missing = Int where 0 <= it <= 2
type LateMoves = List<Move> where it.size <= 3

// Enters that move of 4 of the party's own sheets. A reversal is of the entry that has its
// reference.
fn enter(party: Party, move: Move, reference: Str) -> Reply {
  match move {
    :issue => party.issue(4, reference)
    :use => party.use(reference, party, 4)
    :wash => party.wash(reference, party, 4)
    :loss(pile) => party.lose(reference, party, 4, pile.name)
    :condemnation(pile) => party.condemn(reference, party, 4, pile.name)
    :find(pile) => party.find(reference, party, 4, pile.name)
    :issue_reversal => party.reverse(enter(party, :issue, reference))
    :condemnation_reversal(pile) => party.reverse(enter(party, :condemnation(pile), reference))
  }
}

fn books_of(party: Party) -> Stock {
  piles = party.stock_of(party)
  Stock { clean: piles[0], soiled: piles[1], lost: piles[2], condemned: piles[3] }
}

// This knows nothing of what dates a count. It only knows that those moves really happened before
// the clerk counted, and that they were entered afterwards.
test "whatever is entered late, an approval loses only what's missing, and finds nothing" (
  late: LateMoves,
  missing: Missing,
) {
  set_time_limit(5m)
  with_rented_sheets((_, suds) => {
    _ = suds.use("used", suds, 100)
    _ = suds.lose("gone", suds, 20, "clean")
    for at, move in late {
      if move is :issue_reversal { _ = enter(suds, :issue, "{at}") }
      if move is :condemnation_reversal(pile) { _ = enter(suds, :condemnation(pile), "{at}") }
    }

    var real = books_of(suds)
    for move in late { real = real.after(move, 4) }
    _ = suds.take_stock("May", [line(suds, real.clean - missing, real.soiled)])
    for at, move in late { expect enter(suds, move, "{at}").status() == 201 }

    if is_out_of_date(suds, 1) {
      expect not late.is_empty() and books_of(suds) == real
    } else {
      expect books_of(suds).lost == real.lost + missing
      expect figures(suds.clerk.get("/stocktakes/1"), outcome) == [[missing, 0, 0]]
    }
  })
}

// ## Deliveries that are corrected after a count

// The laundry has sent another 100 sheets, which leaves it 300. The scene gets that delivery's id.
fn with_delivery(scene: fn(Party, Party, Int)) {
  with_rented_sheets((grand, suds) => scene(grand, suds, suds.send(grand, 100, "second")))
}

test "a receiver's corrected figure puts its stocktake out of date" {
  with_delivery((grand, suds, delivery) => {
    _ = grand.count(delivery, 95)
    counted = grand.take_stock("May", [line(suds, 193)])
    expect figures(counted, expected) == [[195, 0]]
    _ = grand.count(delivery, 93, 2)
    expect grand.approve(1).status() == 409 and grand.approve(1).text_at("code") == "out_of_date"

    _ = suds.count(delivery, 93, 2)
    _ = suds.lose("short", suds, 7, "clean")
    expect grand.approve(1).text_at("code") == "out_of_date"
    expect grand.stock_of(suds) == [193, 0, 0, 0] and suds.balance() == [500, 493, 0, 7, 0]
    expect grand.clerk.get("/stocktakes/1").body == counted.body and moves_of(grand.clerk, 1) == []
    expect grand.reject(1).status() == 200

    expect figures(grand.take_stock("June", [line(suds, 193)]), expected) == [[193, 0]]
    expect figures(grand.approve(2), outcome) == [[0, 0, 0]]
  })
}

test "a sender's corrected figure puts its stocktake out of date, even if it's changed back" {
  with_delivery((_, suds, delivery) => {
    expect figures(suds.take_stock("May", [line(suds, 290)]), expected) == [[300, 0]]
    for (revision, pieces, left) in [(2, 110, 290), (3, 100, 300)] {
      _ = suds.count(delivery, pieces, revision)
      expect suds.approve(1).status() == 409 and suds.approve(1).text_at("code") == "out_of_date"
      expect suds.stock_of(suds) == [left, 0, 0, 0]
    }
  })
}

test "a receiver that accepts a corrected figure puts the sender's stocktake out of date" {
  with_delivery((grand, suds, delivery) => {
    _ = suds.lose("gone", suds, 30, "clean")
    _ = (grand.count(delivery, 95), suds.count(delivery, 97, 2))
    expect figures(suds.take_stock("May", [line(suds, 273)]), expected) == [[273, 0]]
    _ = grand.count(delivery, 97, 2)
    expect suds.approve(1).status() == 409 and suds.approve(1).text_at("code") == "out_of_date"
    expect suds.stock_of(suds) == [273, 0, 30, 0]
  })
}

test "pieces that a sender has said it never sent are expected, and come back once" {
  with_delivery((grand, suds, delivery) => {
    _ = suds.lose("gone", suds, 20, "clean")
    _ = suds.count(delivery, 90, 2)
    expect figures(suds.take_stock("May", [line(suds, 290)]), expected) == [[290, 0]]
    expect figures(suds.approve(1), outcome) == [[0, 0, 0]]
    expect suds.stock_of(suds) == [280, 0, 20, 0] and suds.balance()[4] == 100

    _ = grand.count(delivery, 90)
    expect suds.stock_of(suds) == [290, 0, 20, 0]
  })
}

test "what a sender never sent is expected at its own site, in the delivery's condition" {
  with_rented_sheets((grand, suds) => {
    _ = grand.use("used", suds, 60)
    id = grand.clerk.post("/deliveries", grand.docket("back", suds, suds, 60, "soiled"))
      .int_at("id")
    _ = (suds.count(id, 45), grand.count(id, 50, 2))
    expect figures(suds.take_stock("May", [line(suds, 400, 45)]), expected) == [[400, 45]]
    expect figures(grand.take_stock("May", [line(suds, 38, 10)]), expected) == [[40, 10]]
    annex = Party { ..copy grand, site: helpers.new_site(grand.id, "Annex") }
    expect figures(annex.take_stock("May", [line(suds, 0)]), expected) == [[0, 0]]
    expect grand.approve(2).status() == 200 and moves_of(grand.clerk, 2) == ["loss 2 clean"]

    _ = suds.count(id, 50, 2)
    expect grand.stock_of(suds) == [38, 10, 2, 0]
  })
}

test "a sender's lower figure puts its stocktake out of date, unless it's the same one again" {
  with_delivery((grand, suds, delivery) => {
    expect figures(suds.take_stock("first", [line(suds, 310)]), expected) == [[300, 0]]
    _ = suds.count(delivery, 90, 2)
    expect is_out_of_date(suds, 1)

    expect figures(suds.take_stock("second", [line(suds, 310)]), expected) == [[310, 0]]
    _ = (suds.count(delivery, 100, 3), suds.count(delivery, 90, 4))
    expect is_out_of_date(suds, 2)

    expect figures(suds.take_stock("third", [line(suds, 308)]), expected) == [[310, 0]]
    expect suds.count(delivery, 90, 5).status() == 200 and grand.count(delivery, 85).status() == 200
    expect suds.approve(3).status() == 200 and suds.stock_of(suds) == [298, 0, 2, 0]
  })
}

test "a higher figure takes nothing off what a lower one adds, and settling that dates a count" {
  with_delivery((grand, suds, delivery) => {
    _ = (suds.count(delivery, 90, 2), suds.count(suds.send(grand, 50, "third"), 55, 2))
    expect suds.stock_of(suds) == [245, 0, 0, 0]
    expect figures(suds.take_stock("May", [line(suds, 255)]), expected) == [[255, 0]]
    _ = grand.count(delivery, 90)
    expect is_out_of_date(suds, 1) and suds.stock_of(suds) == [255, 0, 0, 0]
    expect figures(suds.take_stock("June", [line(suds, 255)]), expected) == [[255, 0]]
  })
}

test "a figure that's entered again, and then accepted, isn't a corrected one" {
  with_delivery((grand, suds, delivery) => {
    _ = (grand.count(delivery, 95), grand.take_stock("May", [line(suds, 193)]))
    _ = (grand.count(delivery, 95, 2), suds.count(delivery, 95, 2))
    expect grand.approve(1).status() == 200 and grand.stock_of(suds) == [193, 0, 2, 0]
  })
}

test "a sender's stocktake stands if what's corrected moves none of its stock, or was sent later" {
  with_delivery((grand, suds, delivery) => {
    _ = suds.take_stock("May", [line(suds, 290)])
    _ = (grand.count(delivery, 95), grand.count(delivery, 100, 2))
    _ = suds.count(suds.send(grand, 50, "third"), 60, 2)
    expect suds.approve(1).status() == 200 and suds.stock_of(suds) == [230, 0, 10, 0]
  })
}

test "a receiver's stocktake stands if it came before the first count of what's corrected" {
  with_delivery((grand, suds, delivery) => {
    expect figures(grand.take_stock("May", [line(suds, 98)]), expected) == [[100, 0]]
    _ = (grand.count(delivery, 95), grand.count(delivery, 93, 2), suds.count(delivery, 93, 2))
    expect grand.approve(1).status() == 200 and grand.stock_of(suds) == [191, 0, 2, 0]
  })
}

test "a corrected delivery leaves stocktakes of other linen, and at other sites, alone" {
  with_delivery((grand, suds, delivery) => {
    towels = Party { ..copy grand, item_type: new_item_type("Towel") }
    annex = Party { ..copy grand, site: helpers.new_site(grand.id, "Annex") }
    _ = (towels.issue(50), grand.count(delivery, 95))
    _ = grand.take_stock("towels", [line(grand, 45, 0, towels.item_type)])
    _ = annex.take_stock("sheets", [line(suds, 0)])
    _ = grand.take_stock("others", [line(grand, 0), line(suds, 0, 0, towels.item_type)])
    _ = grand.count(delivery, 93, 2)
    expect figures(grand.approve(1), outcome) == [[5, 0, 0]]
    expect grand.approve(2).status() == 200 and grand.approve(3).status() == 200
  })
}

test "an approval is final, and the next stocktake makes up for a delivery corrected after it" {
  with_delivery((grand, suds, delivery) => {
    _ = (grand.count(delivery, 95), grand.take_stock("May", [line(suds, 193)]))
    approved = grand.approve(1)
    _ = (grand.count(delivery, 93, 2), suds.count(delivery, 93, 2))
    expect grand.approve(1).status() == 200 and grand.approve(1).body == approved.body
    expect grand.stock_of(suds) == [191, 0, 2, 0]

    expect figures(grand.take_stock("June", [line(suds, 193)]), expected) == [[191, 0]]
    expect figures(grand.approve(2), outcome) == [[0, 2, 0]]
    expect grand.stock_of(suds) == [193, 0, 0, 0]
  })
}

test "a corrected figure that began before a count, and was saved after it, puts it out of date" {
  with_delivery((grand, suds, delivery) => {
    other = suds.send(grand, 10, "third")
    _ = (grand.count(delivery, 95), grand.count(other, 9))
    (corrected, counted) = helpers.while_locked(
      "select 1 from delivery where id = {delivery} for update",
      held_up: () => grand.count(delivery, 93, 2),
      meanwhile: () => {
        // So the stocktake sees a correction with a later id and time than the one that it misses.
        _ = grand.count(other, 8, 2)
        grand.take_stock("May", [line(suds, 201)])
      },
    )

    expect corrected.status() == 200 and figures(counted, expected) == [[203, 0]]
    refused = grand.approve(counted.int_at("id"))
    expect refused.status() == 409 and refused.text_at("code") == "out_of_date"
  })
}

type AboutAHundred = Int where 98 <= it <= 102
type Guess { by_sender: Bool, pieces: AboutAHundred }
type Guesses = List<Guess> where it.size <= 3

// The figures that each side has entered for a delivery.
data Dispute { id: Int, sender: List<Int> = [100], receiver: List<Int> = [] }

fn Dispute.is_settled(self) -> Bool { @sender.last() == @receiver.last() }

// Returns the figure's revision, or none if it comes too late.
fn Dispute.note(edit self, guess: Guess) -> Int? {
  if @is_settled() { return none }
  edit said = if guess.by_sender { @sender } else { @receiver }
  said.push(guess.pieces)
  said.size
}

fn Dispute.enter(edit self, sender: Party, receiver: Party, guesses: [Guess]) {
  for guess in guesses {
    revision = @note(guess) else return
    party = if guess.by_sender { sender } else { receiver }
    expect party.count(@id, guess.pieces, revision).status() == 200
  }
}

// This knows nothing of what dates a count. It only knows how many sheets really traveled, which is
// what the two sides end up agreeing on, and that each clerk counts what's really on the shelves.
test "however a delivery is corrected, an approval leaves the books with what's on the shelves" (
  before: Guesses,
  after: Guesses,
  agreed: AboutAHundred,
  missing: Missing,
) {
  set_time_limit(5m)
  later = after + [true, false].map(by_sender => Guess { by_sender, pieces: agreed })
  var traveled = 100, received: Int? = none
  for guess in before + later {
    if received == traveled { break }
    if guess.by_sender { traveled = guess.pieces } else { received = guess.pieces }
  }

  with_delivery((grand, suds, id) => {
    // So that an approval could find pieces, as well as lose them.
    for party in [grand, suds] { _ = party.lose("gone", suds, 10, "clean") }

    var dispute = Dispute { id }
    dispute.enter(suds, grand, before)
    (at_hotel, at_plant) = (90 + traveled - missing, 390 - traveled - missing)
    left_out = if dispute.receiver.is_empty() { traveled } else { 0 }
    _ = grand.take_stock("May", [line(suds, at_hotel - left_out)])
    _ = suds.take_stock("May", [line(suds, at_plant)])
    dispute.enter(suds, grand, later)
    expect dispute.is_settled()

    for (party, stocktake, on_shelves) in [(grand, 1, at_hotel), (suds, 2, at_plant)] {
      reply = party.approve(stocktake)
      if reply.status() == 200 {
        expect party.stock_of(suds) == [on_shelves, 0, 10 + missing, 0]
      } else {
        expect reply.text_at("code") == "out_of_date"
        expect party.stock_of(suds) == [on_shelves + missing, 0, 10, 0]
      }
    }
  })
}

// Here the approval comes while the delivery may still be open. The site's own figure is the true
// one by then, and the other side accepts it afterwards.
test "an approval never loses or finds pieces that the site's own figure accounts for" (
  is_sender: Bool,
  before: Guesses,
  after: Guesses,
  missing: Missing,
) {
  set_time_limit(5m)
  var planned = Dispute { id: 0 }
  for guess in before + after { _ = planned.note(guess) }
  traveled = (if is_sender { planned.sender.last() } else { planned.receiver.last() }) else 100

  with_delivery((grand, suds, id) => {
    party = if is_sender { suds } else { grand }
    _ = party.lose("gone", suds, 10, "clean")
    var dispute = Dispute { id }
    dispute.enter(suds, grand, before)
    on_shelves = (if is_sender { 390 - traveled } else { 90 + traveled }) - missing
    left_out = if not is_sender and dispute.receiver.is_empty() { traveled } else { 0 }
    _ = party.take_stock("May", [line(suds, on_shelves - left_out)])
    dispute.enter(suds, grand, after)
    is_refused = is_out_of_date(party, 1)
    expect not is_refused or not after.is_empty()

    dispute.enter(suds, grand, [true, false].map(by_sender => Guess {
      by_sender,
      pieces: traveled,
    }))

    written_off = if is_refused { 0 } else { missing }
    expect party.stock_of(suds) == [on_shelves + missing - written_off, 0, 10 + written_off, 0]
  })
}

test "a delivery that's corrected as the sender's stocktake is approved is never refused" {
  with_delivery((_, suds, delivery) => {
    _ = suds.take_stock("May", [line(suds, 290)])
    (corrected, approval) = tasks.all(() => suds.count(delivery, 110, 2), () => suds.approve(1))
    expect corrected.status() == 200
    came_first = approval.status() == 200
    expect came_first or approval.text_at("code") == "out_of_date"
    expect suds.stock_of(suds) == if came_first { [280, 0, 10, 0] } else { [290, 0, 0, 0] }
  })
}

test "an approval that's waiting for a lock is refused if a delivery is corrected meanwhile" {
  (is_sender, on_shelves, figure) = each((false, 193, 93), (true, 290, 110), (true, 310, 90))
  with_delivery((grand, suds, delivery) => {
    party = if is_sender { suds } else { grand }
    _ = (grand.count(delivery, 95), party.take_stock("May", [line(suds, on_shelves)]))
    (approval, corrected) = helpers.while_locked(
      helpers.stocktake_lock,
      held_up: () => party.approve(1),
      meanwhile: () => party.count(delivery, figure, 2),
    )

    expect corrected.status() == 200
    expect approval.status() == 409 and approval.text_at("code") == "out_of_date"
    expect party.stock_of(suds) == [if is_sender { min(on_shelves, 300) } else { 100 }, 0, 0, 0]
  })
}
