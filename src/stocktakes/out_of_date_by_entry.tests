// Which entries and approvals put a count out of date, or "date" it.
import keys
import tasks
import server/scenarios { Reply }
import ../stock { Move, Stock }
import ../helpers {
  Missing, Party, expected, figures, is_out_of_date, line, new_item_type, outcome, stocktake_ids,
  with_rented_sheets,
}

with scenarios
with Keys, keys.KeyChecks = helpers.fake_keys()

// ## What dates a count

test "pieces that two stocktakes miss, or a stocktake and a manager, are written off once" {
  with_rented_sheets((grand, suds) => {
    for name in ["first", "second"] { _ = grand.take_stock(name, [line(suds, 90)]) }
    expect figures(grand.approve(2), outcome) == [[10, 0, 0]]
    refused = grand.approve(1)
    expect refused.status() == 409 and refused.text_at("code") == "out_of_date"
    expect stocktake_ids(grand.clerk, "?status=open") == [1] and grand.reject(1).status() == 200

    expect figures(grand.take_stock("third", [line(suds, 85)]), expected) == [[90, 0]]
    _ = grand.lose("by hand", suds, 5, "clean")
    expect grand.approve(3).text_at("code") == "out_of_date"
    expect grand.approve(2).status() == 200
    expect grand.stock_of(suds) == [85, 0, 15, 0]
  })
}

test "a find, or an approval that moved nothing, puts a count out of date, before any shortage" {
  since = each("find", "loss and find", "approval", "approval of new linen")
  with_rented_sheets((grand, suds) => {
    _ = grand.lose("before", suds, 1, "clean")
    towels = line(suds, 0, 0, new_item_type("Towel"))
    _ = grand.issue(5)
    _ = grand.take_stock("May", [line(grand, 0), line(suds, 90), towels])
    _ = grand.use("used", grand, 5)
    expect grand.approve(1).text_at("code") == "not_enough_stock"

    if since == "loss and find" { _ = grand.lose("loss", suds, 1, "clean") }

    if since.ends_with("find") {
      _ = grand.find("find", suds, 1, "clean")
    } else {
      _ = grand.take_stock("June", [if since == "approval" { line(suds, 99) } else { towels }])
      expect figures(grand.approve(2), outcome) == [[0, 0, 0]]
    }

    expect grand.approve(1).text_at("code") == "out_of_date"
  })
}

test "a condemnation puts its site's count out of date" {
  with_rented_sheets((grand, suds) => {
    expect figures(grand.take_stock("May", [line(suds, 96)]), expected) == [[100, 0]]
    _ = grand.condemn("C-1", suds, 4, "clean")
    expect is_out_of_date(grand, 1) and grand.stock_of(suds) == [96, 0, 0, 4]

    expect figures(grand.take_stock("June", [line(suds, 96)]), expected) == [[96, 0]]
    expect figures(grand.approve(2), outcome) == [[0, 0, 0]]
  })
}

test "an issue puts its site's count out of date" {
  with_rented_sheets((_, suds) => {
    expect figures(suds.take_stock("May", [line(suds, 400)]), expected) == [[400, 0]]
    _ = suds.issue(50, "PO-2")
    expect is_out_of_date(suds, 1) and suds.stock_of(suds) == [450, 0, 0, 0]

    expect figures(suds.take_stock("June", [line(suds, 400)]), expected) == [[450, 0]]
    expect suds.approve(2).status() == 200 and suds.stock_of(suds) == [400, 0, 50, 0]
  })
}

test "a reversed issue puts its own site's count out of date, and no other site's" {
  with_rented_sheets((grand, suds) => {
    mistaken = suds.issue(50, "PO-2")
    expect figures(suds.take_stock("May", [line(suds, 400)]), expected) == [[450, 0]]
    expect figures(grand.take_stock("May", [line(suds, 98)]), expected) == [[100, 0]]
    expect suds.reverse(mistaken).status() == 201
    expect suds.approve(1).text_at("code") == "out_of_date"
    expect suds.stock_of(suds) == [400, 0, 0, 0]
    expect figures(grand.approve(2), outcome) == [[2, 0, 0]]

    // Nor does a repeat date one, or a reversal of other linen.
    expect figures(suds.take_stock("June", [line(suds, 400)]), expected) == [[400, 0]]
    towels = Party { ..copy suds, item_type: new_item_type("Towel") }
    for entry in [mistaken, towels.issue(9, "PO-3")] { expect suds.reverse(entry).status() == 201 }
    expect suds.approve(3).text_at("status") == "approved"
  })
}

// ## What doesn't

test "no other work puts a count out of date" {
  with_rented_sheets((grand, suds) => {
    towels = Party { ..copy grand, item_type: new_item_type("Towel") }
    annex = Party { ..copy grand, site: helpers.new_site(grand.id, "Annex") }
    _ = (grand.issue(9), towels.issue(9, "towels"), annex.count(suds.send(annex, 9, "annex"), 9))
    _ = grand.lose("earlier", suds, 1, "clean")
    _ = (grand.take_stock("April", [line(suds, 98)]), grand.approve(1))
    id = grand.take_stock("May", [line(suds, 90)]).int_at("id")

    _ = grand.count(suds.send(grand, 20, "more"), 20)
    for (party, owner) in [(grand, grand), (towels, grand), (annex, suds), (suds, suds)] {
      name = "item {party.item_type}"
      expect party.lose(name, owner, 1, "clean").status() == 201
      other = party.take_stock(name, [line(owner, 1, 0, party.item_type)])
      expect party.approve(other.int_at("id")).status() == 200
    }

    _ = (grand.lose("earlier", suds, 1, "clean"), grand.approve(1))
    _ = grand.reject(grand.take_stock("June", [line(suds, 0)]).int_at("id"))
    expect figures(grand.approve(id), outcome) == [[8, 0, 0]]
    expect grand.stock_of(suds) == [110, 0, 10, 0]
  })
}

test "a count stands if a condemnation or an issue is a repeat, refused, or of other stock" {
  with_rented_sheets((grand, suds) => {
    towels = Party { ..copy grand, item_type: new_item_type("Towel") }
    _ = grand.condemn("C-1", suds, 4, "clean")
    expect figures(grand.take_stock("May", [line(suds, 94)]), expected) == [[96, 0]]
    expect grand.condemn("C-2", suds, 500, "clean").text_at("code") == "not_enough_stock"
    taken = [
      grand.condemn("C-1", suds, 4, "clean"),
      towels.issue(20),
      grand.use("used", suds, 10),
      grand.clerk.post("/deliveries", grand.docket("back", suds, suds, 20)),
      suds.issue(50, "PO-2"),
      suds.condemn("C-1", suds, 5, "clean"),
    ]

    expect taken.all(reply => reply.status() == 201)
    expect grand.approve(1).status() == 200 and grand.stock_of(suds) == [64, 10, 2, 4]
  })
}

// ## Races

test "when two stocktakes of the same linen are approved at once, one is out of date" {
  (owner_is_hotel, counted) = each((false, 90), (false, 100), (true, 0))
  with_rented_sheets((grand, suds) => {
    owner = if owner_is_hotel { grand } else { suds }
    for name in ["first", "second"] { _ = grand.take_stock(name, [line(owner, counted)]) }
    replies = tasks.map([1, 2, 1, 2], id => grand.approve(id))
    expect replies[0].body == replies[2].body or replies[1].body == replies[3].body
    expect replies.count(reply => reply.status() == 200) == 2
    expect replies.all(reply => reply.status() == 200 or reply.text_at("code") == "out_of_date")
    expect grand.stock_of(owner)[0] == counted
  })
}

test "a manager's entry that began before a count, and was saved after it, puts it out of date" {
  move = each(Move.loss(:clean), Move.condemnation(:clean), Move.issue)
  with_rented_sheets((_, suds) => {
    (entered, counted) = helpers.while_locked(
      helpers.stock_lock,
      held_up: () => enter(suds, move, "by hand"),
      meanwhile: () => suds.take_stock("May", [line(suds, 390)]),
    )

    expect entered.status() == 201 and figures(counted, expected) == [[400, 0]]
    expect suds.approve(counted.int_at("id")).text_at("code") == "out_of_date"
  })
}

test "a reversal that began before a count, and was saved after it, puts it out of date" {
  with_rented_sheets((grand, suds) => {
    mistaken = grand.condemn("C-1", suds, 40, "clean")
    (reversal, counted) = helpers.while_locked(
      helpers.stock_lock,
      held_up: () => grand.reverse(mistaken),
      meanwhile: () => grand.take_stock("May", [line(suds, 100)]),
    )

    expect reversal.status() == 201 and figures(counted, expected) == [[60, 0]]
    expect grand.approve(counted.int_at("id")).text_at("code") == "out_of_date"
  })
}

test "an approval that's waiting for a lock doesn't write off an issue that's reversed meanwhile" {
  with_rented_sheets((_, suds) => {
    mistaken = suds.issue(50, "PO-2")
    _ = suds.take_stock("May", [line(suds, 400)])
    (approval, reversal) = helpers.while_locked(
      helpers.stocktake_lock,
      held_up: () => suds.approve(1),
      meanwhile: () => suds.reverse(mistaken),
    )

    expect reversal.status() == 201 and approval.text_at("code") == "out_of_date"
    expect suds.stock_of(suds) == [400, 0, 0, 0]
  })
}

// ## Generated entries

type LateMoves = List<Move> where it.size <= 3

// Enters that move of 4 of the party's own sheets. A reversal is of the entry that has its
// reference.
fn enter(party: Party, move: Move, reference: Str) -> Reply {
  match move {
    :issue => party.issue(4, reference)
    :use => party.use(reference, party, 4)
    :wash => party.wash(reference, party, 4)
    :loss(pile) => party.lose(reference, party, 4, pile.name)
    :condemnation(pile) => party.condemn(reference, party, 4, pile.name)
    :find(pile) => party.find(reference, party, 4, pile.name)
    :issue_reversal => party.reverse(enter(party, :issue, reference))
    :condemnation_reversal(pile) => party.reverse(enter(party, :condemnation(pile), reference))
  }
}

fn books_of(party: Party) -> Stock {
  piles = party.stock_of(party)
  Stock { clean: piles[0], soiled: piles[1], lost: piles[2], condemned: piles[3] }
}

// This knows nothing of what dates a count. It only knows that those moves really happened before
// the clerk counted, and that they were entered afterwards.
test "whatever is entered late, an approval loses only what's missing, and finds nothing" (
  late: LateMoves,
  missing: Missing,
) {
  set_time_limit(5m)
  with_rented_sheets((_, suds) => {
    _ = suds.use("used", suds, 100)
    _ = suds.lose("gone", suds, 20, "clean")
    for at, move in late {
      if move is :issue_reversal { _ = enter(suds, :issue, "{at}") }
      if move is :condemnation_reversal(pile) { _ = enter(suds, :condemnation(pile), "{at}") }
    }

    var real = books_of(suds)
    for move in late { real = real.after(move, 4) }
    _ = suds.take_stock("May", [line(suds, real.clean - missing, real.soiled)])
    for at, move in late { expect enter(suds, move, "{at}").status() == 201 }

    if is_out_of_date(suds, 1) {
      expect not late.is_empty() and books_of(suds) == real
    } else {
      expect books_of(suds).lost == real.lost + missing
      expect figures(suds.clerk.get("/stocktakes/1"), outcome) == [[missing, 0, 0]]
    }
  })
}
