// Which entries and approvals put a count out of date, or "date" it.
import keys
import tasks
import server/scenarios { Reply }
import ../stock { Move, Stock }
import ../helpers {
  Missing, Party, expected, figures, is_out_of_date, line, new_item_type, outcome, stocktake_ids,
  with_rented_sheets,
}

with scenarios
with Keys, keys.KeyChecks = helpers.fake_keys()

// Enters that move of `owner`'s sheets. A reversal is of the entry that `prepare` made.
fn enter(party: Party, move: Move, reference: Str, owner: Party, pieces: Int) -> Reply {
  match move {
    :issue => party.issue(pieces, reference)
    :use => party.use(reference, owner, pieces)
    :wash => party.wash(reference, owner, pieces)
    :loss(pile) => party.lose(reference, owner, pieces, pile.name)
    :condemnation(pile) => party.condemn(reference, owner, pieces, pile.name)
    :find(pile) => party.find(reference, owner, pieces, pile.name)
    :issue_reversal => party.reverse(party.issue(pieces, reference))
    :condemnation_reversal(pile) =>
      party.reverse(party.condemn(reference, owner, pieces, pile.name))
  }
}

// If the move is a reversal, this makes the entry that it will undo.
fn prepare(party: Party, move: Move, reference: Str, owner: Party, pieces: Int) {
  if move is :issue_reversal { _ = party.issue(pieces, reference) }
  if move is :condemnation_reversal(pile) { _ = party.condemn(reference, owner, pieces, pile.name) }
}

// ## What dates a count

test "pieces that two stocktakes miss, or a stocktake and a manager, are written off once" {
  with_rented_sheets((grand, suds) => {
    for name in ["first", "second"] { _ = grand.take_stock(name, [line(suds, 90)]) }
    expect figures(grand.approve(2), outcome) == [[10, 0, 0]]
    refused = grand.approve(1)
    expect refused.status() == 409 and refused.text_at("code") == "out_of_date"
    expect stocktake_ids(grand.clerk, "?status=open") == [1] and grand.reject(1).status() == 200

    expect figures(grand.take_stock("third", [line(suds, 85)]), expected) == [[90, 0]]
    _ = grand.lose("by hand", suds, 5, "clean")
    expect grand.approve(3).text_at("code") == "out_of_date"
    expect grand.approve(2).status() == 200
    expect grand.stock_of(suds) == [85, 0, 15, 0]
  })
}

test "a find, or an approval that moved nothing, puts a count out of date, before any shortage" {
  since = each("find", "loss and find", "approval", "approval of new linen")
  with_rented_sheets((grand, suds) => {
    _ = grand.lose("before", suds, 1, "clean")
    towels = line(suds, 0, 0, new_item_type("Towel"))
    _ = grand.issue(5)
    _ = grand.take_stock("May", [line(grand, 0), line(suds, 90), towels])
    _ = grand.use("used", grand, 5)
    expect grand.approve(1).text_at("code") == "not_enough_stock"

    if since == "loss and find" { _ = grand.lose("loss", suds, 1, "clean") }

    if since.ends_with("find") {
      _ = grand.find("find", suds, 1, "clean")
    } else {
      _ = grand.take_stock("June", [if since == "approval" { line(suds, 99) } else { towels }])
      expect figures(grand.approve(2), outcome) == [[0, 0, 0]]
    }

    expect grand.approve(1).text_at("code") == "out_of_date"
  })
}

test "a condemnation or an issue puts its site's count out of date, and the next count stands" {
  // The site has `counted` on its shelves, and `clean` and `condemned` on its books after the
  // entry.
  (at_hotel, move, pieces, counted, clean, condemned) =
    each((true, Move.condemnation(:clean), 4, 96, 96, 4), (false, Move.issue, 50, 400, 450, 0))

  with_rented_sheets((grand, suds) => {
    (party, before) = if at_hotel { (grand, 100) } else { (suds, 400) }
    expect figures(party.take_stock("May", [line(suds, counted)]), expected) == [[before, 0]]
    _ = enter(party, move, "late", suds, pieces)
    expect is_out_of_date(party, 1) and party.stock_of(suds) == [clean, 0, 0, condemned]

    expect figures(party.take_stock("June", [line(suds, counted)]), expected) == [[clean, 0]]
    expect figures(party.approve(2), outcome) == [[clean - counted, 0, 0]]
    expect party.stock_of(suds) == [counted, 0, clean - counted, condemned]
  })
}

test "a reversed issue puts its own site's count out of date, and no other site's" {
  with_rented_sheets((grand, suds) => {
    mistaken = suds.issue(50, "PO-2")
    expect figures(suds.take_stock("May", [line(suds, 400)]), expected) == [[450, 0]]
    expect figures(grand.take_stock("May", [line(suds, 98)]), expected) == [[100, 0]]
    expect suds.reverse(mistaken).status() == 201
    expect suds.approve(1).text_at("code") == "out_of_date"
    expect suds.stock_of(suds) == [400, 0, 0, 0]
    expect figures(grand.approve(2), outcome) == [[2, 0, 0]]

    // Nor does a repeat date one, or a reversal of other linen.
    expect figures(suds.take_stock("June", [line(suds, 400)]), expected) == [[400, 0]]
    towels = Party { ..copy suds, item_type: new_item_type("Towel") }
    for entry in [mistaken, towels.issue(9, "PO-3")] { expect suds.reverse(entry).status() == 201 }
    expect suds.approve(3).text_at("status") == "approved"
  })
}

// ## What doesn't

test "no other work puts a count out of date" {
  with_rented_sheets((grand, suds) => {
    towels = Party { ..copy grand, item_type: new_item_type("Towel") }
    annex = Party { ..copy grand, site: helpers.new_site(grand.id, "Annex") }
    _ = (grand.issue(9), towels.issue(9, "towels"), annex.count(suds.send(annex, 9, "annex"), 9))
    _ = grand.lose("earlier", suds, 1, "clean")
    _ = (grand.take_stock("April", [line(suds, 98)]), grand.approve(1))
    id = grand.take_stock("May", [line(suds, 90)]).int_at("id")

    _ = grand.count(suds.send(grand, 20, "more"), 20)
    for (party, owner) in [(grand, grand), (towels, grand), (annex, suds), (suds, suds)] {
      name = "item {party.item_type}"
      expect party.lose(name, owner, 1, "clean").status() == 201
      other = party.take_stock(name, [line(owner, 1, 0, party.item_type)])
      expect party.approve(other.int_at("id")).status() == 200
    }

    _ = (grand.lose("earlier", suds, 1, "clean"), grand.approve(1))
    _ = grand.reject(grand.take_stock("June", [line(suds, 0)]).int_at("id"))
    expect figures(grand.approve(id), outcome) == [[8, 0, 0]]
    expect grand.stock_of(suds) == [110, 0, 10, 0]
  })
}

test "a count stands if a condemnation or an issue is a repeat, refused, or of other stock" {
  with_rented_sheets((grand, suds) => {
    towels = Party { ..copy grand, item_type: new_item_type("Towel") }
    _ = grand.condemn("C-1", suds, 4, "clean")
    expect figures(grand.take_stock("May", [line(suds, 94)]), expected) == [[96, 0]]
    expect grand.condemn("C-2", suds, 500, "clean").text_at("code") == "not_enough_stock"
    taken = [
      grand.condemn("C-1", suds, 4, "clean"),
      towels.issue(20),
      grand.use("used", suds, 10),
      grand.clerk.post("/deliveries", grand.docket("back", suds, suds, 20)),
      suds.issue(50, "PO-2"),
      suds.condemn("C-1", suds, 5, "clean"),
    ]

    expect taken.all(reply => reply.status() == 201)
    expect grand.approve(1).status() == 200 and grand.stock_of(suds) == [64, 10, 2, 4]
  })
}

// ## Races

test "when two stocktakes of the same linen are approved at once, one is out of date" {
  (owner_is_hotel, counted) = each((false, 90), (false, 100), (true, 0))
  with_rented_sheets((grand, suds) => {
    owner = if owner_is_hotel { grand } else { suds }
    for name in ["first", "second"] { _ = grand.take_stock(name, [line(owner, counted)]) }
    replies = tasks.map([1, 2, 1, 2], id => grand.approve(id))
    expect replies[0].body == replies[2].body or replies[1].body == replies[3].body
    expect replies.count(reply => reply.status() == 200) == 2
    expect replies.all(reply => reply.status() == 200 or reply.text_at("code") == "out_of_date")
    expect grand.stock_of(owner)[0] == counted
  })
}

test "a manager's entry that began before a count, and was saved after it, puts it out of date" {
  (at_hotel, move, pieces, on_shelves, on_books) = each(
    (false, Move.loss(:clean), 4, 390, 400),
    (false, Move.condemnation(:clean), 4, 390, 400),
    (false, Move.issue, 4, 390, 400),
    (true, Move.condemnation_reversal(:clean), 40, 100, 60),
  )

  with_rented_sheets((grand, suds) => {
    party = if at_hotel { grand } else { suds }
    prepare(party, move, "by hand", suds, pieces)
    (entered, counted) = helpers.while_locked(
      helpers.stock_lock,
      held_up: () => enter(party, move, "by hand", suds, pieces),
      meanwhile: () => party.take_stock("May", [line(suds, on_shelves)]),
    )

    expect entered.status() == 201 and figures(counted, expected) == [[on_books, 0]]
    expect party.approve(counted.int_at("id")).text_at("code") == "out_of_date"
  })
}

test "an approval that's waiting for a lock doesn't write off an issue that's reversed meanwhile" {
  with_rented_sheets((_, suds) => {
    mistaken = suds.issue(50, "PO-2")
    _ = suds.take_stock("May", [line(suds, 400)])
    (approval, reversal) = helpers.while_locked(
      helpers.stocktake_lock,
      held_up: () => suds.approve(1),
      meanwhile: () => suds.reverse(mistaken),
    )

    expect reversal.status() == 201 and approval.text_at("code") == "out_of_date"
    expect suds.stock_of(suds) == [400, 0, 0, 0]
  })
}

// ## Generated entries

type LateMoves = List<Move> where it.size <= 3

fn books_of(party: Party) -> Stock {
  piles = party.stock_of(party)
  Stock { clean: piles[0], soiled: piles[1], lost: piles[2], condemned: piles[3] }
}

// This knows nothing of what dates a count. It only knows that those moves really happened before
// the clerk counted, and that they were entered afterwards.
test "whatever is entered late, an approval loses only what's missing, and finds nothing" (
  late: LateMoves,
  missing: Missing,
) {
  set_time_limit(5m)
  with_rented_sheets((_, suds) => {
    _ = suds.use("used", suds, 100)
    _ = suds.lose("gone", suds, 20, "clean")
    for at, move in late { prepare(suds, move, "{at}", suds, 4) }

    var real = books_of(suds)
    for move in late { real = real.after(move, 4) }
    _ = suds.take_stock("May", [line(suds, real.clean - missing, real.soiled)])
    for at, move in late { expect enter(suds, move, "{at}", suds, 4).status() == 201 }

    if is_out_of_date(suds, 1) {
      expect not late.is_empty() and books_of(suds) == real
    } else {
      expect books_of(suds).lost == real.lost + missing
      expect figures(suds.clerk.get("/stocktakes/1"), outcome) == [[missing, 0, 0]]
    }
  })
}
