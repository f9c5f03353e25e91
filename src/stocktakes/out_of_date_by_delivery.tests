// Which corrections to a delivery put a count out of date, or "date" it.
import keys
import tasks
import server/scenarios
import ../helpers {
  Missing, Party, expected, figures, is_out_of_date, line, moves_of, new_item_type, outcome,
  with_delivery, with_rented_sheets,
}

with scenarios
with Keys, keys.KeyChecks = helpers.fake_keys()

// ## What dates a count

test "a receiver's corrected figure puts its stocktake out of date" {
  with_delivery((grand, suds, delivery) => {
    _ = grand.count(delivery, 95)
    counted = grand.take_stock("May", [line(suds, 193)])
    expect figures(counted, expected) == [[195, 0]]
    _ = grand.count(delivery, 93, 2)
    expect grand.approve(1).status() == 409 and grand.approve(1).text_at("code") == "out_of_date"

    _ = suds.count(delivery, 93, 2)
    _ = suds.lose("short", suds, 7, "clean")
    expect grand.approve(1).text_at("code") == "out_of_date"
    expect grand.stock_of(suds) == [193, 0, 0, 0] and suds.balance() == [500, 493, 0, 7, 0]
    expect grand.clerk.get("/stocktakes/1").body == counted.body and moves_of(grand.clerk, 1) == []
    expect grand.reject(1).status() == 200

    expect figures(grand.take_stock("June", [line(suds, 193)]), expected) == [[193, 0]]
    expect figures(grand.approve(2), outcome) == [[0, 0, 0]]
  })
}

test "a sender's corrected figure puts its stocktake out of date, even if it's changed back" {
  with_delivery((_, suds, delivery) => {
    expect figures(suds.take_stock("May", [line(suds, 290)]), expected) == [[300, 0]]
    for (revision, pieces, left) in [(2, 110, 290), (3, 100, 300)] {
      _ = suds.count(delivery, pieces, revision)
      expect suds.approve(1).status() == 409 and suds.approve(1).text_at("code") == "out_of_date"
      expect suds.stock_of(suds) == [left, 0, 0, 0]
    }
  })
}

test "a sender's lower figure puts its stocktake out of date, unless it's the same one again" {
  with_delivery((grand, suds, delivery) => {
    expect figures(suds.take_stock("first", [line(suds, 310)]), expected) == [[300, 0]]
    _ = suds.count(delivery, 90, 2)
    expect is_out_of_date(suds, 1)

    expect figures(suds.take_stock("second", [line(suds, 310)]), expected) == [[310, 0]]
    _ = (suds.count(delivery, 100, 3), suds.count(delivery, 90, 4))
    expect is_out_of_date(suds, 2)

    expect figures(suds.take_stock("third", [line(suds, 308)]), expected) == [[310, 0]]
    expect suds.count(delivery, 90, 5).status() == 200 and grand.count(delivery, 85).status() == 200
    expect suds.approve(3).status() == 200 and suds.stock_of(suds) == [298, 0, 2, 0]
  })
}

test "a receiver that accepts a corrected figure puts the sender's stocktake out of date" {
  with_delivery((grand, suds, delivery) => {
    _ = suds.lose("gone", suds, 30, "clean")
    _ = (grand.count(delivery, 95), suds.count(delivery, 97, 2))
    expect figures(suds.take_stock("May", [line(suds, 273)]), expected) == [[273, 0]]
    _ = grand.count(delivery, 97, 2)
    expect suds.approve(1).status() == 409 and suds.approve(1).text_at("code") == "out_of_date"
    expect suds.stock_of(suds) == [273, 0, 30, 0]
  })
}

test "a higher figure takes nothing off what a lower one adds, and settling that dates a count" {
  with_delivery((grand, suds, delivery) => {
    _ = (suds.count(delivery, 90, 2), suds.count(suds.send(grand, 50, "third"), 55, 2))
    expect suds.stock_of(suds) == [245, 0, 0, 0]
    expect figures(suds.take_stock("May", [line(suds, 255)]), expected) == [[255, 0]]
    _ = grand.count(delivery, 90)
    expect is_out_of_date(suds, 1) and suds.stock_of(suds) == [255, 0, 0, 0]
    expect figures(suds.take_stock("June", [line(suds, 255)]), expected) == [[255, 0]]
  })
}

test "a refusal names a corrected delivery, unless there has been a manager's entry too" {
  with_delivery((_, suds, delivery) => {
    _ = (suds.take_stock("May", [line(suds, 300)]), suds.count(delivery, 90, 2))
    expect is_out_of_date(suds, 1)
    expect suds.approve(1).text_at("error")
      == "Since the count, a delivery of some of that linen has been corrected."

    _ = suds.lose("gone", suds, 1, "clean")
    expect is_out_of_date(suds, 1)
    expect suds.approve(1).text_at("error")
      == "Since the count, some of that linen has had a manager's entry or another approval."
    expect suds.stock_of(suds) == [299, 0, 1, 0]
  })
}

test "unsent pieces that are missing can't be written off until their delivery settles" {
  with_rented_sheets((grand, suds) => {
    delivery = suds.send(grand, 400)
    _ = suds.count(delivery, 390, 2)
    expect figures(suds.take_stock("May", [line(suds, 7)]), expected) == [[10, 0]]
    expect suds.approve(1).text_at("code") == "not_enough_stock"

    _ = grand.count(delivery, 390)
    expect suds.stock_of(suds) == [10, 0, 0, 0] and is_out_of_date(suds, 1)
    expect figures(suds.take_stock("June", [line(suds, 7)]), expected) == [[10, 0]]
    expect suds.approve(2).status() == 200 and suds.stock_of(suds) == [7, 0, 3, 0]
  })
}

// ## What doesn't

test "a forgotten docket is taken twice, until the next stocktake finds its pieces" {
  with_rented_sheets((grand, suds) => {
    expect figures(suds.take_stock("May", [line(suds, 300)]), expected) == [[400, 0]]
    _ = grand.count(suds.send(grand, 100), 100)
    expect suds.approve(1).status() == 200 and suds.stock_of(suds) == [200, 0, 100, 0]

    expect figures(suds.take_stock("June", [line(suds, 300)]), expected) == [[200, 0]]
    expect figures(suds.approve(2), outcome) == [[0, 100, 0]]
    expect suds.stock_of(suds) == [300, 0, 0, 0]
  })
}

test "a figure that's entered again, and then accepted, isn't a corrected one" {
  with_delivery((grand, suds, delivery) => {
    _ = (grand.count(delivery, 95), grand.take_stock("May", [line(suds, 193)]))
    _ = (grand.count(delivery, 95, 2), suds.count(delivery, 95, 2))
    expect grand.approve(1).status() == 200 and grand.stock_of(suds) == [193, 0, 2, 0]
  })
}

test "a sender's stocktake stands if what's corrected moves none of its stock, or was sent later" {
  with_delivery((grand, suds, delivery) => {
    _ = suds.take_stock("May", [line(suds, 290)])
    _ = (grand.count(delivery, 95), grand.count(delivery, 100, 2))
    _ = suds.count(suds.send(grand, 50, "third"), 60, 2)
    expect suds.approve(1).status() == 200 and suds.stock_of(suds) == [230, 0, 10, 0]
  })
}

test "a receiver's stocktake stands if it came before the first count of what's corrected" {
  with_delivery((grand, suds, delivery) => {
    expect figures(grand.take_stock("May", [line(suds, 98)]), expected) == [[100, 0]]
    _ = (grand.count(delivery, 95), grand.count(delivery, 93, 2), suds.count(delivery, 93, 2))
    expect grand.approve(1).status() == 200 and grand.stock_of(suds) == [191, 0, 2, 0]
  })
}

test "a corrected delivery leaves stocktakes of other linen, and at other sites, alone" {
  with_delivery((grand, suds, delivery) => {
    towels = Party { ..copy grand, item_type: new_item_type("Towel") }
    annex = Party { ..copy grand, site: helpers.new_site(grand.id, "Annex") }
    _ = (towels.issue(50), grand.count(delivery, 95))
    _ = grand.take_stock("towels", [line(grand, 45, 0, towels.item_type)])
    _ = annex.take_stock("sheets", [line(suds, 0)])
    _ = grand.take_stock("others", [line(grand, 0), line(suds, 0, 0, towels.item_type)])
    _ = grand.count(delivery, 93, 2)
    expect figures(grand.approve(1), outcome) == [[5, 0, 0]]
    expect grand.approve(2).status() == 200 and grand.approve(3).status() == 200
  })
}

// ## Races

test "a corrected figure that began before a count, and was saved after it, puts it out of date" {
  with_delivery((grand, suds, delivery) => {
    other = suds.send(grand, 10, "third")
    _ = (grand.count(delivery, 95), grand.count(other, 9))
    (corrected, counted) = helpers.while_locked(
      "select 1 from delivery where id = {delivery} for update",
      held_up: () => grand.count(delivery, 93, 2),
      meanwhile: () => {
        // So the stocktake sees a correction with a later id and time than the one that it misses.
        _ = grand.count(other, 8, 2)
        grand.take_stock("May", [line(suds, 201)])
      },
    )

    expect corrected.status() == 200 and figures(counted, expected) == [[203, 0]]
    refused = grand.approve(counted.int_at("id"))
    expect refused.status() == 409 and refused.text_at("code") == "out_of_date"
  })
}

test "a delivery that's corrected as the sender's stocktake is approved is never refused" {
  with_delivery((_, suds, delivery) => {
    _ = suds.take_stock("May", [line(suds, 290)])
    (corrected, approval) = tasks.all(() => suds.count(delivery, 110, 2), () => suds.approve(1))
    expect corrected.status() == 200
    came_first = approval.status() == 200
    expect came_first or approval.text_at("code") == "out_of_date"
    expect suds.stock_of(suds) == if came_first { [280, 0, 10, 0] } else { [290, 0, 0, 0] }
  })
}

test "an approval that's waiting for a lock is refused if a delivery is corrected meanwhile" {
  (is_sender, on_shelves, figure) = each((false, 193, 93), (true, 290, 110), (true, 310, 90))
  with_delivery((grand, suds, delivery) => {
    party = if is_sender { suds } else { grand }
    _ = (grand.count(delivery, 95), party.take_stock("May", [line(suds, on_shelves)]))
    (approval, corrected) = helpers.while_locked(
      helpers.stocktake_lock,
      held_up: () => party.approve(1),
      meanwhile: () => party.count(delivery, figure, 2),
    )

    expect corrected.status() == 200
    expect approval.status() == 409 and approval.text_at("code") == "out_of_date"
    expect party.stock_of(suds) == [if is_sender { min(on_shelves, 300) } else { 100 }, 0, 0, 0]
  })
}

// ## Generated disputes

type AboutAHundred = Int where 98 <= it <= 102
type Guess { by_sender: Bool, pieces: AboutAHundred }
type Guesses = List<Guess> where it.size <= 3

// The figures that each side has entered for a delivery.
data Dispute { id: Int, sender: List<Int> = [100], receiver: List<Int> = [] }

fn Dispute.is_settled(self) -> Bool { @sender.last() == @receiver.last() }

// Returns the figure's revision, or none if it comes too late.
fn Dispute.note(edit self, guess: Guess) -> Int? {
  if @is_settled() { return none }
  edit said = if guess.by_sender { @sender } else { @receiver }
  said.push(guess.pieces)
  said.size
}

fn Dispute.enter(edit self, sender: Party, receiver: Party, guesses: [Guess]) {
  for guess in guesses {
    revision = @note(guess) else return
    party = if guess.by_sender { sender } else { receiver }
    expect party.count(@id, guess.pieces, revision).status() == 200
  }
}

// This knows nothing of what dates a count. It only knows how many sheets really traveled, which is
// what the two sides end up agreeing on, and that each clerk counts what's really on the shelves.
test "however a delivery is corrected, an approval leaves the books with what's on the shelves" (
  before: Guesses,
  after: Guesses,
  agreed: AboutAHundred,
  missing: Missing,
) {
  set_time_limit(5m)
  later = after + [true, false].map(by_sender => Guess { by_sender, pieces: agreed })
  var traveled = 100, received: Int? = none
  for guess in before + later {
    if received == traveled { break }
    if guess.by_sender { traveled = guess.pieces } else { received = guess.pieces }
  }

  with_delivery((grand, suds, id) => {
    // So that an approval could find pieces, as well as lose them.
    for party in [grand, suds] { _ = party.lose("gone", suds, 10, "clean") }

    var dispute = Dispute { id }
    dispute.enter(suds, grand, before)
    (at_hotel, at_plant) = (90 + traveled - missing, 390 - traveled - missing)
    left_out = if dispute.receiver.is_empty() { traveled } else { 0 }
    _ = grand.take_stock("May", [line(suds, at_hotel - left_out)])
    _ = suds.take_stock("May", [line(suds, at_plant)])
    dispute.enter(suds, grand, later)
    expect dispute.is_settled()

    for (party, stocktake, on_shelves) in [(grand, 1, at_hotel), (suds, 2, at_plant)] {
      reply = party.approve(stocktake)
      if reply.status() == 200 {
        expect party.stock_of(suds) == [on_shelves, 0, 10 + missing, 0]
      } else {
        expect reply.text_at("code") == "out_of_date"
        expect party.stock_of(suds) == [on_shelves + missing, 0, 10, 0]
      }
    }
  })
}

// Here the approval comes while the delivery may still be open. The site's own figure is the true
// one by then, and the other side accepts it afterwards.
test "an approval never loses or finds pieces that the site's own figure accounts for" (
  is_sender: Bool,
  before: Guesses,
  after: Guesses,
  missing: Missing,
) {
  set_time_limit(5m)
  var planned = Dispute { id: 0 }
  for guess in before + after { _ = planned.note(guess) }
  traveled = (if is_sender { planned.sender.last() } else { planned.receiver.last() }) else 100

  with_delivery((grand, suds, id) => {
    party = if is_sender { suds } else { grand }
    _ = party.lose("gone", suds, 10, "clean")
    var dispute = Dispute { id }
    dispute.enter(suds, grand, before)
    on_shelves = (if is_sender { 390 - traveled } else { 90 + traveled }) - missing
    left_out = if not is_sender and dispute.receiver.is_empty() { traveled } else { 0 }
    _ = party.take_stock("May", [line(suds, on_shelves - left_out)])
    dispute.enter(suds, grand, after)
    is_refused = is_out_of_date(party, 1)
    expect not is_refused or not after.is_empty()

    dispute.enter(suds, grand, [true, false].map(by_sender => Guess {
      by_sender,
      pieces: traveled,
    }))

    written_off = if is_refused { 0 } else { missing }
    expect party.stock_of(suds) == [on_shelves + missing - written_off, 0, 10 + written_off, 0]
  })
}
