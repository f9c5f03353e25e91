const sent = Tally { dispatched: 100, sender: Count { pieces: 100 }, receiver: none }
const short = Tally { ..sent, receiver: Count { pieces: 95 } }

fn moved(tally: Tally, side: Side, pieces: Figure, revision: Revision) -> (Status, Int, Int) {
  outcome = tally.counted(side, Count { pieces, revision })
  (outcome.tally.status(), outcome.to_sender, outcome.to_receiver)
}

expect moved(sent, :receiver, 100, 1) == (:settled, 0, 100)
expect moved(sent, :receiver, 95, 1) == (:disputed, 0, 0)

// Either side may give way, and a third figure settles nothing by itself.
expect moved(short, :sender, 95, 2) == (:settled, 5, 95)
expect moved(short, :receiver, 100, 2) == (:settled, 0, 100)
expect moved(short, :sender, 97, 2) == (:disputed, 0, 0)

// The sender can't settle by agreeing with itself, or take the pieces back alone.
expect moved(sent, :sender, 100, 2) == (:awaiting_count, 0, 0)
expect moved(sent, :sender, 0, 2) == (:awaiting_count, 0, 0)

// The sides may agree that nothing traveled, or more than was dispatched.
expect moved(Tally { ..sent, receiver: Count { pieces: 0 } }, :sender, 0, 2) == (:settled, 100, 0)

expect moved(Tally { ..sent, receiver: Count { pieces: 104 } }, :sender, 104, 2)
  == (:settled, -4, 104)

// A sender's higher figure leaves its stock at once, and comes back if it's withdrawn.
const raised = Tally { ..sent, set_aside: 4, sender: Count { pieces: 104, revision: 2 } }

expect sent.counted(:sender, raised.sender) == Outcome { tally: raised, to_sender: -4 }
expect moved(raised, :receiver, 104, 1) == (:settled, 0, 104)
expect moved(raised, :sender, 90, 3) == (:awaiting_count, 4, 0)
expect moved(Tally { ..raised, set_aside: 0 }, :receiver, 104, 1) fails :not_set_aside

expect moved(sent, :receiver, 100, 2) fails :skips_a_revision

expect moved(
  Tally { ..sent, receiver: Count { pieces: 100 } },
  :sender,
  90,
  2,
) fails :already_settled

test "a late copy of a withdrawn figure doesn't settle the delivery" {
  withdrawn = short.counted(:receiver, Count { pieces: 90, revision: 2 }).tally
  lowered = withdrawn.counted(:sender, Count { pieces: 95, revision: 2 }).tally
  expect lowered.status() == :disputed
  expect lowered.counted(:receiver, Count { pieces: 95 }) == Outcome { tally: lowered }
}
