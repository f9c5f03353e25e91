// What the two sides of a delivery say about it, and when that settles it.
//
// Each side numbers its counts. Revision 1 is its first count, and each later one is a correction.
// A side accepts the other's figure by entering it as its own. The numbers let a count that arrives
// twice, however late, be told from a change of mind.
import json { Json }
import sql { Row }
import ./stock { Pieces, max_pieces }

pub type Side = sender | receiver
pub Side is Json
pub Side is Row

// Zero says that nothing traveled, which is how the two sides cancel a delivery.
pub type Figure = Int where 0 <= it <= max_pieces
pub type Revision = Int where it >= 1

pub data Count { pieces: Figure, revision: Revision = 1 }
pub Count is Json

// `dispatched` is what left the sender's stock, and `sender` and `receiver` are each side's latest
// count. If the sender says that more traveled, the extra is `set_aside` from its stock there and
// then. Were it taken when the receiver accepts, a refusal would tell them about that stock.
pub data Tally { dispatched: Pieces, set_aside: Figure = 0, sender: Count, receiver: Count? }

pub type Status = awaiting_count | disputed | settled
pub Status is Json
pub Status is Row

pub fn Tally.latest(self, side: Side) -> Count? {
  claim result == if side is :sender { some(@sender) } else { @receiver }

  match side {
    :sender => @sender
    :receiver => @receiver
  }
}

pub fn Tally.status(self) -> Status {
  claim (result is :settled) == (@receiver?.pieces == @sender.pieces)
  claim (result is :awaiting_count) == (@receiver is none)

  receiver = @receiver else return :awaiting_count
  if receiver.pieces == @sender.pieces { :settled } else { :disputed }
}

// The pieces that are in neither site's stock.
pub fn Tally.provisional(self) -> Int {
  claim result == if @receiver?.pieces == @sender.pieces { 0 } else { @dispatched + @set_aside }

  if @status() is :settled { 0 } else { @dispatched + @set_aside }
}

// A tally after a count, and what that count adds to each site's stock. `to_sender` is negative if
// the sender says that more traveled than has left its stock.
pub data Outcome { tally: Tally, to_sender: Int = 0, to_receiver: Int = 0 }

// `not_set_aside` is only for a figure that was stored before the service set extra pieces aside.
pub type Refusal = already_settled | skips_a_revision | not_set_aside

spec fn last_revision(tally: Tally, side: Side) -> Int {
  if side is :sender { tally.sender.revision } else { tally.receiver?.revision else 0 }
}

pub fn Tally.counted(self, side: Side, count: Count) -> Outcome {
  // No piece appears or vanishes.
  claim if succeeds {
    result.tally.provisional() + result.to_sender + result.to_receiver == @provisional()
  }

  // Neither side speaks for the other.
  claim if succeeds and side is :sender { result.tally.receiver == @receiver }
  claim if succeeds and side is :receiver { result.tally.sender == @sender }

  // Until both sides' latest figures match, the receiver gets nothing, and all that was dispatched
  // stays provisional.
  claim if succeeds and result.tally.receiver?.pieces != result.tally.sender.pieces {
    result.to_receiver == 0 and result.tally.provisional() >= @dispatched
  }

  // The count that makes the figures match hands over that many, and the sender keeps the rest.
  claim if succeeds and @status() is not :settled and result.tally.status() is :settled {
    result.to_receiver == count.pieces and result.to_sender == @provisional() - count.pieces
  }

  // A sender's new figure sets aside just what it needs beyond what was dispatched.
  claim if succeeds { result.tally.dispatched == @dispatched }
  claim if succeeds {
    is_new_figure = side is :sender and count.revision > @sender.revision
    result.tally.set_aside
      == if is_new_figure { max(count.pieces - @dispatched, 0) } else { @set_aside }
  }

  // No count takes from the other side's stock, so none can be refused for what that holds.
  claim if succeeds {
    result.to_receiver >= 0 and (side is :sender or result.to_sender >= 0)
  }

  // A revision that the side has entered before changes nothing, and nor does any once it's
  // settled.
  claim if count.revision <= last_revision(self, side) {
    succeeds and result == Outcome { tally: self }
  }

  claim if succeeds and @status() is :settled { result == Outcome { tally: self } }

  // A count that's taken is from then on one that was entered before.
  claim if succeeds {
    last_revision(result.tally, side) >= max(count.revision, last_revision(self, side))
  }

  // Until it's settled, a side's next revision is taken, unless it accepts pieces that have never
  // left the sender's stock.
  claim if @status() is not :settled and count.revision == last_revision(self, side) + 1 {
    if side is :receiver and count.pieces == @sender.pieces and count.pieces > @provisional() {
      fails :not_set_aside
    } else {
      succeeds and result.tally.latest(side) == count
    }
  }

  // Any other new revision is refused, so a side's revisions have no gaps for a late one to fall
  // in.
  claim if @status() is not :settled and count.revision > last_revision(self, side) + 1 {
    fails :skips_a_revision
  }

  claim if @status() is :settled and count.revision > last_revision(self, side) {
    fails :already_settled
  }

  last = @latest(side)?.revision else 0
  if count.revision <= last { return Outcome { tally: self } }
  if @status() is :settled { fail Refusal.already_settled }
  if count.revision - 1 != last { fail Refusal.skips_a_revision }

  tally = match side {
    :sender => Tally { ..self, sender: count, set_aside: max(count.pieces - @dispatched, 0) }
    :receiver => Tally { ..self, receiver: count }
  }

  to_receiver = if tally.status() is :settled { count.pieces } else { 0 }
  to_sender = @provisional() - tally.provisional() - to_receiver
  if side is :receiver and to_sender < 0 { fail Refusal.not_set_aside }
  Outcome { tally, to_sender, to_receiver }
}
