// A delivery takes one owner's pieces of one item type from a hotel to a laundry, or back.
import error
import format { Flat }
import json { Json }
import sql { Row }
import server/db { Page, Tx }
import server/http { Created }
import server/row
import server/row_ids { Id }
import server/verbs { Verbs }
import ./access { Clerk, Deliveries, Member, Site }
import ./api { Name, Paging }
import ./books { Books, Shelf }
import ./directory
import ./linen { Linen }
import ./stock { Condition, Pieces }
import ./tally { Count, Figure, Revision, Side, Status, Tally }

pub fn add_routes(edit router: http.Router<access.Bearer>) {
  router.change("POST /deliveries", dispatch)
  router.query("GET /deliveries", list_deliveries)
  router.query("GET /deliveries/:id", find_delivery)
  router.change("POST /deliveries/:id/counts", enter_count)
  router.query("GET /deliveries/:id/counts", list_counts)
}

pub data Delivery is Row {
  id: Id<Deliveries>,
  reference: Text,
  linen: Flat<Linen>,
  condition: Condition,
  from_site_id: Int,
  to_site_id: Int,
  sender_id: Int,
  receiver_id: Int,
  dispatched: Pieces,
  dispatched_at: Moment,
  set_aside: Figure,
  sender_pieces: Figure,
  sender_revision: Revision,
  receiver_pieces: Figure?,
  receiver_revision: Revision?,
  status: Status,
}

Delivery is Json { writes_null = true }

pub fn Delivery.tally(self) -> Tally {
  Tally {
    dispatched: @dispatched,
    set_aside: @set_aside,
    sender: Count { pieces: @sender_pieces, revision: @sender_revision },
    receiver: @receiver_pieces.map(pieces => Count {
      pieces,
      revision: @receiver_revision else panic("the table keeps a figure and its revision together"),
    }),
  }
}

// What the delivery's row counts for in its owner's sum.
pub spec fn Delivery.provisional(self) -> Int {
  if @receiver_pieces == @sender_pieces { 0 } else { @dispatched + @set_aside }
}

fn Delivery.side_of(self, member: Member) -> Side? {
  if member.organization_id == @sender_id { return :sender }
  if member.organization_id == @receiver_id { :receiver } else { none }
}

fn Delivery.shelf(self, side: Side) -> Shelf {
  match side {
    :sender => Shelf { site_id: @from_site_id, holder_id: @sender_id }
    :receiver => Shelf { site_id: @to_site_id, holder_id: @receiver_id }
  }
}

// ## Sending

pub data NewDelivery is Json {
  reference: Name,
  owner_id: Int,
  item_type_id: Int,
  condition: Condition,
  from_site_id: Int,
  to_site_id: Int,
  pieces: Pieces,
}

fn NewDelivery.linen(self) -> Linen { Linen { owner_id: @owner_id, item_type_id: @item_type_id } }

fn Delivery.is_for(self, new: NewDelivery) -> Bool {
  @linen.value == new.linen()
    and @condition == new.condition
    and @to_site_id == new.to_site_id
    and @dispatched == new.pieces
}

// This is the sender's first count. It takes the pieces out of the sender's stock, and they're
// provisional from then on.
fn dispatch(clerk: Clerk, edit tx: Tx, new: NewDelivery) -> Created<Delivery> {
  // Linen moves only if the site has no delivery under this reference, and then it has one.
  claim before books.update {
    not books.update called
      and last find_docket(_, _, site_id, reference) returned none
      and site_id == new.from_site_id
      and reference == new.reference
  }

  claim if succeeds {
    not books.update called or Books.add_delivery(_, _, _, new, _) returned _
  }

  // A repeat writes nothing, and is answered with the first delivery.
  claim before log_count { last find_docket returned none }
  claim every find_docket returned found {
    if found is some(first) and first.is_for(new) { succeeds and result.value == first }
  }

  from = directory.find_own_site(clerk.member, edit tx, new.from_site_id)
  earlier = find_docket(clerk.member, edit tx, new.from_site_id, new.reference)
  if earlier is some(delivery) {
    if not delivery.is_for(new) { fail api.reference_reused() }
    return Created(delivery)
  }

  to = directory.find_site(edit tx, new.to_site_id)
  check_sides(edit tx, from, to, new.owner_id)
  directory.check_item_types(edit tx, [new.item_type_id])

  shelf = Shelf { site_id: new.from_site_id, holder_id: from.organization_id }
  rows = access.held_stock(clerk.member)
  delivery = books.update(edit tx, new.linen(), (same, ledger) => {
    ledger.adjust(edit same, clerk.member, rows, shelf, new.condition, -new.pieces)
    ledger.add_delivery(edit same, clerk, new, to.organization_id)
  })

  log_count(clerk, edit tx, delivery.id.value, :sender, delivery.tally().sender)
  Created(delivery)
}

fn find_docket(member: Member, edit tx: Tx, site_id: Int, reference: Str) -> Delivery? {
  tx.one<Delivery>("""
    select * from {access.own_deliveries(member)}
    where from_site_id = {site_id} and reference = {reference}
    """)
}

fn check_sides(edit tx: Tx, from: Site, to: Site, owner_id: Int) {
  sender = directory.find_organization(edit tx, from.organization_id)
  receiver = directory.find_organization(edit tx, to.organization_id)
  if sender.kind == receiver.kind {
    fail error.bad_request("A delivery is between a hotel and a laundry.", code: "same_trade")
  }

  // So a laundry can't send one hotel's linen to another, and an owner always has a say in a count.
  if owner_id != from.organization_id and owner_id != to.organization_id {
    fail error.bad_request("The owner has to be one of the two sides.", code: "owner_not_a_side")
  }
}

// ## Counting

spec fn is_new_revision(clerk: Clerk, id: Int, count: Count) -> Bool {
  any find_delivery(_, _, asked) returned delivery {
    asked == id
      and if clerk.member.organization_id == delivery.sender_id {
        count.revision > delivery.sender_revision
      } else {
        delivery.receiver_pieces is none or count.revision > (delivery.receiver_revision else 0)
      }
  }
}

// The side comes from who is signed in, so a request has no way to name the other one.
fn enter_count(clerk: Clerk, edit tx: Tx, id: Int, count: Count) -> Delivery {
  // The figure that's saved for the clerk's side is the one that they sent.
  claim before Books.save_tally(_, _, _, delivery, tally) {
    if clerk.member.organization_id == delivery.sender_id {
      tally.sender == count
    } else {
      tally.receiver == count
    }
  }

  // Pieces reach the receiver only when this figure is the other side's too, and then that many do.
  claim before Books.adjust(_, _, _, _, shelf, condition, change) {
    any find_delivery returned delivery {
      other = if clerk.member.organization_id == delivery.sender_id {
        delivery.receiver_pieces
      } else {
        some(delivery.sender_pieces)
      }

      condition == delivery.condition
        and (change == 0
          or shelf.site_id == delivery.from_site_id
          or (shelf.site_id == delivery.to_site_id
            and other == count.pieces
            and change == count.pieces))
    }
  }

  // It isn't saved as settled until they have.
  claim before Books.save_tally(_, _, _, delivery, tally) {
    tally.receiver?.pieces != tally.sender.pieces
      or any Books.adjust(_, _, _, _, shelf, _, change) returned _ {
        shelf.site_id == delivery.to_site_id and change == count.pieces
      }
  }

  // Nothing is written for a revision that the side has used, and one that moves linen is used up.
  claim before books.update {
    not books.update called and is_new_revision(clerk, id, count)
  }

  claim before log_count { is_new_revision(clerk, id, count) }
  claim if succeeds {
    not books.update called
      or (Books.save_tally returned _ and log_count(_, _, id, _, count) returned _)
  }

  delivery = find_delivery(clerk.member, edit tx, id)
  side = delivery.side_of(clerk.member) else panic("only its two sides can find a delivery")
  outcome = delivery.tally().counted(side, count) catch refusal { fail conflict_for(refusal) }
  if outcome.tally == delivery.tally() {
    check_repeat(clerk, edit tx, id, side, count)
    return delivery
  }

  log_count(clerk, edit tx, id, side, count)
  rows = access.stock_of_both_sides(clerk, delivery.sender_id, delivery.receiver_id)
  (member, condition) = (clerk.member, delivery.condition)
  (from, to) = (delivery.shelf(:sender), delivery.shelf(:receiver))
  books.update(edit tx, delivery.linen.value, (same, ledger) => {
    ledger.adjust(edit same, member, rows, from, condition, outcome.to_sender)
    ledger.adjust(edit same, member, rows, to, condition, outcome.to_receiver)
    ledger.save_tally(edit same, clerk, delivery, outcome.tally)
  })
}

fn conflict_for(refusal: tally.Refusal) -> error.Error {
  match refusal {
    :already_settled =>
      error.conflict("Both sides have accepted a figure.", code: "already_settled")
    :skips_a_revision =>
      error.conflict("That isn't your side's next revision.", code: "revision_skipped")
    :not_set_aside =>
      error.conflict("The sender has to enter that figure again first.", code: "not_set_aside")
  }
}

// A used revision with another figure isn't a repeat, and its sender has to learn that it wasn't
// taken.
fn check_repeat(clerk: Clerk, edit tx: Tx, id: Int, side: Side, count: Count) {
  entered = row.required(tx.one<Int>("""
    select pieces from {access.own_counts(clerk.member)}
    where delivery_id = {id} and side = {side} and revision = {count.revision}
    """))

  if entered != count.pieces {
    fail error.conflict(
      "Your side entered another figure as that revision. A correction takes the next one.",
      code: "revision_used",
    )
  }
}

fn log_count(clerk: Clerk, edit tx: Tx, id: Int, side: Side, count: Count) {
  tx.must_change("""
    insert into {access.own_counts(clerk.member).under_parent(id)} (side, revision, pieces, account_id)
    values ({side}, {count.revision}, {count.pieces}, {clerk.member.account_id})
    """)
}

// ## Looking

fn find_delivery(member: Member, edit tx: Tx, id: Int) -> Delivery {
  error.found(tx.find<Delivery>(access.own_deliveries(member), id))
}

data Filter is http.Query {
  status: Status? = none,
  owner_id: Int? = none,
  item_type_id: Int? = none,
}

fn list_deliveries(member: Member, edit tx: Tx, filter: Filter, paging: Paging) -> Page<Delivery> {
  var rows = access.own_deliveries(member).read_only()
  if filter.status is some(status) { rows = rows.where("status = {status}") }
  if filter.owner_id is some(id) { rows = rows.where("owner_id = {id}") }
  if filter.item_type_id is some(id) { rows = rows.where("item_type_id = {id}") }
  tx.page<Delivery>(rows, "id", paging.page())
}

data LoggedCount is Json, Row {
  id: Int,
  side: Side,
  revision: Int,
  pieces: Int,
  account_id: Int,
  entered_at: Moment,
}

fn list_counts(member: Member, edit tx: Tx, id: Int, paging: Paging) -> Page<LoggedCount> {
  delivery = find_delivery(member, edit tx, id)
  rows = access.own_counts(member).where("delivery_id = {delivery.id}")
  tx.page<LoggedCount>(rows, "id", paging.page())
}
