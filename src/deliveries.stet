// A delivery takes one owner's pieces of one item type from a hotel to a laundry, or back.
import error
import json { Json }
import sql { Row }
import server/db { Page, Tx }
import server/http { Created }
import server/row
import server/row_ids { Id }
import server/verbs { Verbs }
import ./access { Clerk, Deliveries, Member, Site }
import ./directory { Name, Paging }
import ./inventory { Shelf }
import ./stock { Condition, Pieces }
import ./tally { Count, Figure, Outcome, Revision, Side, Status, Tally }

pub fn add_routes(edit router: http.Router<Text>) {
  router.change("POST /deliveries", dispatch)
  router.query("GET /deliveries", list_deliveries)
  router.query("GET /deliveries/:id", find_delivery)
  router.change("POST /deliveries/:id/counts", enter_count)
  router.query("GET /deliveries/:id/counts", list_counts)
}

data Delivery is Row {
  id: Id<Deliveries>,
  reference: Text,
  owner_id: Int,
  item_type_id: Int,
  condition: Condition,
  from_site_id: Int,
  to_site_id: Int,
  sender_id: Int,
  receiver_id: Int,
  dispatched: Pieces,
  dispatched_at: Moment,
  set_aside: Figure,
  sender_pieces: Figure,
  sender_revision: Revision,
  receiver_pieces: Figure?,
  receiver_revision: Revision?,
  status: Status,
}

Delivery is Json { writes_null = true }

fn Delivery.tally(self) -> Tally {
  Tally {
    dispatched: @dispatched,
    set_aside: @set_aside,
    sender: Count { pieces: @sender_pieces, revision: @sender_revision },
    receiver: @receiver_pieces.map(pieces => Count {
      pieces,
      revision: @receiver_revision else panic("the table keeps a figure and its revision together"),
    }),
  }
}

fn Delivery.shelf(self, side: Side) -> Shelf {
  (site_id, holder_id) = match side {
    :sender => (@from_site_id, @sender_id)
    :receiver => (@to_site_id, @receiver_id)
  }

  Shelf { owner_id: @owner_id, item_type_id: @item_type_id, site_id, holder_id }
}

// ## Sending

data NewDelivery is Json {
  reference: Name,
  owner_id: Int,
  item_type_id: Int,
  condition: Condition,
  from_site_id: Int,
  to_site_id: Int,
  pieces: Pieces,
}

fn Delivery.is_for(self, new: NewDelivery) -> Bool {
  @owner_id == new.owner_id
    and @item_type_id == new.item_type_id
    and @condition == new.condition
    and @to_site_id == new.to_site_id
    and @dispatched == new.pieces
}

// This is the sender's first count. It takes the pieces out of the sender's stock, and they're
// provisional from then on.
fn dispatch(clerk: Clerk, edit tx: Tx, new: NewDelivery) -> Created<Delivery> {
  from = directory.find_own_site(clerk.member, edit tx, new.from_site_id)
  deliveries = access.own_deliveries(clerk.member)
  earlier = tx.one<Delivery>(
    "select * from {deliveries} where from_site_id = {from.id} and reference = {new.reference}"
  )

  if earlier is some(delivery) {
    if not delivery.is_for(new) { fail inventory.reference_reused() }
    return Created(delivery)
  }

  to = directory.find_site(edit tx, new.to_site_id)
  check_sides(edit tx, from, to, new.owner_id)
  directory.check_item_type(edit tx, new.item_type_id)

  shelf = Shelf {
    owner_id: new.owner_id,
    item_type_id: new.item_type_id,
    site_id: new.from_site_id,
    holder_id: from.organization_id,
  }

  inventory.change(
    edit tx,
    access.held_stock(clerk.member),
    shelf,
    held => held.adjusted(new.condition, -new.pieces),
  )

  delivery = row.required(tx.execute_one<Delivery>("""
    insert into {deliveries} (reference, owner_id, item_type_id, condition, from_site_id,
      to_site_id, sender_id, receiver_id, dispatched, sender_pieces, sender_revision)
    values ({new.reference}, {new.owner_id}, {new.item_type_id}, {new.condition}, {from.id},
      {to.id}, {from.organization_id}, {to.organization_id}, {new.pieces}, {new.pieces}, 1)
    returning *
    """))

  log_count(clerk, edit tx, delivery.id.value, :sender, delivery.tally().sender)
  Created(delivery)
}

fn check_sides(edit tx: Tx, from: Site, to: Site, owner_id: Int) {
  sender = directory.find_organization(edit tx, from.organization_id)
  receiver = directory.find_organization(edit tx, to.organization_id)
  if sender.kind == receiver.kind {
    fail error.bad_request("A delivery is between a hotel and a laundry.", code: "same_trade")
  }

  // So a laundry can't send one hotel's linen to another, and an owner always has a say in a count.
  if owner_id != from.organization_id and owner_id != to.organization_id {
    fail error.bad_request("The owner has to be one of the two sides.", code: "owner_not_a_side")
  }
}

// ## Counting

// The side comes from who is signed in, so a request has no way to name the other one.
fn enter_count(clerk: Clerk, edit tx: Tx, id: Int, count: Count) -> Delivery {
  delivery = find_delivery(clerk.member, edit tx, id)
  side: Side = if delivery.sender_id == clerk.member.organization_id { :sender } else { :receiver }
  outcome = delivery.tally().counted(side, count) catch refusal { fail conflict_for(refusal) }
  if outcome.tally == delivery.tally() {
    check_repeat(clerk, edit tx, id, side, count)
    return delivery
  }

  move_stock(clerk, edit tx, delivery, outcome)
  log_count(clerk, edit tx, id, side, count)
  (sender, receiver) = (outcome.tally.sender, outcome.tally.receiver)
  row.required(tx.execute_one<Delivery>("""
    update {access.own_deliveries(clerk.member)}
    set sender_pieces = {sender.pieces}, sender_revision = {sender.revision},
      receiver_pieces = {receiver?.pieces}, receiver_revision = {receiver?.revision},
      set_aside = {outcome.tally.set_aside}
    where id = {id} returning *
    """))
}

fn conflict_for(refusal: tally.Refusal) -> error.Error {
  match refusal {
    :already_settled =>
      error.conflict("Both sides have accepted a figure.", code: "already_settled")
    :skips_a_revision =>
      error.conflict("That isn't your side's next revision.", code: "revision_skipped")
    :not_set_aside =>
      error.conflict("The sender has to enter that figure again first.", code: "not_set_aside")
  }
}

// A used revision with another figure isn't a repeat, and its sender has to learn that it wasn't
// taken.
fn check_repeat(clerk: Clerk, edit tx: Tx, id: Int, side: Side, count: Count) {
  entered = row.required(tx.one<Int>("""
    select pieces from {access.own_counts(clerk.member)}
    where delivery_id = {id} and side = {side} and revision = {count.revision}
    """))

  if entered != count.pieces {
    fail error.conflict(
      "Your side entered another figure as that revision. A correction takes the next one.",
      code: "revision_used",
    )
  }
}

fn move_stock(clerk: Clerk, edit tx: Tx, delivery: Delivery, outcome: Outcome) {
  rows = access.stock_of_both_sides(clerk, delivery.sender_id, delivery.receiver_id)
  for (side, change) in [(Side.sender, outcome.to_sender), (Side.receiver, outcome.to_receiver)] {
    if change == 0 { continue }
    inventory.change(
      edit tx,
      rows,
      delivery.shelf(side),
      held => held.adjusted(delivery.condition, change),
    )
  }
}

fn log_count(clerk: Clerk, edit tx: Tx, id: Int, side: Side, count: Count) {
  tx.must_change("""
    insert into {access.own_counts(clerk.member).under_parent(id)} (side, revision, pieces, account_id)
    values ({side}, {count.revision}, {count.pieces}, {clerk.member.account_id})
    """)
}

// ## Looking

fn find_delivery(member: Member, edit tx: Tx, id: Int) -> Delivery {
  error.found(tx.find<Delivery>(access.own_deliveries(member), id))
}

data Filter is http.Query {
  status: Status? = none,
  owner_id: Int? = none,
  item_type_id: Int? = none,
}

fn list_deliveries(member: Member, edit tx: Tx, filter: Filter, paging: Paging) -> Page<Delivery> {
  var rows = access.own_deliveries(member).read_only()
  if filter.status is some(status) { rows = rows.where("status = {status}") }
  if filter.owner_id is some(id) { rows = rows.where("owner_id = {id}") }
  if filter.item_type_id is some(id) { rows = rows.where("item_type_id = {id}") }
  tx.page<Delivery>(rows, "id", paging.page())
}

data LoggedCount is Json, Row {
  id: Int,
  side: Side,
  revision: Int,
  pieces: Int,
  account_id: Int,
  entered_at: Moment,
}

fn list_counts(member: Member, edit tx: Tx, id: Int, paging: Paging) -> Page<LoggedCount> {
  delivery = find_delivery(member, edit tx, id)
  rows = access.own_counts(member).where("delivery_id = {delivery.id}")
  tx.page<LoggedCount>(rows, "id", paging.page())
}
