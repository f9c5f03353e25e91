// A delivery takes one owner's pieces of one item type from a hotel to a laundry, or back.
import error
import json { Json }
import sql { Row }
import server/db { Page, Tx }
import server/http { Created }
import server/row
import server/row_ids { Id }
import server/verbs { Verbs }
import ./access { Clerk, Deliveries, Member, Site }
import ./directory { Name, Paging }
import ./inventory { Shelf }
import ./stock { Condition, Pieces }
import ./tally { Figure, Revision, Status }

pub fn add_routes(edit router: http.Router<Text>) {
  router.change("POST /deliveries", dispatch)
  router.query("GET /deliveries", list_deliveries)
  router.query("GET /deliveries/:id", find_delivery)
}

data Delivery is Row {
  id: Id<Deliveries>,
  reference: Text,
  owner_id: Int,
  item_type_id: Int,
  condition: Condition,
  from_site_id: Int,
  to_site_id: Int,
  sender_id: Int,
  receiver_id: Int,
  dispatched: Pieces,
  dispatched_at: Moment,
  sender_pieces: Figure,
  sender_revision: Revision,
  receiver_pieces: Figure?,
  receiver_revision: Revision?,
  status: Status,
}

Delivery is Json { writes_null = true }

// ## Sending

data NewDelivery is Json {
  reference: Name,
  owner_id: Int,
  item_type_id: Int,
  condition: Condition,
  from_site_id: Int,
  to_site_id: Int,
  pieces: Pieces,
}

fn Delivery.is_for(self, new: NewDelivery) -> Bool {
  @owner_id == new.owner_id
    and @item_type_id == new.item_type_id
    and @condition == new.condition
    and @to_site_id == new.to_site_id
    and @dispatched == new.pieces
}

// This is the sender's first count. It takes the pieces out of the sender's stock, and they're
// provisional from then on.
fn dispatch(clerk: Clerk, edit tx: Tx, new: NewDelivery) -> Created<Delivery> {
  from = directory.find_own_site(clerk.member, edit tx, new.from_site_id)
  deliveries = access.own_deliveries(clerk.member)
  earlier = tx.one<Delivery>(
    "select * from {deliveries} where from_site_id = {from.id} and reference = {new.reference}"
  )

  if earlier is some(delivery) {
    if not delivery.is_for(new) { fail inventory.reference_reused() }
    return Created(delivery)
  }

  to = directory.find_site(edit tx, new.to_site_id)
  check_sides(edit tx, from, to, new.owner_id)
  directory.check_item_type(edit tx, new.item_type_id)

  shelf = Shelf {
    owner_id: new.owner_id,
    item_type_id: new.item_type_id,
    site_id: new.from_site_id,
    holder_id: from.organization_id,
  }

  inventory.change(
    edit tx,
    access.held_stock(clerk.member),
    shelf,
    held => held.adjusted(new.condition, -new.pieces),
  )

  Created(row.required(tx.execute_one<Delivery>("""
    insert into {deliveries} (reference, owner_id, item_type_id, condition, from_site_id,
      to_site_id, sender_id, receiver_id, dispatched, sender_pieces, sender_revision)
    values ({new.reference}, {new.owner_id}, {new.item_type_id}, {new.condition}, {from.id},
      {to.id}, {from.organization_id}, {to.organization_id}, {new.pieces}, {new.pieces}, 1)
    returning *
    """)))
}

fn check_sides(edit tx: Tx, from: Site, to: Site, owner_id: Int) {
  sender = directory.find_organization(edit tx, from.organization_id)
  receiver = directory.find_organization(edit tx, to.organization_id)
  if sender.kind == receiver.kind {
    fail error.bad_request("A delivery is between a hotel and a laundry.", code: "same_trade")
  }

  // So a laundry can't send one hotel's linen to another, and an owner always has a say in a count.
  if owner_id != from.organization_id and owner_id != to.organization_id {
    fail error.bad_request("The owner has to be one of the two sides.", code: "owner_not_a_side")
  }
}

// ## Looking

fn find_delivery(member: Member, edit tx: Tx, id: Int) -> Delivery {
  error.found(tx.find<Delivery>(access.own_deliveries(member), id))
}

data Filter is http.Query {
  status: Status? = none,
  owner_id: Int? = none,
  item_type_id: Int? = none,
}

fn list_deliveries(member: Member, edit tx: Tx, filter: Filter, paging: Paging) -> Page<Delivery> {
  var rows = access.own_deliveries(member).read_only()
  if filter.status is some(status) { rows = rows.where("status = {status}") }
  if filter.owner_id is some(id) { rows = rows.where("owner_id = {id}") }
  if filter.item_type_id is some(id) { rows = rows.where("item_type_id = {id}") }
  tx.page<Delivery>(rows, "id", paging.page())
}
