// The routes that move linen within one site. Each leaves an entry, under a reference that the
// caller chooses, so that sending it again moves nothing.
import error
import format { Flat }
import json { Json }
import sql { Row }
import server/db { Page, Tx }
import server/http { Created }
import server/row
import server/row_ids { Id }
import server/verbs { Verbs }
import ./access { Clerk, Manager, Member, Movements }
import ./directory { Name, Paging }
import ./inventory { Filter, Shelf }
import ./stock { Condition, Move, Pieces }

pub fn add_routes(edit router: http.Router<Text>) {
  router.change("POST /issues", issue)
  router.change("POST /uses", use)
  router.change("POST /washes", wash)
  router.change("POST /losses", lose)
  router.change("POST /condemnations", condemn)
  router.query("GET /movements", list_movements)
}

type Kind = issue | use | wash | loss | condemnation
Kind is Json
Kind is Row

// How a move is stored: its kind, and the condition that the pieces were in.
table columns_of(move: Move) -> (Kind, Condition) {
  :issue                   => (:issue, :clean)
  :use                     => (:use, :clean)
  :wash                    => (:wash, :soiled)
  :loss(condition)         => (:loss, condition)
  :condemnation(condition) => (:condemnation, condition)
}

data Movement is Json, Row {
  id: Id<Movements>,
  reference: Text,
  site_id: Int,
  owner_id: Int,
  item_type_id: Int,
  kind: Kind,
  condition: Condition,
  pieces: Int,
  account_id: Int,
  recorded_at: Moment,
}

data Entry is Json {
  reference: Name,
  site_id: Int,
  owner_id: Int,
  item_type_id: Int,
  pieces: Pieces,
}

fn Movement.is_for(self, entry: Entry, move: Move) -> Bool {
  @owner_id == entry.owner_id
    and @item_type_id == entry.item_type_id
    and @pieces == entry.pieces
    and (@kind, @condition) == columns_of(move)
}

fn issue(manager: Manager, edit tx: Tx, entry: Entry) -> Created<Movement> {
  if entry.owner_id != manager.member.organization_id {
    fail error.forbidden("Only its owner can put linen into circulation.")
  }

  record(manager.member, edit tx, entry, :issue)
}

fn use(clerk: Clerk, edit tx: Tx, entry: Entry) -> Created<Movement> {
  record(clerk.member, edit tx, entry, :use)
}

fn wash(clerk: Clerk, edit tx: Tx, entry: Entry) -> Created<Movement> {
  record(clerk.member, edit tx, entry, :wash)
}

// The condition says whether the pieces come out of the clean stock or the soiled.
data WriteOff is Json { entry: Flat<Entry>, condition: Condition }

fn lose(manager: Manager, edit tx: Tx, given: WriteOff) -> Created<Movement> {
  record(manager.member, edit tx, given.entry.value, :loss(given.condition))
}

fn condemn(manager: Manager, edit tx: Tx, given: WriteOff) -> Created<Movement> {
  record(manager.member, edit tx, given.entry.value, :condemnation(given.condition))
}

fn record(member: Member, edit tx: Tx, entry: Entry, move: Move) -> Created<Movement> {
  site = directory.find_own_site(member, edit tx, entry.site_id)
  movements = access.own_movements(member)
  earlier = tx.one<Movement>(
    "select * from {movements} where site_id = {site.id} and reference = {entry.reference}"
  )

  if earlier is some(movement) {
    if not movement.is_for(entry, move) { fail inventory.reference_reused() }
    return Created(movement)
  }

  directory.check_item_type(edit tx, entry.item_type_id)
  shelf = Shelf {
    owner_id: entry.owner_id,
    item_type_id: entry.item_type_id,
    site_id: entry.site_id,
    holder_id: site.organization_id,
  }

  if move is :issue { add_to_circulation(member, edit tx, entry) }
  inventory.change(
    edit tx,
    access.held_stock(member),
    shelf,
    held => held.after(move, entry.pieces),
  )

  (kind, condition) = columns_of(move)
  Created(row.required(tx.execute_one<Movement>("""
    insert into {movements}
      (reference, site_id, holder_id, owner_id, item_type_id, kind, condition, pieces, account_id)
    values ({entry.reference}, {site.id}, {site.organization_id}, {entry.owner_id},
      {entry.item_type_id}, {kind}, {condition}, {entry.pieces}, {member.account_id})
    returning *
    """)))
}

fn add_to_circulation(member: Member, edit tx: Tx, entry: Entry) {
  tx.must_change("""
    insert into {access.own_circulation(member)} (owner_id, item_type_id, issued)
    values ({entry.owner_id}, {entry.item_type_id}, {entry.pieces})
    on conflict (owner_id, item_type_id) do update set issued = circulation.issued + excluded.issued
    """)
}

fn list_movements(member: Member, edit tx: Tx, filter: Filter, paging: Paging) -> Page<Movement> {
  var rows = access.visible_movements(member)
  if filter.owner_id is some(id) { rows = rows.where("owner_id = {id}") }
  if filter.item_type_id is some(id) { rows = rows.where("item_type_id = {id}") }
  if filter.site_id is some(id) { rows = rows.where("site_id = {id}") }
  tx.page<Movement>(rows, "id", paging.page())
}
