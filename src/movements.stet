// The routes that move linen within one site. Each leaves an entry, under a reference that the
// caller chooses, so that sending it again moves nothing.
import error
import format { Flat }
import json { Json }
import sql { Row }
import server/db { Db, Page, Tx }
import server/http { Created }
import server/row
import server/row_ids { Id }
import server/verbs { Verbs }
import ./access { Clerk, Manager, Member, Movements }
import ./api { Name, NoFields, Paging }
import ./books { Books, Reconciled, Shelf }
import ./directory
import ./inventory { Filter }
import ./linen { Linen }
import ./stock { Condition, Move, Pieces }

pub fn add_routes(edit router: http.Router<access.Bearer>) {
  router.change("POST /issues", issue)
  router.change("POST /uses", use)
  router.change("POST /washes", wash)
  router.change("POST /losses", lose)
  router.change("POST /condemnations", condemn)
  router.change("POST /finds", find)
  router.change("POST /movements/:id/reversal", reverse_entry)
  router.query("GET /movements", list_movements)
}

type Kind = issue | use | wash | loss | condemnation | find | reversal
Kind is Json
Kind is Row

// How a move is stored: its kind, and the condition that the pieces were in.
table columns_of(move: Move) -> (Kind, Condition) {
  :issue                            => (:issue, :clean)
  :use                              => (:use, :clean)
  :wash                             => (:wash, :soiled)
  :loss(condition)                  => (:loss, condition)
  :condemnation(condition)          => (:condemnation, condition)
  :find(condition)                  => (:find, condition)
  :issue_reversal                   => (:reversal, :clean)
  :condemnation_reversal(condition) => (:reversal, condition)
}

data Movement is Row {
  id: Id<Movements>,
  reference: Text,
  site_id: Int,
  linen: Flat<Linen>,
  kind: Kind,
  condition: Condition,
  pieces: Int,
  account_id: Int,
  recorded_at: Moment,
  stocktake_id: Int?,
  reverses: Int?,
}

Movement is Json { writes_null = true }

// ## Recording

data Entry is Json {
  reference: Name,
  site_id: Int,
  owner_id: Int,
  item_type_id: Int,
  pieces: Pieces,
}

fn Entry.linen(self) -> Linen { Linen { owner_id: @owner_id, item_type_id: @item_type_id } }

fn Movement.is_for(self, entry: Entry, move: Move) -> Bool {
  @linen.value == entry.linen()
    and @pieces == entry.pieces
    and (@kind, @condition) == columns_of(move)
}

fn issue(manager: Manager, edit tx: Tx, entry: Entry) -> Created<Movement> {
  if entry.owner_id != manager.member.organization_id {
    fail error.forbidden("Only its owner can put linen into circulation.")
  }

  record(manager.member, edit tx, entry, :issue)
}

fn use(clerk: Clerk, edit tx: Tx, entry: Entry) -> Created<Movement> {
  record(clerk.member, edit tx, entry, :use)
}

fn wash(clerk: Clerk, edit tx: Tx, entry: Entry) -> Created<Movement> {
  record(clerk.member, edit tx, entry, :wash)
}

// The condition says whether the pieces come out of the clean stock or the soiled, or for a find,
// which they go back to.
data EntryWithCondition is Json { entry: Flat<Entry>, condition: Condition }

fn lose(manager: Manager, edit tx: Tx, given: EntryWithCondition) -> Created<Movement> {
  record(manager.member, edit tx, given.entry.value, :loss(given.condition))
}

fn condemn(manager: Manager, edit tx: Tx, given: EntryWithCondition) -> Created<Movement> {
  record(manager.member, edit tx, given.entry.value, :condemnation(given.condition))
}

fn find(manager: Manager, edit tx: Tx, given: EntryWithCondition) -> Created<Movement> {
  record(manager.member, edit tx, given.entry.value, :find(given.condition))
}

fn record(member: Member, edit tx: Tx, entry: Entry, move: Move) -> Created<Movement> {
  proved require member.role == :manager or move is :use | :wash
  proved require move is not :issue or member.organization_id == entry.owner_id
  proved require move is not :issue_reversal | :condemnation_reversal(_)

  // Only an issue changes what's issued, and no entry changes what's provisional.
  claim before Books.add_issued { move is :issue }
  claim never uses Db.write except [Books.add_issued, Books.save_stock, log_entry]

  // Linen moves only if the site has no entry under this reference, or the latest is a reversal.
  // Then it has a new one.
  claim before books.update {
    not books.update called
      and last find_entries(_, _, site_id, reference) returned found
      and site_id == entry.site_id
      and reference == entry.reference
      and (found.is_empty() or found[found.size - 1].kind is :reversal)
  }

  claim if succeeds {
    not books.update called or log_entry(_, _, entry, move, _) returned _
  }

  // An entry that's answered as taken is on the books. It's new, or it has no reversal.
  claim if succeeds {
    log_entry returned result.value
      or (last find_entries returned found
        and found.has(result.value)
        and every other in found { other.reverses != result.value.id.value })
  }

  // A repeat writes nothing, and is answered with the first entry, unless that has been reversed.
  claim before log_entry { books.update returned _ }
  claim every find_entries returned found {
    if found.first_where(movement => movement.is_for(entry, move)) is some(first) {
      not books.update called
        and if found.any(other => other.reverses == first.id.value) {
          fails
        } else {
          succeeds and result.value == first
        }
    }
  }

  site = directory.find_own_site(member, edit tx, entry.site_id)
  earlier = find_entries(member, edit tx, entry.site_id, entry.reference)

  // This comes first, or a late retry of a reversed entry would make the mistake again.
  if earlier.first_where(movement => movement.is_for(entry, move)) is some(first) {
    if earlier.any(movement => movement.reverses == first.id.value) {
      fail error.conflict(
        "That entry has been reversed. To make it again, use another reference.",
        code: "already_reversed",
      )
    }

    return Created(first)
  }

  latest = earlier.last()
  if latest is some(movement) and movement.kind is not :reversal { fail api.reference_reused() }

  directory.check_item_types(edit tx, [entry.item_type_id])
  shelf = Shelf { site_id: entry.site_id, holder_id: site.organization_id }
  books.update(edit tx, entry.linen(), (same, ledger) => {
    if move is :issue { ledger.add_issued(edit same, member, entry.pieces) }
    ledger.move(edit same, member, shelf, move, entry.pieces)
  })

  Created(log_entry(member, edit tx, entry, move, freed_by: latest?.id.value))
}

// Returns them oldest first, so each reversal follows its entry. A stocktake's entries show its
// reference, but don't use it up.
fn find_entries(member: Member, edit tx: Tx, site_id: Int, reference: Str) -> List<Movement> {
  entries = tx.all<Movement>("""
    select * from {access.own_movements(member)}
    where site_id = {site_id} and reference = {reference} and stocktake_id is null
    """)

  entries.sorted_by(movement => movement.id.value)
}

// ## Reversing

// The move that undoes this entry, if one can.
fn Movement.undoing(self) -> Move? {
  match @kind {
    :issue => :issue_reversal
    :condemnation => :condemnation_reversal(@condition)
    :use | :wash | :loss | :find | :reversal => none
  }
}

fn reverse_entry(manager: Manager, edit tx: Tx, id: Int, _: NoFields) -> Created<Movement> {
  // It writes no delivery, so what's provisional stays as it is.
  claim never uses Db.write except [Books.remove_issued, Books.save_stock, log_reversal]

  // Linen moves only if the entry has no reversal, and then it has one.
  claim before books.update {
    not books.update called and find_reversal(_, _, id) returned none
  }

  claim if succeeds {
    not books.update called
      or (last find_movement returned found and log_reversal(_, _, found, _) returned _)
  }

  // A repeat writes nothing, and is answered with the first reversal.
  claim before log_reversal { books.update returned _ }
  claim every find_reversal returned found {
    if found is some(first) { succeeds and result.value == first }
  }

  // All of an issue or a condemnation is undone, at its own site.
  claim before Books.move(_, _, _, shelf, move, pieces) {
    not Books.move called
      and last find_movement(_, _, asked) returned found
      and asked == id
      and shelf.site_id == found.site_id
      and pieces == found.pieces
      and ((found.kind is :issue and move is :issue_reversal)
        or (found.kind is :condemnation and move == :condemnation_reversal(found.condition)))
  }

  // No other site's stock changes, and nothing that's lost.
  claim before Books.save_stock(_, _, _, saved, before, after) {
    last find_movement returned found
      and saved.site_id == found.site_id
      and after.lost == before.lost
  }

  member = manager.member
  mistaken = find_movement(member, edit tx, id)
  site = directory.find_own_site(member, edit tx, mistaken.site_id)
  move = mistaken.undoing() else fail error.conflict(
    "Only an issue or a condemnation can be reversed.",
    code: "not_reversible",
  )

  if find_reversal(member, edit tx, id) is some(earlier) { return Created(earlier) }

  shelf = Shelf { site_id: mistaken.site_id, holder_id: site.organization_id }
  pieces = Pieces(mistaken.pieces)
  books.update(edit tx, mistaken.linen.value, (same, ledger) => {
    if move is :issue_reversal {
      if mistaken.linen.value.owner_id != shelf.holder_id {
        panic("linen is only issued at its owner's site")
      }

      ledger.remove_issued(edit same, manager, pieces)
    }

    ledger.move(edit same, member, shelf, move, pieces)
  })

  Created(log_reversal(member, edit tx, mistaken, move))
}

fn find_movement(member: Member, edit tx: Tx, id: Int) -> Movement {
  error.found(tx.find<Movement>(access.visible_movements(member), id))
}

fn find_reversal(member: Member, edit tx: Tx, id: Int) -> Movement? {
  tx.one<Movement>("select * from {access.own_movements(member)} where reverses = {id}")
}

// ## Logging

data NewMovement is Row {
  reference: Text,
  shelf: Shelf,
  linen: Linen,
  kind: Kind,
  condition: Condition,
  pieces: Int,
  account_id: Int,
  stocktake_id: Int? = none,
  reverses: Int? = none,
  freed_by: Int? = none,  // The reversal that freed the reference, if the site has used it before.
}

fn NewMovement.new(
  member: Member,
  reference: Str,
  site_id: Int,
  linen: Linen,
  move: Move,
  pieces: Int,
) -> NewMovement {
  (kind, condition) = columns_of(move)
  shelf = Shelf { site_id, holder_id: member.organization_id }
  NewMovement { reference, shelf, linen, kind, condition, pieces, account_id: member.account_id }
}

fn add_movement(member: Member, edit tx: Tx, new: NewMovement) -> Movement {
  row.required(tx.execute_one<Movement>("""
    insert into {access.own_movements(member)} (reference, site_id, holder_id, owner_id,
      item_type_id, kind, condition, pieces, account_id, stocktake_id, reverses, freed_by)
    values ({new.reference}, {new.shelf.site_id}, {new.shelf.holder_id}, {new.linen.owner_id},
      {new.linen.item_type_id}, {new.kind}, {new.condition}, {new.pieces}, {new.account_id},
      {new.stocktake_id}, {new.reverses}, {new.freed_by})
    returning *
    """))
}

fn log_entry(member: Member, edit tx: Tx, entry: Entry, move: Move, freed_by: Int?) -> Movement {
  new = NewMovement(member, entry.reference, entry.site_id, entry.linen(), move, entry.pieces)
  add_movement(member, edit tx, NewMovement { ..new, freed_by })
}

fn log_reversal(member: Member, edit tx: Tx, mistaken: Movement, move: Move) -> Movement {
  linen = mistaken.linen.value
  new = NewMovement(member, mistaken.reference, mistaken.site_id, linen, move, mistaken.pieces)
  add_movement(member, edit tx, NewMovement { ..new, reverses: mistaken.id.value })
}

// The stocktake that some entries come of.
pub data Source { stocktake_id: Int, reference: Text, site_id: Int }

// Logs each move that an approval made, all in one statement.
pub fn log_reconciliations(manager: Manager, edit tx: Tx, source: Source, lines: [Reconciled]) {
  member = manager.member
  var entries = List<NewMovement>()
  for line in lines {
    for (move, pieces) in line.made.moves() {
      if pieces == 0 { continue }
      new = NewMovement(member, source.reference, source.site_id, line.linen, move, pieces)
      entries.push(NewMovement { ..new, stocktake_id: source.stocktake_id })
    }
  }

  _ = tx.insert_all(access.own_movements(member), entries)
}

// ## Looking

fn list_movements(member: Member, edit tx: Tx, filter: Filter, paging: Paging) -> Page<Movement> {
  var rows = access.visible_movements(member)
  if filter.owner_id is some(id) { rows = rows.where("owner_id = {id}") }
  if filter.item_type_id is some(id) { rows = rows.where("item_type_id = {id}") }
  if filter.site_id is some(id) { rows = rows.where("site_id = {id}") }
  tx.page<Movement>(rows, "id", paging.page())
}
