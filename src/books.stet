// Every statement that changes how many pieces are anywhere.
//
// A route changes one owner's pieces of one item type inside `update`. Each write here says how
// many pieces it picks up or puts down, and the route has to prove that it ends with none in hand.
// The proof can't see what SQL does, so keep each statement beside the line that accounts for it.
import error
import sql
import server/db { Tx }
import server/row
import ./access { Clerk, Manager, Member, Stocks }
import ./correction { Correction, Difference }
import ./deliveries { Delivery, NewDelivery }
import ./stock { Condition, Move, Pieces, Stock }
import ./tally { Tally }

spec data InHand { pieces: Int }

// `in_hand` is what has been issued or taken from somewhere, and hasn't been put anywhere yet.
pub unique type Books { owner_id: Int, item_type_id: Int, in_hand: ProofOnly<InHand> }

// This is inline so that it's proved at each call, including any that's added later.
pub inline fn update<T: Owned>(
  edit tx: Tx,
  owner_id: Int,
  item_type_id: Int,
  change: fn(edit Tx, edit Books) -> T fails error.Error,
) -> T {
  var books = Books { owner_id, item_type_id, in_hand: proof_only(InHand { pieces: 0 }) }

  // Half of a change mustn't be saved, even if the route catches its failure.
  answer = change(edit tx, edit books) catch e { fail tx.doom(e) }
  books.close()
  answer
}

// No piece has appeared or vanished.
fn Books.close(self) {
  proved require @in_hand.pieces == 0
}

// ## Circulation

pub fn Books.add_issued(edit self, edit tx: Tx, member: Member, pieces: Pieces) {
  // Only its owner's manager puts linen into circulation.
  proved require member.role == :manager and member.organization_id == @owner_id

  tx.must_change("""
    insert into {access.own_circulation(member)} (owner_id, item_type_id, issued)
    values ({@owner_id}, {@item_type_id}, {pieces})
    on conflict (owner_id, item_type_id) do update set issued = circulation.issued + excluded.issued
    """)

  @in_hand = proof_only(InHand { pieces: @in_hand.pieces + pieces })
}

pub fn Books.remove_issued(edit self, edit tx: Tx, manager: Manager, pieces: Pieces) {
  // Only its owner's manager takes it out again.
  proved require manager.member.organization_id == @owner_id

  tx.must_change("""
    update {access.own_circulation(manager.member)} set issued = issued - {pieces}
    where owner_id = {@owner_id} and item_type_id = {@item_type_id}
    """)

  @in_hand = proof_only(InHand { pieces: @in_hand.pieces - pieces })
}

// ## Stock

// Where stock is kept. The holder is the site's organization.
pub data Shelf { site_id: Int, holder_id: Int }

type StockRows = sql.Writable<Stocks, sql.Everyone>

spec fn is_written_off(before: Stock, after: Stock) -> Bool {
  after.lost != before.lost or after.condemned != before.condemned
}

pub fn Books.move(
  edit self,
  edit tx: Tx,
  member: Member,
  shelf: Shelf,
  move: Move,
  pieces: Pieces,
) {
  proved require shelf.holder_id == member.organization_id
  proved require member.role == :manager or move is :use | :wash

  claim if succeeds { @in_hand.pieces == old @in_hand.pieces - move.issued(pieces) }

  // Only a manager of the site writes linen off, or brings it back.
  claim before Books.save_stock(_, _, _, saved, before, after) {
    (member.role == :manager or not is_written_off(before, after))
      and saved.holder_id == member.organization_id
  }

  rows = access.held_stock(member)
  before = @load_stock(edit tx, rows, shelf)
  after = before.after(move, pieces) catch _ { fail not_enough_stock() }
  @save_stock(edit tx, rows, shelf, before, after)
}

// Adds to the clean or the soiled pieces, or takes from them if `change` is negative.
pub fn Books.adjust(
  edit self,
  edit tx: Tx,
  member: Member,
  rows: StockRows,
  shelf: Shelf,
  condition: Condition,
  change: Int,
) {
  proved require change >= 0 or shelf.holder_id == member.organization_id

  // What another organization holds can't reach the caller. This returns nothing, and on such a
  // shelf it fails only if the database does.
  claim if shelf.holder_id != member.organization_id and fails { Books.load_stock failed _ }

  claim if succeeds { @in_hand.pieces == old @in_hand.pieces - change }
  claim before Books.save_stock(_, _, _, _, before, after) { not is_written_off(before, after) }

  if change == 0 { return }
  before = @load_stock(edit tx, rows, shelf)
  after = before.adjusted(condition, change) catch _ { fail not_enough_stock() }
  @save_stock(edit tx, rows, shelf, before, after)
}

// Applies a stocktake's difference to the stock as it now is, and returns the moves that it took.
pub fn Books.correct(
  edit self,
  edit tx: Tx,
  manager: Manager,
  shelf: Shelf,
  difference: Difference,
) -> Correction {
  proved require shelf.holder_id == manager.member.organization_id

  claim if succeeds { @in_hand.pieces == old @in_hand.pieces }

  rows = access.held_stock(manager.member)
  before = @load_stock(edit tx, rows, shelf)
  (made, after) = correction.correct(before, difference) catch _ { fail not_enough_stock() }

  // Linen that was never issued can't have a row.
  if after != before { @save_stock(edit tx, rows, shelf, before, after) }
  made
}

fn not_enough_stock() -> error.Error {
  error.conflict("The site hasn't that many of those pieces.", code: "not_enough_stock")
}

// A shelf that has no row yet is empty.
fn Books.load_stock(self, edit tx: Tx, rows: StockRows, shelf: Shelf) -> Stock {
  tx.one<Stock>("""
    select * from {rows}
    where owner_id = {@owner_id} and item_type_id = {@item_type_id} and site_id = {shelf.site_id}
    """)
    else Stock {}
}

fn Books.save_stock(
  edit self,
  edit tx: Tx,
  rows: StockRows,
  shelf: Shelf,
  before: Stock,
  after: Stock,
) {
  tx.must_change("""
    insert into {rows} (owner_id, item_type_id, site_id, holder_id, clean, soiled, lost, condemned)
    values ({@owner_id}, {@item_type_id}, {shelf.site_id}, {shelf.holder_id},
      {after.clean}, {after.soiled}, {after.lost}, {after.condemned})
    on conflict (owner_id, item_type_id, site_id) do update
    set clean = excluded.clean, soiled = excluded.soiled, lost = excluded.lost,
      condemned = excluded.condemned
    """)

  @in_hand = proof_only(InHand { pieces: @in_hand.pieces + before.total() - after.total() })
}

// ## Deliveries

pub fn Books.add_delivery(
  edit self,
  edit tx: Tx,
  clerk: Clerk,
  new: NewDelivery,
  receiver_id: Int,
) -> Delivery {
  delivery = row.required(tx.execute_one<Delivery>("""
    insert into {access.own_deliveries(clerk.member)} (reference, owner_id, item_type_id, condition,
      from_site_id, to_site_id, sender_id, receiver_id, dispatched, sender_pieces, sender_revision)
    values ({new.reference}, {@owner_id}, {@item_type_id}, {new.condition}, {new.from_site_id},
      {new.to_site_id}, {clerk.member.organization_id}, {receiver_id}, {new.pieces}, {new.pieces}, 1)
    returning *
    """))

  @in_hand = proof_only(InHand { pieces: @in_hand.pieces - new.pieces })
  delivery
}

pub fn Books.save_tally(
  edit self,
  edit tx: Tx,
  clerk: Clerk,
  delivery: Delivery,
  tally: Tally,
) -> Delivery {
  proved require delivery.owner_id == @owner_id and delivery.item_type_id == @item_type_id
  proved require tally.dispatched == delivery.dispatched

  // A settled delivery is final.
  proved require delivery.receiver_pieces != delivery.sender_pieces

  // A side's figure is only changed by one of its own clerks, and only for its next revision.
  proved require if clerk.member.organization_id == delivery.sender_id {
    tally.sender.revision == delivery.sender_revision + 1
      and tally.receiver?.pieces == delivery.receiver_pieces
      and (tally.receiver is none or tally.receiver?.revision == delivery.receiver_revision)
  } else {
    clerk.member.organization_id == delivery.receiver_id
      and tally.receiver is some(count)
      and count.revision
        == (if delivery.receiver_pieces is none { 0 } else { delivery.receiver_revision else 0 })
          + 1
      and tally.sender.pieces == delivery.sender_pieces
      and tally.sender.revision == delivery.sender_revision
  }

  saved = row.required(tx.execute_one<Delivery>("""
    update {access.own_deliveries(clerk.member)}
    set sender_pieces = {tally.sender.pieces}, sender_revision = {tally.sender.revision},
      receiver_pieces = {tally.receiver?.pieces}, receiver_revision = {tally.receiver?.revision},
      set_aside = {tally.set_aside}
    where id = {delivery.id} returning *
    """))

  @in_hand =
    proof_only(InHand { pieces: @in_hand.pieces + delivery.provisional() - tally.provisional() })

  saved
}
