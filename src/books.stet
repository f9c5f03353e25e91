// Every statement that changes how many pieces are anywhere.
//
// A route changes one owner's pieces of one item type inside `update`. Each write here says how
// many pieces it picks up or puts down, and the route has to prove that it ends with none in hand.
// An approval changes many at once, in `reconcile_all`, which proves that each keeps its total.
// The proof can't see what SQL does, so keep each statement beside the line that accounts for it.
import error
import sql { Row }
import server/db { Tx }
import server/row
import ./access { Clerk, Manager, Member, Stocks }
import ./deliveries { Delivery, NewDelivery }
import ./linen { Linen }
import ./reconciliation { Difference, Reconciliation }
import ./stock { Condition, Move, Pieces, Stock }
import ./tally { Tally }

spec data InHand { pieces: Int }

// `in_hand` is what has been issued or taken from somewhere, and hasn't been put anywhere yet.
pub unique type Books { linen: Linen, in_hand: ProofOnly<InHand> }

// This is inline so that it's proved at each call, including any that's added later.
pub inline fn update<T: Owned>(
  edit tx: Tx,
  linen: Linen,
  change: fn(edit Tx, edit Books) -> T fails error.Error,
) -> T {
  var books = Books { linen, in_hand: proof_only(InHand { pieces: 0 }) }

  // Half of a change mustn't be saved, even if the route catches its failure.
  answer = change(edit tx, edit books) catch e { fail tx.doom(e) }
  books.close()
  answer
}

// No piece has appeared or vanished.
fn Books.close(self) {
  proved require @in_hand.pieces == 0
}

// ## Circulation

pub fn Books.add_issued(edit self, edit tx: Tx, member: Member, pieces: Pieces) {
  // Only its owner's manager puts linen into circulation.
  proved require member.role == :manager and member.organization_id == @linen.owner_id

  tx.must_change("""
    insert into {access.own_circulation(member)} (owner_id, item_type_id, issued)
    values ({@linen.owner_id}, {@linen.item_type_id}, {pieces})
    on conflict (owner_id, item_type_id) do update set issued = circulation.issued + excluded.issued
    """)

  @in_hand = proof_only(InHand { pieces: @in_hand.pieces + pieces })
}

pub fn Books.remove_issued(edit self, edit tx: Tx, manager: Manager, pieces: Pieces) {
  // Only its owner's manager takes it out again.
  proved require manager.member.organization_id == @linen.owner_id

  tx.must_change("""
    update {access.own_circulation(manager.member)} set issued = issued - {pieces}
    where owner_id = {@linen.owner_id} and item_type_id = {@linen.item_type_id}
    """)

  @in_hand = proof_only(InHand { pieces: @in_hand.pieces - pieces })
}

// ## Stock

// Where stock is kept. The holder is the site's organization.
pub data Shelf is Row { site_id: Int, holder_id: Int }

type StockRows = sql.Writable<Stocks, sql.Everyone>

spec fn is_written_off(before: Stock, after: Stock) -> Bool {
  after.lost != before.lost or after.condemned != before.condemned
}

pub fn Books.move(
  edit self,
  edit tx: Tx,
  member: Member,
  shelf: Shelf,
  move: Move,
  pieces: Pieces,
) {
  proved require shelf.holder_id == member.organization_id
  proved require member.role == :manager or move is :use | :wash

  claim if succeeds { @in_hand.pieces == old @in_hand.pieces - move.issued(pieces) }

  // Only a manager of the site writes linen off, or brings it back.
  claim before Books.save_stock(_, _, _, saved, before, after) {
    (member.role == :manager or not is_written_off(before, after))
      and saved.holder_id == member.organization_id
  }

  rows = access.held_stock(member)
  before = @load_stock(edit tx, rows, shelf)
  after = before.after(move, pieces) catch _ { fail not_enough_stock() }
  @save_stock(edit tx, rows, shelf, before, after)
}

// Adds to the clean or the soiled pieces, or takes from them if `change` is negative.
pub fn Books.adjust(
  edit self,
  edit tx: Tx,
  member: Member,
  rows: StockRows,
  shelf: Shelf,
  condition: Condition,
  change: Int,
) {
  proved require change >= 0 or shelf.holder_id == member.organization_id

  // What another organization holds can't reach the caller. This returns nothing, and on such a
  // shelf it fails only if the database does.
  claim if shelf.holder_id != member.organization_id and fails { Books.load_stock failed _ }

  claim if succeeds { @in_hand.pieces == old @in_hand.pieces - change }
  claim before Books.save_stock(_, _, _, _, before, after) { not is_written_off(before, after) }

  if change == 0 { return }
  before = @load_stock(edit tx, rows, shelf)
  after = before.adjusted(condition, change) catch _ { fail not_enough_stock() }
  @save_stock(edit tx, rows, shelf, before, after)
}

fn not_enough_stock() -> error.Error {
  error.conflict("The site hasn't that many of those pieces.", code: "not_enough_stock")
}

// ## Stocktakes
// Each step here is one statement for all of the lines. Any other move of the same linen that's
// saved meanwhile starts an approval again, and a slow one would never finish.

// A difference, and the linen that it's a difference in.
pub data LinenDifference { linen: Linen, difference: Difference }

// The moves that put it right, and the shelf's stock of that linen on either side of them.
pub data Reconciled { linen: Linen, made: Reconciliation, before: Stock, after: Stock }

// Applies each difference to the stock as it now is, or else none of them.
pub fn reconcile_all(
  edit tx: Tx,
  manager: Manager,
  shelf: Shelf,
  lines: [LinenDifference],
) -> List<Reconciled> {
  proved require shelf.holder_id == manager.member.organization_id

  // Each line's own difference is applied, once, to the row that was just read for its linen.
  claim before save_stock_in_bulk(_, _, saved, reconciled) {
    not save_stock_in_bulk called
      and last load_stock_in_bulk(_, _, read_from, asked) returned stocks
      and read_from == shelf
      and saved == shelf
      and asked == lines.map(line => line.linen)
      and reconciled.size == lines.size
      and every at in 0..lines.size { is_outcome(reconciled[at], lines[at], stocks.get(at)) }
  }

  claim if succeeds { save_stock_in_bulk(_, _, _, result) returned _ }

  rows = access.held_stock(manager.member)
  stocks = load_stock_in_bulk(edit tx, rows, shelf, lines.map(line => line.linen))
  var reconciled = List<Reconciled>()
  for at, line in lines {
    before = stocks[at]
    (made, after) = reconciliation.reconcile(before, line.difference) catch _ {
      fail not_enough_stock()
    }

    reconciled.push(Reconciled { linen: line.linen, made, before, after })
  }

  save_stock_in_bulk(edit tx, rows, shelf, reconciled)
  reconciled
}

// What's in use changes by the line's difference, apart from what's unexplained.
spec fn is_outcome(outcome: Reconciled, line: LinenDifference, stored: Stock?) -> Bool {
  (before, after) = (outcome.before, outcome.after)
  outcome.linen == line.linen
    and stored == before
    and after.clean + after.soiled + outcome.made.unexplained
      == before.clean + before.soiled + line.difference.clean + line.difference.soiled
}

// ## Rows of stock
// An entry or a delivery reads and writes one row, and an approval all of its lines' at once. The
// bulk statements could do both, but would make every entry slower. A missing row is an empty one.

fn Books.load_stock(self, edit tx: Tx, rows: StockRows, shelf: Shelf) -> Stock {
  tx.one<Stock>("""
    select * from {rows}
    where owner_id = {@linen.owner_id} and item_type_id = {@linen.item_type_id}
      and site_id = {shelf.site_id}
    """)
    else Stock {}
}

// Returns one for each linen, in the same order.
fn load_stock_in_bulk(edit tx: Tx, rows: StockRows, shelf: Shelf, linens: [Linen]) -> List<Stock> {
  tx.all<Stock>("""
    select coalesce(clean, 0) as clean, coalesce(soiled, 0) as soiled, coalesce(lost, 0) as lost,
      coalesce(condemned, 0) as condemned
    from {Linen.numbered(linens)}
    left join {rows} on stock.site_id = {shelf.site_id}
      and stock.owner_id = linen.owner_id and stock.item_type_id = linen.item_type_id
    order by position
    """)
}

const replace_stock: Sql = """
  (owner_id, item_type_id, site_id) do update
  set clean = excluded.clean, soiled = excluded.soiled, lost = excluded.lost,
    condemned = excluded.condemned
  """

fn Books.save_stock(
  edit self,
  edit tx: Tx,
  rows: StockRows,
  shelf: Shelf,
  before: Stock,
  after: Stock,
) {
  tx.must_change("""
    insert into {rows} (owner_id, item_type_id, site_id, holder_id, clean, soiled, lost, condemned)
    values ({@linen.owner_id}, {@linen.item_type_id}, {shelf.site_id}, {shelf.holder_id},
      {after.clean}, {after.soiled}, {after.lost}, {after.condemned})
    on conflict {replace_stock}
    """)

  @in_hand = proof_only(InHand { pieces: @in_hand.pieces + before.total() - after.total() })
}

data StockRow is Row { linen: Linen, shelf: Shelf, stock: Stock }

fn save_stock_in_bulk(edit tx: Tx, rows: StockRows, shelf: Shelf, lines: [Reconciled]) {
  // No piece has appeared or vanished.
  proved require every line in lines { line.after.total() == line.before.total() }

  // Linen that was never issued can't have a row.
  changed = lines
    .filter(line => line.after != line.before)
    .map(line => StockRow { linen: line.linen, shelf, stock: line.after })

  saved = tx.insert_all(rows, changed, on_conflict: "{replace_stock}")
  if saved != changed.size { panic("a site's stock is all held by its own organization") }
}

// ## Deliveries

pub fn Books.add_delivery(
  edit self,
  edit tx: Tx,
  clerk: Clerk,
  new: NewDelivery,
  receiver_id: Int,
) -> Delivery {
  delivery = row.required(tx.execute_one<Delivery>("""
    insert into {access.own_deliveries(clerk.member)} (reference, owner_id, item_type_id, condition,
      from_site_id, to_site_id, sender_id, receiver_id, dispatched, sender_pieces, sender_revision)
    values ({new.reference}, {@linen.owner_id}, {@linen.item_type_id}, {new.condition},
      {new.from_site_id}, {new.to_site_id}, {clerk.member.organization_id}, {receiver_id},
      {new.pieces}, {new.pieces}, 1)
    returning *
    """))

  @in_hand = proof_only(InHand { pieces: @in_hand.pieces - new.pieces })
  delivery
}

pub fn Books.save_tally(
  edit self,
  edit tx: Tx,
  clerk: Clerk,
  delivery: Delivery,
  tally: Tally,
) -> Delivery {
  proved require delivery.linen.value == @linen
  proved require tally.dispatched == delivery.dispatched

  // A settled delivery is final.
  proved require delivery.receiver_pieces != delivery.sender_pieces

  // A side's figure is only changed by one of its own clerks, and only for its next revision.
  proved require if clerk.member.organization_id == delivery.sender_id {
    tally.sender.revision == delivery.sender_revision + 1
      and tally.receiver?.pieces == delivery.receiver_pieces
      and (tally.receiver is none or tally.receiver?.revision == delivery.receiver_revision)
  } else {
    clerk.member.organization_id == delivery.receiver_id
      and tally.receiver is some(count)
      and count.revision
        == (if delivery.receiver_pieces is none { 0 } else { delivery.receiver_revision else 0 })
          + 1
      and tally.sender.pieces == delivery.sender_pieces
      and tally.sender.revision == delivery.sender_revision
  }

  saved = row.required(tx.execute_one<Delivery>("""
    update {access.own_deliveries(clerk.member)}
    set sender_pieces = {tally.sender.pieces}, sender_revision = {tally.sender.revision},
      receiver_pieces = {tally.receiver?.pieces}, receiver_revision = {tally.receiver?.revision},
      set_aside = {tally.set_aside}
    where id = {delivery.id} returning *
    """))

  @in_hand =
    proof_only(InHand { pieces: @in_hand.pieces + delivery.provisional() - tally.provisional() })

  saved
}
