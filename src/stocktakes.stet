// A stocktake compares what's on a site's shelves with what its books expect.
import error
import format { Flat }
import json { Json }
import sql { Row }
import server/db { Db, Page, Tx }
import server/http { Created }
import server/row
import server/row_ids { Id }
import server/verbs { Verbs }
import ./access { Clerk, Manager, Member, Stocktakes }
import ./api { Name, NoFields, Paging }
import ./books { Reconciled, LinenDifference, Shelf }
import ./reconciliation { Difference }
import ./directory
import ./linen { Linen }
import ./movements { Source }
import ./stock { Held }
import ./stocktakes/baseline { LinenBaseline }
import ./tally { Figure }

pub fn add_routes(edit router: http.Router<access.Bearer>) {
  // 500 lines can be over the usual limit if they're indented.
  router.with(
    http.Options { max_body: 262_144 },
    group => group.change("POST /stocktakes", take_stock),
  )
  router.query("GET /stocktakes", list_stocktakes)
  router.query("GET /stocktakes/:id", show_stocktake)
  router.change("POST /stocktakes/:id/approval", approve)
  router.change("POST /stocktakes/:id/rejection", reject)
}

type Status = open | approved | rejected
Status is Json
Status is Row

data Stocktake is Json, Row {
  id: Id<Stocktakes>,
  reference: Text,
  site_id: Int,
  counted_at: Moment,
  status: Status,
}

// What a clerk saw of one owner's item.
data CountedLine is Json { owner_id: Int, item_type_id: Int, clean: Figure, soiled: Figure }

fn CountedLine.linen(self) -> Linen { Linen { owner_id: @owner_id, item_type_id: @item_type_id } }

data Line is Row {
  linen: Flat<Linen>,
  clean: Figure,
  soiled: Figure,
  expected_clean: Held,
  expected_soiled: Held,
  lost: Int? = none,
  found: Int? = none,
  unexplained: Int? = none,
}

Line is Json { writes_null = true }

fn Line.counted(self) -> CountedLine {
  Linen { owner_id, item_type_id } = @linen.value
  CountedLine { owner_id, item_type_id, clean: @clean, soiled: @soiled }
}

fn Line.difference(self) -> LinenDifference {
  difference = Difference { clean: @clean - @expected_clean, soiled: @soiled - @expected_soiled }
  LinenDifference { linen: @linen.value, difference }
}

data WithLines is Json { stocktake: Flat<Stocktake>, lines: List<Line> }

// ## Counting

type CountedLines = List<CountedLine> where 1 <= it.size <= 500, "must have 1 to 500 lines"

data NewStocktake is Json { reference: Name, site_id: Int, lines: CountedLines }

fn take_stock(clerk: Clerk, edit tx: Tx, new: NewStocktake) -> Created<WithLines> {
  // A count moves nothing, and is stored only under a reference that the site hasn't used.
  claim never uses Db.write except [add_stocktake]
  claim before add_stocktake {
    last find_by_reference(_, _, site_id, reference) returned none
      and site_id == new.site_id
      and reference == new.reference
  }

  // However many lines there are, it sends only a few statements.
  claim Db.read.calls.size <= 20 and Db.write.calls.size <= 10

  counted = new.lines.sorted_by(line => line.linen())
  if Set.of(counted.map(line => line.linen())).size != counted.size {
    fail error.bad_request("Two lines name the same owner's item.")
  }

  member = clerk.member
  _ = directory.find_own_site(member, edit tx, new.site_id)
  if find_by_reference(member, edit tx, new.site_id, new.reference) is some(earlier) {
    shown = with_lines(member, edit tx, earlier)
    if shown.lines.map(line => line.counted()) != counted { fail api.reference_reused() }
    return Created(shown)
  }

  directory.check_organizations(edit tx, counted.map(line => line.owner_id))
  directory.check_item_types(edit tx, counted.map(line => line.item_type_id))
  lines = with_expected(member, edit tx, new.site_id, counted)
  Created(WithLines { stocktake: Flat(add_stocktake(clerk, edit tx, new, lines)), lines })
}

fn find_by_reference(member: Member, edit tx: Tx, site_id: Int, reference: Str) -> Stocktake? {
  tx.one<Stocktake>("""
    select * from {access.own_stocktakes(member)}
    where site_id = {site_id} and reference = {reference}
    """)
}

// An unsettled delivery is in nobody's stock. But by the site's own latest figure, its shelves have
// what it counted of one that's coming, and what it never sent of one that's going.
fn with_expected(member: Member, edit tx: Tx, site_id: Int, counted: [CountedLine]) -> List<Line> {
  tx.all<Line>("""
    select linen.owner_id, linen.item_type_id,
      ({counted.map(line => line.clean)}::bigint[])[position] as clean,
      ({counted.map(line => line.soiled)}::bigint[])[position] as soiled,
      coalesce(stock.clean, 0) + coalesce(unsettled.clean, 0) as expected_clean,
      coalesce(stock.soiled, 0) + coalesce(unsettled.soiled, 0) as expected_soiled,
      null::bigint as lost, null::bigint as found, null::bigint as unexplained
    from {Linen.numbered(counted.map(line => line.linen()))}
    left join {access.held_stock(member)} on stock.site_id = {site_id}
      and stock.owner_id = linen.owner_id and stock.item_type_id = linen.item_type_id
    cross join lateral (
      select sum(pieces) filter (where condition = 'clean')::bigint as clean,
        sum(pieces) filter (where condition = 'soiled')::bigint as soiled
      from (
        select condition, case when to_site_id = {site_id} then receiver_pieces
          else greatest(dispatched - sender_pieces, 0) end as pieces
        from {access.own_deliveries(member)}
        where {site_id} in (from_site_id, to_site_id) and status <> 'settled'
          and delivery.owner_id = linen.owner_id and delivery.item_type_id = linen.item_type_id
      ) on_shelves
    ) unsettled
    order by position
    """)
}

data StoredLine is Row {
  stocktake_id: Int,
  site_id: Int,
  holder_id: Int,
  line: Line,
  baseline: LinenBaseline,
}

fn add_stocktake(clerk: Clerk, edit tx: Tx, new: NewStocktake, lines: [Line]) -> Stocktake {
  member = clerk.member
  (site_id, holder_id) = (new.site_id, member.organization_id)
  stocktake = row.required(tx.execute_one<Stocktake>("""
    insert into {access.own_stocktakes(member)} (reference, site_id, holder_id, counted_by)
    values ({new.reference}, {site_id}, {holder_id}, {member.account_id})
    returning *
    """))

  id = stocktake.id.value
  linens = lines.map(line => line.linen.value)
  baselines = baseline.current_for_linen(member, edit tx, site_id, linens)
  stored = List.filled_by(lines.size, at => StoredLine {
    stocktake_id: id,
    site_id,
    holder_id,
    line: lines[at],
    baseline: baselines[at],
  })

  _ = tx.insert_all(access.own_lines(member), stored)
  deliveries = baseline.current_for_deliveries(member, edit tx, id)
  _ = tx.insert_all(access.own_delivery_baselines(member).under_parent(id), deliveries)
  stocktake
}

// ## Deciding

type Decision = Status where it != :open

fn approve(manager: Manager, edit tx: Tx, id: Int, _: NoFields) -> WithLines {
  decide(manager, edit tx, id, :approved)
}

fn reject(manager: Manager, edit tx: Tx, id: Int, _: NoFields) -> WithLines {
  decide(manager, edit tx, id, :rejected)
}

fn decide(manager: Manager, edit tx: Tx, id: Int, decision: Decision) -> WithLines {
  // It changes neither what's issued nor what's provisional.
  claim never uses Db.write except [
    save_decision,
    books.save_stock_in_bulk,
    movements.log_reconciliations,
    save_outcomes,
  ]

  // Only an open stocktake is decided, and only for a manager of its site.
  claim before save_decision(_, _, saved, _) {
    last find_stocktake(_, _, asked) returned found
      and asked == id
      and saved == id
      and found.status is :open
      and any directory.find_own_site(_, _, site_id) returned site {
        site_id == found.site_id and site.organization_id == manager.member.organization_id
      }
  }

  // Linen moves only once this request has saved it as approved, so a repeat moves nothing.
  claim before books.reconcile_all { save_decision(_, _, id, :approved) returned _ }

  // Nor does any move unless every line's linen is still at its baseline.
  claim before books.reconcile_all {
    last baseline.current_for_linen returned now
      and baseline.stored_for_linen(_, _, id) returned now
  }

  // Nor if a delivery that the count rested on has been corrected since.
  claim before books.reconcile_all { baseline.has_corrected_delivery(_, _, id) returned false }

  // An approval applies each line once, and doesn't succeed without all of them.
  claim before apply_lines(_, _, applied_to, applied) {
    not apply_lines called
      and last lines_of(_, _, asked) returned lines
      and asked == id
      and applied == lines
      and last find_stocktake returned found
      and applied_to == found
  }

  claim if succeeds { apply_lines never failed }
  claim before with_lines {
    not save_decision(_, _, id, :approved) called or apply_lines returned _
  }

  // However many lines there are, it sends only a few statements.
  claim Db.read.calls.size <= 20 and Db.write.calls.size <= 10

  member = manager.member
  stocktake = find_stocktake(member, edit tx, id)
  _ = directory.find_own_site(member, edit tx, stocktake.site_id)
  if stocktake.status == decision { return with_lines(member, edit tx, stocktake) }
  if stocktake.status != :open {
    fail error.conflict("That stocktake was decided the other way.", code: "already_decided")
  }

  decided = save_decision(manager, edit tx, id, decision)
  if decision is :approved {
    lines = lines_of(member, edit tx, id)
    linens = lines.map(line => line.linen.value)
    baseline.check_up_to_date(member, edit tx, id, stocktake.site_id, linens)
    apply_lines(manager, edit tx, stocktake, lines)
    baseline.lock_deliveries(member, edit tx, id)
  }

  with_lines(member, edit tx, decided)
}

fn apply_lines(manager: Manager, edit tx: Tx, stocktake: Stocktake, lines: [Line]) {
  // What's applied at the stocktake's site, for each line, is what was counted less what was
  // expected.
  claim before books.reconcile_all(_, _, shelf, applied) {
    not books.reconcile_all called
      and shelf.site_id == stocktake.site_id
      and applied.size == lines.size
      and every at, line in lines {
        applied[at].linen == line.linen.value
          and applied[at].difference.clean == line.clean - line.expected_clean
          and applied[at].difference.soiled == line.soiled - line.expected_soiled
      }
  }

  claim if succeeds { books.reconcile_all returned _ }

  (id, site_id) = (stocktake.id.value, stocktake.site_id)
  shelf = Shelf { site_id, holder_id: manager.member.organization_id }
  reconciled = books.reconcile_all(edit tx, manager, shelf, lines.map(line => line.difference()))
  source = Source { stocktake_id: id, reference: stocktake.reference, site_id }
  movements.log_reconciliations(manager, edit tx, source, reconciled)
  save_outcomes(manager, edit tx, id, reconciled)
}

// The database refuses an approval that leaves any line without its outcome.
fn save_outcomes(manager: Manager, edit tx: Tx, id: Int, lines: [Reconciled]) {
  tx.must_change("""
    update {access.own_lines(manager.member)}
    set (lost, found, unexplained) = (
      select ({lines.map(line => line.made.lost())}::bigint[])[position],
        ({lines.map(line => line.made.found())}::bigint[])[position],
        ({lines.map(line => line.made.unexplained)}::bigint[])[position]
      from {Linen.numbered(lines.map(line => line.linen))}
      where linen.owner_id = stocktake_line.owner_id
        and linen.item_type_id = stocktake_line.item_type_id
    )
    where stocktake_id = {id}
    """)
}

fn save_decision(manager: Manager, edit tx: Tx, id: Int, decision: Decision) -> Stocktake {
  row.required(tx.execute_one<Stocktake>("""
    update {access.own_stocktakes(manager.member)}
    set status = {decision}, decided_by = {manager.member.account_id}
    where id = {id} returning *
    """))
}

// ## Looking

fn show_stocktake(member: Member, edit tx: Tx, id: Int) -> WithLines {
  with_lines(member, edit tx, find_stocktake(member, edit tx, id))
}

fn find_stocktake(member: Member, edit tx: Tx, id: Int) -> Stocktake {
  error.found(tx.find<Stocktake>(access.visible_stocktakes(member), id))
}

fn with_lines(member: Member, edit tx: Tx, stocktake: Stocktake) -> WithLines {
  WithLines { stocktake: Flat(stocktake), lines: lines_of(member, edit tx, stocktake.id.value) }
}

fn lines_of(member: Member, edit tx: Tx, id: Int) -> List<Line> {
  tx.all<Line>("""
    select * from {access.visible_lines(member)} where stocktake_id = {id}
    order by owner_id, item_type_id
    """)
}

data Filter is http.Query { site_id: Int? = none, status: Status? = none }

fn list_stocktakes(member: Member, edit tx: Tx, filter: Filter, paging: Paging) -> Page<Stocktake> {
  var rows = access.visible_stocktakes(member)
  if filter.site_id is some(id) { rows = rows.where("site_id = {id}") }
  if filter.status is some(status) { rows = rows.where("status = {status}") }
  tx.page<Stocktake>(rows, "id", paging.page())
}
