// A clerk takes stock. That stores what was counted and what the books expected, and moves nothing.
import error
import format { Flat }
import json { Json }
import sql { Row }
import server/db { Db, Tx }
import server/http { Created }
import server/row
import ../access { Clerk, Member }
import ../api { Name }
import ../directory
import ../linen { Linen }
import ../stocktakes { Line, Stocktake, WithLines }
import ../tally { Figure }
import ./baseline { LinenBaseline }

// What a clerk saw of one owner's item.
data CountedLine is Json { owner_id: Int, item_type_id: Int, clean: Figure, soiled: Figure }

fn CountedLine.linen(self) -> Linen { Linen { owner_id: @owner_id, item_type_id: @item_type_id } }

fn as_counted(line: Line) -> CountedLine {
  Linen { owner_id, item_type_id } = line.linen.value
  CountedLine { owner_id, item_type_id, clean: line.clean, soiled: line.soiled }
}

type CountedLines = List<CountedLine> where 1 <= it.size <= 500, "must have 1 to 500 lines"

pub data NewStocktake is Json { reference: Name, site_id: Int, lines: CountedLines }

pub fn take_stock(clerk: Clerk, edit tx: Tx, new: NewStocktake) -> Created<WithLines> {
  // A count moves nothing, and is stored only under a reference that the site hasn't used.
  claim never uses Db.write except [add_stocktake]
  claim before add_stocktake {
    last find_by_reference(_, _, site_id, reference) returned none
      and site_id == new.site_id
      and reference == new.reference
  }

  // However many lines there are, it sends only a few statements.
  claim Db.read.calls.size <= 20 and Db.write.calls.size <= 10

  counted = new.lines.sorted_by(line => line.linen())
  if Set.of(counted.map(line => line.linen())).size != counted.size {
    fail error.bad_request("Two lines name the same owner's item.")
  }

  member = clerk.member
  _ = directory.find_own_site(member, edit tx, new.site_id)
  if find_by_reference(member, edit tx, new.site_id, new.reference) is some(earlier) {
    shown = stocktakes.with_lines(member, edit tx, earlier)
    if shown.lines.map(line => as_counted(line)) != counted { fail api.reference_reused() }
    return Created(shown)
  }

  directory.check_organizations(edit tx, counted.map(line => line.owner_id))
  directory.check_item_types(edit tx, counted.map(line => line.item_type_id))
  lines = with_expected(member, edit tx, new.site_id, counted)
  Created(WithLines { stocktake: Flat(add_stocktake(clerk, edit tx, new, lines)), lines })
}

fn find_by_reference(member: Member, edit tx: Tx, site_id: Int, reference: Str) -> Stocktake? {
  tx.one<Stocktake>("""
    select * from {access.own_stocktakes(member)}
    where site_id = {site_id} and reference = {reference}
    """)
}

// An unsettled delivery is in nobody's stock. But by the site's own latest figure, its shelves have
// what it counted of one that's coming, and what it never sent of one that's going.
fn with_expected(member: Member, edit tx: Tx, site_id: Int, counted: [CountedLine]) -> List<Line> {
  tx.all<Line>("""
    select linen.owner_id, linen.item_type_id,
      ({counted.map(line => line.clean)}::bigint[])[position] as clean,
      ({counted.map(line => line.soiled)}::bigint[])[position] as soiled,
      coalesce(stock.clean, 0) + coalesce(unsettled.clean, 0) as expected_clean,
      coalesce(stock.soiled, 0) + coalesce(unsettled.soiled, 0) as expected_soiled,
      null::bigint as lost, null::bigint as found, null::bigint as unexplained
    from {Linen.numbered(counted.map(line => line.linen()))}
    left join {access.held_stock(member)} on stock.site_id = {site_id}
      and stock.owner_id = linen.owner_id and stock.item_type_id = linen.item_type_id
    cross join lateral (
      select sum(pieces) filter (where condition = 'clean')::bigint as clean,
        sum(pieces) filter (where condition = 'soiled')::bigint as soiled
      from (
        select condition, case when to_site_id = {site_id} then receiver_pieces
          else greatest(dispatched - sender_pieces, 0) end as pieces
        from {access.own_deliveries(member)}
        where {site_id} in (from_site_id, to_site_id) and status <> 'settled'
          and delivery.owner_id = linen.owner_id and delivery.item_type_id = linen.item_type_id
      ) on_shelves
    ) unsettled
    order by position
    """)
}

data StoredLine is Row {
  stocktake_id: Int,
  site_id: Int,
  holder_id: Int,
  line: Line,
  baseline: LinenBaseline,
}

fn add_stocktake(clerk: Clerk, edit tx: Tx, new: NewStocktake, lines: [Line]) -> Stocktake {
  member = clerk.member
  (site_id, holder_id) = (new.site_id, member.organization_id)
  stocktake = row.required(tx.execute_one<Stocktake>("""
    insert into {access.own_stocktakes(member)} (reference, site_id, holder_id, counted_by)
    values ({new.reference}, {site_id}, {holder_id}, {member.account_id})
    returning *
    """))

  id = stocktake.id.value
  linens = lines.map(line => line.linen.value)
  baselines = baseline.current_for_linen(member, edit tx, site_id, linens)
  stored = List.filled_by(lines.size, at => StoredLine {
    stocktake_id: id,
    site_id,
    holder_id,
    line: lines[at],
    baseline: baselines[at],
  })

  _ = tx.insert_all(access.own_lines(member), stored)
  deliveries = baseline.current_for_deliveries(member, edit tx, id)
  _ = tx.insert_all(access.own_delivery_baselines(member).under_parent(id), deliveries)
  stocktake
}
