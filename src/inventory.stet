// The stored stock of each site.
import error
import json { Json }
import sql { Row }
import server/db { Page, Tx }
import server/http
import server/verbs { Verbs }
import ./access { Member, Stocks }
import ./directory { Paging }
import ./stock { NotEnough, Stock }

pub fn add_routes(edit router: http.Router<Text>) { router.query("GET /stock", list_stock) }

// Whose linen, of which type, at which site. The holder is the site's organization.
pub data Shelf is Row { owner_id: Int, item_type_id: Int, site_id: Int, holder_id: Int }

// The one place that writes stock. A shelf that has no row yet is empty.
pub fn change(
  edit tx: Tx,
  rows: sql.Writable<Stocks, sql.Everyone>,
  shelf: Shelf,
  next: fn(Stock) -> Stock fails NotEnough,
) {
  before = tx.one<Stock>("""
    select * from {rows}
    where owner_id = {shelf.owner_id} and item_type_id = {shelf.item_type_id}
      and site_id = {shelf.site_id}
    """)
    else Stock {}

  after = next(before) catch _ {
    fail error.conflict("The site hasn't that many of those pieces.", code: "not_enough_stock")
  }

  if after == before { return }
  tx.must_change("""
    insert into {rows} (owner_id, item_type_id, site_id, holder_id, clean, soiled, lost, condemned)
    values ({shelf.owner_id}, {shelf.item_type_id}, {shelf.site_id}, {shelf.holder_id},
      {after.clean}, {after.soiled}, {after.lost}, {after.condemned})
    on conflict (owner_id, item_type_id, site_id) do update
    set clean = excluded.clean, soiled = excluded.soiled, lost = excluded.lost,
      condemned = excluded.condemned
    """)
}

pub fn reference_reused() -> error.Error {
  error.conflict("The site has used that reference for something else.", code: "reference_reused")
}

data StockLine is Json, Row {
  owner_id: Int,
  item_type_id: Int,
  site_id: Int,
  clean: Int,
  soiled: Int,
  lost: Int,
  condemned: Int,
}

pub data Filter is http.Query {
  owner_id: Int? = none,
  item_type_id: Int? = none,
  site_id: Int? = none,
}

fn list_stock(member: Member, edit tx: Tx, filter: Filter, paging: Paging) -> Page<StockLine> {
  var rows = access.visible_stock(member)
  if filter.owner_id is some(id) { rows = rows.where("owner_id = {id}") }
  if filter.item_type_id is some(id) { rows = rows.where("item_type_id = {id}") }
  if filter.site_id is some(id) { rows = rows.where("site_id = {id}") }
  tx.page<StockLine>(rows, "owner_id, item_type_id, site_id", paging.page())
}
