// The stored stock of each site.
import format { Flat }
import json { Json }
import sql { Row }
import server/db { Page, Tx }
import server/http
import server/verbs { Verbs }
import ./access { Member }
import ./api { Paging }
import ./linen { Linen }

pub fn add_routes(edit router: http.Router<access.Bearer>) {
  router.query("GET /stock", list_stock)
}

data StockLine is Json, Row {
  linen: Flat<Linen>,
  site_id: Int,
  clean: Int,
  soiled: Int,
  lost: Int,
  condemned: Int,
}

pub data Filter is http.Query {
  owner_id: Int? = none,
  item_type_id: Int? = none,
  site_id: Int? = none,
}

fn list_stock(member: Member, edit tx: Tx, filter: Filter, paging: Paging) -> Page<StockLine> {
  var rows = access.visible_stock(member)
  if filter.owner_id is some(id) { rows = rows.where("owner_id = {id}") }
  if filter.item_type_id is some(id) { rows = rows.where("item_type_id = {id}") }
  if filter.site_id is some(id) { rows = rows.where("site_id = {id}") }
  tx.page<StockLine>(rows, "owner_id, item_type_id, site_id", paging.page())
}
