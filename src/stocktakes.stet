// A stocktake compares what's on a site's shelves with what its books expect. This has its routes,
// and shows and lists them. In stocktakes/, counting.stet makes one, deciding.stet approves or
// rejects it, and baseline.stet judges whether it's out of date.
import error
import format { Flat }
import json { Json }
import sql { Row }
import server/db { Page, Tx }
import server/http
import server/row_ids { Id }
import server/verbs { Verbs }
import ./access { Member, Stocktakes }
import ./api { Paging }
import ./linen { Linen }
import ./stock { Held }
import ./stocktakes/counting
import ./stocktakes/deciding
import ./tally { Figure }

pub fn add_routes(edit router: http.Router<access.Bearer>) {
  // 500 lines can be over the usual limit if they're indented.
  router.with(
    http.Options { max_body: 262_144 },
    group => group.change("POST /stocktakes", counting.take_stock),
  )
  router.query("GET /stocktakes", list_stocktakes)
  router.query("GET /stocktakes/:id", show_stocktake)
  router.change("POST /stocktakes/:id/approval", deciding.approve)
  router.change("POST /stocktakes/:id/rejection", deciding.reject)
}

pub type Status = open | approved | rejected
pub Status is Json
pub Status is Row

pub data Stocktake is Json, Row {
  id: Id<Stocktakes>,
  reference: Text,
  site_id: Int,
  counted_at: Moment,
  status: Status,
}

pub data Line is Row {
  linen: Flat<Linen>,
  clean: Figure,
  soiled: Figure,
  expected_clean: Held,
  expected_soiled: Held,
  lost: Int? = none,
  found: Int? = none,
  unexplained: Int? = none,
}

pub Line is Json { writes_null = true }

pub data WithLines is Json { stocktake: Flat<Stocktake>, lines: List<Line> }

fn show_stocktake(member: Member, edit tx: Tx, id: Int) -> WithLines {
  with_lines(member, edit tx, find_stocktake(member, edit tx, id))
}

pub fn find_stocktake(member: Member, edit tx: Tx, id: Int) -> Stocktake {
  error.found(tx.find<Stocktake>(access.visible_stocktakes(member), id))
}

pub fn with_lines(member: Member, edit tx: Tx, stocktake: Stocktake) -> WithLines {
  WithLines { stocktake: Flat(stocktake), lines: lines_of(member, edit tx, stocktake.id.value) }
}

pub fn lines_of(member: Member, edit tx: Tx, id: Int) -> List<Line> {
  tx.all<Line>("""
    select * from {access.visible_lines(member)} where stocktake_id = {id}
    order by owner_id, item_type_id
    """)
}

data Filter is http.Query { site_id: Int? = none, status: Status? = none }

fn list_stocktakes(member: Member, edit tx: Tx, filter: Filter, paging: Paging) -> Page<Stocktake> {
  var rows = access.visible_stocktakes(member)
  if filter.site_id is some(id) { rows = rows.where("site_id = {id}") }
  if filter.status is some(status) { rows = rows.where("status = {status}") }
  tx.page<Stocktake>(rows, "id", paging.page())
}
