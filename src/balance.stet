// Where one owner's linen stands, across all sites and deliveries.
import error
import format { Flat }
import json { Json }
import sql { Row }
import server/db { Tx }
import server/http
import server/verbs { Verbs }
import ./access { Manager }

pub fn add_routes(edit router: http.Router<access.Bearer>) {
  router.query("GET /owners/:id/balance", show_balance)
}

// Each is summed from its own rows, and none is worked out as what the others leave.
data Figures is Json, Row {
  issued: Int,
  clean: Int,
  soiled: Int,
  lost: Int,
  condemned: Int,
  provisional: Int,
  disputed: Int,  // The provisional pieces whose two counts differ. The rest await a count.
  disputed_deliveries: Int,
  disputed_difference: Int,  // How far apart the two sides' latest figures are.
}

data Line is Row { item_type_id: Int, name: Text, figures: Figures }
data ItemBalance is Json { item_type_id: Int, name: Text, figures: Flat<Figures> }
data Balance is Json { owner_id: Int, total: Figures, items: List<ItemBalance> }

fn show_balance(manager: Manager, edit tx: Tx, id: Int) -> Balance {
  member = manager.member
  if id != member.organization_id {
    fail error.forbidden("Only its own managers see an owner's balance.")
  }

  lines = tx.all<Line>("""
    select item_type_id, item_type.name, issued,
      coalesce(clean, 0) as clean, coalesce(soiled, 0) as soiled,
      coalesce(lost, 0) as lost, coalesce(condemned, 0) as condemned,
      coalesce(provisional, 0) as provisional, coalesce(disputed, 0) as disputed,
      coalesce(disputed_deliveries, 0) as disputed_deliveries,
      coalesce(disputed_difference, 0) as disputed_difference
    from {access.own_circulation(member)}
    join {access.item_types()} item_type on item_type.id = item_type_id
    left join (
      select item_type_id, sum(clean)::bigint as clean, sum(soiled)::bigint as soiled,
        sum(lost)::bigint as lost, sum(condemned)::bigint as condemned
      from {access.visible_stock(member)} where owner_id = {id} group by item_type_id
    ) at_sites using (item_type_id)
    left join (
      select item_type_id, sum(dispatched + set_aside)::bigint as provisional,
        sum(dispatched + set_aside) filter (where status = 'disputed')::bigint as disputed,
        count(*) filter (where status = 'disputed') as disputed_deliveries,
        sum(abs(sender_pieces - receiver_pieces))::bigint as disputed_difference
      from {access.own_deliveries(member)} where owner_id = {id} and status <> 'settled'
      group by item_type_id
    ) unsettled using (item_type_id)
    order by item_type_id
    """)

  Balance {
    owner_id: id,
    total: total_of(lines.map(line => line.figures)),
    items: lines.map(line => ItemBalance {
      item_type_id: line.item_type_id,
      name: line.name,
      figures: Flat(line.figures),
    }),
  }
}

fn total_of(items: [Figures]) -> Figures {
  Figures {
    issued: items.sum(item => item.issued),
    clean: items.sum(item => item.clean),
    soiled: items.sum(item => item.soiled),
    lost: items.sum(item => item.lost),
    condemned: items.sum(item => item.condemned),
    provisional: items.sum(item => item.provisional),
    disputed: items.sum(item => item.disputed),
    disputed_deliveries: items.sum(item => item.disputed_deliveries),
    disputed_difference: items.sum(item => item.disputed_difference),
  }
}
