// Whether a count is out of date (rule 8 in NOTES.md).
//
// A stocktake stores its baseline, which is where the books stood as it was counted. That has a
// part for each line's linen, and a part for each unsettled delivery of it. The count is out of
// date once the books have left either.
import error
import sql { Row }
import server/db { Tx }
import ../access { Member }
import ../linen { Linen }
import ../tally { Figure, Revision, Side }

// `linens` are the stocktake's, in the order of its lines.
pub fn check_up_to_date(member: Member, edit tx: Tx, id: Int, site_id: Int, linens: [Linen]) {
  if current_for_linen(member, edit tx, site_id, linens) != stored_for_linen(member, edit tx, id) {
    fail error.conflict(
      "Since the count, some of that linen has had a manager's entry or another approval.",
      code: "out_of_date",
    )
  }

  if has_corrected_delivery(member, edit tx, id) {
    fail error.conflict(
      "Since the count, a delivery of some of that linen has been corrected.",
      code: "out_of_date",
    )
  }
}

// ## Linen

// This changes whenever a site records any entry of some linen but a use or a wash, or approves a
// stocktake of it. A time wouldn't do, since a loss can begin before a count and be saved after it.
// The ids are in order, because each of these entries first locks the same row of stock.
pub data LinenBaseline is Row { last_entry_id: Int, approvals: Int }

// Returns one for each linen, in the same order.
pub fn current_for_linen(
  member: Member,
  edit tx: Tx,
  site_id: Int,
  linens: [Linen],
) -> List<LinenBaseline> {
  tx.all<LinenBaseline>("""
    select (
      select coalesce(max(id), 0) from {access.own_movements(member)}
      where site_id = {site_id} and kind not in ('use', 'wash')
        and owner_id = linen.owner_id and item_type_id = linen.item_type_id
    ) as last_entry_id, (
      select coalesce(max(approvals) + 1, 0) from {access.own_lines(member)}
      where site_id = {site_id} and lost is not null
        and owner_id = linen.owner_id and item_type_id = linen.item_type_id
    ) as approvals
    from {Linen.numbered(linens)}
    order by position
    """)
}

fn stored_for_linen(member: Member, edit tx: Tx, id: Int) -> List<LinenBaseline> {
  tx.all<LinenBaseline>("""
    select * from {access.own_lines(member)} where stocktake_id = {id}
    order by owner_id, item_type_id
    """)
}

// ## Deliveries

// What a line expects rests on each unsettled delivery of its linen that the site has sent or
// counted. `pieces` is how many of them had left the site's stock, or how many it said had come.
// `revision` is the site's latest, so any higher one came after the count, whatever its time or id.
pub data DeliveryBaseline is Row {
  delivery_id: Int,
  side: Side,
  revision: Revision,
  pieces: Figure,
}

// The stocktake's lines have to be stored first.
pub fn current_for_deliveries(member: Member, edit tx: Tx, id: Int) -> List<DeliveryBaseline> {
  (lines, deliveries) = (access.own_lines(member), access.own_deliveries(member))
  tx.all<DeliveryBaseline>("""
    select delivery.id as delivery_id, 'sender' as side, sender_revision as revision,
      dispatched + set_aside as pieces
    from {lines} join {deliveries} using (owner_id, item_type_id)
    where stocktake_id = {id} and from_site_id = site_id and status <> 'settled'
    union all
    select delivery.id, 'receiver', receiver_revision, receiver_pieces
    from {lines} join {deliveries} using (owner_id, item_type_id)
    where stocktake_id = {id} and to_site_id = site_id and status <> 'settled'
      and receiver_revision is not null and receiver_pieces is not null
    """)
}

// A delivery has been corrected since the count in any of three cases. In these, `at_count` is the
// site's figure as it counted, and `later` is any that it has entered since.

// 1. It has settled at another number, which puts the difference back in a sender's stock.
const has_settled_differently: Sql =
  "(delivery.status = 'settled' and delivery.sender_pieces <> baseline.pieces)"

// 2. The site has entered a different figure, even if it then changed that back.
const figure_has_changed: Sql = "later.pieces <> at_count.pieces"

// 3. An older build stored a sender's higher figure without setting the extra aside. Entering even
// the same figure again then takes more from the sender's stock.
const figure_has_taken_more: Sql = "later.pieces > baseline.pieces"

// This is only for speed. It saves reading the counts of a delivery that has no later ones.
const has_later_figures: Sql = """
  baseline.revision < case baseline.side
    when 'sender' then delivery.sender_revision else delivery.receiver_revision end
  """

fn has_corrected_delivery(member: Member, edit tx: Tx, id: Int) -> Bool {
  counts = access.own_counts(member)
  corrected = tx.one<Int>("""
    select delivery.id
    from {access.own_delivery_baselines(member)} baseline
    join {access.own_deliveries(member)} on delivery.id = baseline.delivery_id
    where baseline.stocktake_id = {id} and (
      {has_settled_differently}
      or ({has_later_figures} and exists (
        select 1 from {counts} at_count join {counts} later using (delivery_id, side)
        where at_count.delivery_id = baseline.delivery_id and at_count.side = baseline.side
          and at_count.revision = baseline.revision and later.revision > baseline.revision
          and ({figure_has_changed} or {figure_has_taken_more})
      ))
    )
    limit 1
    """)

  corrected is not none
}

// A transaction doesn't see a figure that's saved after it began. If there is one, this makes it
// start again. An approval does it last, so that a new figure waits only for the commit.
pub fn lock_deliveries(member: Member, edit tx: Tx, id: Int) {
  baselines = access.own_delivery_baselines(member)
  _ = tx.all<Int>("""
    select id from {access.own_deliveries(member)}
    where id in (select delivery_id from {baselines} where stocktake_id = {id})
    for share
    """)
}
