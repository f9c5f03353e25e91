// One owner's pieces of one item type, which is what the books keep in balance.
import json { Json }
import sql { Row }

// A row holds one as its two columns, and a reply as a `Flat<Linen>`. A request's body names the
// two ids itself, since a Flat would change which of several bad fields a 400 reports.
pub data Linen is Json, Row { owner_id: Int, item_type_id: Int }

// By owner, and then by item type.
pub Linen is Ordered

pub type NumberedLinen {}

// Goes in a statement's `from`, as a table named `linen` whose `position` starts at 1. So one
// statement can serve a whole list, and answer in its order.
pub fn Linen.numbered(list: [Linen]) -> sql.Fragment<NumberedLinen> {
  (owners, item_types) = (list.map(linen => linen.owner_id), list.map(linen => linen.item_type_id))
  """
    unnest({owners}::bigint[], {item_types}::bigint[])
    with ordinality linen (owner_id, item_type_id, position)
    """
}
