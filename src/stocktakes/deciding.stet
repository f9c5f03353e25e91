// A manager approves a stocktake, which brings the books into line with it, or rejects it.
import error
import server/db { Db, Tx }
import server/row
import ../access { Manager }
import ../api { NoFields }
import ../books { LinenDifference, Reconciled, Shelf }
import ../directory
import ../linen { Linen }
import ../movements { Source }
import ../reconciliation { Difference }
import ../stocktakes { Line, Status, Stocktake, WithLines }
import ./baseline

type Decision = Status where it != :open

// Only an open stocktake is decided, and only for a manager of its site.
spec fn may_decide(manager: Manager, id: Int) -> Bool {
  last stocktakes.find_stocktake(_, _, asked) returned found
    and asked == id
    and found.status is :open
    and any directory.find_own_site(_, _, site_id) returned site {
      site_id == found.site_id and site.organization_id == manager.member.organization_id
    }
}

// The stocktake that's returned is open, or else has that decision already.
fn find_to_decide(manager: Manager, edit tx: Tx, id: Int, decision: Decision) -> Stocktake {
  stocktake = stocktakes.find_stocktake(manager.member, edit tx, id)
  _ = directory.find_own_site(manager.member, edit tx, stocktake.site_id)
  if stocktake.status != :open and stocktake.status != decision {
    fail error.conflict("That stocktake was decided the other way.", code: "already_decided")
  }

  stocktake
}

fn save_decision(manager: Manager, edit tx: Tx, id: Int, decision: Decision) -> Stocktake {
  row.required(tx.execute_one<Stocktake>("""
    update {access.own_stocktakes(manager.member)}
    set status = {decision}, decided_by = {manager.member.account_id}
    where id = {id} returning *
    """))
}

// ## Rejecting

pub fn reject(manager: Manager, edit tx: Tx, id: Int, _: NoFields) -> WithLines {
  // It moves nothing, and never saves a stocktake as approved.
  claim never uses Db.write except [save_decision]
  claim before save_decision(_, _, saved, decision) {
    saved == id and decision is :rejected and may_decide(manager, id)
  }

  // However many lines there are, it sends only a few statements.
  claim Db.read.calls.size <= 20 and Db.write.calls.size <= 10

  var stocktake = find_to_decide(manager, edit tx, id, :rejected)
  if stocktake.status is :open { stocktake = save_decision(manager, edit tx, id, :rejected) }
  stocktakes.with_lines(manager.member, edit tx, stocktake)
}

// ## Approving

pub fn approve(manager: Manager, edit tx: Tx, id: Int, _: NoFields) -> WithLines {
  // It changes neither what's issued nor what's provisional.
  claim never uses Db.write except [
    save_decision,
    books.save_stock_in_bulk,
    movements.log_reconciliations,
    save_outcomes,
  ]

  claim before save_decision(_, _, saved, _) { saved == id and may_decide(manager, id) }

  // Linen moves only once this request has saved it as approved, so a repeat moves nothing.
  claim before books.reconcile_all { save_decision(_, _, id, :approved) returned _ }

  // Nor does any move unless every line's linen is still at its baseline.
  claim before books.reconcile_all {
    last baseline.current_for_linen returned now
      and baseline.stored_for_linen(_, _, id) returned now
  }

  // Nor if a delivery that the count rested on has been corrected since.
  claim before books.reconcile_all { baseline.has_corrected_delivery(_, _, id) returned false }

  // An approval applies each line once, and doesn't succeed without all of them.
  claim before apply_lines(_, _, applied_to, applied) {
    not apply_lines called
      and last stocktakes.lines_of(_, _, asked) returned lines
      and asked == id
      and applied == lines
      and last stocktakes.find_stocktake returned found
      and applied_to == found
  }

  claim if succeeds { apply_lines never failed }
  claim before stocktakes.with_lines {
    not save_decision(_, _, id, :approved) called or apply_lines returned _
  }

  // However many lines there are, it sends only a few statements.
  claim Db.read.calls.size <= 20 and Db.write.calls.size <= 10

  member = manager.member
  stocktake = find_to_decide(manager, edit tx, id, :approved)
  if stocktake.status is :approved { return stocktakes.with_lines(member, edit tx, stocktake) }

  approved = save_decision(manager, edit tx, id, :approved)
  lines = stocktakes.lines_of(member, edit tx, id)
  linens = lines.map(line => line.linen.value)
  baseline.check_up_to_date(member, edit tx, id, stocktake.site_id, linens)
  apply_lines(manager, edit tx, stocktake, lines)
  baseline.lock_deliveries(member, edit tx, id)
  stocktakes.with_lines(member, edit tx, approved)
}

fn difference_of(line: Line) -> LinenDifference {
  difference = Difference {
    clean: line.clean - line.expected_clean,
    soiled: line.soiled - line.expected_soiled,
  }

  LinenDifference { linen: line.linen.value, difference }
}

fn apply_lines(manager: Manager, edit tx: Tx, stocktake: Stocktake, lines: [Line]) {
  // What's applied at the stocktake's site, for each line, is what was counted less what was
  // expected.
  claim before books.reconcile_all(_, _, shelf, applied) {
    not books.reconcile_all called
      and shelf.site_id == stocktake.site_id
      and applied.size == lines.size
      and every at, line in lines {
        applied[at].linen == line.linen.value
          and applied[at].difference.clean == line.clean - line.expected_clean
          and applied[at].difference.soiled == line.soiled - line.expected_soiled
      }
  }

  claim if succeeds { books.reconcile_all returned _ }

  (id, site_id) = (stocktake.id.value, stocktake.site_id)
  shelf = Shelf { site_id, holder_id: manager.member.organization_id }
  reconciled = books.reconcile_all(edit tx, manager, shelf, lines.map(line => difference_of(line)))
  source = Source { stocktake_id: id, reference: stocktake.reference, site_id }
  movements.log_reconciliations(manager, edit tx, source, reconciled)
  save_outcomes(manager, edit tx, id, reconciled)
}

// The database refuses an approval that leaves any line without its outcome.
fn save_outcomes(manager: Manager, edit tx: Tx, id: Int, lines: [Reconciled]) {
  tx.must_change("""
    update {access.own_lines(manager.member)}
    set (lost, found, unexplained) = (
      select ({lines.map(line => line.made.lost())}::bigint[])[position],
        ({lines.map(line => line.made.found())}::bigint[])[position],
        ({lines.map(line => line.made.unexplained)}::bigint[])[position]
      from {Linen.numbered(lines.map(line => line.linen))}
      where linen.owner_id = stocktake_line.owner_id
        and linen.item_type_id = stocktake_line.item_type_id
    )
    where stocktake_id = {id}
    """)
}
