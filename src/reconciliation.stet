// Reconciling is what approving one line of a stocktake does to a site's stock.
import ./stock { Held, Move, Stock }

// What was counted less what was expected. A pile that's short is negative.
pub data Difference { clean: Int, soiled: Int }

// The pieces that each kind of move takes, and those that are over but that no move can supply.
pub data Reconciliation {
  used: Held = 0,
  washed: Held = 0,
  lost_clean: Held = 0,
  lost_soiled: Held = 0,
  found_clean: Held = 0,
  found_soiled: Held = 0,
  unexplained: Held = 0,
}

pub fn Reconciliation.lost(self) -> Int { @lost_clean + @lost_soiled }
pub fn Reconciliation.found(self) -> Int { @found_clean + @found_soiled }

// In the order that they're recorded. A line needs at most two, so the others are of no pieces.
pub fn Reconciliation.moves(self) -> [(Move, Held); 6] {
  [
    (:use, @used),
    (:wash, @washed),
    (:loss(:clean), @lost_clean),
    (:loss(:soiled), @lost_soiled),
    (:find(:clean), @found_clean),
    (:find(:soiled), @found_soiled),
  ]
}

// `lost` is how many pieces of this linen the site has lost, and so can find.
fn explain(difference: Difference, lost: Held) -> Reconciliation {
  (short_clean, over_clean) = (max(-difference.clean, 0), max(difference.clean, 0))
  (short_soiled, over_soiled) = (max(-difference.soiled, 0), max(difference.soiled, 0))
  (used, washed) = (min(short_clean, over_soiled), min(short_soiled, over_clean))
  (spare_clean, spare_soiled) = (over_clean - washed, over_soiled - used)
  found_clean = min(spare_clean, lost)
  found_soiled = min(spare_soiled, lost - found_clean)
  Reconciliation {
    used,
    washed,
    lost_clean: short_clean - used,
    lost_soiled: short_soiled - washed,
    found_clean,
    found_soiled,
    unexplained: spare_clean - found_clean + spare_soiled - found_soiled,
  }
}

// Returns the reconciliation, and the stock once its moves are made.
pub fn reconcile(before: Stock, difference: Difference) -> (Reconciliation, Stock) {
  // No piece appears or vanishes, and none is condemned or brought back from that.
  claim if succeeds {
    result.1.total() == before.total() and result.1.condemned == before.condemned
  }

  // Only pieces that are missing from both piles together are lost. Those that are over are found
  // as far as the site has lost any, and the rest are unexplained.
  claim if succeeds {
    (made, after) = result
    over = difference.clean + difference.soiled
    made.lost() == max(-over, 0)
      and made.found() == min(max(over, 0), before.lost)
      and made.found() + made.unexplained == max(over, 0)
      and after.lost == before.lost + made.lost() - made.found()
  }

  // Each pile changes by its difference, apart from what's unexplained. That's left out of the
  // soiled pile first, and never makes a pile that was over any smaller.
  claim if succeeds {
    (made, after) = result
    clean_left_out = before.clean + difference.clean - after.clean
    soiled_left_out = before.soiled + difference.soiled - after.soiled
    clean_left_out + soiled_left_out == made.unexplained
      and 0 <= clean_left_out <= max(difference.clean, 0)
      and 0 <= soiled_left_out <= max(difference.soiled, 0)
      and (clean_left_out == 0 or after.soiled <= before.soiled)
  }

  // It's refused just when a pile would go below zero.
  claim fails == (before.clean + difference.clean < 0 or before.soiled + difference.soiled < 0)

  reconciliation = explain(difference, before.lost)
  var after = before
  for (move, pieces) in reconciliation.moves() { after = after.after(move, pieces) }
  (reconciliation, after)
}
