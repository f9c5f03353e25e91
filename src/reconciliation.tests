import ./stock { NotEnough }

const shelf = Stock { clean: 50, soiled: 20, lost: 7, condemned: 1 }

fn made(clean: Int, soiled: Int) -> Reconciliation {
  reconcile(shelf, Difference { clean, soiled }).0
}

expect made(0, 0) == Reconciliation {}
expect made(-30, 22) == Reconciliation { used: 22, lost_clean: 8 }
expect made(-3, 12) == Reconciliation { used: 3, found_soiled: 7, unexplained: 2 }
expect made(4, -9) == Reconciliation { washed: 4, lost_soiled: 5 }
expect made(9, -4) == Reconciliation { washed: 4, found_clean: 5 }
expect made(-50, -20) == Reconciliation { lost_clean: 50, lost_soiled: 20 }
expect made(5, 5) == Reconciliation { found_clean: 5, found_soiled: 2, unexplained: 3 }
expect made(9, 5) == Reconciliation { found_clean: 7, unexplained: 7 }

expect made(-51, 51) fails NotEnough {}
expect made(0, -21) fails NotEnough {}

expect reconcile(shelf, Difference { clean: -3, soiled: 12 }).1
  == Stock { clean: 47, soiled: 30, condemned: 1 }

// Several issues can put more on a shelf than one entry may name.
expect reconcile(Stock { clean: 3_000_000 }, Difference { clean: -3_000_000, soiled: 0 }).1
  == Stock { lost: 3_000_000 }
