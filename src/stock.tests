const shelf = Stock { clean: 10, soiled: 5 }

expect shelf.after(:issue, 3) == Stock { clean: 13, soiled: 5 }
expect shelf.after(:use, 10) == Stock { soiled: 15 }
expect shelf.after(:wash, 5) == Stock { clean: 15 }
expect shelf.after(:loss(:clean), 3) == Stock { clean: 7, soiled: 5, lost: 3 }
expect shelf.after(:loss(:soiled), 3) == Stock { clean: 10, soiled: 2, lost: 3 }
expect shelf.after(:condemnation(:clean), 3) == Stock { clean: 7, soiled: 5, condemned: 3 }
expect shelf.after(:condemnation(:soiled), 3) == Stock { clean: 10, soiled: 2, condemned: 3 }

expect shelf.after(:use, 11) fails NotEnough {}
expect shelf.after(:wash, 6) fails NotEnough {}

// Pieces that were written off can't be written off again.
expect Stock { lost: 9, condemned: 9 }.after(:loss(:clean), 1) fails NotEnough {}

const depleted = Stock { clean: 1, lost: 5, condemned: 9 }

expect depleted.after(:find(:clean), 5) == Stock { clean: 6, condemned: 9 }
expect depleted.after(:find(:soiled), 2) == Stock { clean: 1, soiled: 2, lost: 3, condemned: 9 }
expect depleted.after(:find(:clean), 6) fails NotEnough {}

expect shelf.after(:issue_reversal, 10) == Stock { soiled: 5 }
expect shelf.after(:issue_reversal, 11) fails NotEnough {}
expect depleted.after(:condemnation_reversal(:clean), 9) == Stock { clean: 10, lost: 5 }
expect depleted.after(:condemnation_reversal(:soiled), 9) == Stock { clean: 1, soiled: 9, lost: 5 }
expect depleted.after(:condemnation_reversal(:clean), 10) fails NotEnough {}
