# Reviews

## 2027-01-06, of aa0c8dc
**No bug found.** Four cases are for the owner to decide, and the first departs from the ticket.

### What I tried
All of it was over HTTP, on Postgres.
- 31,000 random entries, reversals, deliveries, counts, stocktakes and approvals among two hotels and
  two laundries, against a model of my own. Refusals, stock, balances and who sees what all matched.
- Strangers, wrong roles, a revoked token, reused idempotency keys, odd references, the edges of
  each number, and malformed bodies. None got a 500 or anyone else's data.
- Two copies, racing a reversal against its repeats, an approval and new entries under its
  reference, and each side accepting the other's figure at once, 60 times each. Nothing moved twice.
- Five kills during 2,000 writes that were retried. The balance was exact.
- Approving 500 lines while 16 callers moved the same linen: under 5 s each, and no errors.
- 500,000 entries and 120,000 deliveries, 20,000 of them disputed. An approval of 500 lines took
  about 1 s, and a reversal, a balance or a list under 0.1 s.

### For the owner to decide, worst first
Each starts as the ticket's cases do: the laundry Suds has 400 clean sheets, and the hotel Grand has
100 more of Suds's.

1. **Should re-entering a reversed entry be answered with success, and move nothing?** Suds issues
   50 under `PO-2`, reverses that by mistake, and issues 50 under `PO-2` again. The ticket says that
   the next entry "is taken as a new one", which makes 450 clean. The answer is 201 with the old
   entry, and there are still 400. Nothing in it shows that the entry has been reversed. That's so
   even for another manager with a new `Idempotency-Key`. NOTES.md chose this, to keep a late retry
   from repeating a mistake. A refusal would do that too, and the manager would know.
2. **Should a condemnation put an open stocktake out of date?** Grand throws out 4 sheets, condemns
   40 by mistake, and reverses that. Its clerk counts 96, against 100. The manager then condemns the
   4, and approves. The books have 92 clean, 4 condemned and 4 lost, with 96 on the shelf and none
   missing. It's the same without the reversal. That follows rule 8's list of what dates a count,
   but writes the same pieces off twice, and isn't one of the limits in README.md.
3. **Should an entry be reversible once an approved stocktake has absorbed it?** Suds issues 50 by
   mistake, approves a count of 400, and reverses the issue. That's 201, and leaves 350 clean and 50
   lost, with 400 on the shelf. Or Grand loses 40, condemns 40 by mistake, approves a count of 60,
   and reverses the condemnation. It has 100 clean and none lost, with 60 on the shelf. README.md
   gives this limit, and the next stocktake mends it, but the loss figures are wrong until then.
4. **Should a stranger's stocktake appear among an owner's?** A hotel that has never dealt with Suds
   counts 999,999 of its sheets under the reference `call me`, and approves that. Suds's staff see
   it, with 999,999 unexplained. No stock moves. NOTES.md allows it.

### Gaps that the owner has already accepted
Earlier tickets settled these, and each still behaves as README.md or NOTES.md says.
- A delivery that's corrected after an approval takes the difference twice: 191 clean on the books,
  with 193 on the shelf.
- A stocktake that included an uncounted load of 50 found 20 pieces that were really lost.
- A delivery of 100 that settles at 90 puts 10 back in the sender's clean stock.
- 300 sheets booked to the wrong hotel stay provisional, though the sender enters 0.
- A hotel that returns 105 rented sheets, with 100 on its books, can't accept 105.
- A hotel can condemn all of its rented sheets without their owner.
- Gaps in ids told one hotel of 7 deliveries to another.

### What the claims permit
All 82 claims were still proved with these slips planted together in a scratch copy. None is in the
program.
- Reversing a condemnation gives back 1 piece, whatever the entry says.
- A delivery takes from and adds to site 1, whichever sites it's between.
- Soiled linen arrives clean.
- An approval applies another difference than its line's.
- An approval looks for losses, finds and reversals at another site.
- An entry of 5,000 is never seen as a repeat, so a late copy of a reversed one moves stock again.

I tested each alone, except the second. The tests caught all but the last, which needs that very
number, and passed `stet test src/movements.tests`.
