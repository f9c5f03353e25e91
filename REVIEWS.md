# Reviews

## 2027-01-07, of cd7a013
**One bug,** which loses no data. Two more cases are for the owner to decide. I looked where the
review below didn't, and its cases are still open.

### The bug
**A large stocktake can't be approved while a hotel goes on using its linen, if the database is a
few milliseconds away.**

- **Input.** Put a relay between the server and Postgres that holds what the server sends for 3 ms
  (`select 1` then takes 3.4 ms). The laundry Suds issues 10,000 each of 500 item types at its plant,
  and delivers 5,000 of the first to the hotel Grand, settled. The plant's stocktake has all 500
  lines, each 2 clean short. Grand's clerk records a use of 1 of that first item twice a second, at
  Grand's own site. Meanwhile Suds's manager sends `POST /stocktakes/:id/approval`.
- **The right answer** is 200, with 1,000 lost. README.md allows 500 lines, and nothing has happened
  at the plant to put the count out of date. The ticket for stocktakes (d75e03b) says "Work goes on
  meanwhile". With Grand idle, the same approval takes 2 to 2.5 s.
- **What it did.** It answered 503, "it can't be done now", after 10 to 25 s. That was so all three
  times that the manager sent it, in each of two runs. At 5 ms or 10 ms, one use a second was enough,
  and each of three tries took 30 s. The stocktake stayed open and nothing moved. Once Grand
  stopped, the approval was taken.
- **Where it stops.** At 2 ms the approval was taken, in 8 s. At 5 ms it was taken with 300 lines, or
  if Grand used only linen of its own. With no relay it was always taken, in under 7 s.

### What I tried
All of it was over HTTP, on Postgres. Only the long history was loaded by SQL.
- Upgrades from four older builds (36171f2, 977f7a8, 82c0b66 and d365b43), from each directly and
  through all in turn, after random work and with two copies starting at once. Stock and balances
  were unchanged, and no old request moved anything when it was sent again. Old entries could be
  reversed. Each older build then refused to start.
- An upgrade from 82c0b66 over 1,000,000 deliveries, 1,000,000 entries and 1,000 stocktakes of 500
  lines, 50 of them open. It was killed six times, and then finished in 86 s. Lists and balances
  took under 0.7 s. With 100,000 deliveries unsettled, 500 lines were counted or approved in under 2 s.
- Paging stock, entries, deliveries, counts, stocktakes, sites and item types at four page sizes,
  with filters, and with damaged or borrowed values of `after`. No row was missed, repeated or leaked.
- 200 callers moving one owner's sheets through two copies. None was refused, and the slowest took
  10 s.
- Cutting the database's connections at random during 2,880 writes that were retried. The balance
  was exact. Two tries got 500, where the other 1,641 that failed got 503.

### For the owner to decide, worst first
In each, Suds's plant starts with 400 clean sheets. Both follow README.md's rules, but neither is
plain from the two limits that it gives for a stocktake.

1. **Should a forgotten docket, entered after the count, put a stocktake out of date?** A load of 100
   leaves with no docket, so the plant counts 300, against 400. The clerk finds the reason and enters
   the delivery, Grand confirms 100, and the manager approves. The plant has 200 clean and 100 lost,
   with 300 on the shelf and none missing. A late issue does the reverse. The plant loses 50, shelves
   50 new ones, counts 400, enters their issue and approves. It has 450 clean and none lost, with 400
   on the shelf. The owner ruled that a later delivery dates no count (3e761c1), but perhaps not
   with this in mind.
2. **Should a stocktake expect the pieces that its site has already said it didn't send?** The plant
   loses 20, sends 100 and corrects that to 90. It then counts 290, against 280, and the approval
   finds 10. Grand's first count is 90, which settles the delivery and puts the same 10 back again.
   The plant has 300 clean and 10 lost, with 290 on the shelf and 20 missing. Nobody changed a figure
   after the count.

## 2027-01-06, of aa0c8dc
**No bug found.** Four cases are for the owner to decide, and the first departs from the ticket.

### What I tried
All of it was over HTTP, on Postgres.
- 31,000 random entries, reversals, deliveries, counts, stocktakes and approvals among two hotels and
  two laundries, against a model of my own. Refusals, stock, balances and who sees what all matched.
- Strangers, wrong roles, a revoked token, reused idempotency keys, odd references, the edges of
  each number, and malformed bodies. None got a 500 or anyone else's data.
- Two copies, racing a reversal against its repeats, an approval and new entries under its
  reference, and each side accepting the other's figure at once, 60 times each. Nothing moved twice.
- Five kills during 2,000 writes that were retried. The balance was exact.
- Approving 500 lines while 16 callers moved the same linen: under 5 s each, and no errors.
- 500,000 entries and 120,000 deliveries, 20,000 of them disputed. An approval of 500 lines took
  about 1 s, and a reversal, a balance or a list under 0.1 s.

### For the owner to decide, worst first
Each starts as the ticket's cases do: the laundry Suds has 400 clean sheets, and the hotel Grand has
100 more of Suds's.

1. **Should re-entering a reversed entry be answered with success, and move nothing?** Suds issues
   50 under `PO-2`, reverses that by mistake, and issues 50 under `PO-2` again. The ticket says that
   the next entry "is taken as a new one", which makes 450 clean. The answer is 201 with the old
   entry, and there are still 400. Nothing in it shows that the entry has been reversed. That's so
   even for another manager with a new `Idempotency-Key`. NOTES.md chose this, to keep a late retry
   from repeating a mistake. A refusal would do that too, and the manager would know.
2. **Should a condemnation put an open stocktake out of date?** Grand throws out 4 sheets, condemns
   40 by mistake, and reverses that. Its clerk counts 96, against 100. The manager then condemns the
   4, and approves. The books have 92 clean, 4 condemned and 4 lost, with 96 on the shelf and none
   missing. It's the same without the reversal. That follows rule 8's list of what dates a count,
   but writes the same pieces off twice, and isn't one of the limits in README.md.
3. **Should an entry be reversible once an approved stocktake has absorbed it?** Suds issues 50 by
   mistake, approves a count of 400, and reverses the issue. That's 201, and leaves 350 clean and 50
   lost, with 400 on the shelf. Or Grand loses 40, condemns 40 by mistake, approves a count of 60,
   and reverses the condemnation. It has 100 clean and none lost, with 60 on the shelf. README.md
   gives this limit, and the next stocktake mends it, but the loss figures are wrong until then.
4. **Should a stranger's stocktake appear among an owner's?** A hotel that has never dealt with Suds
   counts 999,999 of its sheets under the reference `call me`, and approves that. Suds's staff see
   it, with 999,999 unexplained. No stock moves. NOTES.md allows it.

### Gaps that the owner has already accepted
Earlier tickets settled these, and each still behaves as README.md or NOTES.md says.
- A delivery that's corrected after an approval takes the difference twice: 191 clean on the books,
  with 193 on the shelf.
- A stocktake that included an uncounted load of 50 found 20 pieces that were really lost.
- A delivery of 100 that settles at 90 puts 10 back in the sender's clean stock.
- 300 sheets booked to the wrong hotel stay provisional, though the sender enters 0.
- A hotel that returns 105 rented sheets, with 100 on its books, can't accept 105.
- A hotel can condemn all of its rented sheets without their owner.
- Gaps in ids told one hotel of 7 deliveries to another.

### What the claims permit
All 82 claims were still proved with these slips planted together in a scratch copy. None is in the
program.
- Reversing a condemnation gives back 1 piece, whatever the entry says.
- A delivery takes from and adds to site 1, whichever sites it's between.
- Soiled linen arrives clean.
- An approval applies another difference than its line's.
- An approval looks for losses, finds and reversals at another site.
- An entry of 5,000 is never seen as a repeat, so a late copy of a reversed one moves stock again.

I tested each alone, except the second. The tests caught all but the last, which needs that very
number, and passed `stet test src/movements.tests`.
