# Notes

## Open questions
- **Should a reversed entry be `already_reversed` even under its first `Idempotency-Key`?** Every
  route answers a request under a key that it has had in the last day with the first reply, which
  here is 201. That's kept, since such a key says that it's a retry, and nothing moves. But a client
  that makes its keys from references would show a manager that 201. With a new key, or none, it's
  409.

## Rules that must always hold
1. **My linen adds up.** For each owner and item type, the clean, soiled, lost, condemned and
   provisional pieces come to all that the owner put into circulation, and none is below zero.
2. **A delivery stays provisional until we both accept the same figure,** and then it's final.
3. **Nobody confirms for my side** but one of my own clerks.
4. **Sending something again never moves stock twice,** and never brings back a figure that I have
   since corrected, or an entry that has been reversed.
5. **Only a manager writes linen off, or finds it again,** and only at one of their own sites.
6. **Other hotels and laundries don't see my stock or my deliveries,** unless the linen or the site
   is theirs, or they're the other side of the delivery.
7. **A token ends when the admin is told that it has.** Once it's revoked or replaced, nothing more
   is saved with it, and no read begins with it, even for a request that had already been sent.
8. **An approval takes effect whole and once, or not at all,** and no missing piece is written off
   twice, however busy the service is. It never loses or finds pieces that a manager's entry since
   the count accounts for. So a stocktake can't be approved if, since its count, the site has
   recorded an issue, a condemnation, a loss, a find or a reversal, or approved another stocktake,
   for any of its linen.
9. **No stocktake or find changes what's issued or what's provisional.**
10. **A stocktake shows me no other owner's linen,** unless the site is mine.
11. **An approval never loses or finds pieces that the site's own figure for an earlier delivery
    accounts for,** or that one corrected since the count does, and a refused approval changes
    nothing. So a line expects what the site has said of each unsettled delivery, and a stocktake is
    out of date for good if, for any of its linen, since its count:
    - the site has entered a different figure for a delivery that it had already sent or counted
    - or a delivery that it had already sent has taken more from its stock, or put some back.
12. **An entry has at most one reversal,** and both stay on record as they were made. Only a manager
    of its site reverses it, and only if it's an issue or a condemnation.
13. **A reversal changes no other site's stock,** and nothing that's lost or provisional.

## Other rules
- `/healthz` says that the server is up, and doesn't ask the database.
- The admin can't count or move linen, or see any. But they hand out every token, so both sides have
  to trust them.
- An account has one role, at all of its organization's sites. A manager can't enter counts.
- A manager sees only their own organization's balance, and any owner's stock at their own sites.
- Ids run in sequence across all organizations, so the gaps in one's own say how many entries,
  deliveries, counts and stocktakes the others have made in all.
- A site's manager writes off rented linen without its owner, whose staff see the entry.
- A find undoes a loss. A reversal undoes a whole issue or condemnation, and nothing undoes that.
- Reversing an issue is `not_enough_stock` until the site has that many clean pieces (rule 1). They
  needn't be the same pieces. If the excess was already written off as lost, find it first.
- A reversal frees its entry's reference for any entry that differs from all those reversed under
  it, of any kind. Asking for that reversal again doesn't free the reference again.
- Nothing times out or is withdrawn, and nobody can overrule a side. Linen that's booked to the wrong
  hotel stays provisional until that hotel agrees on 0.
- A delivery holds one owner's pieces of one item type, in one condition.
- A delivery is between a hotel and a laundry, one of which owns the linen. So an organization can't
  move linen straight from one of its sites to another.
- Any hotel may send to any laundry, and the other way round. Everyone sees the directory of
  organizations, sites and item types, whose rows can't be renamed or removed.
- If a delivery settles below what was sent, the rest go back to the sender's stock, where a manager
  can record them as lost. A higher figure comes out of the sender's stock when the sender enters
  it, and is refused until that stock has the pieces. So a hotel can't return more rented pieces
  than its books have.
- What's provisional is the number that was dispatched, or the sender's latest figure if that's
  higher. If the sender lowers it again, the extra goes back to its stock.
- A sender's higher figure that was stored before extra pieces were set aside can't be accepted
  until the sender enters it again, as its next revision. The receiver gets `not_set_aside`.
- Linen arrives in the condition that it was sent in. Any site may record a use or a wash.
- Names and references have up to 100 characters, and are compared exactly. A site's entries share
  one set of references, its deliveries have another and its stocktakes a third. A refused request
  doesn't use one up.
- A stocktake may name any owner's item, even one that was never issued or never at the site. That
  owner then sees the line.
- An approval puts another stocktake of the same linen out of date even if it moved nothing.
- A stocktake from a build that didn't store its deliveries is judged by when each request began.
  It's also out of date if a correction of rule 11's kind began in the minute before its count, or
  if its site had a figure above what it sent and entered that again before the upgrade. What's
  stored can't tell whether those moved anything after the count.
- A stocktake from a build in which an issue or a condemnation dated no count is out of date if one
  began after the count, or in the minute before it, since that may have been saved afterwards. The
  exception is one that came before a loss, a find or a reversal that the count saw.
- A stocktake from a build that didn't expect a sender's unsent pieces keeps its expected figures,
  and is out of date if there were any at its count.
- An approval takes only from the site's stock. If what's short or soiled came in a delivery that's
  still disputed, it may be `not_enough_stock` until that settles. So it may if those pieces are
  the unsent part of a delivery, and settling that one puts the stocktake out of date.
- A loss that an approval makes is one entry, even if it's of more than 1,000,000 pieces.
