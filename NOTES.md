# Notes

## Rules that must always hold
1. **My linen adds up.** For each owner and item type, the clean, soiled, lost, condemned and
   provisional pieces come to all that the owner put into circulation, and none is below zero.
2. **A delivery stays provisional until we both accept the same figure,** and then it's final.
3. **Nobody confirms for my side** but one of my own clerks.
4. **Sending something again never moves stock twice,** and never brings back a figure that I have
   since corrected, or an entry that has been reversed.
5. **Only a manager writes linen off, or finds it again,** and only at one of their own sites.
6. **Other hotels and laundries don't see my stock, my deliveries or a stocktake's lines,** unless
   the linen or the site is theirs, or it's a delivery and they're its other side.
7. **A token ends when the admin is told that it has.** Once it's revoked or replaced, nothing more
   is saved with it, and no read begins with it, even for a request that had already been sent.
8. **An approval takes effect whole and once, or not at all,** and no missing piece is written off
   twice, however busy the service is. It never loses or finds pieces that are accounted for by a
   manager's entry since the count, by the site's own figure for an earlier delivery, or by a
   correction to one since the count. So a line expects what the site has said of each unsettled
   delivery, and a stocktake is out of date for good if, for any of its linen, since its count:
   - the site has recorded an issue, a condemnation, a loss, a find or a reversal
   - the site has approved another stocktake, even one that moved nothing
   - the site has entered a different figure for a delivery that it had already sent or counted
   - or a delivery that it had already sent has taken more from its stock, or put some back.
9. **No stocktake or find changes what's issued or what's provisional.**
10. **An entry has at most one reversal,** and both stay on record as they were made. Only a manager
    of its site reverses it, and only if it's an issue or a condemnation. A reversal changes no
    other site's stock, and nothing that's lost or provisional.

## Other rules
### Accounts and the directory
- The admin can't count or move linen, or see any. But they hand out every token, so both sides have
  to trust them.
- An account has one role, at all of its organization's sites.
- Organizations, sites and item types can't be renamed or removed.
- Names and references have up to 100 characters, and are compared exactly.
- Ids run in sequence across all organizations, so the gaps in one's own say how many entries,
  deliveries, counts and stocktakes the others have made in all.
- `/healthz` says that the server is up, and doesn't ask the database.

### Entries and references
- A site's staff see any owner's stock and entries there. Its manager writes off rented linen
  without its owner, whose staff see the entry.
- Any site may record a use or a wash.
- Reversing an issue is `not_enough_stock` until the site has that many clean pieces (rule 1). They
  needn't be the same pieces. If the excess was already written off as lost, find it first.
- A site's entries share one set of references, its deliveries have another and its stocktakes a
  third. A refused request doesn't use one up.
- A reference that a reversal has freed takes an entry of any kind that differs from all those
  reversed under it. Asking for that reversal again doesn't free the reference again.

### Deliveries
- A delivery is between any hotel and any laundry, one of which owns the linen. So an organization
  can't move linen straight from one of its sites to another.
- A delivery holds one owner's pieces of one item type, which arrive in the one condition that they
  were sent in.
- Nothing times out or is withdrawn, and nobody can overrule a side. Linen that's booked to the wrong
  hotel stays provisional until that hotel agrees on 0.
- What's provisional is the number that was dispatched, or the sender's latest figure if that's
  higher. A higher figure is refused until the sender's stock has the extra pieces, so a hotel can't
  return more rented pieces than its books have. If the sender lowers it again, the extra goes back.

### Stocktakes
- A stocktake may name any owner's item, even one that was never issued or never at the site. That
  owner then sees the line.
- An approval takes only from the site's stock. If what's short or soiled came in a delivery that's
  still disputed, it may be `not_enough_stock` until that settles. So it may if those pieces are
  the unsent part of a delivery, and settling that one puts the stocktake out of date.
- A loss that an approval makes is one entry, even if it's of more than 1,000,000 pieces.

### What older builds stored
- A sender's higher figure that was stored before extra pieces were set aside can't be accepted
  until the sender enters it again, as its next revision. The receiver gets `not_set_aside`.
- An open stocktake from an older build is also out of date if what that build stored can't show
  that it meets rule 8. That's so in these cases, each for a build that didn't yet track it:
  - A correction to a delivery, an issue or a condemnation began after the count, or in the minute
    before it. An issue or a condemnation is let off if it came before a loss, a find or a reversal
    that the count saw.
  - The site had a figure above what it sent, and entered that again before the upgrade.
  - The site had unsent pieces at the count, which its lines didn't expect.
