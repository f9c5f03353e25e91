# Notes

## Open questions
SPEC.md doesn't settle these. Each has the answer that the program gives today.

- **What becomes of the difference when both sides accept a figure other than the one sent?** The
  figure says how many pieces really traveled. If it's lower, the rest go back to the sender's
  stock, where a manager can record them as lost. If it's higher, the extra comes out of the
  sender's stock when the sender enters that figure, and the sender can't enter it until that stock
  has them. If it came out on settlement, a refusal would tell the receiver about that stock.
  Until a manager records them, pieces that went missing on the way count as the sender's stock.
- **What if a hotel returns more rented pieces than its books have?** It can't accept that figure,
  and neither side can issue the extra at the hotel. They have to settle on a figure that the books
  allow, and the laundry then issues the rest at its own site.
- **Whose balance may a manager ask for?** Only their own hotel's or laundry's, since a laundry's
  balance would tell one hotel about the others. They also see any owner's stock at their own sites.
- **May customers know how busy the whole service is?** They can tell today. Entries, deliveries and
  counts are numbered across all organizations, so the gaps in one's own ids say how many the others
  have made in all, though not what's in them. Where a laundry and its two hotels are the only
  customers, one hotel can so count the other's deliveries. Random ids would hide that.
- **Who writes off linen that's at someone else's site, as rented linen is?** A manager of that
  site. The owner's managers see the entry, but aren't asked to approve it.
- **What if one side never answers?** The delivery stays provisional. Nothing times out, and nobody
  can overrule a side. So linen that's booked to the wrong hotel stays out of the sender's stock
  until that hotel agrees on 0.
- **Can a loss be undone when the linen turns up?** No. The owner puts it into circulation again.
  Nor can a mistyped issue or condemnation be corrected, so those totals keep the mistake.
- **Can one delivery hold several item types?** No. A mixed load is a delivery for each owner, item
  type and condition, so that a dispute about towels doesn't hold up the sheets.

## Rules that must always hold
1. **My linen adds up.** For each owner and item type, the clean, soiled, lost, condemned and
   provisional pieces come to all that the owner put into circulation, and none is below zero.
2. **A delivery stays provisional until we both accept the same figure,** and then it's final.
3. **Nobody confirms for my side** but one of my own clerks.
4. **Sending something again never moves stock twice,** and never brings back a figure that I have
   since corrected.
5. **Only a manager writes linen off,** and only at one of their own sites.
6. **Other hotels and laundries don't see my stock or my deliveries,** unless the linen or the site
   is theirs, or they're the other side of the delivery.
7. **A token ends when the admin is told that it has.** Once it's revoked or replaced, nothing more
   is saved with it, and no read begins with it, even for a request that had already been sent.

## Other rules
- `/healthz` says that the server is up, and doesn't ask the database.
- The admin can't count or move linen, or see any. But they hand out every token, so both sides have
  to trust them.
- An account has one role, at all of its organization's sites. A manager can't enter counts.
- A delivery is between a hotel and a laundry, one of which owns the linen. So an organization can't
  move linen straight from one of its sites to another.
- Any hotel may send to any laundry, and the other way round. Everyone sees the directory of
  organizations, sites and item types, whose rows can't be renamed or removed.
- What's provisional is the number that was dispatched, or the sender's latest figure if that's
  higher. If the sender lowers it again, the extra goes back to its stock.
- A sender's higher figure that was stored before extra pieces were set aside can't be accepted
  until the sender enters it again, as its next revision. The receiver gets `not_set_aside`.
- Linen arrives in the condition that it was sent in. Any site may record a use or a wash.
- Names and references have up to 100 characters, and are compared exactly. A site's entries share
  one set of references, and its deliveries have another. A refused request doesn't use one up.
