# Linen circulation balance service

An HTTP service on Postgres where hotels and laundries confirm linen counts, settle disputed
deliveries and keep each owner's stock in balance.

Each hotel or laundry is an *organization*, with sites, clerks and managers. Either kind may own
linen, and linen is rented when it's at a hotel but its owner is a laundry.

## Running it
It needs Postgres 14 or later, and creates its own tables. Any number of copies can share a database.

    stet build
    export ADMIN_TOKEN=$(openssl rand -hex 16)
    kit/bin/with-database tmp/main &

That serves http://127.0.0.1:8080 from a development database, or from the one that `DATABASE_URL`
names. `HOST` and `PORT` change the address, and `HOSTS` lists the names that it answers to.

To upgrade, stop the older build first. One that's still serving may store or approve a stocktake by
its older rules, and so take pieces twice. Some can't read a reversal.

## An example
The admin sets up a laundry and a hotel, on an empty database:

    post() { curl -s "127.0.0.1:8080$2" -H "Authorization: Bearer $1" --json "$3"; echo; }
    token() { post $ADMIN_TOKEN /accounts/$1/token '{}' | cut -d'"' -f4; }
    post $ADMIN_TOKEN /organizations '{"name": "Suds", "kind": "laundry"}'
    post $ADMIN_TOKEN /organizations '{"name": "Grand", "kind": "hotel"}'
    post $ADMIN_TOKEN /sites '{"organization_id": 1, "name": "Plant"}'
    post $ADMIN_TOKEN /sites '{"organization_id": 2, "name": "Linen room"}'
    post $ADMIN_TOKEN /item-types '{"name": "Sheet"}'
    post $ADMIN_TOKEN /accounts '{"organization_id": 1, "name": "Mo", "role": "manager"}'
    post $ADMIN_TOKEN /accounts '{"organization_id": 1, "name": "Lee", "role": "clerk"}'
    post $ADMIN_TOKEN /accounts '{"organization_id": 2, "name": "Hana", "role": "clerk"}'
    MO=$(token 1) LEE=$(token 2) HANA=$(token 3)

The laundry buys 500 sheets and sends 100. The hotel counts 95, so all 100 stay provisional:

    post $MO /issues '{"reference": "PO-1", "site_id": 1, "owner_id": 1, "item_type_id": 1, "pieces": 500}'
    post $LEE /deliveries '{"reference": "D-1", "from_site_id": 1, "to_site_id": 2, "owner_id": 1,
      "item_type_id": 1, "condition": "clean", "pieces": 100}'
    post $HANA /deliveries/1/counts '{"pieces": 95}'
    curl -s 127.0.0.1:8080/owners/1/balance -H "Authorization: Bearer $MO"

The laundry proposes 97, and the hotel accepts. The hotel gets 97, and the other 3 go back on the
laundry's books, where its manager may record them as lost:

    post $LEE /deliveries/1/counts '{"pieces": 97, "revision": 2}'
    post $HANA /deliveries/1/counts '{"pieces": 97, "revision": 2}'

## Routes
| Route | Who | Body or query |
|-|-|-|
| `POST /organizations` | admin | `name`, `kind` (`hotel` or `laundry`) |
| `POST /sites` | admin | `organization_id`, `name` |
| `POST /item-types` | admin | `name` |
| `POST /accounts` | admin | `organization_id`, `name`, `role` (`clerk` or `manager`) |
| `POST`, `DELETE /accounts/:id/token` | admin | Replaces or revokes the account's token |
| `GET /organizations`, `/sites`, `/item-types` | anyone signed in | |
| `GET /me` | clerk, manager | |
| `POST /issues` | the owner's manager | An entry. Puts clean pieces into circulation |
| `POST /uses`, `/washes` | clerk | An entry. Makes clean pieces soiled, or soiled ones clean |
| `POST /losses`, `/condemnations` | manager | An entry, and `condition` (`clean` or `soiled`) |
| `POST /finds` | manager | The same. Moves pieces from the site's lost to its clean or soiled |
| `POST /movements/:id/reversal` | the site's manager | `{}`. Undoes a whole issue or condemnation |
| `GET /stock`, `/movements` | clerk, manager | Optional `owner_id`, `item_type_id`, `site_id` |
| `POST /deliveries` | the sender's clerk | `reference`, `from_site_id`, `to_site_id`, `owner_id`, `item_type_id`, `condition`, `pieces` |
| `POST /deliveries/:id/counts` | either side's clerk | `pieces`, `revision` (1 if it's left out) |
| `GET /deliveries` | either side | Optional `status`, `owner_id`, `item_type_id` |
| `GET /deliveries/:id`, `/deliveries/:id/counts` | either side | |
| `POST /stocktakes` | the site's clerk | `reference`, `site_id`, and 1 to 500 `lines` |
| `POST /stocktakes/:id/approval`, `/rejection` | the site's manager | `{}` |
| `GET /stocktakes`, `/stocktakes/:id` | the site's staff, or a line's owner's | The list takes optional `site_id`, `status` |
| `GET /owners/:id/balance` | the owner's manager | |
| `GET /healthz` | anyone | |

- **An entry** has `reference`, `site_id` (one of the caller's own), `owner_id`, `item_type_id` and
  `pieces`, from 1 to 1,000,000.
- **A reference** is the caller's name for an entry, a delivery or a stocktake, such as a docket
  number. Sending the same one again, at any time, moves nothing, and returns that record unless it
  has been reversed.
- **An `Idempotency-Key` header** is optional. For a day, a retry under an entry's first key gets
  its first reply and moves nothing, even if the entry has since been reversed.
- **A reversal** takes an issue's pieces off the site's clean stock and off what's issued, or moves
  a condemnation's back to the condition that they came from. It's an entry of the kind `reversal`,
  with the mistaken entry's reference and figures, and that entry's id as `reverses`, which is null
  in all others. Asking again returns the same reversal. It frees the reference for one new entry.
  But an exact copy of a reversed entry moves nothing and is `already_reversed`, since it may be a
  late retry. To enter just the same again, use another reference.
- **Counts and corrections.** Each side numbers its own counts, and sending a delivery is the
  sender's revision 1. To propose a correction, or to accept the other side's figure, enter that
  figure as your next revision. A delivery is `awaiting_count` or `disputed`, and so provisional,
  until both latest figures match. Then it's `settled`. Agreeing on 0 cancels it. If the sender's
  figure is above what it sent, the extra is `set_aside` from its stock, and is provisional too.
- **A stocktake's line** has `owner_id`, `item_type_id`, and the `clean` and `soiled` counted, from
  0 to 1,000,000. It gains `expected_clean` and `expected_soiled`: the site's stock at that moment,
  plus its own latest figure for each disputed delivery that's coming to it. For each unsettled
  delivery that it has sent, it also expects the amount by which its own latest figure is below what
  it dispatched. Nothing moves while the stocktake is `open`, or if it's `rejected`. Another owner
  sees only its own lines.
- **An approval** applies each line's differences to the stock as it then is. Where one pile is
  short and the other over, that's a use or a wash. What's still short is `lost`. What's still over
  is `found`, clean first, as far as the site has lost any, and the rest is `unexplained` and isn't
  added. Each move is an entry with a `stocktake_id`. An approval is `out_of_date` if, since the
  count, the site has recorded an issue, a condemnation, a loss, a find or a reversal, or approved
  another stocktake, for any line's linen. It also is if, for any of that linen, the site has
  changed its figure for a delivery that it had sent or counted before the stocktake, or one that it
  had sent has since taken more from its stock or put some back. Changing the figure back doesn't
  help, so reject the stocktake and count again.
- **A stocktake has three limits.**
  - A new delivery doesn't put it out of date, since daily work must go on. So a forgotten docket
    that's entered after the count is taken twice: once as sent, and once as lost. If you enter one,
    reject the stocktake and count again.
  - An approval is final, so a delivery that's corrected afterwards, or an entry that's made or
    reversed afterwards, can still take a difference twice, until a find or the next stocktake puts
    it right.
  - A load that the site hasn't yet counted isn't expected, so the clerk must count that delivery
    first, or leave its pieces out.
- **An approval under load.** If other work on the same linen keeps starting it again, other writes
  wait for up to 2 s while it runs alone. That's enough unless one try takes longer. With 500 lines
  and the database 5 ms away, a try takes about 0.3 s, or 1 s with 100,000 unsettled deliveries.
- **A balance** has `issued`, `clean`, `soiled`, `lost`, `condemned` and `provisional`, for each
  item type and in total. `disputed` is the part of `provisional` whose counts differ, in
  `disputed_deliveries` deliveries, and `disputed_difference` is how far apart those counts are.
- **A list** has up to 100 `items`. If it has a `next`, pass that as `after` for more.
- **A refusal** has an `error`. A 409's `code` is `not_enough_stock`, `reference_reused`,
  `revision_used`, `revision_skipped`, `already_settled`, `not_set_aside`, `already_decided`,
  `out_of_date`, `not_reversible`, `already_reversed` or `name_taken`.

## How it's checked
The numbers are those of the rules in NOTES.md.

**Proved of the arithmetic** (src/stock.stet, src/tally.stet and src/reconciliation.stet):
- An entry moves just the pieces that it names, from one pile to the next. An issue adds them to the
  clean, and its reversal takes them off. An entry is short of stock exactly when they aren't there.
- A side's count of a delivery never changes the other side's figure, and hands nothing over until
  both figures match. Then the receiver gets that many, the sender keeps the rest, and no later
  count changes anything.
- A revision that a side has already entered changes nothing, and one that skips a number is
  refused. Until the delivery settles, the next one is taken, apart from the `not_set_aside` case
  in NOTES.md. The route may still refuse a sender that's short of stock.
- Approving a stocktake's line changes each pile by its difference, apart from what's unexplained.
  It loses only what's missing from both piles together, and finds what's over, clean first, up to
  what the site has lost. It's short of stock exactly when a pile would go below zero.

**Proved of the routes** (src/main.stet, src/books.stet and the handlers). Each line gives the part
of its rule that's proved. The gaps that they share come after the list.
- **Rule 1.** Linen that added up before a request still does after it. Only an issue adds to an
  owner's pieces, and only reversing one takes any away.
- **Rule 2.** A delivery hands over nothing until both figures match, and is settled only once it
  has handed over that many. After that it never changes.
- **Rule 3.** Only a side's own clerk enters or changes its figure.
- **Rule 4.** Linen moves only for a reference that's new or that a reversal has freed, a side's next
  revision, an open stocktake, or an entry's first reversal. The same request uses that up. An entry
  that's recognized as a repeat moves nothing. It's answered with the first, or refused if that has
  a reversal among the entries that were found under its reference. Finding those, recognizing a
  repeat and the refusal's code are only tested.
- **Rule 5.** Only a manager writes linen off or brings it back, and only its owner's manager changes
  what's issued. That the site is their own is only tested.
- **Rule 6.** A receiver's count never takes from the sender's stock, and adding to the other side's
  stock is never refused for what's in it. Who sees what is only tested.
- **Rule 8.** Only a manager of its site decides a stocktake, and only while it's open. An approval
  applies every line once, or fails. It moves nothing if it finds a manager's entry or another
  approval since the count, or a delivery that has been corrected since. Finding those is only
  tested. Counting or deciding a stocktake makes at most 30 reads and writes in each try, however
  many lines it has. How long they take, and that an approval is taken while people work, is only
  tested.
- **Rule 9.** No stocktake or find changes what's issued, or any delivery.
- **Rule 10.** A reversal moves linen only for an issue or a condemnation that has no reversal yet.
  It changes stock only at its entry's site, and changes no delivery and nothing that's lost. That
  it undoes the whole entry is only tested.

**Where the proofs stop.**
- **That the right pieces reach the right place is only tested.** An entry, a delivery or an approval
  could use the wrong site or pile, and a reversal the wrong pile. An entry, a reversal or an
  approval could move the wrong number, or none. The proofs would hold, as long as the linen added up.
- **That a good request is taken is only tested.** A server that refused everything would meet the
  routes' claims.
- **The proofs don't see into SQL.** They trust that each statement reads or writes just the row and
  the figures that it's given, and that Postgres runs transactions as if one at a time. They trust
  sign-in to find the right account, and say nothing of migrations, other programs or a reply's JSON.
- **New code gets only some of these proofs.** src/main.stet lists the functions that may write or
  move linen. A new one that moves linen has to prove rules 1, 3, 5 and 6 as above, and needs claims
  of its own for the others.

**Checked at run time** by the database, before every commit (src/database.stet):
- Each owner's pieces of each item type add up to what it issued, and no stock is below zero.
- A delivery is settled only if its two figures match, and each was entered by a clerk of that side.
  A side's revision never goes back.
- An entry names one of the site's own staff, in the role that may make it. A stocktake's entry
  names the manager who approved it, and none of its moves is listed twice.
- A reversal has the reference, site, linen, condition and pieces of the issue or condemnation that
  it names, and no entry has two.
- A stocktake is counted by one of the site's clerks, and decided once by one of its managers. It's
  approved only if every line has its outcome. No line is deleted, or edited but to add that. Of
  two lines counted at the same version of the same linen, only one is approved. What it stored of
  its deliveries is never edited or deleted.
- No entry, count or delivery is deleted. No entry, count or settled delivery is edited, and nor is
  what a delivery says was sent. A site can't use a reference for two deliveries or two stocktakes. Apart
  from reversals and a stocktake's entries, it has at most one entry under a reference that isn't
  reversed.

A member's token and role are checked again as each request's transaction begins (src/access.stet).

**Only tested:** sign-in, every SQL statement, the balance's figures, what a line expects, that an
approval lists the moves that it made, telling a true repeat from a reused reference or revision,
and who sees what. The tests:
- compare replies, lists, stocktakes and whole balances with a model that follows each piece, over
  two hotels and their laundry, five sites and two item types
- draw both sides' figures for a delivery, before and after a stocktake at each end, and expect an
  approval to leave the books with what's really on the shelves, or else to change nothing, whether
  it comes before the delivery settles or after
- draw entries of every kind that are made after a count, and expect an approval to lose only
  what's really missing, or else to change nothing
- upgrade a database that has open stocktakes, and correct a delivery while a stocktake is being
  counted or approved
- play scenes with a secret and without it, and expect the same replies for a hotel's laundry, a
  laundry's hotels and another hotel. That leaves out timing, and the gaps in ids (NOTES.md)
- end a token while each route's request is arriving, and while each move of linen, stocktake and
  decision waits for a lock
- try each route as each kind of caller, inject crashes and lost replies, and race two copies of the
  built program, which includes approving 500 lines while the site goes on working
- approve 500 lines with the database 5 ms away, while the site or a hotel uses that linen twice a
  second, and expect every request to be taken the first time
