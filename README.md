# Linen circulation balance service

Hotels send sheets and towels out to laundries, and the two often disagree about how many came back.
This HTTP service keeps one set of books for both. Each side enters its own count of a delivery, and
the pieces stay *provisional* until the two counts agree. A manager can ask at any time where all of
their linen is, and how much of it is tied up in disputes.

Each hotel or laundry is an *organization*, with sites, clerks and managers. Either kind may own
linen, and linen is rented when it's at a hotel but its owner is a laundry.

## Running it
The service needs Postgres 14 or later, and creates its own tables. These commands build it, start
it and wait until it's up:

    stet build
    export ADMIN_TOKEN=$(openssl rand -hex 16)
    kit/bin/with-database tmp/main &
    curl -s --retry 30 --retry-delay 1 --retry-connrefused 127.0.0.1:8080/healthz

It serves http://127.0.0.1:8080 from the database that `DATABASE_URL` names, or else from a
development database, which keeps its rows between runs. For an empty one, set `DATA` to a new
folder. Any number of copies can share a database. `ADMIN_TOKEN` has to have at least 16 bytes.
`HOST` and `PORT` change the address, and `HOSTS` lists the names that it answers to.

To upgrade, stop the older build first. One that's still serving may store or approve a stocktake by
its older rules, and so take pieces twice. Some older builds can't read a reversal.

## An example: settling a disputed delivery
Run this in the same shell, on an empty database. First the admin sets up a laundry and a hotel:

    get() { curl -s "127.0.0.1:8080$2" -H "Authorization: Bearer $1"; echo; }
    post() { curl -s "127.0.0.1:8080$2" -H "Authorization: Bearer $1" --json "$3"; echo; }
    token() { post $ADMIN_TOKEN /accounts/$1/token '{}' | cut -d'"' -f4; }
    post $ADMIN_TOKEN /organizations '{"name": "Suds", "kind": "laundry"}'
    post $ADMIN_TOKEN /organizations '{"name": "Grand", "kind": "hotel"}'
    post $ADMIN_TOKEN /sites '{"organization_id": 1, "name": "Plant"}'
    post $ADMIN_TOKEN /sites '{"organization_id": 2, "name": "Linen room"}'
    post $ADMIN_TOKEN /item-types '{"name": "Sheet"}'
    post $ADMIN_TOKEN /accounts '{"organization_id": 1, "name": "Mo", "role": "manager"}'
    post $ADMIN_TOKEN /accounts '{"organization_id": 1, "name": "Lee", "role": "clerk"}'
    post $ADMIN_TOKEN /accounts '{"organization_id": 2, "name": "Hana", "role": "clerk"}'
    MO=$(token 1) LEE=$(token 2) HANA=$(token 3)

The laundry buys 500 sheets and sends 100, but the hotel counts 95. The laundry's manager then asks
for the balance:

    post $MO /issues '{"reference": "PO-1", "site_id": 1, "owner_id": 1, "item_type_id": 1, "pieces": 500}'
    post $LEE /deliveries '{"reference": "D-1", "from_site_id": 1, "to_site_id": 2, "owner_id": 1,
      "item_type_id": 1, "condition": "clean", "pieces": 100}'
    post $HANA /deliveries/1/counts '{"pieces": 95}'
    get $MO /owners/1/balance

All 100 are provisional, and the two counts are 5 apart. The reply is indented here for reading:

```json
{"owner_id": 1,
 "total": {"issued": 500, "clean": 400, "soiled": 0, "lost": 0, "condemned": 0, "provisional": 100,
   "disputed": 100, "disputed_deliveries": 1, "disputed_difference": 5},
 "items": [{"item_type_id": 1, "name": "Sheet",
   "issued": 500, "clean": 400, "soiled": 0, "lost": 0, "condemned": 0, "provisional": 100,
   "disputed": 100, "disputed_deliveries": 1, "disputed_difference": 5}]}
```

The laundry proposes 97, and the hotel accepts. The hotel gets 97, and the other 3 go back on the
laundry's books, where its manager records them as lost:

    post $LEE /deliveries/1/counts '{"pieces": 97, "revision": 2}'
    post $HANA /deliveries/1/counts '{"pieces": 97, "revision": 2}'
    post $MO /losses '{"reference": "L-1", "site_id": 1, "owner_id": 1, "item_type_id": 1,
      "condition": "clean", "pieces": 3}'
    get $MO /owners/1/balance

Nothing is provisional now, and the 500 sheets still add up:

```json
{"owner_id": 1,
 "total": {"issued": 500, "clean": 497, "soiled": 0, "lost": 3, "condemned": 0, "provisional": 0,
   "disputed": 0, "disputed_deliveries": 0, "disputed_difference": 0},
 "items": [{"item_type_id": 1, "name": "Sheet",
   "issued": 500, "clean": 497, "soiled": 0, "lost": 3, "condemned": 0, "provisional": 0,
   "disputed": 0, "disputed_deliveries": 0, "disputed_difference": 0}]}
```

## Routes
| Route | Who | Body or query |
|-|-|-|
| `POST /organizations` | admin | `name`, `kind` (`hotel` or `laundry`) |
| `POST /sites` | admin | `organization_id`, `name` |
| `POST /item-types` | admin | `name` |
| `POST /accounts` | admin | `organization_id`, `name`, `role` (`clerk` or `manager`) |
| `POST`, `DELETE /accounts/:id/token` | admin | Replaces or revokes the account's token |
| `GET /organizations`, `/sites`, `/item-types` | anyone signed in | |
| `GET /me` | clerk, manager | |
| `POST /issues` | the owner's manager | An entry. Puts clean pieces into circulation |
| `POST /uses`, `/washes` | clerk | An entry. Makes clean pieces soiled, or soiled ones clean |
| `POST /losses`, `/condemnations` | manager | An entry, and `condition` (`clean` or `soiled`) |
| `POST /finds` | manager | The same. Moves pieces from the site's lost to its clean or soiled |
| `POST /movements/:id/reversal` | the site's manager | `{}`. Undoes a whole issue or condemnation |
| `GET /stock`, `/movements` | clerk, manager | Optional `owner_id`, `item_type_id`, `site_id` |
| `POST /deliveries` | the sender's clerk | `reference`, `from_site_id`, `to_site_id`, `owner_id`, `item_type_id`, `condition`, `pieces` |
| `POST /deliveries/:id/counts` | either side's clerk | `pieces`, `revision` (1 if it's left out) |
| `GET /deliveries` | either side | Optional `status`, `owner_id`, `item_type_id` |
| `GET /deliveries/:id`, `/deliveries/:id/counts` | either side | |
| `POST /stocktakes` | the site's clerk | `reference`, `site_id`, and 1 to 500 `lines` |
| `POST /stocktakes/:id/approval`, `/rejection` | the site's manager | `{}` |
| `GET /stocktakes`, `/stocktakes/:id` | the site's staff, or a line's owner's | The list takes optional `site_id`, `status` |
| `GET /owners/:id/balance` | the owner's manager | |
| `GET /healthz` | anyone | |

A list has up to 100 `items`, or fewer if you give a `limit` from 1 to 100. If it has a `next`, pass
that as `after` for more.

A refusal has an `error`. A 409's `code` is `not_enough_stock`, `reference_reused`, `revision_used`,
`revision_skipped`, `already_settled`, `not_set_aside`, `already_decided`, `out_of_date`,
`not_reversible`, `already_reversed` or `name_taken`.

### Sending a request again
Each entry, delivery and stocktake has a `reference`, which is the caller's own name for it, such as
a docket number. Sending the same one again, at any time, moves nothing, and returns that record
unless it has been reversed.

A write may also have an `Idempotency-Key` header. A retry under an entry's first key gets its first
reply for a day, even after the entry has been reversed, and moves nothing. So don't make a key from
the reference, or a reversed entry that's entered again will seem to have been taken.

### Entries and reversals
An entry moves linen within one site. It has a `reference`, a `site_id` that's one of the caller's
own, an `owner_id`, an `item_type_id` and from 1 to 1,000,000 `pieces`.

A find undoes a loss. A reversal undoes an issue or a condemnation, and can't itself be undone. It
takes an issue's pieces off the site's clean stock and off what's issued, or moves a condemnation's
back to the condition that they came from. It's listed as an entry of the kind `reversal`, with the
mistaken entry's reference and figures. Its `reverses` is that entry's id, and is null in all other
entries. Asking again returns the same reversal.

A reversal frees the reference for one new entry. But an exact copy of the reversed entry moves
nothing and is `already_reversed`, since it may be a late retry. To enter just the same again, use
another reference.

### Deliveries
Each side numbers its own counts, and sending a delivery is the sender's revision 1. To propose a
correction, or to accept the other side's figure, enter that figure as your next revision.

A delivery is `awaiting_count` or `disputed`, and so provisional, until both latest figures match.
Then it's `settled`. The receiver gets that many, and any others go back to the sender's stock, so
agreeing on 0 cancels it. If the sender enters a figure above what it sent, the extra is `set_aside`
from its stock, and is provisional too.

### Balances
A balance has `issued`, `clean`, `soiled`, `lost`, `condemned` and `provisional`, for each item type
and in total. `disputed` is the part of `provisional` whose counts differ, in `disputed_deliveries`
deliveries, and `disputed_difference` is how far apart those counts are.

## Stocktakes
A stocktake brings a site's books into line with its shelves. A clerk counts, and then a manager
approves or rejects the count. Nothing moves while it's `open`, or if it's `rejected`. The site's
staff see all of it, and another owner sees only its own lines.

### Counting
Each line has an `owner_id`, an `item_type_id`, and the `clean` and `soiled` pieces that were
counted, from 0 to 1,000,000. The service adds `expected_clean` and `expected_soiled`, which are the
sum of three things at that moment:
- the site's stock
- the site's own latest figure for each disputed delivery that's coming to it
- the pieces that it says it never sent, which for each of its unsettled deliveries is how far its
  own latest figure is below what it dispatched.

### Approving
An approval applies each line's differences to the stock as it then is, in this order:
1. Where one pile is short and the other is over, that's a use or a wash.
2. What's still short is `lost`.
3. What's still over is `found`, clean first, as far as the site has lost any.
4. The rest is `unexplained`, and isn't added.

Each move is listed as an entry with a `stocktake_id`.

### When a count is out of date
An approval is refused as `out_of_date` if, since the count, any of these has happened to any line's
linen:
- The site has recorded an issue, a condemnation, a loss, a find or a reversal.
- The site has approved another stocktake.
- The site has changed its figure for a delivery that it had already sent or counted.
- A delivery that it had already sent has taken more from its stock, or put some back.

Changing the figure back doesn't help, so reject the stocktake and count again.

### Limits
- **A forgotten docket is taken twice.** A new delivery doesn't put a count out of date, since daily
  work must go on. So a load that left before the count, but is entered after it, is taken once as
  sent and once as lost. If you enter one, reject the stocktake and count again.
- **An approval is final.** A delivery that's corrected afterwards, or an entry that's made or
  reversed afterwards, can still take a difference twice. A find or the next stocktake puts it right.
- **A load that the site hasn't yet counted isn't expected.** The clerk must count that delivery
  first, or leave its pieces out.
- **An approval can hold up other work.** If work on the same linen keeps starting it again, other
  writes wait for up to 2 s while it runs alone. That's enough unless one try takes longer. With 500
  lines and the database 5 ms away, a try takes about 0.3 s, or 1 s with 100,000 unsettled deliveries.

## What is proved
`stet prove` shows that these hold for every input. The numbers are those of the rules in NOTES.md,
and each line gives just the part of its rule that's proved.

### The arithmetic
- An entry moves just the pieces that it names, from one pile to the next. An issue adds them to the
  clean, and its reversal takes them off. An entry is short of stock exactly when they aren't there.
- A side's count of a delivery never changes the other side's figure, and hands nothing over until
  both figures match. Then the receiver gets that many, the sender keeps the rest, and no later
  count changes anything.
- A revision that a side has already entered changes nothing, and one that skips a number is
  refused. Until the delivery settles, the next one is taken, apart from the `not_set_aside` case
  in NOTES.md. The route may still refuse a sender that's short of stock.
- Approving a stocktake's line changes each pile by its difference, apart from what's unexplained.
  It loses only what's missing from both piles together, and finds what's over, clean first, up to
  what the site has lost. It's short of stock exactly when a pile would go below zero.

### The routes
- **Rule 1.** Linen that added up before a request still does after it. Only an issue adds to an
  owner's pieces, and only reversing one takes any away.
- **Rule 2.** A delivery hands over nothing until both figures match, and is settled only once it
  has handed over that many. After that it never changes.
- **Rule 3.** Only a side's own clerk enters or changes its figure.
- **Rule 4.** Linen moves only for a reference that's new or that a reversal has freed, a side's next
  revision, an open stocktake, or an entry's first reversal. The same request uses that up. An entry
  that's recognized as a repeat moves nothing. It's answered with the first, or refused if a reversal
  of that was found.
- **Rule 5.** Only a manager writes linen off or brings it back, and only its owner's manager changes
  what's issued.
- **Rule 6.** A receiver's count never takes from the sender's stock, and adding to the other side's
  stock is never refused for what's in it.
- **Rule 8.** Only a manager of its site decides a stocktake, and only while it's open. An approval
  applies every line once, or fails. It moves nothing if it finds that the count is out of date.
  Counting or deciding a stocktake makes at most 30 reads and writes in each try, however many lines
  it has.
- **Rule 9.** No stocktake or find changes what's issued, or any delivery.
- **Rule 10.** A reversal moves linen only for an issue or a condemnation that has no reversal yet.
  It changes stock only at its entry's site, and changes no delivery and nothing that's lost.

### What the proofs take on trust
The proofs don't see into SQL. They trust that each statement reads or writes just the row and the
figures that it's given, and that Postgres runs transactions as if one at a time. They trust sign-in
to find the right account, and say nothing of migrations, other programs or a reply's JSON.

New code gets only some of these proofs. src/main.stet lists the functions that may write or move
linen. A new one that moves linen has to prove rules 1, 3, 5 and 6 as above, and needs claims of its
own for the others.

## What is checked as it runs
A member's token and role are checked again as each request's transaction begins. The database also
refuses any commit that would break one of its own constraints or rules. `Rule` in src/database.stet
lists the rules that are in force. In short, the database checks these things:
- Each owner's pieces of each item type add up to what it issued, and no stock is below zero.
- A delivery is settled only if its two figures match, and each was entered by a clerk of that side.
- Entries, stocktakes and decisions name the site's own staff, in the right role.
- A stocktake is decided once and approved whole, and an entry is reversed at most once.
- No entry, count or settled delivery is edited or deleted.
- A site doesn't use a reference for two deliveries or two stocktakes. Apart from reversals and a
  stocktake's entries, it has at most one entry under a reference that isn't reversed.

## What is only tested
- **The right pieces reach the right place.** An entry, a delivery or an approval could use the wrong
  site or pile, and a reversal the wrong pile. An entry, a reversal or an approval could move the
  wrong number, or none. The proofs would still hold, as long as the linen added up.
- **A good request is taken,** and a refusal has the right code. A server that refused everything
  would meet the routes' claims.
- **A repeat is recognized** (rule 4). That means finding what was stored under a reference or a
  revision, and telling a true repeat from a reused one.
- **A manager writes off or finds linen only at their own sites** (rule 5).
- **Each caller sees only what they may** (rule 6), and signs in only with a current token (rule 7).
- **A stocktake's figures are right** (rule 8). That covers what a line expects, finding that a count
  is out of date, and listing the moves that an approval made.
- **A large stocktake is quick,** and its approval is taken while people work.
- **Every SQL statement does what it should,** including the balance's sums and the migrations.

`stet test --thorough --scripts` runs the tests. Besides plain examples, they do the following:
- They compare replies, lists, stocktakes and whole balances with a model that follows each piece,
  over two hotels and their laundry, five sites and two item types.
- They generate late entries and corrected deliveries around a stocktake, and expect an approval to
  lose only what's really missing, or else to change nothing.
- They play scenes with a secret and without it, and expect outsiders to get the same replies. That
  leaves out timing, and the gaps in ids that NOTES.md describes.
- They try each route as each kind of caller, and end a token while a request is arriving or is
  waiting for a lock.
- They inject crashes and lost replies, and upgrade databases that older releases left.
- They race two copies of the built program, and approve 500 lines while people use that linen, also
  with the database 5 ms away.
