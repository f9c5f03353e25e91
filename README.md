# Linen circulation balance service

An HTTP service on Postgres where hotels and laundries confirm linen counts, settle disputed
deliveries and keep each owner's stock in balance.

Each hotel or laundry is an *organization*, with sites, clerks and managers. Either kind may own
linen, and linen is rented when it's at a hotel but its owner is a laundry.

## Running it
It needs Postgres 14 or later, and creates its own tables. Any number of copies can share a database.

    stet build
    export ADMIN_TOKEN=$(openssl rand -hex 16)
    kit/bin/with-database tmp/main &

That serves http://127.0.0.1:8080 from a development database, or from the one that `DATABASE_URL`
names. `HOST` and `PORT` change the address, and `HOSTS` lists the names that it answers to.

## An example
The admin sets up a laundry and a hotel, on an empty database:

    post() { curl -s "127.0.0.1:8080$2" -H "Authorization: Bearer $1" --json "$3"; echo; }
    token() { post $ADMIN_TOKEN /accounts/$1/token '{}' | cut -d'"' -f4; }
    post $ADMIN_TOKEN /organizations '{"name": "Suds", "kind": "laundry"}'
    post $ADMIN_TOKEN /organizations '{"name": "Grand", "kind": "hotel"}'
    post $ADMIN_TOKEN /sites '{"organization_id": 1, "name": "Plant"}'
    post $ADMIN_TOKEN /sites '{"organization_id": 2, "name": "Linen room"}'
    post $ADMIN_TOKEN /item-types '{"name": "Sheet"}'
    post $ADMIN_TOKEN /accounts '{"organization_id": 1, "name": "Mo", "role": "manager"}'
    post $ADMIN_TOKEN /accounts '{"organization_id": 1, "name": "Lee", "role": "clerk"}'
    post $ADMIN_TOKEN /accounts '{"organization_id": 2, "name": "Hana", "role": "clerk"}'
    MO=$(token 1) LEE=$(token 2) HANA=$(token 3)

The laundry buys 500 sheets and sends 100. The hotel counts 95, so all 100 stay provisional:

    post $MO /issues '{"reference": "PO-1", "site_id": 1, "owner_id": 1, "item_type_id": 1, "pieces": 500}'
    post $LEE /deliveries '{"reference": "D-1", "from_site_id": 1, "to_site_id": 2, "owner_id": 1,
      "item_type_id": 1, "condition": "clean", "pieces": 100}'
    post $HANA /deliveries/1/counts '{"pieces": 95}'
    curl -s 127.0.0.1:8080/owners/1/balance -H "Authorization: Bearer $MO"

The laundry proposes 97, and the hotel accepts. The hotel gets 97, and the other 3 go back on the
laundry's books, where its manager may record them as lost:

    post $LEE /deliveries/1/counts '{"pieces": 97, "revision": 2}'
    post $HANA /deliveries/1/counts '{"pieces": 97, "revision": 2}'

## Routes
| Route | Who | Body or query |
|-|-|-|
| `POST /organizations` | admin | `name`, `kind` (`hotel` or `laundry`) |
| `POST /sites` | admin | `organization_id`, `name` |
| `POST /item-types` | admin | `name` |
| `POST /accounts` | admin | `organization_id`, `name`, `role` (`clerk` or `manager`) |
| `POST`, `DELETE /accounts/:id/token` | admin | Replaces or revokes the account's token |
| `GET /organizations`, `/sites`, `/item-types` | anyone signed in | |
| `GET /me` | clerk, manager | |
| `POST /issues` | the owner's manager | An entry. Puts clean pieces into circulation |
| `POST /uses`, `/washes` | clerk | An entry. Makes clean pieces soiled, or soiled ones clean |
| `POST /losses`, `/condemnations` | manager | An entry, and `condition` (`clean` or `soiled`) |
| `GET /stock`, `/movements` | clerk, manager | Optional `owner_id`, `item_type_id`, `site_id` |
| `POST /deliveries` | the sender's clerk | `reference`, `from_site_id`, `to_site_id`, `owner_id`, `item_type_id`, `condition`, `pieces` |
| `POST /deliveries/:id/counts` | either side's clerk | `pieces`, `revision` (1 if it's left out) |
| `GET /deliveries` | either side | Optional `status`, `owner_id`, `item_type_id` |
| `GET /deliveries/:id`, `/deliveries/:id/counts` | either side | |
| `GET /owners/:id/balance` | the owner's manager | |
| `GET /healthz` | anyone | |

- **An entry** has `reference`, `site_id` (one of the caller's own), `owner_id`, `item_type_id` and
  `pieces`, from 1 to 1,000,000.
- **A reference** is the caller's name for an entry or a delivery, such as a docket number. Sending
  the same one again, at any time, returns that record and moves nothing.
- **Counts and corrections.** Each side numbers its own counts, and sending a delivery is the
  sender's revision 1. To propose a correction, or to accept the other side's figure, enter that
  figure as your next revision. A delivery is `awaiting_count` or `disputed`, and so provisional,
  until both latest figures match. Then it's `settled`. Agreeing on 0 cancels it. If the sender's
  figure is above what it dispatched, the extra is `set_aside` from its stock, and is provisional too.
- **A balance** has `issued`, `clean`, `soiled`, `lost`, `condemned` and `provisional`, for each item
  type and in total. `disputed` is the part of `provisional` whose counts differ, in
  `disputed_deliveries` deliveries, and `disputed_difference` is how far apart those counts are.
- **A list** has up to 100 `items`. If it has a `next`, pass that as `after` for more.
- **A refusal** has an `error`. A 409's `code` is `not_enough_stock`, `reference_reused`,
  `revision_used`, `revision_skipped`, `already_settled`, `not_set_aside` or `name_taken`.

## How it's checked
**Proved,** of the functions that decide each change (src/stock.stet and src/tally.stet):
- An entry makes no pieces unless it's an issue, and makes none vanish. It writes off only as many
  as it's asked to, and is short of stock only if the pieces aren't there.
- A count never changes the other side's figure, and hands nothing over until both figures match.
  Then the receiver gets that many, the sender keeps the rest, and no later count changes anything.
- A revision that a side has already entered changes nothing, however late it arrives.

Loading and saving those values, and choosing the side from the token, are only tested, apart from
what follows.

**Checked by the database** before every commit (src/database.stet):
- Each owner's pieces of each item type add up to what it issued, and no stock is below zero.
- A delivery is settled only if its two figures match, and each was entered by a clerk of that side.
- A settled delivery or a count is never edited, and a site can't record two entries, or two
  deliveries, under one reference.

**Only tested:** sign-in, roles, who sees what, the balance's figures, and repeats of entries and
deliveries. The tests compare the server with a model that follows each piece, try each route as
each kind of caller, inject crashes and lost replies, and race two copies of the built program.
