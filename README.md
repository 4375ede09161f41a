# Concrete Pour Tickets

This is an HTTP service for a ready-mix concrete plant and the builders that it supplies. It keeps its data in Postgres.

A builder orders concrete by mix, volume and pouring rate, and often doesn't know the final amount until the last truck. The service tells the plant how large the next load should be, and when to batch it, which means to mix it and load the truck. Each load gets a ticket, on which the site's foreman records what was poured, refused or sent back. What's left in a truck can be diverted to another order while it's fresh. The bill covers concrete, a fee for small loads, and the time that trucks wait on site. A record can be corrected if both sides agree, and the plant can cancel a ticket that it issued by mistake. NOTES.md has the business rules.

## Running it
Build it with `stet build`, which writes tmp/main. It reads these settings from its environment:

| Setting | What it's for |
|-|-|
| `DATABASE_URL` | Names the database, on Postgres 14 or later |
| `ADMIN_TOKEN` | Signs in as the plant, and needs 16 bytes or more |
| `HOST`, `PORT` | Say where it listens, if not on 127.0.0.1:8080 |
| `HOSTS` | Lists the names that it answers to, as in `HOSTS=pours.example.com`. A request for another domain then gets 421. Set it on any real server |

This runs it on a development database:

    export ADMIN_TOKEN=choose-a-long-secret
    kit/bin/with-database tmp/main

In another shell with the same `ADMIN_TOKEN`, set the plant up. The ids here are those of an empty database:

    api() { curl -s -X "$1" "127.0.0.1:8080$2" -H "Authorization: Bearer $ADMIN_TOKEN" ${3:+--json "$3"}; echo; }
    now() { date -u +%FT%TZ; }

    api PUT /tariff '{"minimum_load":4,"small_load_fee":75,"free_minutes":30,"waiting_per_minute":1.5}'
    api POST /mixes '{"name":"C30","price":100,"grade":{"strength_mpa":30,"exposure_class":"XC2","slump_class":"S3","aggregate_mm":20,"life_minutes":90}}'
    api POST /trucks '{"name":"T1","capacity":8}'
    api POST /builders '{"name":"Ann & Co"}'
    api POST /sites '{"builder_id":1,"name":"Mill Lane","travel_minutes":20}'

Then take two orders. The first needs only 5 m³ of its load, so the other 3 go to the second, and its invoice is for 500.00:

    api POST /orders '{"site_id":1,"mix_id":1,"quantity":8,"rate":16,"starts_at":"'$(now)'"}'
    api POST /orders '{"site_id":1,"mix_id":1,"quantity":12,"rate":16,"starts_at":"'$(now)'"}'
    api GET /orders/1/next-load
    api POST /orders/1/tickets '{"truck_id":1}'
    sleep 1
    api POST /orders/1/tickets/1/outcome '{"poured":5,"reason":"not_needed","visit":{"arrived_at":"'$(now)'","finished_at":"'$(now)'"}}'
    api GET /orders/1/tickets/1/diversions
    api POST /orders/1/tickets/1/diversions '{"order_id":2}'
    api PUT /orders/1/quantity '{"quantity":5,"is_final":true}'
    api POST /orders/1/invoice

To upgrade from a build that has no cancellations, stop all its copies first, since it would take a cancelled ticket to be on the road. It won't start again on the upgraded database.

To check a change, run `stet prove --thorough`, and then `stet test --thorough --scripts`. The scripts in slow/ try the largest inputs, and are run by hand.

## The API
Callers send a bearer token. An account is a builder's `foreman` or `buyer`, or is the `plant`'s. Each role may do all that the ones before it may, and the plant may act for any builder, except in a correction. Volumes are in m³ and rates in m³ an hour. Those and money have two decimal places, and times are RFC 3339.

| Route | Least role | What it does |
|-|-|-|
| `POST /orders` | buyer | Places an order. Its quantity is an estimate unless `is_final` is true |
| `GET /orders` | foreman | Lists orders. `?only_open=true` keeps those with concrete left to batch, and `?only_disputed=true` those with a ticket that `has_open_correction` |
| `GET /orders/:id` | foreman | Shows its tickets, totals and `status`: `open`, `on_the_road`, `awaiting_final`, `complete` or `invoiced` |
| `PUT /orders/:id/quantity` | foreman | Sets the total `quantity`, and whether it `is_final` |
| `PUT /orders/:id/start` | foreman | Sets `starts_at`, to move or pause the pour |
| `GET /orders/:id/next-load` | plant | Gives the next load's size and times, for the largest truck or `?truck_id=` |
| `POST /orders/:id/tickets` | plant | Batches it now, in `truck_id`. A `volume` batches less |
| `POST /orders/:id/tickets/:number/cancellation` | plant | Cancels the latest ticket that's still in use, within 10 minutes of its batching. It stays on the order, with `is_cancelled` true |
| `POST /orders/:id/tickets/:number/outcome` | foreman | Records what was `poured`, the `reason` for any that wasn't, and the `visit` if the truck came |
| `POST /orders/:id/tickets/:number/corrections` | foreman | Proposes a whole new `outcome`, with a `note` of 1 to 500 characters |
| `PUT /orders/:id/tickets/:number/corrections/:correction/status` | foreman | Sets its `status`: `accepted` or `rejected` by the other side, or `withdrawn` by the one that proposed it. The wrong side gets 403 |
| `GET /orders/:id/tickets/:number/corrections` | foreman | Lists all of them, oldest first |
| `GET /orders/:id/tickets/:number/diversions` | plant | Lists the orders that could use what's left, best first |
| `POST /orders/:id/tickets/:number/diversions` | plant | Sends it to `order_id` |
| `GET /orders/:id/bill` | buyer | Shows the bill so far, or the invoice. `?if_corrected=true` shows it as it would be with every open correction accepted |
| `POST /orders/:id/invoice` | plant | Invoices a complete order, and closes it |
| `GET /mixes`, `/tariff`, `/sites` | foreman | Shows what can be ordered, and where to |
| `POST /mixes`, `/sites`, `/trucks`, `/builders` | plant | Adds one, as above |
| `PUT /tariff`, `/mixes/:id/price` | plant | Sets the tariff or a `price`, for later orders |
| `PUT /sites/:id/travel/:other_id` | plant | Sets the `travel_minutes` between two sites |
| `POST /accounts` | plant | Adds an account, with a `name`, a `role` and, unless it's the plant's, a `builder_id` |
| `POST /accounts/:id/token` | plant | Gives out a new token, and ends the last that it gave out |
| `GET /trucks`, `/builders`, `/accounts` | plant | Lists them |
| `GET /healthz` | no token | Gives 200 while the server is up. It doesn't check the database |

A list of orders, mixes, sites, trucks, builders or accounts gives 100 `items` at a time, or from 1 to 100 with `?limit=`. If there are more, it has a `next` to pass as `?after=`. A request that the rules refuse gets 409, with an `error` and a `code`. A write that's sent again with the same `Idempotency-Key` header is done once, apart from making a token.

A record gives one of these reasons for concrete that wasn't poured:

| Reason | Whose fault | Batched again | May be diverted |
|-|-|-|-|
| `not_needed`, which sends it back | the builder's | no | yes |
| `site_not_ready` | the builder's | yes | yes |
| `late` | the plant's | yes | if the truck reached the site |
| `wrong_mix`, `off_spec`, `short_load`, `breakdown` | the plant's | yes | no |

A load that was diverted here also answers for its earlier tickets, however many sites back, and even if those orders are invoiced. After the ticket's own refusals, and before any of the receiving order's, listing or making its diversions gets `correction_open` while one of those has an open correction, and otherwise `unsound_load` while one is recorded as `wrong_mix`, `off_spec`, `short_load` or `breakdown`.

A cancellation is refused with the first that applies of `invoiced`, `cancelled`, `already_recorded`, `diverted_load`, `not_latest` and `too_late`. Until the invoice, recording, correcting or diverting a cancelled ticket gets `cancelled`.

A correction has its `number`, `side` (`builder` or `plant`), `note`, `outcome`, `status`, and the record as it `was` when it was proposed. It has `proposed_by` and `proposed_at`, and once it's no longer `open`, `answered_by` and `answered_at`. Accounts are given by name. What an open correction holds up is refused with `correction_open`, and the plant can always end that, by answering or withdrawing it.

## Limits
Waiting
- The records can't tell whether a truck that broke down on site really blocked it. A bill always takes it that it did, from when the site would have got to it until its recorded finish. The trucks behind it wait for free, even if the site could have poured them. But one that was already there when the site got to the broken truck, and finished pouring before that left, counts as ahead of it, and may be charged.
- Nor can they tell when a part-refused load was poured. That's one which the site began to pour, and then refused as `late`, `wrong_mix`, `off_spec` or `short_load`. A bill allows for one such truck standing by. If two are on site at once, it may take them in the wrong order, and charge for some of the queue. The remedy is to correct their finishes to when their pouring stopped.

Orders and diversions
- A cancellation never lowers the quantity, even if concrete was sent back while that load was on the road. The builder may have been counting on it, and running short is worse than a spare load. A builder who wants no more calls the lower quantity.
- Each bill follows its own order's records. When a load is found wrong at one site, nobody at another is warned, and the plant has to propose a correction there too.
- Mixes of one grade stand in for each other, whatever their names. To keep one with fibres apart, give it its own exposure class.
- A diversion is timed as if the site pours each load on the road as soon as it can, even before the due time on its ticket.
- An order is for at most 20,000 m³, at 1 to 1,000 m³ an hour, and starts in the years 1970 to 2999. A builder may have 1,000 that aren't invoiced.

Accounts
- The two sides of a correction are told apart only by their accounts. The plant can add an account for a builder and issue its tokens, so it could sign in as the builder and accept its own correction. Corrections don't protect a builder from a plant that does that.
- Ids count up across all builders, so a new order's id gives away how many there have been, though nothing about them. A diverted ticket shows its truck, mix and times, but not whose it was.
- `ADMIN_TOKEN` goes on working after its account gets a new token.

## What's proved
The compiler proves the following of the rules in src/rules, for every input. The numbers are those of the rules in NOTES.md.

A builder can count on these:
- **Nothing is batched twice (1, 2).** No new ticket takes what's poured and on the road past the order's quantity, though a correction may. Concrete that's refused stops counting against the order, and sending some back adds nothing to what's left to batch.
- **Loads are planned to be fresh and right (3).** A new ticket leaves time to pour the load, at the ordered rate, within its working life. A diverted load suits the order's mix, and keeps its first expiry. It isn't diverted while its ticket, or any earlier one that was found for it, is in dispute or has a reason that rules that out.
- **The plant's mistakes aren't billed (4).** Of a load that's the plant's fault, the builder pays only for what they poured. Recording that fault takes the small-load fee off every later ticket. After such a fault, or a load that the plant made smaller than it had to, no new ticket has the fee until the order is fully batched, or the smaller load is cancelled.
- **A site that keeps up pays for no queue (4, 12).** Keeping up means that whenever a truck that isn't the plant's fault is there and due, the site is pouring one at just the ordered rate, or is blocked by a broken one until that leaves. No truck is then charged for more than its own pouring time. This is proved only for a day with no part-refused load. A load that hasn't come, or was refused whole as `late`, `wrong_mix`, `off_spec` or `short_load`, is left out of the queue on any day.
- **No concrete is paid for twice (5).** A ticket's load is diverted at most once, and what's diverted isn't on the first builder's bill.
- **Prices hold (6).** No change to an order alters its prices, and an invoiced order never changes.

The plant can count on these:
- **It's paid.** All that's poured is billed, to the nearest cent. Unless a recorded load was the plant's fault, so are its unused concrete that wasn't diverted, any fee on its ticket, and each whole minute past the free ones that its truck stayed once it was there, due and at the front of the queue.
- **Loads are practical.** A load fits its truck, and isn't due before the truck can arrive. Making one smaller to avoid a small last load never takes an extra truck of that size.
- **Work isn't refused without cause.** Only an open correction holds back an open order's next load, once the site would be ready for it, or keeps an open order from taking another's leftover that suits it and that it could pour in time. Until the invoice, any outcome that could have happened to a load on the road can be recorded. A complete order with no open correction can be invoiced.

Both can count on these:
- **Records change only by agreement (8, 9).** A record changes only when one side accepts the other's correction, and to just what that proposed. The correction keeps the record that it replaced. Proposing, rejecting or withdrawing one changes no record, quantity or fee, and accepting one never raises the quantity above what was last asked for.
- **A cancelled ticket is gone for good (10, 11).** It never gets a record or a charge, and stops counting against its order. A load that has been recorded is never cancelled.

The compiler also refuses a database write that doesn't go through one of the functions listed in src/main.stet, and `stet test` refuses a statement that updates what an order was placed on, or any of a correction but its answer.

Some things are checked as the service runs. Every answer to a correction checks that an open one matches its ticket. On every write, the database checks that a new ticket doesn't overfill its order, that its mix suits and is fresh, that a diversion matches its source, that a record changes only to its latest accepted correction, that a correction is never deleted or answered twice, that a cancelled ticket has no record and stays cancelled, and that an invoice stays as it is.

## What's only tested
The proofs don't cover reading a request, telling who sent it, loading and saving an order, or writing the reply. Nor do they cover these:
- For a diversion, looking up the load's earlier tickets, its mix, the drive and whether its truck has been reloaded is only tested. So is finding and ranking the orders that could take it.
- It's only tested that a site pays for no queue if it pours faster than its rate, or has a part-refused load, and just how much of a slower site's waiting is free.
- So are how a record or a new start moves the times of several loads on the road, the bill with `if_corrected`, whether a truck is free, which orders are listed, and which refusal is given when several apply.

The tests of routes run the real server, on Postgres.
- Generated days at the plant, with various trucks, rates, drives, prices, corrections and cancellations, are compared with a plain ledger in src/model. It works out each ticket and each charge for itself.
- A load is sent on generated journeys from site to site, while its records are disputed and corrected.
- Waiting is checked on generated pours whose answer is known, with trucks that come early, late and out of order, break down, are sent away, or stand by once they're part-refused.
- Every route is tried as another builder and in each role (7). A builder gets the same replies whatever another has ordered, been sent or been billed, apart from what Limits says of ids and diverted tickets. How long a reply takes isn't compared.
- Callers act at once, on one copy of the server and on two.
