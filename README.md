# Concrete Pour Tickets

An HTTP service for a ready-mix plant, with its data in Postgres. Builders order concrete by mix, volume and pouring rate. The service says how large the next load should be and when to batch it, foremen record what became of each one, refused loads are offered to other orders while they're fresh, and the bill covers concrete, small loads and waiting time. A record can be corrected if both sides agree, and the plant can cancel a ticket that it issued by mistake. NOTES.md has the business rules.

## Running it
Build it with `stet build`, which writes tmp/main. It needs Postgres 14 or later in `DATABASE_URL`, and an `ADMIN_TOKEN` of 16 bytes or more, which signs in as the plant. It listens on `HOST` and `PORT`, or 127.0.0.1:8080. This runs it on a development database:

    export ADMIN_TOKEN=choose-a-long-secret
    kit/bin/with-database tmp/main

In another shell with the same `ADMIN_TOKEN`, set the plant up:

    api() { curl -s -X "$1" "127.0.0.1:8080$2" -H "Authorization: Bearer $ADMIN_TOKEN" ${3:+--json "$3"}; echo; }
    now() { date -u +%FT%TZ; }

    api PUT /tariff '{"minimum_load":4,"small_load_fee":75,"free_minutes":30,"waiting_per_minute":1.5}'
    api POST /mixes '{"name":"C30","price":100,"grade":{"strength_mpa":30,"exposure_class":"XC2","slump_class":"S3","aggregate_mm":20,"life_minutes":90}}'
    api POST /trucks '{"name":"T1","capacity":8}'
    api POST /builders '{"name":"Ann & Co"}'
    api POST /sites '{"builder_id":1,"name":"Mill Lane","travel_minutes":20}'

Then take two orders. The first needs only 5 m³ of its load, so the other 3 go to the second, and its invoice is for 500.00:

    api POST /orders '{"site_id":1,"mix_id":1,"quantity":8,"rate":16,"starts_at":"'$(now)'"}'
    api POST /orders '{"site_id":1,"mix_id":1,"quantity":12,"rate":16,"starts_at":"'$(now)'"}'
    api GET /orders/1/next-load
    api POST /orders/1/tickets '{"truck_id":1}'
    sleep 1
    api POST /orders/1/tickets/1/outcome '{"poured":5,"reason":"not_needed","visit":{"arrived_at":"'$(now)'","finished_at":"'$(now)'"}}'
    api GET /orders/1/tickets/1/diversions
    api POST /orders/1/tickets/1/diversions '{"order_id":2}'
    api PUT /orders/1/quantity '{"quantity":5,"is_final":true}'
    api POST /orders/1/invoice

To upgrade from a build that has no cancellations, stop all its copies first, since it would take a cancelled ticket to be on the road. It won't start again on the upgraded database.

## The API
Callers send a bearer token. An account is a builder's `foreman` or `buyer`, or is the `plant`'s. Each role may do all that the ones before it may, and the plant may act for any builder, except in a correction. Volumes are in m³ and rates in m³ an hour. Those and money have two decimal places, and times are RFC 3339.

| Route | Least role | What it does |
|-|-|-|
| `POST /orders` | buyer | Places an order. Its quantity is an estimate unless `is_final` is true |
| `GET /orders` | foreman | Lists orders. `?only_open=true` keeps those with concrete left to batch, and `?only_disputed=true` those with a ticket that `has_open_correction` |
| `GET /orders/:id` | foreman | Shows its tickets, totals and `status`: `open`, `on_the_road`, `awaiting_final`, `complete` or `invoiced` |
| `PUT /orders/:id/quantity` | foreman | Sets the total `quantity`, and whether it `is_final` |
| `PUT /orders/:id/start` | foreman | Sets `starts_at`, to move or pause the pour |
| `GET /orders/:id/next-load` | plant | Gives the next load's size and times, for the largest truck or `?truck_id=` |
| `POST /orders/:id/tickets` | plant | Batches it now, in `truck_id`. A `volume` batches less |
| `POST /orders/:id/tickets/:number/cancellation` | plant | Cancels the latest ticket that's still in use, within 10 minutes of its batching. It stays on the order, with `is_cancelled` true |
| `POST /orders/:id/tickets/:number/outcome` | foreman | Records what was `poured`, the `reason` for any that wasn't, and the `visit` if the truck came |
| `POST /orders/:id/tickets/:number/corrections` | foreman | Proposes a whole new `outcome`, with a `note` of 1 to 500 characters |
| `PUT /orders/:id/tickets/:number/corrections/:correction/status` | foreman | Sets its `status`: `accepted` or `rejected` by the other side, or `withdrawn` by the one that proposed it. The wrong side gets 403 |
| `GET /orders/:id/tickets/:number/corrections` | foreman | Lists all of them, oldest first |
| `GET /orders/:id/tickets/:number/diversions` | plant | Lists the orders that could use what's left, best first |
| `POST /orders/:id/tickets/:number/diversions` | plant | Sends it to `order_id` |
| `GET /orders/:id/bill` | buyer | Shows the bill so far, or the invoice. `?if_corrected=true` shows it as it would be with every open correction accepted |
| `POST /orders/:id/invoice` | plant | Invoices a complete order, and closes it |
| `GET /mixes`, `/tariff`, `/sites` | foreman | Shows what can be ordered, and where to |
| `POST /mixes`, `/sites`, `/trucks`, `/builders` | plant | Adds one, as above |
| `PUT /tariff`, `/mixes/:id/price` | plant | Sets the tariff or a `price`, for later orders |
| `PUT /sites/:id/travel/:other_id` | plant | Sets the `travel_minutes` between two sites |
| `POST /accounts` | plant | Adds an account, with a `name`, a `role` and, unless it's the plant's, a `builder_id` |
| `POST /accounts/:id/token` | plant | Gives out a new token, and ends the last that it gave out |
| `GET /trucks`, `/builders`, `/accounts` | plant | Lists them |

| Reason | Whose doing | Batched again | May be diverted |
|-|-|-|-|
| `not_needed`, which sends it back | the builder's | no | yes |
| `site_not_ready` | the builder's | yes | yes |
| `late` | the plant's | yes | if the truck reached the site |
| `wrong_mix`, `off_spec`, `short_load`, `breakdown` | the plant's | yes | no |

A load that was diverted here also answers for its earlier tickets, however many sites back, and even if those orders are invoiced. After the ticket's own refusals, and before any of the receiving order's, listing or making its diversions gets `correction_open` while one of those has an open correction, and otherwise `unsound_load` while one is recorded as `wrong_mix`, `off_spec`, `short_load` or `breakdown`.

The records can't tell whether a truck that broke down on site really blocked it, so a bill always takes it that it did, from its turn until its recorded finish. The trucks behind it wait for free, even if the site could have poured them. But one that was there when that turn came, and finished pouring before the broken truck left, counts as ahead of it.

Nor can they tell when a load that was refused part way was poured. A bill allows for that while one such truck stands by. If two are on site at once, it may take them in the wrong order, and charge for some of the queue. The remedy is to correct their finishes to when their pouring stopped.

A cancellation is refused with the first that applies of `invoiced`, `cancelled`, `already_recorded`, `diverted_load`, `not_latest` and `too_late`. Until the invoice, recording, correcting or diverting a cancelled ticket gets `cancelled`.

A correction has its `number`, `side` (`builder` or `plant`), `note`, `outcome`, `status`, and the record as it `was` when it was proposed. It has `proposed_by` and `proposed_at`, and once it's no longer `open`, `answered_by` and `answered_at`. Accounts are given by name. What an open correction holds up is refused with `correction_open`, and the plant can always end that, by answering or withdrawing it.

The two sides are told apart only by their accounts. The plant can add an account for a builder and issue its tokens, so it could sign in as the builder and accept its own correction. Corrections don't protect a builder from a plant that does that.

A list gives 100 `items` at a time, and a `next` to pass as `?after=`. A request that the rules refuse gets 409, with an `error` and a `code`. A write that's sent again with the same `Idempotency-Key` header is done once, apart from making a token.

## Limits
- A cancellation never lowers the quantity, even if concrete was sent back while that load was on the road. The builder may have been counting on it, and running short is worse than a spare load. A builder who wants no more calls the lower quantity.
- Each bill follows its own order's records. When a load is found wrong at one site, nobody at another is warned, and the plant has to propose a correction there too.
- Mixes of one grade stand in for each other, whatever their names. To keep one with fibres apart, give it its own exposure class.
- A diversion is timed as if the site pours each load on the road as soon as it can, even before the due time on its ticket.
- `ADMIN_TOKEN` goes on working after its account gets a new token.

## What's proved, and what's tested
The numbers are those of the rules in NOTES.md. These are proved of the functions in src/rules, for every input:
- **Batching (1, 2).** No new ticket, batched or diverted, takes what's poured and on the road past the order's quantity, though a correction may. What's refused stops counting against the order, and sending concrete back leaves what's still to batch as it was. An open order's next load isn't refused once the site would be ready for it, unless a correction holds it.
- **Loads.** A load fits its truck, is due no sooner than its truck can arrive, and can be poured within its working life. Holding some back to avoid a small last load never takes an extra truck of that size. A site isn't taken to be ready before its start or a recorded finish, except that it never waits for the finish of a load that was refused whole as `late`, `wrong_mix`, `off_spec` or `short_load`. A new load, batched or diverted, is due no sooner than the site is ready, and the site is next ready just when that load should have been poured. How a record or a new start moves the times of several loads on the road is only tested.
- **Diversions (3, 5).** A ticket's load is diverted at most once, and only to another order whose grade it can replace and that can pour it before its original expiry, after the loads that are already on their way there. The truck is timed from now or its recorded finish, whichever is later, and by the drive that the plant set or else by way of the plant. A load isn't offered or diverted if its truck has been reloaded, or while its ticket, or any earlier one that was found for it, is recorded as unsound or has an open correction. Otherwise the rules refuse no open order that meets those conditions, unless a correction holds it, and give it as much as it needs and can pour in time. Looking up the load's earlier tickets, its grade, the drive that was set and whether the truck has been reloaded, and finding and ranking the orders, are only tested.
- **Small loads (4).** After an outcome that's the plant's fault, or a load that held back concrete which its truck and the site could have taken, no new ticket has a small-load fee until the order is fully batched again, or a cancellation takes back the load that left it short. Recording a fault of the plant's takes the fee off every later ticket that the order already has. So does accepting a correction that makes a load the plant's fault, or leaves it so with less poured. Nothing else takes a fee off, and nothing puts one back. Batching or diverting a load never makes a fee due.
- **Bills (4, 5).** A bill charges for all that was poured, to the nearest cent, and for nothing that was diverted to another order. A load that the plant got wrong costs nothing more. Any other that's been recorded is charged in full, for its unused concrete, its fee if it has one, and each whole minute past the free ones from when its truck was there, due and had its turn.
- **Turns (4, 12).** Turns are worked out from just the loads that came and weren't refused at the gate. A truck's turn is the time that the site should need to pour it at the ordered rate, and ends sooner if the truck leaves. A truck that broke down on site counts as poured, and keeps its turn until it has gone.
  - Say that whenever a sound truck was there and due, the site was pouring one at just the ordered rate, or was blocked by a broken one until that left. Then no truck is charged for more than its own pouring, and one that was sent away is charged for none, whatever broken trucks stood by. A faster site, and a day with a load that was refused part way, are only tested.
  - A poured truck's turn comes after the turns of those that were poured and gone before it left, as long as they had all arrived by its turn. One that's sent away isn't charged until a truck that was poured next, and was there by then, should have been poured, whichever left first.
  - A sound truck's turn comes no sooner than it was begun, unless it, or another that's sound and poured no sooner, is due. Only another's turn puts it back, or a load on site that was refused part way. A truck that's sent away is let off only another's turn, or time when a poured or broken truck was on site. How much those last two excuse is only tested.
  - A truck that came after a broken one, was there and due later than it, and left after it, is charged for no time before that one's finish.
- **Records (6).** A ticket's load is never rewritten, apart from losing its fee, and what's diverted from it is set once. No change alters an order's prices, and an invoiced order never changes. Until then, any outcome that could have happened to a load on the road is accepted, and so are a new start, any quantity that covers what was poured, and the invoice of a complete order with no open correction.
- **Corrections (8, 9).** A record changes only when one side accepts the other's open correction, and to just what that proposed. The correction keeps the record that it replaced. Proposing, rejecting or withdrawing one changes no record, quantity or fee. Accepting one moves the quantity as NOTES.md says, never above the last that was called, and adds no more to what's left to batch than the new record refuses. Until the invoice, the right side's answer to an open one is never refused. That an open correction matches its ticket is checked on every answer. Telling which side a caller is on, storing the history, and the bill with `if_corrected` are only tested.
- **Cancellations (4, 10, 11).** A ticket can be cancelled just when NOTES.md says, and so never once it's recorded. A cancelled ticket stays cancelled, never gets a record, stops counting against its order, and has a line of zeros on the bill. The quantity and the other tickets don't change, so concrete that was sent back meanwhile may be left to batch again. The order is left excused a fee just if it was when that ticket was issued, or the plant has since been blamed for an earlier load. If nothing else happens in between, batching a load and cancelling it leaves what's to batch, its fee and when the site is ready as they were. Which refusal comes first, freeing the truck, and listing the order as open are only tested.
- **Holds.** An order isn't invoiced while one of its tickets has an open correction. An order takes no ticket while accepting one of the builder's open corrections would leave it less to batch.

Outside src/rules, all that's proved is that the route which diverts a load gives the rules what it looked up for that ticket, and the drive between those two orders' sites. So the proofs don't cover reading a request, loading and saving an order, or writing the reply.

`stet check` refuses a database write that doesn't go through one of the functions listed in src/main.stet, of which only `pours.save` updates orders or writes tickets. `stet test` refuses a statement that updates an order's price, a tariff, a mix's grade, a site's drive from the plant, or any of a correction but its answer.

The database checks at run time, on every write, that a new ticket doesn't overfill its order, that its mix suits and is fresh, that a diversion matches its source, that a record changes only to its latest accepted correction, that a correction is never deleted or answered twice, that a cancelled ticket has no record and stays cancelled, and that an invoice stays as it is.

The rest is only tested, on the real server and Postgres:
- Generated days at the plant, with various trucks, rates, drives, prices, corrections and cancellations, are compared with a plain ledger. It works out each ticket's volume and times, and each charge on the bill, while the price list changes.
- A load is sent on generated journeys from site to site, while its records are disputed and corrected.
- Waiting is also checked on generated pours whose answer is known, with trucks that come early, late and out of order, break down, are sent away, or stand by once they're refused part way. On records of any kind, a load that's on the road, called off or refused at the gate changes no other's waiting.
- Every route is tried as another builder and in each role (7). A builder gets the same replies whatever another has ordered, been sent or been billed, apart from what NOTES.md says that ids and diverted tickets give away. How long a reply takes isn't compared.
- Callers act at once, on one copy of the server and on two.
