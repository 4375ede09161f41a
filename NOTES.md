# Notes

## Rules that must always hold
1. **My remainder is never batched twice.** Loads on the road count against my order, and no new ticket takes it past my quantity.
2. **I get all that I ordered.** What's refused or lost is batched again, and what I send back as not needed isn't.
3. **I'm never sent someone else's load unless it suits my mix,** and can reach me and be poured within its working life. Concrete isn't diverted while any of its tickets has an open correction, or records it as `wrong_mix`, `off_spec`, `short_load` or `breakdown`.
4. **I never pay for the plant's mistakes.** A shortfall that the plant caused brings no small-load fee, however late I record it, and of a load that it got wrong, I pay only for what I poured. If my site keeps to its rate, and never stands idle while a truck that isn't the plant's fault is there and due, I pay for no queue, whatever trucks stand by or are sent away. README.md gives two limits on that, under Limits: trucks that pour ahead of a broken one, and two part-refused loads on site at once.
5. **No concrete is sold twice.** What's diverted comes off the first builder's bill, and goes to one order only.
6. **My bill doesn't change behind my back.** An order keeps the prices that it was placed at, and an invoice is final.
7. **No other builder sees or changes my orders.**
8. **A record changes only to just what one side proposed and the other accepted,** and every earlier version can still be read.
9. **Until it's accepted, a correction changes no record, quantity or charge.**
10. **A cancelled ticket is never billed, and never comes back into use.**
11. **A load that has been recorded is never cancelled.**
12. **A load that hasn't come has no place in my site's queue.** Nor has one that I refused whole as `late`, `wrong_mix`, `off_spec` or `short_load`.

## Other rules
Loads
- A load fills its truck, but is no more than the site can pour within the working life. It's made smaller if that keeps the later loads at the minimum, so 17 m³ goes as 8, 5 and 4.
- The next load is due when the site should have poured what's been sent, going by the last recorded finish and the order's rate. Loads on the road are taken in the order of their tickets, so a new one, batched or diverted, is due after them all. It may be batched early, unless it would be too old to pour.
- A load of which nothing was poured, with the reason `late`, `wrong_mix`, `off_spec` or `short_load`, never had the site's time, so its finish doesn't count toward when the site is ready. Every other recorded finish does.
- A load on the road is taken as all still to be poured, after the last finish that counts. So another truck's finish while it's pouring puts the next load back, by up to its pouring time, until it's recorded too.

Records
- A load counts against its order, and keeps its truck, until it's recorded or cancelled. The plant may record it too, as for a breakdown.
- Whoever records a load gives the reason and the times, and is believed until it's corrected, even about a visit from before the truck could have come. So is a `late` that's recorded before the due time, since a load that the plant batched late can be late and still keep its due time.
- A load that was all poured can't be given a fault.
- A recorded time may be up to 5 minutes ahead of the server's clock. Concrete that was poured after its working life is still recorded and billed.

Cancellations
- Until the invoice, the plant may cancel an order's latest ticket that isn't cancelled, up to 10 minutes after it was batched, unless the load has a record or was diverted here. An open correction doesn't stop that.
- A cancelled ticket keeps its number and has no outcome. It doesn't count against the order, take the site's time or a place in its queue, keep its truck or hold up the invoice. It can't be recorded, corrected or diverted. It may still show its fee, but its line on the bill is all zeros.
- The quantity stays as it was, so all of it that the ticket covered is to be batched again, even if an earlier load was sent back meanwhile.
- Cancelling isn't a shortfall, and leaves the order excused a fee only if it would be without that ticket. So a cancelled make-up load's replacement has no fee (rule 4), and a plant's fault that was recorded meanwhile still counts. An excuse that came only from the ticket's own size goes with it.
- A ticket from before there were cancellations is taken as a make-up load, unless it has a fee or is its order's first.

Corrections
- Either side may propose a whole new outcome for a recorded load, until the invoice. The builder's side is its foremen and buyers, and the plant acts only for itself. Anyone on the other side may accept or reject it, and anyone on the proposing side may withdraw it.
- A ticket has one open correction at a time, and at most ten from each side. One has to differ from the record, and leave at least as much unpoured as has been diverted.
- While one is open, that load can't be offered or diverted, even from a later site, and the order can't be invoiced.
- While a builder's is open, and accepting it now would leave less to batch, the order has no next load, is offered no leftover and takes no ticket. It still shows as `open`, with what's left by the records.
- Accepting replaces the record. What's left to batch, when the site is ready, what can be diverted and the bill all follow the new one.
- If more is now sent back, the difference comes off the quantity, as far as is needed to keep it from being replaced. If less is, the difference goes back on, up to what that load has taken off since a quantity was last called. Calling the same quantity again counts as a call. A record from before there were corrections has taken nothing off.
- If the load becomes the plant's fault, or stays so with less poured, that counts as a plant's fault recorded now. No other correction drops or excuses a later fee, and none brings one back or ends an excuse. The load's own fee is billed, or not, by its new record.
- Tickets already issued stand, on any order, and the truck isn't put back on the road. If they now exceed the quantity, the rest is the builder's to send back.

Quantities
- The last truck isn't held for the final quantity. The estimate is batched, and the order then waits for the call.
- A quantity may change until the invoice, even a final one, but not to less than was poured. A final quantity of 0 cancels an order.
- What's sent back comes off the quantity, as far as is needed to keep it from being replaced.

Diversions
- A load may stand in for a mix with the same exposure class, slump class and aggregate size, and the same or a lower strength. The receiving builder isn't asked, and pays if they send it back.
- It has to be poured, at the receiving order's rate, within its working life, and not just arrive by then. It waits for the loads that are on their way there, even if it could be poured before they come.
- The receiving order takes the least of what's left, what it needs and what it can pour in time, at its own price and with no small-load fee. The rest is wasted.
- A diverted load that's refused may be diverted again, and keeps its first expiry. No load can be diverted once its truck has a later ticket, even a cancelled one.
- The truck is taken to be waiting at the site that refused it, and can't leave before its recorded finish. One that was called off on its way is taken to carry on to there first.
- If the plant hasn't set the drive between two sites, it's timed by way of the plant.

Bills
- An order's price holds until the invoice, however far its quantity is raised or its start put back.
- A builder pays the order's price for concrete that they send back, or refuse for their own reasons, apart from what's diverted to another order.
- The small-load fee is flat. A ticket has it if the builder's quantity, refusal or slow rate calls for less than the minimum load.
- Batching less than the next load, making a load smaller to keep the later ones at the minimum, leaving a small remainder, or partly filling an order with a diverted load counts as a plant shortfall. A load that fills its truck, or is all that the site can pour within the working life, holds nothing back.
- After a plant shortfall no ticket has a fee, even if the builder changes the quantity, until one that isn't cancelled leaves nothing to batch. A top-up that's called after that pays the fee. So does a make-up load that's batched again because the site turned it away.
- A load with any reason that's the plant's fault is billed for what was poured, with no fee and no waiting, and what was poured counts toward the quantity. Recording it also takes the fee off every later ticket that the order has, recorded or not. Earlier tickets keep theirs.
- Fees are settled as loads are batched, recorded and corrected, and a later change of these rules doesn't go back over them. Waiting is worked out afresh until the invoice.
- Waiting is the whole minutes on site past the free ones, pouring included. They count from when the truck has arrived, is due, and would have had its turn at the ordered rate.
- A turn goes to the truck that has been there and due for longest, unless the one that the site really poured next was there by then.
- A truck's turn may come before it's due, but only if a sound one is waiting to be poured. One that's the plant's fault, or that pours nothing, doesn't bring it forward.
- A truck that's sent away waits behind each one that the site really poured next, if that was there by then, whichever leaves first. It's let off their time at the ordered rate, as if the site had started on them at once, even if they weren't yet due.
- The builder pays for a queue that the records don't explain. If a due truck stands at an idle site, even for a minute, until a later one comes and is poured first, all of its wait is charged.
- A `breakdown` with a visit takes its turn like a truck that was poured, even if it poured nothing, and keeps it until its recorded finish. A broken truck that comes and goes during another's turn, pouring nothing, doesn't cost that one its turn.
- A load that's refused part way as `late`, `wrong_mix`, `off_spec` or `short_load` may have been poured first, and then stood by. So until it has had its turn, it excuses the time that others wait while it's there and no sound pour has begun, up to its own pouring time in all. It still gets that turn.
- Each load's concrete is rounded to the cent, half up. There's one currency, and no tax.

Limits
- There's one plant. No order is taken before it has a tariff, or for a site that's as far away as the mix's working life.
- A site's drive from the plant, a mix's grade and a truck's capacity can't be changed. Add a new one instead.
- A foreman reaches all of their builder's orders, at any site.
- Ids count up across all builders, so a new order's id gives away how many there have been, though nothing about them. A diverted ticket shows its truck, mix and times, but not whose it was.
- An order is for at most 20,000 m³, at 1 to 1,000 m³ an hour, and starts in the years 1970 to 2999. A builder may have 1,000 that aren't invoiced.
