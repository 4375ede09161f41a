# Notes

## Rules that must always hold
1. **My remainder is never batched twice.** Loads on the road count against my order, and no new ticket takes it past my quantity.
2. **I get all that I ordered.** What's refused or lost is batched again, and what I send back as not needed isn't.
3. **I'm never sent someone else's load unless it suits my mix,** and can reach me and be poured within its working life. Concrete isn't diverted while any of its tickets has an open correction, or records it as `wrong_mix`, `off_spec`, `short_load` or `breakdown`.
4. **I never pay for the plant's mistakes.** A shortfall that the plant caused brings no small-load fee, however late I record it, and of a load that it got wrong, I pay only for what I poured. If my site keeps to its rate, and never stands idle while a truck that isn't the plant's fault is there and due, I pay for no queue, whatever trucks stand by or are sent away. README.md gives two limits on that, under Limits: trucks that pour ahead of a broken one, and two part-refused loads on site at once.
5. **No concrete is sold twice.** What's diverted comes off the first builder's bill, and goes to one order only.
6. **My bill doesn't change behind my back.** An order keeps the prices that it was placed at, and an invoice is final.
7. **No other builder sees or changes my orders.**
8. **A record changes only to just what one side proposed and the other accepted,** and every earlier version can still be read.
9. **Until it's accepted, a correction changes no record, quantity or charge.**
10. **A cancelled ticket is never billed, and never comes back into use.**
11. **A load that has been recorded is never cancelled.**
12. **A load that hasn't come has no place in my site's queue.** Nor has one that I refused at the gate, which means that I poured none of it, as `late`, `wrong_mix`, `off_spec` or `short_load`. That one's finish doesn't put back my next load either.

## Other rules
Setting up
- There's one plant. No order is taken before it has a tariff, or for a site that's as far away as the mix's working life.
- A site's drive from the plant, a mix's grade and a truck's capacity can't be changed. Add a new one instead.
- A foreman reaches all of their builder's orders, at any site.

Quantities
- The last truck isn't held for the final quantity. The estimate is batched, and the order then waits for the call.
- A quantity may change until the invoice, even a final one, but not to less than was poured. A final quantity of 0 cancels an order.
- What's sent back comes off the quantity, as far as is needed to keep it from being replaced, and so does any more that a correction sends back. If a correction sends back less, the difference goes back on, up to what that load has taken off since a quantity was last called. Calling the same quantity again counts as a call. A record from before there were corrections has taken nothing off.

Loads
- A load fills its truck, but is no more than the site can pour within the working life. It's made smaller if that keeps the later loads at the minimum, so 17 m³ goes as 8, 5 and 4.
- A new load, batched or diverted, is due when the site should have poured all that's been sent, even if it could be poured before those come. It may be batched early, unless it would be too old to pour.
- For that, the loads on the road are taken as all still to be poured, at the order's rate and in the order of their tickets, after the last recorded finish (see rule 12). So another truck's finish while one is pouring puts the next load back, by up to its pouring time, until it's recorded too.

Records
- A load counts against its order, and keeps its truck, until it's recorded or cancelled.
- Whoever records a load gives the reason and the times, and is believed until it's corrected, even about a visit from before the truck could have come. So is a `late` that's recorded before the due time, since a load that the plant batched late can be late and still keep its due time.
- A load that was all poured can't be given a fault.
- A recorded time may be up to 5 minutes ahead of the server's clock. Concrete that was poured after its working life is still recorded and billed.

Cancellations
- A cancelled ticket keeps its number. It doesn't take the site's time or hold up the invoice. It may still show its fee, but its line on the bill is all zeros.

Corrections
- Either side may propose one for a recorded load, until the invoice. Any of a builder's foremen and buyers may act for that side.
- A ticket has one open correction at a time, and at most ten from each side. One has to differ from the record, and leave at least as much unpoured as has been diverted.
- While one is open, the order can't be invoiced. While a builder's is open, and accepting it now would leave less to batch, the order also has no next load, is offered no leftover and takes no ticket. It still shows as `open`, with what's left by the records.
- Once it's accepted, what's left to batch, when the site is ready, what can be diverted and the bill all follow the new record, which also decides whether the load's own fee is billed.
- Tickets already issued stand, on any order, and the truck isn't put back on the road. If they now exceed the quantity, the rest is the builder's to send back.

Diversions
- A load may stand in for a mix with the same exposure class, slump class and aggregate size, and the same or a lower strength. The receiving builder isn't asked, and pays if they send it back.
- The receiving order takes the least of what's left, what it needs and what it can pour at its rate within the working life. It pays its own price, with no small-load fee. The rest is wasted.
- A diverted load that's refused may be diverted again, and keeps its first expiry. No load can be diverted once its truck has a later ticket, even a cancelled one.
- The truck is taken to be waiting at the site that refused it, and can't leave before its recorded finish. One that was called off on its way is taken to carry on to there first.
- If the plant hasn't set the drive between two sites, it's timed by way of the plant.

Small-load fees
- The fee is flat. A ticket has it if the builder's quantity, refusal or slow rate calls for less than the minimum load, unless the order is excused.
- The excuse starts with a shortfall of the plant's. That's a load recorded as its fault, batching less than the next load, making a load smaller to keep the later ones at the minimum, leaving a small remainder, or partly filling the order with a diverted load. A load that fills its truck, or is all that the site can pour within the working life, holds nothing back.
- The excuse ends when a ticket leaves nothing to batch, and not when the builder changes the quantity. A top-up that's called after that pays the fee. So does a make-up load that's batched again because the site turned it away.
- Recording a plant's fault also takes the fee off every later ticket that the order has, recorded or not. Earlier tickets keep theirs.
- A correction that makes a load the plant's fault, or leaves it so with less poured, counts as a fault recorded now. No other correction drops or excuses a later fee, and none brings one back or ends an excuse.
- Cancelling a ticket leaves the order excused only if it would be without that ticket. So a cancelled make-up load's replacement has no fee, a plant's fault that was recorded meanwhile still counts, and an excuse that came only from the ticket's own size goes with it. A ticket from before there were cancellations is taken as a make-up load, unless it has a fee or is its order's first.

Bills
- A builder pays the order's price for concrete that they send back, or refuse for their own reasons, apart from what's diverted to another order.
- What's poured from a load that's the plant's fault counts toward the quantity, and is billed with no fee and no waiting.
- Each load's concrete is rounded to the cent, half up. There's one currency, and no tax.
- Fees are settled as loads are batched, recorded and corrected, and a later change of these rules doesn't go back over them. Waiting is worked out afresh until the invoice.

Waiting
- Waiting is the whole minutes on site past the free ones, pouring included. They count from when the truck has arrived, is due and has its turn, which is when a site that kept to the ordered rate would have got to it.
- A turn goes to the truck that has been there and due for longest, unless the one that the site really poured next was there by then.
- A truck's turn may come before it's due, but only if another is waiting to be poured. One that's the plant's fault, or that pours nothing, doesn't bring it forward.
- A truck that's sent away waits behind each one that the site really poured next, if that was there by then, whichever leaves first. It's let off their time at the ordered rate, as if the site had started on them at once, even if they weren't yet due.
- The builder pays for a queue that the records don't explain. If a due truck stands at an idle site, even for a minute, until a later one comes and is poured first, all of its wait is charged.
- A `breakdown` with a visit takes its turn even if it poured nothing. But one that comes and goes during another's turn, pouring nothing, doesn't cost that one its turn.
- A part-refused load may have been poured first, and then stood by. So until it has had its turn, others are let off the time that they wait while it's there, until the site begins a load that isn't the plant's fault, and up to its own pouring time in all. It still gets that turn.
