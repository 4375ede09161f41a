# Reviews

## 2027-01-07, at ca77d09
Two bugs, both of which invoice a builder for waiting that they don't owe.

On the built program I tried odd text, numbers and times, strangers and lesser roles, repeated keys, a cancellation racing a record, 5,000 random changes from 16 callers on two copies, a kill and restart, and the largest order with 2,500 cancelled tickets. None of those went wrong. I then tried trucks that come early or late, break down, or are sent away, on the real server with a simulated clock.

In each case below, the site is 10 minutes away, the order starts at 9:00, and every load is 8 m³ at 100.00. The fee is 75.00 under 4 m³, and waiting is 1.50 a minute after 30 free ones. The rate is 16 m³ an hour unless it's given. The mix lives for 180 minutes in the two bugs, and for 90 in the rest.

### Bugs
**1. A broken or refused truck that stands by makes a site that keeps up pay for its queue.** On an order of 24, tickets 1, 2 and 3 are batched at 8:50, 9:20 and 9:20, and are due at 9:00, 9:30 and 10:00. Record:
- ticket 3 as all poured, on site from 9:30 to 10:30, so it was poured just when it was due;
- ticket 2 as all poured, from 10:05 to 11:00, so it came late and was poured straight afterwards;
- ticket 1 as nothing poured, `breakdown`, from 9:40 to 11:05.

The total should be 1,600.00, as it is until ticket 1 is recorded. The site kept to its rate, and never stood idle with a sound truck due. Rule 4 in NOTES.md says that a builder never pays for the plant's mistakes. The program gives **1,630.00**: recording the plant's breakdown adds 20 minutes of waiting to ticket 2. This isn't the limit on broken trucks that the owner accepted, since ticket 2 was never blocked, and waited only while ticket 3 was poured.

It needs no breakdown. If ticket 1 is refused whole as `off_spec` or `late`, from 9:30 to 10:31, a final quantity of 16 is invoiced at **1,637.50**. If it leaves at 10:29, the invoice is for 1,600.00. NOTES.md says that such a load "never had the site's time".

**2. A truck that's sent away while another is being poured pays for its time in the queue.** On an order of 16, at 8 m³ an hour, tickets 1 and 2 are batched at 8:50 and 9:05, and are due at 9:00 and 10:00. Ticket 1 is late, so the site starts on ticket 2. Record:
- ticket 2 as all poured, from 9:15 to 10:15, which is just the ordered rate;
- ticket 1 as nothing poured, `not_needed` or `site_not_ready`, from 9:20 to 10:10.

With a final quantity of 8, the invoice should be for 1,600.00. By NOTES.md, waiting counts from a truck's turn, and a turn goes to the truck that has waited longest "unless the one that the site really poured next was there by then". Ticket 2 was, so ticket 1 left before its turn. The program invoices **1,630.00**, with 20 minutes on ticket 1. If the site keeps that truck longer, until 10:16, it invoices 1,600.00.

### For the owner to decide
1. **Should a cancellation bring back concrete that was sent back?** This is the open question in NOTES.md, and it costs the builder money. On an order of 16 with both loads on the road, the builder calls 8 and sends back 3 of ticket 1. The plant cancels ticket 2, and is told to batch 3. If it does, and the builder sends those back too, the bill is 1,175.00. If the cancellation comes just before the record, nothing is left to batch and the bill is 800.00. The ticket says that the quantity stays, but rule 2 says that what's sent back isn't batched again.
2. **Should a load on the road keep the time on its ticket?** On an order of 24, tickets 1 and 2 are batched at 8:50 and 8:52, and ticket 1 breaks down on its way. At 9:05, a leftover of 8 that expires at 10:15 is diverted there, due at 9:32, though ticket 2 still says 9:30. That works only if the site pours ticket 2 as soon as it comes, at 9:02. A site that goes by its tickets finishes the leftover 15 minutes after it expires.
3. **Should whoever records a load have the last word?** The plant can record a load that never came as `site_not_ready`, and reject the builder's correction, which leaves them a bill of 800.00. A foreman can likewise call off a load as `late` before it's due, and pay nothing.

Two limits that the owner has accepted are still there. The plant can issue itself a builder's token and accept its own correction. A truck that comes with a broken one, and is poured before that's towed away, can pay for the time that it was blocked: 28.50 in my case, and nothing if it came a minute later.

One small thing: where a broken truck and a poured one have the same finish, a third load that's still on the road can lower the waiting until it's recorded. I saw 15.00, and only after moving the start twice.

## 2027-01-07, at 01f80f2
One more bug: concrete that the plant has agreed is the wrong mix can still be diverted. The code hasn't changed since the review above, so its two bugs are still open.

I left waiting alone, and tried loads that are diverted twice, and corrections that follow a diversion or a top-up, all on the built program. Nothing went wrong in these:
- An upgrade from the build before corrections, through the one before cancellations, with 150 orders and 2,000 or more random requests on each build. Orders, bills and invoices stayed as they were, and the last build but one wouldn't start again.
- A history of 50,000 orders and 250,000 tickets, with 1,000 more orders open. The upgrade, and each request that I timed, took under a second.
- 3,200 writes from 8 callers, who retried with their keys while the database's connections were cut 183 times. None was lost or done twice.
- 400 diversions that only partly fit in the working life, with fractions of a second in their times, and a load that's shared among three orders of different strengths and prices.
- A replaced token on a second copy, another builder's key, misspelt fields in a body, and paging with `only_open`.

Below, every site is 10 minutes from the plant, orders start now at 16 m³ an hour, and trucks hold 8 m³. The mix costs 100.00 and lives for 90 minutes.

### Bug
**A load that's been corrected to `wrong_mix` or `off_spec` is offered and diverted again.** Builders A, B and C each have a final order of 8, with drives of 10 minutes between their sites. Each outcome has a visit that starts and ends now.
1. Batch A's ticket 1, and record it as nothing poured, `site_not_ready`.
2. Divert it to B, and record B's ticket 1 the same way.
3. A proposes that its ticket 1 was nothing poured, `wrong_mix`, and the plant accepts.
4. List the diversions of B's ticket 1, and divert it to C.

Both should get 409 `unsound_load`, which is what listing gets if the load never went to B. It's the same concrete in the same truck. SPEC.md allows a diversion only to a compatible order, rule 3 in NOTES.md says that nobody is sent a load that doesn't suit their mix, and README.md says that a `wrong_mix` load may not be diverted. "Tickets already issued stand" covers B's ticket, but C's is issued after the correction.

The program lists A's and C's orders, and gives **201**, with a ticket for 8 of the mix that C ordered and no warning. Once that's poured, C is invoiced 800.00. With `off_spec`, I diverted it back to A, the very order that had it condemned, and A was invoiced 800.00 for it.

Both requests also succeed while the correction is still open. They should then get `correction_open`, since NOTES.md says that "while one is open, that load can't be offered or diverted". README.md lists that as proved, under Holds, but it holds only of the ticket that has the correction.

### For the owner to decide
1. **Should a builder be warned when a load on its way to them is condemned?** If the correction above is accepted before B records the load, B's order doesn't change at all, and cancelling its ticket gets `diverted_load`. The plant can record it as `wrong_mix` there too, but has to think of that itself.
2. **Should a builder pay for a load that the next site finds is wrong?** A sends back all 8 as `not_needed`, and 3 go to B, who refuses them as `wrong_mix`. A is still invoiced 500.00 for the other 5, and can't see B's record, so has no reason to ask for a correction. Rule 4 says that they pay only for what they poured of a load that the plant got wrong.
3. **Should the plant be able to keep two mixes of one grade apart?** A grade has no place for fibres, colour or an admixture. Plain C30 can be diverted to an order for "C30 with steel fibres" of the same grade, at 150.00. That builder isn't asked, and is invoiced 1,200.00 for 8 m³ with no fibres.
4. **Should a forgotten estimate be offered leftovers?** An estimate of 20 with 16 poured, whose start was 30 days ago, is listed ahead of today's order when they tie on volume and time. If 4 are sent there, the ticket can't be cancelled, and calling them off as `not_needed` moves 400.00 to that builder's bill.
5. **Should a site be able to take back a load that it refused?** On an order of 8, the load is recorded as `site_not_ready`, and then the site is ready. Diverting it there gets `same_order`, though it's fresh. With its replacement, the invoice is for 1,600.00. The site can only pour it anyway, and then have the record corrected.
6. **Should the rest of a diverted load stay wasted when the truck is called off?** Of 8 that A sends back, 1 goes to B, who calls it off on its way. The truck still holds 8, but an order that needs 8 is offered only 1, and A pays 700.00.

One small thing: README.md says that a new token ends an account's last. For account 1, the admin's, `ADMIN_TOKEN` goes on working.
