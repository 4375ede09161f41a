# Reviews

## 2027-01-07, at ca77d09
Two bugs, both of which invoice a builder for waiting that they don't owe.

On the built program I tried odd text, numbers and times, strangers and lesser roles, repeated keys, a cancellation racing a record, 5,000 random changes from 16 callers on two copies, a kill and restart, and the largest order with 2,500 cancelled tickets. None of those went wrong. I then tried trucks that come early or late, break down, or are sent away, on the real server with a simulated clock.

In each case below, the site is 10 minutes away, the order starts at 9:00, and every load is 8 m³ at 100.00. The fee is 75.00 under 4 m³, and waiting is 1.50 a minute after 30 free ones. The rate is 16 m³ an hour unless it's given. The mix lives for 180 minutes in the two bugs, and for 90 in the rest.

### Bugs
**1. A broken or refused truck that stands by makes a site that keeps up pay for its queue.** On an order of 24, tickets 1, 2 and 3 are batched at 8:50, 9:20 and 9:20, and are due at 9:00, 9:30 and 10:00. Record:
- ticket 3 as all poured, on site from 9:30 to 10:30, so it was poured just when it was due;
- ticket 2 as all poured, from 10:05 to 11:00, so it came late and was poured straight afterwards;
- ticket 1 as nothing poured, `breakdown`, from 9:40 to 11:05.

The total should be 1,600.00, as it is until ticket 1 is recorded. The site kept to its rate, and never stood idle with a sound truck due. Rule 4 in NOTES.md says that a builder never pays for the plant's mistakes. The program gives **1,630.00**: recording the plant's breakdown adds 20 minutes of waiting to ticket 2. This isn't the limit on broken trucks that the owner accepted, since ticket 2 was never blocked, and waited only while ticket 3 was poured.

It needs no breakdown. If ticket 1 is refused whole as `off_spec` or `late`, from 9:30 to 10:31, a final quantity of 16 is invoiced at **1,637.50**. If it leaves at 10:29, the invoice is for 1,600.00. NOTES.md says that such a load "never had the site's time".

**2. A truck that's sent away while another is being poured pays for its time in the queue.** On an order of 16, at 8 m³ an hour, tickets 1 and 2 are batched at 8:50 and 9:05, and are due at 9:00 and 10:00. Ticket 1 is late, so the site starts on ticket 2. Record:
- ticket 2 as all poured, from 9:15 to 10:15, which is just the ordered rate;
- ticket 1 as nothing poured, `not_needed` or `site_not_ready`, from 9:20 to 10:10.

With a final quantity of 8, the invoice should be for 1,600.00. By NOTES.md, waiting counts from a truck's turn, and a turn goes to the truck that has waited longest "unless the one that the site really poured next was there by then". Ticket 2 was, so ticket 1 left before its turn. The program invoices **1,630.00**, with 20 minutes on ticket 1. If the site keeps that truck longer, until 10:16, it invoices 1,600.00.

### For the owner to decide
1. **Should a cancellation bring back concrete that was sent back?** This is the open question in NOTES.md, and it costs the builder money. On an order of 16 with both loads on the road, the builder calls 8 and sends back 3 of ticket 1. The plant cancels ticket 2, and is told to batch 3. If it does, and the builder sends those back too, the bill is 1,175.00. If the cancellation comes just before the record, nothing is left to batch and the bill is 800.00. The ticket says that the quantity stays, but rule 2 says that what's sent back isn't batched again.
2. **Should a load on the road keep the time on its ticket?** On an order of 24, tickets 1 and 2 are batched at 8:50 and 8:52, and ticket 1 breaks down on its way. At 9:05, a leftover of 8 that expires at 10:15 is diverted there, due at 9:32, though ticket 2 still says 9:30. That works only if the site pours ticket 2 as soon as it comes, at 9:02. A site that goes by its tickets finishes the leftover 15 minutes after it expires.
3. **Should whoever records a load have the last word?** The plant can record a load that never came as `site_not_ready`, and reject the builder's correction, which leaves them a bill of 800.00. A foreman can likewise call off a load as `late` before it's due, and pay nothing.

Two limits that the owner has accepted are still there. The plant can issue itself a builder's token and accept its own correction. A truck that comes with a broken one, and is poured before that's towed away, can pay for the time that it was blocked: 28.50 in my case, and nothing if it came a minute later.

One small thing: where a broken truck and a poured one have the same finish, a third load that's still on the road can lower the waiting until it's recorded. I saw 15.00, and only after moving the start twice.
