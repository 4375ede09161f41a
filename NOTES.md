# Notes

## Open questions
SPEC.md is a brief, so these were decided without the owner.

- **Who decides whose fault a refusal is?** Whoever records the load gives the reason and the times, and is believed. A record can't be corrected or disputed afterward.
- **Which mixes are compatible?** A load may stand in for a mix with the same exposure class, slump class and aggregate size, and the same or a lower strength. The receiving builder isn't asked.
- **Is it enough for a diverted load to arrive in time?** No: it also has to be poured, at the receiving order's rate, within its working life.
- **How far does a plant shortfall excuse small loads?** Until the order is fully batched again, even if the builder changes the quantity meanwhile. A top-up that's called after that pays the fee.
- **Does a builder pay for concrete that they send back, or refuse for their own reasons?** Yes, at the order's price, apart from what's diverted to another order.

## Rules that must always hold
1. **My remainder is never batched twice.** Loads on the road count against my order, and no ticket takes it past my quantity.
2. **I get all that I ordered.** What's refused or lost is batched again, and what I send back as not needed isn't.
3. **I'm never sent someone else's load unless it suits my mix,** and can reach me and be poured within its working life.
4. **I never pay for the plant's mistakes.** A shortfall that the plant caused brings no small-load fee, and I don't pay for the concrete that it got wrong.
5. **No concrete is sold twice.** What's diverted comes off the first builder's bill, and goes to one order only.
6. **My bill doesn't change behind my back.** An order keeps the prices that it was placed at, and an invoice is final.
7. **No other builder sees or changes my orders.**
