# Notes

## Open questions

SPEC.md is a brief, so these were decided without the owner.

1. **How are the allowed hours shared?** By weight. Each receiver has its own share, and pays for what it uses beyond that. Time that one receiver saves doesn't pass to another, so a slow receiver can owe money on a voyage that as a whole stayed within its hours.
2. **Who has a minute when several receivers keep the barge waiting?** The one that's being unloaded. If none is, or several are, the one whose clock started first, and then the one that's first in the contract.
3. **Do nights, holidays and rain count once the allowed hours are used up?** No. The contract's rules apply to the whole stay, even to a night in which the terminal worked. Many charters say "once on demurrage, always on demurrage", and such a contract can't be entered.
4. **What if the parties never agree?** The association only looks, and can't rule on a dispute. A terminal that won't confirm a slip keeps the voyage open, and the association sees that cargo as undelivered.
5. **May a terminal report a delay that the skipper left out?** No, only the skipper makes entries. The terminal can dispute the slip until the delay has been entered.

## What must always hold

1. No minute is charged to two receivers.
2. A delay that the barge caused is charged to nobody.
3. A receiver pays only for time that the contract counts, beyond its share of the allowed hours.
4. A disputed stoppage is never part of the agreed claim. It has its own price.
5. A voyage closes only when every loaded kilogram is unloaded or recorded as a shortage, and no kilogram is counted twice.
6. Neither side can undo alone what both have agreed, and nobody is recorded as paying more than that.
7. A skipper sees only their own voyages, and a terminal only its own deliveries.
