# Notes

## Settled questions

The owner has settled all seventeen.

1. **How are the allowed hours shared?** By weight. Each receiver has its own share, and pays for what it uses beyond that. Time that one receiver saves doesn't pass to another, so a slow receiver can owe money on a voyage that as a whole stayed within its hours.
2. **Who has a minute when several receivers keep the barge waiting?** One that's being unloaded, then one that has a `terminal` stoppage, and then any other. Within each group it's the one whose clock started first, and then the one that's first in the contract.
3. **Do nights, holidays and rain count once the allowed hours are used up?** No. The contract's rules apply to the whole stay, even to a night in which the terminal worked. Many charters say "once on demurrage, always on demurrage", and such a contract can't be entered.
4. **What if the parties never agree?** The association rules, once, on an entry that's disputed, also after closing, or that has been unanswered for 168 hours. Upholding confirms it, and may narrow its times or its weight. Rejecting concedes a stoppage, and withdraws a notice or a slip.
5. **May a terminal report a delay that the skipper left out?** No, only the skipper makes entries. The terminal can dispute the slip until the delay has been entered. Once it has confirmed a slip, a barge's delay on that delivery's clock can't be withdrawn without its consent.
6. **Is waiting priced by the day?** By the minute, at the contract's hourly rate, since a day has no fixed length once nights are left out.
7. **May a terminal learn anything of the others?** It has to learn a little. A minute goes to only one delivery, so a late start or a gap in its timesheet shows that another delivery had the barge then. Its share of the allowed hours shows roughly what the rest of the cargo weighs, and since ids are consecutive, a gap in them shows that other rows exist.
8. **Can a barge have two voyages at once?** Yes, but the second can't close while it shares a counted or disputed minute with the first. A barge is only a name that its skipper types, so other skippers' voyages are never compared.
9. **Who pays for waiting on cargo that's never unloaded?** Its receiver, for the `terminal` stoppages on its delivery, once its clock has started. Apart from those, a shortage takes the clock back to the delivery's last slip, or to nothing if it has none, and the waiting goes to the next in the queue, if its clock was running.
10. **May a skipper delete a voyage whose cargo is undelivered?** Yes, alone, once its entries are withdrawn, since that's how a wrong contract is mended, apart from its reference and barge. Its cargo, shortages and withdrawn disputed slips then leave the association's view.
11. **May one skipper store any amount?** Yes. Voyages, withdrawn entries and payments have no quota, since the association chooses who gets an account.
12. **Are other stoppages relied on too?** Yes, by a delivery that has a confirmed slip, unless its terminal has released the stoppage. It relies on its terminal's rain that doesn't count, while any minute of that is on its clock. It relies on a `terminal` stoppage if it would gain a minute without it, even a free one, as the voyage stands or with all undelivered cargo short. That leaves out the minutes of a confirmed, unreleased `terminal` stoppage on the delivery itself, as far as any ruling upheld it.
13. **Does a delay stay relied on if the clock gets shorter?** No, reliance goes by the clock as it stands. So a skipper can record the rest of the cargo as short, withdraw a delay that came after the last confirmed slip, and take the shortage back. The terminal's remedy is to dispute the next slip.
14. **Does a ruling keep its voyage from being deleted?** No. A rejected notice or slip is withdrawn, so by question 10 a skipper can delete an open voyage that has no other entries, and the ruling's record goes with it.
15. **Is rejected rain charged?** No, since a terminal that wins its dispute shouldn't pay more for that. It's conceded, so where the contract's rain doesn't count, its time is free whichever way the association rules.
16. **May a closed voyage take the name of a barge that has already charged for some of its time?** It can't, since rule 1 outranks the right to correct. The correction gets 409 `overlapping_voyage`, as closing under that name would have. A closed voyage takes no new delay, so it keeps the wrong name, unless the shared time is in dispute and is conceded. Mending it would need a way to lower an agreed claim.
17. **May a closed voyage be moved to another barge, so that a second can close with the same time?** It may, since that can't be told from an honest correction, and a skipper could always type another name. It can't be moved back afterwards. But no history is kept, so two receivers may hold papers that name one barge for the same minutes.

## What must always hold

1. No minute is charged to two receivers, on one voyage or on two of the same skipper and barge.
2. A delay that the barge caused is charged to nobody.
3. A receiver pays only for time that the contract counts, beyond its share of the allowed hours.
4. A disputed stoppage is never part of the agreed claim. It has its own price.
5. A voyage closes only when every loaded kilogram is unloaded or recorded as a shortage, and no kilogram is counted twice.
6. What both sides have agreed can't be undone by one of them alone, or overridden by a ruling. Nobody can change or undo a ruling alone, and nobody is recorded as paying more than the agreed amount.
7. A skipper sees only their own voyages, and a terminal only its own deliveries.
8. A saved claim always equals the statement. A closed voyage stays closed, with its time of closing and its terms, and it keeps its statement and its claims when the rules change.
9. A ruling on a stoppage moves no other terminal's amounts, and after closing, nor does anything else that's done at a terminal. An agreed claim then never falls, and rises only by what was in dispute.
10. Correcting a voyage's reference or barge changes no timesheet, amount, entry or payment.
11. Once a delivery's last slip is signed, neither another delivery's shortage nor a barge's delay lets a skipper withdraw a stoppage that it relies on.

## Other rules

- A stoppage that the skipper blames on the barge is free even while it's disputed, so its disputed price is nothing.
- The barge's delays apply to every delivery of their voyage. Any other stoppage applies to all of the voyage's deliveries at its terminal, and to no others. But a `terminal` stoppage only runs the clock of the delivery that it's entered on.
- A stoppage stands as it was entered until the terminal disputes it or the association rules on it. A notice or a slip affects the clock only once it's confirmed, so a statement goes on counting while a delivery's last slip waits for its answer.
- A stoppage is relied on even if it was entered after the slip was confirmed.
- Cargo on an unanswered or disputed slip is undelivered, so it's taken as short too when reliance is judged.
- Time that's free for any reason is never in dispute, and is shown under the first of: barge, holiday, night, conceded, rain.
- Where a terminal's stoppages overlap, time that a ruling concedes on one is free even if the other is confirmed or upheld. Two `terminal` stoppages overlap there only if they were entered before that was refused.
- A ruling on an entry that isn't open to one gets its 409 before its values are compared with the entry.
- A delivery with no slips, whose cargo is all recorded as short, owes only for its `terminal` stoppages, and nothing if it has no notice.
- A part of a cent is rounded down, once for each delivery. Shares of the allowed time are whole minutes that add up to the contract's hours.
- No public holidays are built in. A contract lists its own.
- A shortage needs no confirmation. The skipper can change it until the voyage is closed.
- More can't be unloaded than was loaded, even if the terminal's scale says so. Unanswered and disputed slips count toward that.
- A delivery has one arrival notice, a cargo line one slip for each number, a claim one payment for each reference, and a skipper one voyage for each reference. A withdrawn entry frees its place.
- If a voyage shares time with several closed ones, the refusal names the one that was entered first.
- A correction that has a null for either field gets 400. One that's both a `duplicate` and an `overlapping_voyage` gets the first.
- A write that's repeated under its `Idempotency-Key` gets its first reply, with the reference and barge as they were then.
- Accents count in a barge's name, but not whether one was typed as one character or two. Numerals such as Ⅱ and ² count as digits. Invisible characters don't count, and nor do apostrophes that Unicode calls letters, such as U+02BC.
- Respelling a closed voyage's barge with the same letters and digits doesn't move it, so it's never refused for shared time.
- After closing, only a disputed stoppage can change, and only rain can be released or withdrawn, whenever the voyage was closed. So an agreed claim can rise by what was in dispute, and never falls.
- An open voyage has no claims yet, so its waiting time is in its statement and not in the association's totals.
- Only the skipper records a payment, or deletes one that was a mistake. Receivers have no accounts.
- A terminal is one account. It sees a voyage's terms, and may see that the barge was delayed or busy elsewhere, but no other terminal's cargo or entries.
