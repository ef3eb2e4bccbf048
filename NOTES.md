# Notes

## What must always hold

1. No minute is charged to two receivers, on one voyage or on two of the same skipper and barge.
2. A delay that the barge caused is charged to nobody.
3. A receiver pays only for time that the contract counts, beyond its share of the allowed hours.
4. A disputed stoppage is never part of the agreed claim. It has its own price.
5. A voyage closes only when every loaded kilogram is unloaded or recorded as a shortage, and no kilogram is counted twice.
6. What both sides have agreed can't be undone by one of them alone, or overridden by a ruling. Nobody can change or undo a ruling alone, and nobody is recorded as paying more than the agreed amount.
7. A skipper sees only their own voyages, and a terminal only its own deliveries.
8. A saved claim always equals the statement. A closed voyage stays closed, with its time of closing and its terms, and it keeps its statement and its claims when the rules change.
9. A ruling on a stoppage moves no other terminal's amounts, and after closing, nor does anything else that's done at a terminal. An agreed claim then never falls, and rises only by what was in dispute.
10. Correcting a voyage's reference or barge changes no timesheet, amount, entry or payment.
11. Once a delivery's last slip is signed, neither another delivery's shortage nor a barge's delay lets a skipper withdraw a stoppage that it relies on.

## Other rules

### Time and price

- Time that one receiver saves doesn't pass to another, so a slow receiver can owe money on a voyage that as a whole stayed within its hours.
- Free time stays free once the allowed hours are used up, even a night in which the terminal worked.
- No public holidays are built in. A contract lists its own.
- Time that's free for any reason is never in dispute, and is shown under the first of: barge, holiday, night, conceded, rain.
- A part of a cent is rounded down, once for each delivery. Shares of the allowed time are whole minutes.
- A stoppage takes effect as soon as it's entered. A notice or a slip affects the clock only once it's confirmed, so a statement goes on counting while a delivery's last slip waits for its answer.
- The barge's delays apply to every delivery of their voyage, and are free even while they're disputed. Any other stoppage applies to all of the voyage's deliveries at its terminal, and to no others, though it's only a holdup for the one that it's entered on.
- Where a terminal's stoppages overlap, time that's conceded on one is free even if the other is confirmed or upheld.
- A delivery with no slips, whose cargo is all short, owes only for its holdups, and nothing if it has no notice. Time that a shortage takes off a clock goes to the next delivery whose clock was running.
- A voyage that was closed before there was a rule about holdups has none.

### Entries

- Only the skipper makes entries. If a delay has been left out, the terminal can dispute the slip until it's entered.
- A shortage needs no confirmation, and the skipper can change it until the voyage is closed.
- More can't be unloaded than was loaded, even if the terminal's scale says so. Unanswered and disputed slips count toward that.
- A delivery has one notice, a cargo line one slip for each number, a claim one payment for each reference, and a skipper one voyage for each reference. A withdrawn entry frees its place.
- A `terminal` stoppage is a `duplicate` by the times as entered, and only withdrawn ones are left out. Any other refusal comes first, and rain is never refused for an overlap.

### Reliance

- A signed delivery relies on a barge's delay if any of its minutes is on the delivery's clock, even one that's free anyway or another delivery's. The same goes for rain at its terminal, unless rain counts.
- It relies on a `terminal` stoppage if its timesheet would gain a minute without it, even a free one, other than a minute that it has taken over. If a ruling narrowed its own stoppage, it has only taken over the upheld part.
- That's judged both as the voyage is and as though all undelivered cargo were short. Cargo on an unanswered or disputed slip is undelivered.
- Reliance goes by the clocks as they are at the withdrawal, even if the stoppage was entered after the slip was confirmed.

### Rulings

- A ruling on an entry that isn't open to one gets 409, before its values are compared with the entry. The code is `voyage_closed` if its voyage is closed, else `too_early` if it's unanswered, else `wrong_status`.
- A ruling's reason has up to 500 characters, and a notice's `at` can't be in the future. A value may equal the entered one. One that widens the entry, leaves no time, doesn't fit its kind or comes with `rejected` gets 400.
- A narrowed or rejected `terminal` stoppage is still a holdup for all of its entered time, and a barge's delay stays free for all of it.
- An entry's `ruling` shows what was sent, `ruled_by` and `ruled_at`.
- A ruling ends any earlier release. To undo one, on an open voyage, the terminal releases the entry afresh and the skipper withdraws it.

### Closed voyages and barges

- After closing, only rain can be released or withdrawn, and only while it's disputed, whenever the voyage was closed.
- An open voyage has no claims yet, so its waiting time is in its statement and not in the association's totals.
- If a voyage shares time with several closed ones, the refusal names the one that was entered first.
- In a barge's name, it doesn't matter whether an accent was typed as one character or two. Numerals such as Ⅱ and ² count as digits. Invisible characters don't count, and nor do apostrophes that Unicode calls letters, such as U+02BC. Names with no letter or digit match if they differ only in spaces at either end.
- Respelling a closed voyage's barge with the same letters and digits doesn't move it, so it's never refused for shared time.
- A correction has a reference, a barge or both, each of up to 100 characters and not blank or null. It replies with the voyage, and the new values show at once in voyages, claims and reports.
- A correction to a reference that another of the skipper's voyages has gets 409 `duplicate`, which comes before `overlapping_voyage`. A refused correction changes neither field.

### Accounts and requests

- A terminal is one account. It sees a voyage's terms, but no other terminal's cargo or entries.
- A write that's repeated under its `Idempotency-Key` gets its first reply, with the reference and barge as they were then.
