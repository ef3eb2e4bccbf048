# Reviews

## 7 January 2027, at 56a3196

**No bug found.** These were tried over HTTP, on the built server and Postgres:

- 250 drawn voyages of three deliveries, through both changes of the clocks, with answers and rulings before and after closing. Their minutes, claims and reports matched a separate model.
- Odd names, dates, numbers, fields and cursors, and repeats under an `Idempotency-Key`.
- Eighteen routes with no token, and as another skipper, an outside terminal and the voyage's other terminal.
- Ten kinds of race, 60 times each, among closings, corrections, deletions, entries, answers, rulings and payments.
- Killing the server amid 90 closings, and repeating them after a restart.
- The largest voyage of disputed stoppages, whose slowest request took 0.7 s. Among 35,000 voyages, a page of `/reports/terminals` took under 2 s.

A ruling after 168 hours without an answer, and voyages that an older build closed, were read but not tried.

### Gaps for the owner to decide

README.md or NOTES.md allows each of these, and the owner has settled several, but each could hurt a user. All were seen, and the worst comes first. Times are on one day, at 60 euros an hour, with no allowed hours and rain that doesn't count. A and B are deliveries of 1,000 kg at different terminals. Entries are confirmed unless it says otherwise.

1. **A skipper alone can charge for rain after the terminal has signed its last slip.** A has a slip of 900 kg from 04:00 to 05:00, and 100 kg short. B has a notice at 06:00, unanswered rain until 14:00, and a slip for all its cargo from 14:00 to 16:00. B owes 120 euros, and withdrawing the rain gets `delay_relied_on`. The skipper sets A's shortage to 0, withdraws the rain, sets it back and closes. B's agreed claim is 600 euros. An unanswered `terminal` stoppage on A can be withdrawn onto B in the same way. Settled question 13 lets reliance go by the clock as it stands, but its remedy is to dispute the next slip, and B has none.
2. **What's done on another delivery can raise a claim that's been signed for.** A has a notice at 06:00. B has one at 07:00 and a slip from 15:00 to 16:00, and owes 60 euros. If the skipper records A's cargo as all short, B's claim is 540 (question 9). If A is unloaded from 14:00 to 15:00 instead, and its notice is released and withdrawn, B's claim is 480. If A has a disputed slip from 06:00 to 15:00 that a ruling ends at 07:00, B owes 540. B is never asked, and has nothing to dispute.
3. **Two voyages of one barge can still charge the same minutes.** Each has a slip from 06:00 to 16:00, and both close with 600 euros if:
   - the first is closed and then given another barge's name (an open question). Giving it its own name back gets 409.
   - they're two skippers' voyages (question 8).
   - the names only look alike, as "'t Hof" does with a straight and a curly apostrophe, or "De Hoop" with a doubled or a no-break space. That could happen by accident.
4. **A barge's delay is charged on its other voyage.** With the same two slips, one voyage has a barge's delay for all ten hours, and closes with nothing owed. The other closes with 600 euros for those hours, under the same skipper and name.
5. **Disputed rain shows an amount that no ruling can award.** A slip from 06:00 to 16:00, with disputed rain from 08:00 to 12:00, closes with 360 euros agreed and 240 disputed. Upholding the rain leaves 360 and nothing disputed, and by question 15 rejecting it would too.
6. **A skipper can erase records that others may need.** A deleted payment leaves no trace in what its terminal sees. An open voyage whose only slip was rejected can be deleted, with its undelivered cargo and the ruling (questions 10 and 14).
7. **An open statement calls an unanswered stoppage agreed.** After a slip from 06:00 to 16:00, an unanswered `terminal` stoppage until 23:00 makes the agreed amount 1,020 euros in place of 600. The voyage can't close until it's answered.
