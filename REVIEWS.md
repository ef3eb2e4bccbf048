# Reviews

Each review describes the commit that it names. Gaps 1, 8, 9 and 12 have since been fixed, and so have the look-alike names in gap 3. README.md gives the limits that remain for those.

## 7 January 2027, at 56a3196

**No bug found.** These were tried over HTTP, on the built server and Postgres:

- 250 drawn voyages of three deliveries, through both changes of the clocks, with answers and rulings before and after closing. Their minutes, claims and reports matched a separate model.
- Odd names, dates, numbers, fields and cursors, and repeats under an `Idempotency-Key`.
- Eighteen routes with no token, and as another skipper, an outside terminal and the voyage's other terminal.
- Ten kinds of race, 60 times each, among closings, corrections, deletions, entries, answers, rulings and payments.
- Killing the server amid 90 closings, and repeating them after a restart.
- The largest voyage of disputed stoppages, whose slowest request took 0.7 s. Among 35,000 voyages, a page of `/reports/terminals` took under 2 s.

A ruling after 168 hours without an answer, and voyages that an older build closed, were read but not tried.

### Gaps for the owner to decide

README.md or NOTES.md allows each of these, and the owner has settled several, but each could hurt a user. All were seen, and the worst comes first. Times are on one day, at 60 euros an hour, with no allowed hours and rain that doesn't count. A and B are deliveries of 1,000 kg at different terminals. Entries are confirmed unless it says otherwise.

1. **A skipper alone can charge for rain after the terminal has signed its last slip.** A has a slip of 900 kg from 04:00 to 05:00, and 100 kg short. B has a notice at 06:00, unanswered rain until 14:00, and a slip for all its cargo from 14:00 to 16:00. B owes 120 euros, and withdrawing the rain gets `delay_relied_on`. The skipper sets A's shortage to 0, withdraws the rain, sets it back and closes. B's agreed claim is 600 euros. An unanswered `terminal` stoppage on A can be withdrawn onto B in the same way. Settled question 13 lets reliance go by the clock as it stands, but its remedy is to dispute the next slip, and B has none.
2. **What's done on another delivery can raise a claim that's been signed for.** A has a notice at 06:00. B has one at 07:00 and a slip from 15:00 to 16:00, and owes 60 euros. If the skipper records A's cargo as all short, B's claim is 540 (question 9). If A is unloaded from 14:00 to 15:00 instead, and its notice is released and withdrawn, B's claim is 480. If A has a disputed slip from 06:00 to 15:00 that a ruling ends at 07:00, B owes 540. B is never asked, and has nothing to dispute.
3. **Two voyages of one barge can still charge the same minutes.** Each has a slip from 06:00 to 16:00, and both close with 600 euros if:
   - the first is closed and then given another barge's name (an open question). Giving it its own name back gets 409.
   - they're two skippers' voyages (question 8).
   - the names only look alike, as "'t Hof" does with a straight and a curly apostrophe, or "De Hoop" with a doubled or a no-break space. That could happen by accident.
4. **A barge's delay is charged on its other voyage.** With the same two slips, one voyage has a barge's delay for all ten hours, and closes with nothing owed. The other closes with 600 euros for those hours, under the same skipper and name.
5. **Disputed rain shows an amount that no ruling can award.** A slip from 06:00 to 16:00, with disputed rain from 08:00 to 12:00, closes with 360 euros agreed and 240 disputed. Upholding the rain leaves 360 and nothing disputed, and by question 15 rejecting it would too.
6. **A skipper can erase records that others may need.** A deleted payment leaves no trace in what its terminal sees. An open voyage whose only slip was rejected can be deleted, with its undelivered cargo and the ruling (questions 10 and 14).
7. **An open statement calls an unanswered stoppage agreed.** After a slip from 06:00 to 16:00, an unanswered `terminal` stoppage until 23:00 makes the agreed amount 1,020 euros in place of 600. The voyage can't close until it's answered.

## 7 January 2027, again, at 395a44e

**No bug found.** This review looked where the last one didn't, over HTTP on the built server and Postgres:

- One database taken through three older builds (bf8c153, e6ae333, d141b9f) to this one, with 200 drawn voyages. Closed ones kept their statements, and their claims still equalled those after late answers and rulings.
- 42,000 drawn steps on 300 voyages, against a separate model of entries, releases, withdrawals, rulings, shortages, closings, corrections, payments and reports. Answers and refusals matched. They included 140 rulings on unanswered entries, which were aged by SQL. The edge of the 168 hours was tried too.
- Two copies of the server on one database, with four kinds of race 60 times each, and a token replaced on one of them.
- 1,400 voyages from contract to payment, while about 8,300 connections to the database were cut. Under an `Idempotency-Key`, nothing was lost or done twice. Of about 7,900 failed requests, 14 got 500 in place of 503. Their cause wasn't found, and 16,000 writes without cuts had none.
- Closing a voyage that spans 580 closed ones of its barge, and one of 50 terminals and 1,999 entries amid other writes. Each took 0.6 s. Fifty late answers at once on the second all succeeded, the last after 10 s.
- README.md's example, repeats of a contract of 1,000 lines, one key used by two skippers, and odd dates and text in terms and rulings.

### More gaps for the owner to decide

The written rules allow each of these. All were seen, and the worst comes first. The terms are as above. Unless it says otherwise, there's one delivery, with a confirmed slip from 06:00 to 16:00, and each stoppage is from 08:00 to 12:00.

8. **A terminal can be charged for rain that it never released.** There's a confirmed barge's delay, and unanswered rain for the same hours. The terminal owes 360 euros, and releases the delay, as it might if the cause was entered wrongly. If the skipper withdraws the delay first, withdrawing the rain gets `delay_relied_on`. In the other order both succeed, and the agreed claim is 600.
9. **A stoppage that's entered twice can cost the skipper time that was agreed.** With a confirmed `terminal` stoppage, 600 euros are owed. The skipper sends it again without a key, and the terminal disputes the copy. The voyage closes with 360 agreed and 240 disputed, and the copy can no longer be released. Rejecting or conceding it leaves 360 for good, though the first is still confirmed. Only confirming or upholding the mistake gives 600. NOTES.md allows this under "Other rules", but rule 10 says that no ruling overrides what both sides have agreed.
10. **A release can't be taken back, and outlasts a later slip.** A terminal confirms rain, and releases it by mistake. Confirming it again, disputing it and a ruling each get `wrong_status`. It then confirms the slip, and the statement shows 360 euros. The skipper withdraws the rain, and closes with 600.
11. **Where rain counts, finding that it didn't rain makes the time free.** With `rain_counts`, 600 euros are owed whether it rained or not. If the rain is disputed and rejected, the claim is 360. So a terminal gains by disputing it. Question 15 only gives a reason for contracts whose rain doesn't count.
12. **A rejected stoppage still takes another receiver's time.** A has a slip from 04:00 to 05:00. B has a notice at 06:00 and a slip from 14:00 to 16:00, and owes 600 euros. The skipper enters B's `terminal` stoppage, from 06:00 to 14:00, on A by mistake. It can't be withdrawn, even at once or with A's release. After it's rejected, and B has confirmed the right one, the voyage closes with 120 for B, and nobody pays the other 480.
13. **Any association account can act as both sides.** It can give itself a terminal's token and a skipper's, and then release and withdraw a ruled slip. The entry doesn't show who did that. So rules 6 and 10 rest on trusting each such account.
14. **A slip or a payment counts twice if its number is typed differently.** One line took slips "V-17", "v-17" and "V-17 ". Payments of 300 euros as "B-1" and "B-1 " left a claim of 600 paid in full. Two terminals can also have the same name, so that only their ids tell them apart.
