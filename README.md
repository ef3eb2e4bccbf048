# Barge waiting time claims

A barge often carries cargo for several receivers, and its owner loses money when they take longer to unload it than the contract allows. This service records what happened on such a voyage, and works out what each receiver owes for the waiting. It's an HTTP service for a Dutch barge association, and keeps its data in Postgres.

It has three kinds of user:

- A **skipper** enters a voyage and what happens on it, and claims the money. Skippers see only their own voyages.
- A **terminal** unloads cargo for receivers, who have no accounts themselves. It confirms or disputes what the skipper enters, and sees only its own part of a voyage.
- The **association** hands out the accounts, and rules on what the other two don't settle. It also sees undelivered cargo and unpaid claims by terminal.

## From a contract to a paid claim

1. The skipper enters the contract. It has the allowed hours, the hourly rate, and a *delivery* for each receiver, which lists its cargo and names its terminal.
2. The skipper makes three kinds of *entry* on a delivery. A *notice* says that the barge has arrived. A *slip* says how much was unloaded, and when. A *stoppage* says that work stopped, and blames the `barge`, the `rain` or the `terminal`. Cargo that will never be unloaded is recorded as a *shortage*.
3. The terminal confirms or disputes each entry. The skipper can *withdraw* a disputed notice or slip and enter it again, or *concede* a disputed stoppage, which makes its time free. Any other answered entry can only be withdrawn once the terminal has *released* it. If neither side gives way, the association makes a *ruling*.
4. The voyage's *statement* shows each delivery's cargo, its timesheet, and its agreed and disputed amounts. It's provisional until the voyage is closed.
5. The skipper closes the voyage, which issues a *claim* for each delivery. By then, all cargo has to be on a confirmed slip or short, and every entry has to be answered. Only stoppages may still be in dispute, and they can be settled later.
6. The skipper records each payment, up to the claim's agreed amount.

## An example

Start the service on a new development database:

    export ADMIN_TOKEN=$(openssl rand -hex 16)
    stet run

Then run this in a shell that has the same `ADMIN_TOKEN`, which is the association's token:

```sh
post() { curl -s "127.0.0.1:8080$2" -H "Authorization: Bearer $1" --json "${3:-}"; echo; }
get() { curl -s "127.0.0.1:8080$2" -H "Authorization: Bearer $1"; echo; }

post $ADMIN_TOKEN /accounts '{"name": "Ann de Vries", "role": "skipper"}'
post $ADMIN_TOKEN /accounts '{"name": "Veghel", "role": "terminal"}'
SKIPPER=$(post $ADMIN_TOKEN /accounts/2/token | cut -d'"' -f4)
TERMINAL=$(post $ADMIN_TOKEN /accounts/3/token | cut -d'"' -f4)

post $SKIPPER /voyages '{
  "reference": "27-01", "barge": "Vertrouwen", "loaded_at": "2027-01-02T10:00:00+01:00",
  "terms": {"allowed_hours": 10, "hourly_rate_cents": 6000, "notice_hours": 1, "rain_counts": false,
    "night": {"from": "18:00", "to": "06:00"}, "rest_days": ["sunday"], "holidays": ["2027-01-01"]},
  "deliveries": [{"receiver": "De Molen", "terminal_id": 3, "lines": [{"goods": "wheat", "loaded_kg": 600000}]}]}'
post $SKIPPER /deliveries/1/notices '{"at": "2027-01-04T07:00:00+01:00"}'
post $SKIPPER /lines/1/slips '{"slip_number": "V-17", "kg": 599500,
  "starts_at": "2027-01-05T08:00:00+01:00", "ends_at": "2027-01-05T14:00:00+01:00"}'
post $SKIPPER /deliveries/1/stoppages '{"cause": "terminal", "note": "Crane broken",
  "starts_at": "2027-01-05T09:00:00+01:00", "ends_at": "2027-01-05T11:00:00+01:00"}'
curl -s -X PUT 127.0.0.1:8080/lines/1/shortage -H "Authorization: Bearer $SKIPPER" --json '{"kg": 500}'

post $TERMINAL /entries/1/confirm
post $TERMINAL /entries/2/confirm
post $TERMINAL /entries/3/dispute '{"reason": "The hatches were stuck."}'
post $SKIPPER /voyages/1/close
get $SKIPPER /voyages/1/statement    # 360 euros agreed, and 120 disputed
post $ADMIN_TOKEN /entries/3/ruling '{"outcome": "upheld", "reason": "The crane ran again at ten.",
  "ends_at": "2027-01-05T10:00:00+01:00"}'
get $ADMIN_TOKEN /reports/terminals  # 420 euros unpaid
post $SKIPPER /claims/1/payments '{"cents": 42000, "reference": "Bank 1"}'
get $SKIPPER /claims                 # 420 euros paid, and nothing unpaid
```

The notice is given on Monday at 07:00, so the delivery's clock starts an hour later. It stops when the slip ends, on Tuesday at 14:00, since the other 500 kg are short. The night is free, which leaves 10 hours on Monday and 8 on Tuesday. The crane's 2 hours are disputed, so 16 are counted. That's 6 more than the contract allows, and at 60 euros an hour it makes 360 euros agreed and 120 disputed. The ruling upholds one of the crane's hours and frees the other, so the claim ends at 420 euros.

To deploy the service, build it with `stet release`, and start the program in out/ with `DATABASE_URL` (Postgres 14 or later) and `ADMIN_TOKEN`. `HOST` and `PORT` default to 127.0.0.1 and 8080, and `HOSTS` lists the names that it answers to. Stop any older build first, since it may count time differently.

## The rules

NOTES.md has the rules that must always hold, and the finer ones that this page leaves out.

### How time is counted

A delivery's clock starts `notice_hours` after its notice, or when unloading begins if that's sooner. It runs until all of its cargo is on a confirmed slip or short, and then stops at the end of its last slip. Once it has started, it also runs during each `terminal` stoppage on that delivery, however that's answered, but not in a gap before one. That time is a *holdup*.

Where clocks overlap, a minute goes first to a delivery that's being unloaded, then to one that has a holdup, and then to any other. Among equals it goes to the one whose clock started first, and then to the first in the contract. **So skippers should enter a `terminal` stoppage whenever a terminal keeps the barge while another receiver's clock runs,** as when its crane breaks or it refuses its cargo. Otherwise the other receiver may pay for that time.

The barge's own delays are free. So are the contract's `night`, `rest_days` and `holidays`, in Dutch time, and rain unless `rain_counts`. A disputed stoppage's time is *disputed*, and what's left is *counted*. Each delivery has a share of `allowed_hours` by weight. Its agreed amount is the hourly rate for each counted minute beyond that share, and its disputed amount is what the disputed minutes would add.

A new `terminal` stoppage gets 409 `duplicate` if it shares a minute with another of that voyage at the same terminal.

### Withdrawing a stoppage

A delivery has *signed* once it has a confirmed slip. It then *relies* on the stoppages that spare it time: a barge's delay or its terminal's free rain while its clock runs, and a `terminal` stoppage that keeps a minute on another delivery. Withdrawing one of those is refused with `delay_relied_on`, unless that delivery's terminal has released it. Only the stoppage's own terminal can release it. Another terminal agrees by releasing its slips, which the skipper withdraws first.

A delivery isn't spared the time that it has *taken over*, by a confirmed and unreleased `terminal` stoppage of its own. So to mend a stoppage that's on the wrong terminal's delivery, enter it on the right one, and withdraw the wrong one once the right one is confirmed.

### Rulings

The association can rule once on a disputed entry, also after closing, or on one that has been unanswered for 168 hours. It sends an `outcome` and a `reason`. `rejected` concedes a stoppage, and withdraws a notice or a slip. `upheld` confirms the entry, and may narrow it with a later `at` for a notice, a lower `kg` for a slip, or a `starts_at` or `ends_at` within a slip's or a stoppage's own.

The entry still shows what was entered, beside its `ruling`, but time and cargo go by it *as ruled*. The kilograms that are taken off a slip need another slip or a shortage, and the time that's taken off a stoppage is conceded. A closed voyage's claims follow at once, and payments stay.

### Two voyages of one barge

Closing is refused with `overlapping_voyage` if a minute that's counted or disputed on the voyage, even within its allowed hours, is also counted or disputed on a closed voyage of the same skipper and barge. The error names that voyage. Two names are one barge's if they have the same letters and digits, in any case but with the same accents.

To get past the refusal, find the shared time on the two statements, enter it as a `barge` stoppage on the open voyage, and close once its terminal has answered.

### Correcting a reference or a barge

A skipper can correct a voyage's `reference` and its `barge`, even after closing and payment, and needs no terminal's consent. The rest of a contract can't be edited. A closed voyage that's moved to another barge is compared with that barge's closed voyages, as in closing.

## Routes

| Who | Route | What it does |
|-|-|-|
| Association | `GET`, `POST /accounts` | Lists or adds a `skipper`, a `terminal` or an `association` account |
| | `POST /accounts/:id/token` | Gives it a new bearer token, and ends the last. Account 1 is refused, since its only token is `ADMIN_TOKEN` |
| | `GET /reports/terminals` | Undelivered and short kilograms, unpaid and disputed cents, and entries `awaiting_ruling`, by terminal |
| | `GET /reports/undelivered?terminal_id=` | The cargo lines that aren't accounted for |
| | `GET /reports/disputes?terminal_id=` | The entries that are open to a ruling, each with its `voyage_id`, `reference`, `barge`, `terminal_id` and `receiver` |
| | `POST /entries/:id/ruling` | Upholds, narrows or rejects one of those |
| Skipper | `POST /voyages` | Enters a contract. `notice_hours`, `night`, `rest_days` and `holidays` may be left out |
| | `PATCH /voyages/:id` | Corrects the `reference` or the `barge` of an open or a closed voyage |
| | `DELETE /voyages/:id` | Deletes an open voyage whose entries have all been withdrawn |
| | `POST /deliveries/:id/notices`, `/stoppages` | Enters a notice, or a stoppage whose `cause` is `barge`, `rain` or `terminal` |
| | `POST /lines/:id/slips`, `PUT /lines/:id/shortage` | Enters an unloading slip, or sets the shortage |
| | `POST /entries/:id/withdraw` | Withdraws an unanswered or released entry, or a disputed notice or slip, but no stoppage that's relied on |
| | `POST /entries/:id/concede` | Gives up a disputed stoppage's time |
| | `POST /voyages/:id/close` | Issues a claim for each delivery, under its id |
| | `POST /claims/:id/payments`, `DELETE /payments/:id` | Records a payment of `cents` with a `reference`, or deletes one |
| Terminal | `POST /entries/:id/confirm`, `/dispute` | Answers an entry. One that's disputed can be confirmed later |
| | `POST /entries/:id/release` | Lets the skipper withdraw an answered entry |
| Each, for their own part | `GET /voyages`, `/voyages/:id`, `/voyages/:id/statement` | Contracts, and each delivery's cargo, timesheet and price |
| | `GET /entries?voyage_id=&status=` | Entries. A terminal finds its work with `status=pending` |
| | `GET /claims?voyage_id=&terminal_id=&only_unpaid=`, `/claims/:id/payments` | Claims and their payments |
| | `GET /terminals` | Every terminal's id and name |

Times are RFC 3339, in whole minutes, between the loading and now. A list takes `limit` and `after`, and replies with `items` and `next`. A refusal is `{"error": …}`, usually with a `code`. Send an `Idempotency-Key` header to make a write safe to repeat, as after the 503 that a write can get when hundreds arrive in a second. A voyage was loaded in the last five years, and has up to 50 deliveries of 20 lines, and 2,000 entries.

## What's proved, and what's only tested

What's proved holds for every voyage, however odd its entries are. The proofs begin with a voyage as it was read from the database, and end with the values that are saved or shown. They don't cover the database queries, JSON, signing in, or a request that crashes.

**Time and price**

- Each timesheet has exactly the minutes that the rules give it, each rightly marked as counted, disputed or free, and its totals and amounts follow from them.
- No minute of a voyage is charged to two receivers, and each minute in which a clock runs goes to one of them.
- A receiver is only charged for time on its own clock. Nights, holidays and the barge's delays never have a price, and disputed or conceded time is never in the agreed amount.
- During one delivery's holdup, another has a minute only if it's being unloaded or has a holdup too.
- An unconfirmed notice or slip changes nobody's time or price, and nor does a voyage's reference or barge.
- The shares of the allowed time add up to the contract's, and each is within a minute of exact.

**Answers, withdrawals and rulings**

- Rulings apart, only a terminal confirms, disputes or releases an entry, and only a skipper concedes or withdraws one. A confirmed or conceded entry changes status only if it's released and then withdrawn. A skipper alone can end a dispute about a stoppage only by conceding it.
- No stoppage is withdrawn while it's relied on. So at that moment, a withdrawal charges a signed delivery for no new minute, unless its terminal released the stoppage or it has taken that minute over. Once all of its cargo is on confirmed slips or short, changing shortages or the barge's delays can't get around that.
- Nobody relies on an open voyage's `terminal` stoppage once another delivery has taken over all of its time as a holdup, provided that no other has such a stoppage then.
- A ruling is only made on an entry that's open to one. It settles the entry, never widens it, and is never rewritten. One on a stoppage changes no other terminal's timesheet or amounts.

**Closing and claims**

- A voyage closes only when all of its cargo is accounted for, every entry is answered, and only stoppages are in dispute. Each claim is then saved with the statement's amounts, which time doesn't change.
- After closing, only a disputed stoppage can change. That moves no other terminal's amounts, never lowers an agreed amount, and raises one only by what was in dispute.
- A voyage doesn't close, and a closed one doesn't move to another barge, if it shares a counted or disputed minute with a closed voyage that was found for that barge. A correction saves the values that were sent.
- A terminal's statement has only its own deliveries. Apart from their share of the allowed hours, other terminals affect it only by which minutes they take, and by when the barge was delayed.

**The database also checks** at each commit that no more is unloaded than was loaded, and no more paid than is agreed. It refuses to undo a settled entry without a release, to change a ruling, to reopen a voyage, or to lower or delete an agreed claim.

**Only tested**

- That each request reads and writes the right rows, and reaches only its caller's, and that only the association can rule. Every route is tried between two voyages' parties, and between two terminals of one voyage. Timing and the gaps in ids aren't looked at.
- That a valid request is accepted, which code a refusal has, and that a ruling saves the values and the status that were asked for.
- Finding a barge's other voyages, and telling which names are one barge's.
- Refusing a repeated `terminal` stoppage, weighing the deliveries for their shares, a statement's cargo rows, and the reports.
- The Dutch time zone's data. A separate, slow model checks drawn voyages through both changes of the clocks.
- That voyages which an older build closed keep their statements and claims.
- Requests that arrive together, lost replies, and crashes during closing.
- That the largest voyages work, which the scripts in test/ take through the built program.

## Known limits

**A signed delivery's amount can still rise without its terminal's word**

- A shortage, a notice, a slip or a ruling on another delivery can change that one's clock, and so pass its time on.
- Until a delivery's last slip is signed, a skipper can record its cargo as short, withdraw a later stoppage, and take the shortage back. The terminal's remedy is to dispute the next slip.
- If a delivery's clock started first, its own unanswered `terminal` stoppage lets the skipper withdraw another delivery's, and after that its own. That delivery still pays only for time on its own clock.

**Stoppages and disputes**

- A release can't be taken back, and it outlasts a slip that's confirmed later. A terminal that has released both the rain and a barge's delay pays for that time.
- A misplaced stoppage can't be withdrawn after closing, or while a signed delivery would gain time that it hasn't taken over. If it has been answered, it needs its own terminal's release. Between two deliveries at one terminal, it has to be withdrawn before the right one can be entered.
- Conceded or rejected rain frees its time even under a confirmed `terminal` stoppage, and so does a repeated `terminal` stoppage that an older build accepted.
- Where rain doesn't count, disputed rain shows a disputed amount that no ruling can award, since it's free whether it's upheld or rejected. Where rain counts, rejecting it makes its time free, so a terminal gains by disputing it.
- An open voyage's statement shows an unanswered stoppage's time as agreed, though the voyage can't close until it's answered.
- A contract's free time applies to the whole stay, so one that says "once on demurrage, always on demurrage" can't be entered.

**Two voyages can still charge the same minutes**

- Other skippers' voyages are never compared, and a barge's delay frees only the voyage that it's entered on.
- A name with other letters is another barge, as "ms Hoop" is beside "Hoop". So is one whose letters only look the same, as with a zero for an O, or a Cyrillic о. On the other hand, "Hoop 1-2" and "Hoop 12" are taken for one barge.
- A skipper can move a closed voyage to another barge, and then close a second with the same time. No history of names is kept.
- Voyages with look-alike names that an older build closed keep their claims, even for the same minutes.

**Records and trust**

- A closed voyage keeps a wrong barge's name if the right barge has charged for some of its time, unless that time is in dispute and is conceded.
- A skipper alone can delete an open voyage once its entries are withdrawn or rejected. Its undelivered cargo, shortages and rulings then leave the association's view.
- A deleted payment leaves no trace.
- A slip or a payment counts twice if its number is typed differently, as "V-17" and "v-17" are. Two terminals can also have the same name.
- Any association account can give itself a skipper's token and a terminal's, and so act as both sides. An entry doesn't show who answered it.
- A terminal can learn a little of the others. A gap in its timesheet shows that the barge was delayed or busy elsewhere, its share of the hours shows roughly what the other cargo weighs, and a gap in ids shows that other rows exist.
- When connections to the database were cut on purpose, a few requests got 500 in place of 503, for a reason that wasn't found. Repeating them under an `Idempotency-Key` was safe.
- Voyages, withdrawn entries and payments have no quota, since the association chooses who gets an account.
