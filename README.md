# Barge waiting time claims

An HTTP service on Postgres that works out which receiver of a part cargo owes a barge for waiting. A skipper enters the contract and what happened, the terminals confirm or dispute it, and the association rules on what they don't settle. It also sees undelivered cargo and unpaid claims by terminal. NOTES.md has the finer rules.

## Running it

Build it with `stet release`, and start the program in out/ with `DATABASE_URL` (Postgres 14 or later) and `ADMIN_TOKEN`, which is the association's token. `HOST` and `PORT` default to 127.0.0.1 and 8080, and `HOSTS` lists the names that it answers to. Stop any older build before you start a new one, since they may count time differently. To try it on a development database:

    export ADMIN_TOKEN=$(openssl rand -hex 16)
    stet run

Then, in a shell that has the same `ADMIN_TOKEN`:

```sh
post() { curl -s "127.0.0.1:8080$2" -H "Authorization: Bearer $1" --json "${3:-}"; echo; }
get() { curl -s "127.0.0.1:8080$2" -H "Authorization: Bearer $1"; echo; }

post $ADMIN_TOKEN /accounts '{"name": "Ann de Vries", "role": "skipper"}'
post $ADMIN_TOKEN /accounts '{"name": "Veghel", "role": "terminal"}'
SKIPPER=$(post $ADMIN_TOKEN /accounts/2/token | cut -d'"' -f4)
TERMINAL=$(post $ADMIN_TOKEN /accounts/3/token | cut -d'"' -f4)

post $SKIPPER /voyages '{
  "reference": "27-01", "barge": "Vertrouwen", "loaded_at": "2027-01-02T10:00:00+01:00",
  "terms": {"allowed_hours": 10, "hourly_rate_cents": 6000, "notice_hours": 1, "rain_counts": false,
    "night": {"from": "18:00", "to": "06:00"}, "rest_days": ["sunday"], "holidays": ["2027-01-01"]},
  "deliveries": [{"receiver": "De Molen", "terminal_id": 3, "lines": [{"goods": "wheat", "loaded_kg": 600000}]}]}'
post $SKIPPER /deliveries/1/notices '{"at": "2027-01-04T07:00:00+01:00"}'
post $SKIPPER /lines/1/slips '{"slip_number": "V-17", "kg": 599500,
  "starts_at": "2027-01-05T08:00:00+01:00", "ends_at": "2027-01-05T14:00:00+01:00"}'
post $SKIPPER /deliveries/1/stoppages '{"cause": "terminal", "note": "Crane broken",
  "starts_at": "2027-01-05T09:00:00+01:00", "ends_at": "2027-01-05T11:00:00+01:00"}'
curl -s -X PUT 127.0.0.1:8080/lines/1/shortage -H "Authorization: Bearer $SKIPPER" --json '{"kg": 500}'

post $TERMINAL /entries/1/confirm
post $TERMINAL /entries/2/confirm
post $TERMINAL /entries/3/dispute '{"reason": "The hatches were stuck."}'
post $SKIPPER /voyages/1/close
get $SKIPPER /voyages/1/statement    # 360 euros agreed, and 120 disputed
post $ADMIN_TOKEN /entries/3/ruling '{"outcome": "upheld", "reason": "The crane ran again at ten.",
  "ends_at": "2027-01-05T10:00:00+01:00"}'
get $ADMIN_TOKEN /reports/terminals  # 420 euros unpaid
```

## How time is counted

A *delivery* is the cargo for one receiver at one terminal. Its clock starts `notice_hours` after its arrival notice, or when unloading begins if that's sooner. It runs until all of its cargo is on a confirmed slip or recorded as a shortage, and then stops at the end of its last slip. Once it has started, it also runs during each `terminal` stoppage on that delivery, however that's answered, but not in a gap before one.

Where clocks overlap, a minute goes first to a delivery that's being unloaded, then to one that has such a stoppage, and then to any other. Among equals it goes to the one whose clock started first. **So skippers should enter a `terminal` stoppage whenever a terminal keeps the barge while another receiver's clock runs,** as when its crane breaks or it refuses its cargo. Otherwise the other receiver may pay for that time. A voyage that was closed before stoppages could move a minute keeps its statement and its claims.

The barge's own delays are free. So are the contract's `night`, `rest_days` and `holidays`, in Dutch time, and rain unless `rain_counts`. Each delivery has a share of `allowed_hours` by weight, and pays the hourly rate for each counted minute beyond it. The time of a disputed stoppage is left out, and `disputed_cents` is what it would add. A statement is provisional until the voyage is closed.

A new `terminal` stoppage gets 409 `duplicate` if it shares a minute with another of that voyage at the same terminal. That goes by the times as entered, and leaves out only withdrawn ones. Any other refusal comes first. Overlaps that were stored before this rule stay, and rain is never refused for one. So giving up such a copy, or rain, still frees the time of a confirmed stoppage under it.

### Withdrawing a stoppage

Withdrawing a stoppage is refused with `delay_relied_on` while a delivery that has a confirmed slip relies on it, unless that delivery's terminal has released it. Only the stoppage's own terminal can release it. Another terminal agrees by releasing its slips, which the skipper withdraws first.

| Stoppage | Such a delivery relies on it if |
|-|-|
| A barge's delay | Any of its minutes is on the delivery's clock, even one that's free anyway or another delivery's |
| Rain that doesn't count | The same, for the deliveries at its terminal |
| `terminal` | The delivery's timesheet would gain a minute without it, even a free one. That's judged both as the voyage stands and as though all undelivered cargo were short |

That last test leaves out time that the delivery has *taken over*, by a confirmed, unreleased `terminal` stoppage of its own. If a ruling narrowed that, only the upheld part serves. So to mend a stoppage that's on the wrong terminal's delivery, enter it on the right one, and withdraw the wrong one once the right one is confirmed.

These limits remain:

- Until a delivery's last slip is signed, a change of shortages can still let a stoppage be withdrawn that costs it later. Its terminal's remedy is to dispute the next slip.
- A signed claim can still rise with no stoppage withdrawn, if a shortage, a notice or a slip changes another delivery's clock.
- If the signed delivery's clock started first, a skipper can enter a `terminal` stoppage on it, withdraw another delivery's for the same time, and then withdraw the new one. That delivery still pays only for time on its own clock.
- A release can't be taken back. Once a terminal has released both the rain and a barge's delay, it pays for that time.
- A misplaced stoppage can't be withdrawn after closing, or while a signed delivery would gain time that it hasn't taken over. If it has been answered, it needs its own terminal's release. Between two deliveries at one terminal, it has to be withdrawn before the right one can be entered.

### Rulings

The association can rule on a disputed entry, also after closing, and on an unanswered one from 168 hours after it was entered. Any other gets 409: `voyage_closed` if its voyage is closed, else `too_early` if it's unanswered, else `wrong_status`. A ruling has an `outcome`, and a `reason` of up to 500 characters.

`rejected` concedes a stoppage, so that its time is free, and withdraws a notice or a slip. `upheld` confirms the entry, and may narrow it:

| Entry | It takes | Effect |
|-|-|-|
| Notice | A later `at`, up to now | The notice counts from then |
| Slip | A lower `kg`, and a `starts_at` or `ends_at` within its own | Clocks and cargo go by these. The kilograms taken off need another slip or a shortage |
| Stoppage | A `starts_at` or `ends_at` within its own | The rest is conceded. A `terminal` stoppage still shows where the barge lay for all of its time, and a barge's delay stays free for all of it |

A value may equal the entered one. One that widens the entry, leaves no time, doesn't fit its kind or comes with `rejected` gets 400.

The entry still shows what was entered, and has a `ruling` with what was sent, `ruled_by` and `ruled_at`. A closed voyage's claims follow at once, and payments stay. An entry has one ruling at most, and any earlier release lapses. To undo one, on an open voyage, the terminal releases the entry afresh and the skipper withdraws it.

### Two voyages of one barge

Closing is refused with `overlapping_voyage` if a minute that's counted or disputed on the voyage, even within its allowed hours, is also counted or disputed on a closed voyage of the same skipper and barge. The error names that voyage. Barge names match if they have the same letters and digits. Case doesn't count, and accents do. Names with no letter or digit match if they differ only in spaces at either end.

To get past it, find the shared time on the two statements, enter it as a `barge` stoppage on the open voyage, and close once its terminal has answered. These limits remain:

- Other skippers' voyages are never compared, and a delay frees only the voyage that it's entered on.
- A name with other letters is another barge, as "ms Hoop" is beside "Hoop". So is one whose letters only look the same, as with a zero for an O, or a Cyrillic о.
- Two barges of one skipper whose names differ only in punctuation, such as "Hoop 1-2" and "Hoop 12", are taken for one.
- Look-alike voyages that were closed under the older comparison keep their claims, even for the same minutes.

### Correcting a reference or a barge

`PATCH /voyages/:id` takes a `reference`, a `barge` or both, each of up to 100 characters and not blank, and replies with the voyage. It works after closing and payment too, and needs no terminal's consent. The new values show at once in voyages, claims and reports, and no history is kept. The rest of a contract can't be edited.

A reference that another of the skipper's voyages has gets 409 `duplicate`. A closed voyage that's moved to another barge is compared with that barge's closed voyages, as in closing, and gets 409 `overlapping_voyage` if they share time. A refused correction changes neither field.

## Routes

| Who | Route | What it does |
|-|-|-|
| Association | `GET`, `POST /accounts` | Lists or adds a `skipper`, a `terminal` or an `association` account |
| | `POST /accounts/:id/token` | Gives it a new bearer token, and ends the last. Account 1 is refused, since its only token is `ADMIN_TOKEN` |
| | `GET /reports/terminals` | Undelivered and short kilograms, unpaid and disputed cents, and entries `awaiting_ruling`, by terminal |
| | `GET /reports/undelivered?terminal_id=` | The cargo lines that aren't accounted for |
| | `GET /reports/disputes?terminal_id=` | The entries that are open to a ruling, each with its `voyage_id`, `reference`, `barge`, `terminal_id` and `receiver` |
| | `POST /entries/:id/ruling` | Upholds, narrows or rejects one of those |
| Skipper | `POST /voyages` | Enters a contract. `notice_hours`, `night`, `rest_days` and `holidays` may be left out |
| | `PATCH /voyages/:id` | Corrects the `reference` or the `barge` of an open or a closed voyage |
| | `DELETE /voyages/:id` | Deletes an open voyage whose entries have all been withdrawn |
| | `POST /deliveries/:id/notices`, `/stoppages` | Enters a notice, or a stoppage whose `cause` is `barge`, `rain` or `terminal` |
| | `POST /lines/:id/slips`, `PUT /lines/:id/shortage` | Enters an unloading slip, or sets the shortage |
| | `POST /entries/:id/withdraw` | Withdraws an unanswered or released entry, or a disputed notice or slip, but no stoppage that's relied on |
| | `POST /entries/:id/concede` | Gives up a disputed stoppage's time |
| | `POST /voyages/:id/close` | Issues a claim for each delivery, under its id. All cargo must be accounted for, every entry answered, no notice or slip in dispute, and no time shared with a closed voyage of the barge |
| | `POST /claims/:id/payments`, `DELETE /payments/:id` | Records a payment of `cents` with a `reference`, or deletes one |
| Terminal | `POST /entries/:id/confirm`, `/dispute` | Answers an entry. One that's disputed can be confirmed later |
| | `POST /entries/:id/release` | Lets the skipper withdraw an answered entry |
| Each, for their own part | `GET /voyages`, `/voyages/:id`, `/voyages/:id/statement` | Contracts, and each delivery's cargo, timesheet and price |
| | `GET /entries?voyage_id=&status=` | Entries. A terminal finds its work with `status=pending` |
| | `GET /claims?voyage_id=&terminal_id=&only_unpaid=`, `/claims/:id/payments` | Claims and their payments |
| | `GET /terminals` | Every terminal's id and name |

Times are RFC 3339, in whole minutes, between the loading and now. A list takes `limit` and `after`, and replies with `items` and `next`. A refusal is `{"error": …}`, usually with a `code`. Send an `Idempotency-Key` header to make a write safe to repeat, as after the 503 that a write can get when hundreds arrive in a second. A voyage was loaded in the last five years, and has up to 50 deliveries of 20 lines, and 2,000 entries.

## What's proved, and what isn't

The proofs begin at a voyage's rows as they were read from the database, and end at the values that are handed back to it or put in a statement. They don't cover SQL, JSON, sign-in or a call that panics. So it's only tested that a request reads the right rows, that callers reach only their own, and that a valid write is accepted. src/rules.stet says the rules of "How time is counted" for one minute, and calls none of the code that's proved against it.

**Proved of the time and its price,** for any one voyage:

- A delivery's timesheet has exactly the minutes that those rules give it, each rightly marked as counted, disputed or free, and its totals add them up. That covers the clocks, the stoppages, what rulings leave of them, and the nights, rest days and holidays.
- Its agreed amount is the cost of its counted minutes beyond its share, to the cent below. Its disputed amount is what the disputed minutes would add.
- No minute is charged to two receivers, and each minute in which a clock runs goes to one of them. No minute of a night, a holiday or a barge's delay is priced for anyone.
- An agreed amount is never more than the cost of the receiver's own clock time, less its share, the barge's delays, the time that the contract leaves out, and its terminal's disputed or conceded stoppages.
- During a `terminal` stoppage on a delivery whose clock has started, another delivery has a minute only if it's being unloaded or has such a stoppage too. Voyages that were closed before this rule keep the old one, and recognizing them is only tested.
- A notice or a slip that isn't confirmed changes nobody's time or price.
- No stoppage is withdrawn while it's relied on, and the test for that is exactly the one in "Withdrawing a stoppage".
- At the moment that a stoppage is withdrawn, it costs nothing to a delivery that has a confirmed slip, unless that delivery's terminal released it. The delivery gains no counted or disputed minute but those that it has taken over. If it has taken over none, its agreed amount doesn't rise, and nor do its agreed and disputed amounts together.
- Once none of that delivery's cargo is undelivered, the same holds whatever shortages and barge's delays there were at the withdrawal, and whatever there are afterwards. The proof takes the other entries to be the same, and the stoppage to lie in the past.
- Nobody relies on an open voyage's past `terminal` stoppage once another delivery, whose clock had started, has taken over all of its time, provided that no other has such a stoppage then.
- The shares of the allowed time add up to the contract's, and each is within a minute of exact. Weighing the deliveries and saving their shares is only tested.

**Proved of closing and claims:**

- The test for closing passes exactly when each line's confirmed slips and shortage equal its load, and no entry is unanswered or in a dispute other than about a stoppage. Claims are issued only once it has passed.
- Claims are issued only if the voyage shares no counted or disputed minute with the closed voyages that were found for its barge, and a voyage that's named in a refusal does share one. No answer or ruling after closing gives a free minute a price. Finding those voyages, by skipper, name and time, is only tested.
- Closing saves a claim for each delivery with its agreed and disputed amounts, and a statement shows the same ones. Once all cargo is accounted for, they don't depend on when they're worked out.
- After closing, an answer or a ruling can only change a disputed stoppage, and can only withdraw rain. It moves no other terminal's amounts, never lowers an agreed amount, and raises one only by what was in dispute. The claims at the stoppage's own terminal are then saved again.
- A confirmed or conceded entry changes status only by a withdrawal after a release.
- A skipper acting alone can end a dispute about a stoppage only by conceding it.
- Rulings apart, only a terminal can confirm, dispute or release an entry, and only a skipper can concede or withdraw one.

So a saved claim equals the statement, provided that the SQL is right and that transactions are serializable, which are only tested.

**Proved of rulings:**

- A ruling is saved only on an entry that's disputed, or has been unanswered for 168 hours. It settles the entry, ends any release, and leaves what was entered as it was.
- No later answer or ruling rewrites a ruling. Its entry can still be withdrawn after a new release, and deleting an open voyage deletes its rulings.
- A ruling's times and weight pass their test exactly if "Rulings" above allows them, so no ruling widens its entry.
- A ruling on a stoppage changes neither the timesheet nor the price of a delivery at another terminal, whether the voyage is open or closed. One on a notice or a slip can change both.

The rest is only tested: that only the association can rule, that `upheld` and `rejected` each give the right status, that the values which were sent are the ones saved, and which code a refusal has.

**Proved of corrections:**

- A voyage's reference and barge have no effect on any delivery's timesheet or price.
- The values that are saved are those that were sent, and one that's left out stays.
- A closed voyage moves to another barge only if it passes closing's test for shared time. Telling whether a name is another barge's, and finding the voyages to compare, are only tested.

That the SQL writes nothing else, that a valid correction is accepted, and that a refused one is rolled back, are only tested.

**Proved of a terminal's statement:** it has only its own deliveries, and is never refused once the voyage has been read. Other terminals affect a delivery's statement in just two ways: which minutes are that delivery's, and when the barge was delayed. The proof leaves out the delivery's share of the allowed hours, which depends on the weight of the other cargo. NOTES.md says what a terminal can learn from these.

**Checked by the database at each commit:**

- A line's slips, as ruled, and its shortage never exceed its load, and equal it on a closed voyage.
- Closing gives each delivery a claim, and there's none before that. A closed voyage isn't reopened, and of its own fields only the reference and the barge change. It gets no new entry, and no entry of it changes but a disputed stoppage. Of those, only rain is withdrawn.
- A confirmed or conceded entry changes status only by a withdrawal after a release, and only a withdrawn entry is deleted.
- A ruling is added only to an unanswered or disputed entry, which it settles and doesn't widen, and it's never changed.
- A claim isn't deleted, its agreed amount never falls, its agreed and disputed amounts together never rise, and its payments never exceed what's agreed.

**Only tested:**

- The Dutch time zone's data, and the cargo rows of a statement. A slow model checks timesheets, totals, prices and cargo balances on drawn contracts, through both changes of the clocks.
- Which names are one barge's, on drawn spellings.
- Who may see and do what, beyond what's proved above. Every route is tried between two voyages' parties, and between two terminals of one voyage. Timing and the gaps in ids aren't looked at.
- That a `terminal` stoppage is refused exactly if it repeats another's time.
- That voyages which an older build closed keep their statements and claims.
- The reports, the SQL, lost replies, and crashes during closing.
- Races. Closing is overlapped with seven other writes, at 25 offsets each and in varied orders of tasks, and with the closing of a voyage that shares its time. A ruling is overlapped with an answer, a withdrawal and another ruling, a correction with a closing, a new contract and another correction, and a `terminal` stoppage with one that shares its time.
- Size. test/largest.py takes four of the largest contracts through the built program: one full of slips, one of disputed stoppages, one that overlaps that, and one of narrowed stoppages. test/largest_withdrawal.py takes a fifth, whose stoppage is taken over in 1,948 parts.
