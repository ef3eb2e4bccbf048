# Barge waiting time claims

An HTTP service on Postgres that works out which receiver of a part cargo owes a barge for waiting. A skipper enters the contract and what happened, the terminals confirm or dispute it, and the association sees undelivered cargo and unpaid claims by terminal. NOTES.md has the open questions and the finer rules.

## Running it

Build it with `stet release`, and start the program in out/ with `DATABASE_URL` (Postgres 14 or later) and `ADMIN_TOKEN`, which is the association's token. `HOST` and `PORT` default to 127.0.0.1 and 8080, and `HOSTS` lists the names that it answers to. To try it on a development database:

    export ADMIN_TOKEN=$(openssl rand -hex 16)
    stet run

Then, in a shell that has the same `ADMIN_TOKEN`:

```sh
post() { curl -s "127.0.0.1:8080$2" -H "Authorization: Bearer $1" --json "${3:-}"; echo; }
get() { curl -s "127.0.0.1:8080$2" -H "Authorization: Bearer $1"; echo; }

post $ADMIN_TOKEN /accounts '{"name": "Ann de Vries", "role": "skipper"}'
post $ADMIN_TOKEN /accounts '{"name": "Veghel", "role": "terminal"}'
SKIPPER=$(post $ADMIN_TOKEN /accounts/2/token | cut -d'"' -f4)
TERMINAL=$(post $ADMIN_TOKEN /accounts/3/token | cut -d'"' -f4)

post $SKIPPER /voyages '{
  "reference": "27-01", "barge": "Vertrouwen", "loaded_at": "2027-01-02T10:00:00+01:00",
  "terms": {"allowed_hours": 10, "hourly_rate_cents": 6000, "notice_hours": 1, "rain_counts": false,
    "night": {"from": "18:00", "to": "06:00"}, "rest_days": ["sunday"], "holidays": ["2027-01-01"]},
  "deliveries": [{"receiver": "De Molen", "terminal_id": 3, "lines": [{"goods": "wheat", "loaded_kg": 600000}]}]}'
post $SKIPPER /deliveries/1/notices '{"at": "2027-01-04T07:00:00+01:00"}'
post $SKIPPER /lines/1/slips '{"slip_number": "V-17", "kg": 599500,
  "starts_at": "2027-01-05T08:00:00+01:00", "ends_at": "2027-01-05T14:00:00+01:00"}'
post $SKIPPER /deliveries/1/stoppages '{"cause": "terminal", "note": "Crane broken",
  "starts_at": "2027-01-05T09:00:00+01:00", "ends_at": "2027-01-05T11:00:00+01:00"}'
curl -s -X PUT 127.0.0.1:8080/lines/1/shortage -H "Authorization: Bearer $SKIPPER" --json '{"kg": 500}'

post $TERMINAL /entries/1/confirm
post $TERMINAL /entries/2/confirm
post $TERMINAL /entries/3/dispute '{"reason": "The hatches were stuck."}'
post $SKIPPER /voyages/1/close
get $SKIPPER /voyages/1/statement    # 360 euros agreed, and 120 disputed
get $ADMIN_TOKEN /reports/terminals
```

## How time is counted

A *delivery* is the cargo for one receiver at one terminal. Its clock starts `notice_hours` after its arrival notice, or when unloading begins if that's sooner. It runs while any of its cargo is aboard, and then stops at the end of its last slip. Where clocks overlap, a minute goes to the delivery that's being unloaded, or else to the one whose clock started first.

The barge's own delays are free. So are the contract's `night`, `rest_days` and `holidays`, in Dutch time, and rain unless `rain_counts`. Each delivery has a share of `allowed_hours` by weight, and pays the hourly rate for each counted minute beyond it. The time of a disputed stoppage is left out, and `disputed_cents` is what it would add. A statement is provisional until the voyage is closed.

## Routes

| Who | Route | What it does |
|-|-|-|
| Association | `GET`, `POST /accounts` | Lists or adds a `skipper`, a `terminal` or an `association` account |
| | `POST /accounts/:id/token` | Gives it a new bearer token, and ends the last |
| | `GET /reports/terminals` | Undelivered and short kilograms, and unpaid and disputed cents, by terminal |
| | `GET /reports/undelivered?terminal_id=` | The cargo lines that aren't accounted for |
| Skipper | `POST /voyages` | Enters a contract. `notice_hours`, `night`, `rest_days` and `holidays` may be left out |
| | `DELETE /voyages/:id` | Deletes an open voyage whose entries have all been withdrawn |
| | `POST /deliveries/:id/notices`, `/stoppages` | Enters a notice, or a stoppage whose `cause` is `barge`, `rain` or `terminal` |
| | `POST /lines/:id/slips`, `PUT /lines/:id/shortage` | Enters an unloading slip, or sets the shortage |
| | `POST /entries/:id/withdraw` | Withdraws an unanswered or released entry, or a disputed notice or slip |
| | `POST /entries/:id/concede` | Gives up a disputed stoppage's time |
| | `POST /voyages/:id/close` | Issues a claim for each delivery, under its id. All cargo must be accounted for, every entry answered, and no notice or slip in dispute |
| | `POST /claims/:id/payments`, `DELETE /payments/:id` | Records a payment of `cents` with a `reference`, or deletes one |
| Terminal | `POST /entries/:id/confirm`, `/dispute` | Answers an entry. One that's disputed can be confirmed later |
| | `POST /entries/:id/release` | Lets the skipper withdraw an answered entry |
| Each, for their own part | `GET /voyages`, `/voyages/:id`, `/voyages/:id/statement` | Contracts, and each delivery's cargo, timesheet and price |
| | `GET /entries?voyage_id=&status=` | Entries. A terminal finds its work with `status=pending` |
| | `GET /claims?voyage_id=&terminal_id=&only_unpaid=`, `/claims/:id/payments` | Claims and their payments |
| | `GET /terminals` | Every terminal's id and name |

Times are RFC 3339, in whole minutes, between the loading and now. A list takes `limit` and `after`, and replies with `items` and `next`. A refusal is `{"error": …}`, usually with a `code`. Send an `Idempotency-Key` header to make a write safe to repeat, as after the 503 that a write can get when hundreds arrive in a second. A voyage was loaded in the last five years, and has up to 50 deliveries of 20 lines, and 2,000 entries.

## What's proved, and what isn't

**Proved,** given the deliveries' clocks, the stoppages, and which periods are nights or holidays:

- The timesheet books no minute twice and loses none. Each goes to the delivery that the rule above names, and never to one whose clock isn't running.
- A minute of the barge's delay is neither counted nor disputed time, for anyone. A minute of a disputed stoppage isn't counted time at its terminal. A booked minute counts exactly when no rule frees it or puts it in dispute.

**Also proved:**

- The shares of the allowed time add up to the contract's, and each is within a minute of exact.
- Given a delivery's totals, the agreed amount is the cost of its counted time beyond its share, to the cent below. The disputed amount is what the disputed time adds.
- The test for closing passes exactly when each line's confirmed slips and shortage equal its load, and no entry is unanswered or in a dispute other than about a stoppage.
- A confirmed or conceded entry changes status only by a withdrawal after a release. Without the terminal, a disputed stoppage can only be conceded.

**Checked by the database at each commit:** a line's slips and shortage never exceed its load, and equal it on a closed voyage. A closed voyage isn't reopened, an agreed claim never falls, and its payments never exceed it.

**Only tested:** working out the clocks from the entries, finding nights and holidays, and adding up each delivery's minutes, all against minute-by-minute models. Also who may see and do what, what's frozen after closing, the reports, the SQL, races, lost replies and crashes during closing. test/largest.py takes the largest voyage through the built program.
