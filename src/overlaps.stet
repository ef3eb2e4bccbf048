// A barge is in one place at a time, so two of its voyages can't both put a price on a minute.
import error
import server/db { Tx }
import server/row_ids { Id }
import ./access { Skipper, Voyages }
import ./barges
import ./ledger { Ledger }
import ./minutes { Span }
import ./rules
import ./runs
import ./voyages { Voyage }

// Fails if the voyage shares a counted or disputed minute with another closed one of its barge.
pub fn check(edit tx: Tx, skipper: Skipper, books: Ledger, now: Moment) {
  // Each voyage that's found is compared, and a refusal names one that does share a minute.
  claim if succeeds {
    last closed_around returned found and every it in found {
      any has_priced(_, _, id, _, _) returned false { id == it.id }
    }
  }

  claim before refusal(named) { last has_priced(_, _, named.id, _, _) returned true }
  claim before closed_around(_, _, voyage, spans) {
    identical(voyage, books.voyage) and is_priced_time(spans, books, now)
  }

  claim before has_priced(_, _, _, spans, _) { is_priced_time(spans, books, now) }

  own = priced_time(books, now)
  for closed in closed_around(edit tx, skipper, books.voyage, own) {
    if has_priced(edit tx, skipper, closed.id, own, now) { fail refusal(closed) }
  }
}

// Whether a voyage has counted or disputed any minute of the spans.
fn has_priced(edit tx: Tx, skipper: Skipper, id: Id<Voyages>, spans: [Span], now: Moment) -> Bool {
  claim if succeeds {
    last ledger.load(_, _, id) returned books
      and result == any minute: Int {
        minutes.is_in(spans, minute) and rules.is_priced_for_anyone(books, now, minute)
      }
  }

  taken = priced_time(ledger.load(edit tx, skipper.party, id), now)
  minutes.find_shared(spans, taken) is not none
}

fn refusal(closed: Voyage) -> error.Error {
  error.with_sentence(
    error.conflict(code: "overlapping_voyage"),
    `Voyage {reference} has counted or disputed some of the same time.`,
    [("reference", closed.reference)],
  )
}

spec fn is_priced_time(spans: [Span], books: Ledger, now: Moment) -> Bool {
  every minute: Int {
    minutes.is_in(spans, minute) == rules.is_priced_for_anyone(books, now, minute)
  }
}

fn priced_time(books: Ledger, now: Moment) -> List<Span> {
  claim is_priced_time(result, books, now)

  var spans = List<Span>()
  for at, reckoning in books.reckon(now) {
    invariant every minute: Int {
      minutes.is_in(spans, minute)
        == any holder in 0..at { rules.is_priced(books, now, holder, minute) }
    }

    runs.add_priced(edit spans, reckoning.runs)
  }

  spans
}

// The other closed voyages of the same skipper and barge that could have a minute of the spans. A
// closed voyage's clocks only run between its first entry and its last.
fn closed_around(edit tx: Tx, skipper: Skipper, voyage: Voyage, spans: [Span]) -> List<Voyage> {
  from = spans.map(span => span.from).min() else return []
  to = spans.map(span => span.to).max() else return []
  party = skipper.party
  found = tx.all<Voyage>("""
    select * from {access.voyages(party)}
    where closed_at is not null and id <> {voyage.id} and id in (
      select delivery.voyage_id from {access.entries(party)}
      join {access.deliveries(party)} on delivery.id = entry.delivery_id
      where entry.status <> 'withdrawn'
      group by delivery.voyage_id
      having min(entry.starts_at) < {minutes.start_of(to)}
        and max(entry.ends_at) > {minutes.start_of(from)})
    order by id
    """)

  found.filter(it => barges.is_same_barge(it.barge, voyage.barge))
}

// That's why `closed_around` may go by the entries.
pub proof fn priced_time_is_between_entries(books: Ledger, now: Moment, minute: Int) {
  require rules.is_all_accounted_for(books), rules.is_priced_for_anyone(books, now, minute)
  require every it in books.entries { rules.is_within_bounds(it) }
  claim any it in books.entries { it.status != :withdrawn and rules.start_of(it) <= minute }
  claim any it in books.entries { it.status != :withdrawn and minute < rules.end_of(it) }
}
