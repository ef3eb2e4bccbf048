// Why a statement's totals keep within their bounds, and each minute has a holder.
part of guarantees

spec fn is_priced_among(books: Ledger, now: Moment, size: Int, minute: Int) -> Bool {
  any holder in 0..size { rules.is_priced(books, now, holder, minute) }
}

proof fn totals_add_up(books: Ledger, now: Moment, reckonings: [Reckoning], size: Int) {
  require 0 <= size <= reckonings.size
  require every holder, it in reckonings { books.is_reckoning_for(it, holder, now) }
  claim reckonings[..size].sum(it => it.used.counted + it.used.disputed)
    == minutes.count(minute => is_priced_among(books, now, size, minute))

  if size > 0 {
    totals_add_up(books, now, reckonings, size - 1)
    rules.priced_minutes(books, now, size - 1)
    minutes.counts_add(
      minute => is_priced_among(books, now, size - 1, minute),
      minute => rules.is_priced(books, now, size - 1, minute),
      minute => is_priced_among(books, now, size, minute),
    )
  }
}

// Which of the first `size` deliveries would have the minute.
spec fn leader(books: Ledger, now: Moment, minute: Int, size: Int) -> Int? {
  claim if 0 <= size <= books.deliveries.size {
    if result is some(holder) {
      0 <= holder < size
        and rules.is_clock_running(books, now, books.deliveries[holder], minute)
        and every i in 0..size {
          if rules.is_clock_running(books, now, books.deliveries[i], minute) {
            not rules.comes_before(books, books.deliveries[i], books.deliveries[holder], minute)
              and (i >= holder
                or rules.comes_before(books, books.deliveries[holder], books.deliveries[i], minute))
          }
        }
    } else {
      every i in 0..size {
        not rules.is_clock_running(books, now, books.deliveries[i], minute)
      }
    }
  }

  if not 0 < size <= books.deliveries.size { return none }
  (best, last) = (leader(books, now, minute, size - 1), books.deliveries[size - 1])
  if not rules.is_clock_running(books, now, last, minute) { return best }
  if best is some(holder)
      and not rules.comes_before(books, last, books.deliveries[holder], minute) {
    best
  } else {
    size - 1
  }
}

proof fn counted_is_beyond_dispute(books: Ledger, now: Moment, holder: Int, delivery: Delivery) {
  require 0 <= holder < books.deliveries.size, delivery == books.deliveries[holder]
  claim rules.minutes_booked(books, now, holder, :counted)
    <= minutes.count(minute => is_beyond_dispute(books, now, delivery, minute))
}
