// Whether a delivery relies on a stoppage, so that the skipper can't withdraw it.
import ./entries { Entry }
import ./ledger { Ledger }
import ./minutes { Span }
import ./rules
import ./timesheet { Gain }
import ./voyages { Delivery }

// A signer is a delivery that has a confirmed slip, and whose terminal hasn't released the
// stoppage.
fn is_signer(books: Ledger, delivery: Delivery, stoppage: Entry) -> Bool {
  claim result == rules.has_signed_with(books, delivery, stoppage)

  if stoppage.is_released and books.terminal_of(stoppage) == delivery.terminal_id { return false }
  books.entries.any(
    it => it.delivery_id == delivery.id and it.kind == :slip and it.status == :confirmed
  )
}

// The barge's delay stops every clock, and rain only those at its terminal.
fn is_on_a_signers_clock(books: Ledger, stoppage: Entry, now: Moment) -> Bool {
  claim result == rules.is_on_a_signers_clock(books, now, stoppage)

  for delivery in books.deliveries {
    if (stoppage.cause == some(:barge) or books.terminal_of(stoppage) == delivery.terminal_id)
        and is_signer(books, delivery, stoppage)
        and books.wait_for(delivery, now).runs_during(ledger.span_of(stoppage)) {
      return true
    }
  }

  false
}

// The time that each delivery would gain without the stoppage, even if it's free.
fn gains_without(books: Ledger, stoppage: Entry, now: Moment) -> List<Gain> {
  claim every gain in result { gain.holder < books.deliveries.size }
  claim every holder in 0..books.deliveries.size {
    every minute: Int {
      timesheet.has_gain(result, holder, minute)
        == rules.would_gain(books, now, stoppage, holder, minute)
    }
  }

  rest = Ledger { ..books, entries: books.entries.filter(it => it != stoppage) }
  (before, later) = (books.facts(now), rest.facts(now))
  prove every holder in 0..books.deliveries.size {
    every minute: Int {
      (timesheet.is_holder(later.waits, holder, minute)
          and not timesheet.is_holder(before.waits, holder, minute))
        == rules.would_gain(books, now, stoppage, holder, minute)
    }
  } by {
    ledger.holders_agree(books, before, now, holder, minute)
    ledger.holders_agree(rest, later, now, holder, minute)  // The same goes for the rest.
  }

  timesheet.gains(before.waits, later.waits)
}

// A delivery has taken over the time, as ruled, of its own confirmed, unreleased `terminal`
// stoppages.
fn time_taken_over(books: Ledger, delivery: Delivery) -> List<Span> {
  claim every minute: Int {
    minutes.is_in(result, minute) == rules.has_taken_over(books, delivery, minute)
  }

  var spans = List<Span>()
  for entry in books.entries {
    if entry.delivery_id != delivery.id or entry.cause != some(:terminal) { continue }
    if entry.status == :confirmed and not entry.is_released {
      spans.push(ledger.span_as_ruled(entry))
    }
  }

  spans
}

fn spares_a_signer(books: Ledger, stoppage: Entry, now: Moment) -> Bool {
  claim result == rules.spares_a_signer(books, now, stoppage)

  for gain in gains_without(books, stoppage, now) {
    delivery = books.deliveries[gain.holder]
    if is_signer(books, delivery, stoppage)
        and not minutes.covers(time_taken_over(books, delivery), gain.span) {
      return true
    }
  }

  false
}

pub fn is_relied_on(books: Ledger, stoppage: Entry, now: Moment) -> Bool {
  claim result == rules.is_relied_on(books, now, stoppage)

  match stoppage.cause else panic("a stoppage has a cause") {
    :barge => is_on_a_signers_clock(books, stoppage, now)
    :rain =>
      not books.voyage.terms.value.rain_counts and is_on_a_signers_clock(books, stoppage, now)
    :terminal => {
      // With no lines, no cargo is undelivered, so the clocks stop as if the rest were short.
      all_short = Ledger { ..books, lines: [] }
      spares_a_signer(books, stoppage, now) or spares_a_signer(all_short, stoppage, now)
    }
  }
}
