// The harm that must never be done, said of the figures that `Ledger.reckon` returns. Nothing calls
// these. They're proved for every ledger, however odd its rows are.
//
// This file has the promises about one statement, and guarantees/ those about saved claims and
// withdrawals. Two more stay beside the private code that they're about, at the ends of
// rulings.stet and statements.stet.
part guarantees/after_closing, guarantees/withdrawals
part proofs/guarantees, proofs/after_closing, proofs/withdrawals

import ./answers { is_late_answer }
import ./entries { Entry }
import ./ledger { Ledger, Reckoning }
import ./minutes
import ./pricing { Price }
import ./proofs/alike
import ./rules
import ./runs
import ./timesheet { Treatment }
import ./voyages { Delivery, Line, Voyage }

spec fn is_kept_waiting(books: Ledger, now: Moment, minute: Int) -> Bool {
  any delivery in books.deliveries { rules.is_clock_running(books, now, delivery, minute) }
}

// It's a working minute, and no entry blames the barge for it.
spec fn could_be_charged(books: Ledger, minute: Int) -> Bool {
  rules.calendar_of(books).kind_of(minute) == :working and every entry in books.entries {
    entry.cause != some(:barge)
      or entry.status == :withdrawn
      or not rules.lasts_through(entry, minute)
  }
}

// Rules 1 and 2.
pub proof fn no_minute_is_charged_twice(books: Ledger, now: Moment) {
  claim every minute: Int {
    every one in 0..books.deliveries.size {
      every other in 0..one {
        not (rules.is_priced(books, now, one, minute)
          and rules.is_priced(books, now, other, minute))
      }
    }
  }

  // So all of the receivers together never have more agreed and disputed time than there was.
  claim if books.reckon(now) returns reckonings {
    reckonings.sum(it => it.used.counted + it.used.disputed) <= minutes.count(
      minute => is_kept_waiting(books, now, minute) and could_be_charged(books, minute)
    )
  }

  if books.reckon(now) returns reckonings { totals_add_up(books, now, reckonings, reckonings.size) }
}

spec fn is_beyond_dispute(books: Ledger, now: Moment, delivery: Delivery, minute: Int) -> Bool {
  rain_counts = books.voyage.terms.value.rain_counts
  could_be_charged(books, minute)
    and rules.is_clock_running(books, now, delivery, minute)
    and every entry in books.entries {
      if rules.is_stoppage_during(entry, minute)
          and rules.terminal_of(books, entry) == some(delivery.terminal_id) {
        entry.status is :pending | :confirmed
          and rules.lasts_through_as_ruled(entry, minute)
          and (entry.cause != some(:rain) or rain_counts)
      }
    }
}

// Rules 2 to 4. A receiver's agreed amount is at most the cost of the time on its own clock, less
// its share, the barge's delays, what the contract leaves out, and what's disputed or conceded.
pub proof fn no_receiver_is_overcharged(books: Ledger, now: Moment, holder: Size) {
  require holder < books.deliveries.size

  spec delivery = books.deliveries[holder]
  spec at_most = minutes.count(minute => is_beyond_dispute(books, now, delivery, minute))
  claim if books.reckon(now) returns reckonings {
    reckonings[holder].price.agreed_cents <= rules.cost_of(books, delivery, at_most)
  }

  if books.reckon(now) returns reckonings {
    prove books.is_reckoning_for(reckonings[holder], holder, now)
    counted_is_beyond_dispute(books, now, holder, delivery)
  }
}

// That bounds a total, and this says it of each minute that a timesheet shows. It's on the
// delivery's own clock. It has no price if the barge was delayed, and isn't agreed time if it's in
// dispute.
pub proof fn no_minute_is_wrongly_charged(
  books: Ledger,
  now: Moment,
  holder: Size,
  treatment: Treatment,
  minute: Int,
) {
  require holder < books.deliveries.size

  spec delivery = books.deliveries[holder]
  claim if books.reckon(now) returns shown
      and runs.has_minute(shown[holder].runs, treatment, minute) {
    rules.is_clock_running(books, now, delivery, minute)
      and (treatment is not :counted | :disputed or could_be_charged(books, minute))
      and (treatment != :counted or is_beyond_dispute(books, now, delivery, minute))
  }
}

// Nor does the skipper lose a minute, however the deliveries' clocks overlap or tie.
pub proof fn no_minute_is_lost(books: Ledger, now: Moment, minute: Int) {
  require is_kept_waiting(books, now, minute)
  claim any holder in 0..books.deliveries.size { rules.has_minute(books, now, holder, minute) }

  prove leader(books, now, minute, books.deliveries.size) is some(holder)
    and rules.has_minute(books, now, holder, minute)
}

// An entry blames the delivery's terminal for a minute, by which its clock had started.
spec fn lay_at(books: Ledger, delivery: Delivery, minute: Int) -> Bool {
  rules.has_started(books, delivery, minute) and any entry in books.entries {
    entry.delivery_id == delivery.id
      and entry.cause == some(:terminal)
      and entry.status != :withdrawn
      and rules.lasts_through(entry, minute)
  }
}

// While the barge lies at one receiver's stoppage, another has the minute only if it was being
// unloaded or had a stoppage too. The minute isn't lost either.
pub proof fn nobody_pays_for_anothers_stoppage(
  books: Ledger,
  now: Moment,
  stopped: Size,
  other: Size,
  treatment: Treatment,
  minute: Int,
) {
  require stopped < books.deliveries.size, other < books.deliveries.size
  require rules.has_holdups(books), lay_at(books, books.deliveries[stopped], minute)
  claim is_kept_waiting(books, now, minute)
  claim if books.reckon(now) returns shown
      and runs.has_minute(shown[other].runs, treatment, minute) {
    lay_at(books, books.deliveries[other], minute)
      or rules.is_unloading(books, books.deliveries[other], minute)
  }
}

// A stoppage takes effect once it's entered, but a notice or a slip needs its terminal's word.
spec fn takes_effect(entry: Entry) -> Bool { entry.kind == :stoppage or entry.status == :confirmed }

spec fn has_only_what_takes_effect(books: Ledger, bare: Ledger) -> Bool {
  bare.voyage.terms.value == books.voyage.terms.value
    and rules.has_holdups(bare) == rules.has_holdups(books)
    and bare.deliveries == books.deliveries
    and bare.lines == books.lines
    and bare.entries == books.entries.filter(takes_effect)
}

// Whatever notices and slips the skipper enters, each delivery has the time and the price that it
// would have without them, until they're confirmed.
pub proof fn unconfirmed_entries_move_nothing(
  books: Ledger,
  bare: Ledger,
  now: Moment,
  holder: Size,
) {
  require holder < books.deliveries.size
  require has_only_what_takes_effect(books, bare)
  claim if books.reckon(now) returns shown and bare.reckon(now) returns without {
    shown[holder] == without[holder]
  }

  alike.same_terminals(books, bare)
  prove every minute: Int {
    every treatment: Treatment {
      rules.is_booked(books, now, holder, treatment, minute)
        == rules.is_booked(bare, now, holder, treatment, minute)
    }
  } by {
    alike.same_holder(books, now, bare, now, holder, minute)
    alike.same_treatment(books, bare, books.deliveries[holder].terminal_id, minute)
  }

  if books.reckon(now) returns shown and bare.reckon(now) returns without {
    alike.same_reckoning(books, holder, shown[holder], bare, holder, without[holder], now)
  }
}

// Rule 10. Whatever a voyage and its barge are called, each delivery has the same time and price.
pub proof fn names_move_nothing(
  books: Ledger,
  reference: Text,
  barge: Text,
  now: Moment,
  holder: Size,
) {
  require holder < books.deliveries.size

  spec renamed = Ledger { ..books, voyage: Voyage { ..books.voyage, reference, barge } }
  claim if books.reckon(now) returns shown and renamed.reckon(now) returns later {
    shown[holder] == later[holder]
  }
}
