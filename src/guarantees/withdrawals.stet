// What withdrawing a stoppage can cost a receiver. reliance.stet decides whether it's allowed.
part of guarantees

// ## Why a terminal can trust the delays that it saw when it signed

// Withdrawing a barge's delay that isn't relied on changes nothing for a delivery that has a
// confirmed slip, unless its own terminal released the delay.
pub proof fn withdrawn_delay_costs_no_signer(
  books: Ledger,
  now: Moment,
  delay: Entry,
  holder: Size,
) {
  require is_barges_delay(delay), not rules.is_relied_on(books, now, delay)
  require holder < books.deliveries.size,
    rules.has_signed_with(books, books.deliveries[holder], delay)

  spec later = rules.without(books, delay)
  claim if books.reckon(now) returns signed and later.reckon(now) returns shown {
    shown[holder] == signed[holder]
  }

  prove every minute: Int {
    every treatment: Treatment {
      rules.is_booked(books, now, holder, treatment, minute)
        == rules.is_booked(later, now, holder, treatment, minute)
    }
  } by {
    withdrawal_moves_no_clock(books, now, delay, holder, minute)
    if not rules.lasts_through(delay, minute) {
      alike.same_treatment(books, later, books.deliveries[holder].terminal_id, minute)
    }
  }

  if books.reckon(now) returns signed and later.reckon(now) returns shown {
    alike.same_reckoning(books, holder, signed[holder], later, holder, shown[holder], now)
  }
}

spec fn is_barges_delay(entry: Entry) -> Bool { entry.cause == some(:barge) }

// Only a released or an unanswered stoppage can be, and a ruling would have answered it.
spec fn could_be_withdrawn(stoppage: Entry) -> Bool {
  stoppage.kind == :stoppage
    and (stoppage.is_released or (stoppage.status == :pending and stoppage.ruling is none))
}

spec fn costs_no_more(price: Price, signed: Price) -> Bool {
  price.agreed_cents <= signed.agreed_cents
    and price.agreed_cents + price.disputed_cents <= signed.agreed_cents + signed.disputed_cents
}

// The delivery has taken over the minute, and it's one of this `terminal` stoppage's.
spec fn has_taken_over_from(
  books: Ledger,
  delivery: Delivery,
  stoppage: Entry,
  minute: Int,
) -> Bool {
  stoppage.cause == some(:terminal)
    and rules.lasts_through(stoppage, minute)
    and rules.has_taken_over(books, delivery, minute)
}

// Without the stoppage, a delivery has no new counted or disputed minute but those it took over.
spec fn gains_only_what_it_took_over(
  books: Ledger,
  now: Moment,
  stoppage: Entry,
  holder: Int,
) -> Bool {
  0 <= holder < books.deliveries.size and every minute: Int {
    has_taken_over_from(books, books.deliveries[holder], stoppage, minute)
      or is_priced_only_as_before(books, rules.without(books, stoppage), now, holder, minute)
  }
}

// If the minute is counted or disputed later, it was so before. It may have become free.
spec fn is_priced_only_as_before(
  before: Ledger,
  later: Ledger,
  now: Moment,
  holder: Int,
  minute: Int,
) -> Bool {
  every treatment: Treatment {
    if treatment is :counted | :disputed
        and rules.is_booked(later, now, holder, treatment, minute) {
      rules.is_booked(before, now, holder, treatment, minute)
    }
  }
}

spec fn has_taken_over_any_of(books: Ledger, delivery: Delivery, stoppage: Entry) -> Bool {
  any minute: Int { has_taken_over_from(books, delivery, stoppage, minute) }
}

// Withdrawing any stoppage may take time off such a delivery, but raises its price only by time
// that it took over.
pub proof fn withdrawn_stoppage_costs_no_signer(
  books: Ledger,
  now: Moment,
  stoppage: Entry,
  holder: Size,
) {
  require could_be_withdrawn(stoppage), not rules.is_relied_on(books, now, stoppage)
  require holder < books.deliveries.size,
    rules.has_signed_with(books, books.deliveries[holder], stoppage)

  spec later = rules.without(books, stoppage)
  claim gains_only_what_it_took_over(books, now, stoppage, holder)
  claim if not has_taken_over_any_of(books, books.deliveries[holder], stoppage)
      and books.reckon(now) returns signed
      and later.reckon(now) returns shown {
    costs_no_more(shown[holder].price, signed[holder].price)
  }

  prove every minute: Int { not needs(books, now, stoppage, holder, minute) } by {
    if not rules.lasts_through(stoppage, minute) {
      withdrawal_moves_no_clock(books, now, stoppage, holder, minute)
    }
  }

  needless_stoppage_saves_nothing(books, now, stoppage, holder)
}

// Two states of a voyage. Its lines, which have the shortages, and its barge's delays may differ.
spec fn is_detour(books: Ledger, detour: Ledger) -> Bool {
  identical(detour.voyage, books.voyage)
    and detour.deliveries == books.deliveries
    and (every it in books.entries { is_barges_delay(it) or detour.entries.has(it) })
    and every it in detour.entries { is_barges_delay(it) or books.entries.has(it) }
}

// Rule 11. A delivery's last slip is signed. Whatever shortages and barge's delays there are when a
// stoppage is withdrawn, and whatever there are afterwards, that raises its price only by time
// that it took over.
pub proof fn no_detour_costs_a_signer(
  books: Ledger,
  detour: Ledger,
  now: Moment,
  stoppage: Entry,
  holder: Size,
) {
  require is_detour(books, detour), not rules.is_relied_on(detour, now, stoppage)
  require could_be_withdrawn(stoppage), rules.end_of(stoppage) <= rules.minute_at(now)
  require holder < books.deliveries.size,
    rules.has_signed_with(books, books.deliveries[holder], stoppage),
    not rules.has_undelivered_cargo(books, books.deliveries[holder])

  spec later = rules.without(books, stoppage)
  claim gains_only_what_it_took_over(books, now, stoppage, holder)
  claim if not has_taken_over_any_of(books, books.deliveries[holder], stoppage)
      and books.reckon(now) returns signed
      and later.reckon(now) returns shown {
    costs_no_more(shown[holder].price, signed[holder].price)
  }

  prove every minute: Int { not needs(books, now, stoppage, holder, minute) } by {
    detour_hides_no_need(books, detour, now, stoppage, holder, minute)
  }

  needless_stoppage_saves_nothing(books, now, stoppage, holder)
}

// ## Why a skipper can put a misplaced stoppage right

// This says "taken over" again without `rules.has_taken_over`, so the promise below would fail if
// that were too strict.
spec fn has_started_and_taken_over(books: Ledger, delivery: Delivery, minute: Int) -> Bool {
  rules.has_started(books, delivery, minute) and any it in books.entries {
    it.delivery_id == delivery.id
      and it.cause == some(:terminal)
      and it.status == :confirmed
      and not it.is_released
      and rules.lasts_through(it, minute)
      and rules.lasts_through_as_ruled(it, minute)
  }
}

// Nobody relies on a stoppage once another delivery whose clock had started has taken over all of
// its time, and no third has a stoppage then.
pub proof fn misplaced_stoppage_can_be_withdrawn(
  books: Ledger,
  now: Moment,
  wrong: Entry,
  owner: Size,
) {
  require books.voyage.closed_at is none, is_misplaced(books, wrong, owner)
  require wrong.cause == some(:terminal), rules.end_of(wrong) <= rules.minute_at(now)
  claim not rules.is_relied_on(books, now, wrong)

  owner_is_the_only_gainer(books, now, wrong, owner)
  owner_is_the_only_gainer(rules.all_short(books), now, wrong, owner)
}

spec fn is_misplaced(books: Ledger, wrong: Entry, owner: Size) -> Bool {
  rest = rules.without(books, wrong)
  owner < books.deliveries.size and every minute: Int {
    if rules.lasts_through(wrong, minute) {
      has_started_and_taken_over(rest, books.deliveries[owner], minute)
        and every i, other in books.deliveries {
          i == owner or not rules.is_lying_at(rest, other, minute)
        }
    }
  }
}
