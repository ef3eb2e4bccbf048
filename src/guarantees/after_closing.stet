// Rules 8 and 9. Why a saved claim stays equal to the statement, as time passes and disputes end.
part of guarantees

// Two readings of a closed voyage, which may list its entries in any order.
spec fn are_closed_alike(before: Ledger, later: Ledger) -> Bool {
  later.voyage.terms.value == before.voyage.terms.value
    and rules.has_holdups(later) == rules.has_holdups(before)
    and later.deliveries == before.deliveries
    and rules.is_all_accounted_for(before)
    and rules.is_all_accounted_for(later)
}

spec fn has_same_entries(before: Ledger, later: Ledger) -> Bool {
  (every it in before.entries { later.entries.has(it) })
    and every it in later.entries { before.entries.has(it) }
}

// A ledger leaves out withdrawn entries.
spec fn has_replaced(before: Ledger, later: Ledger, entry: Entry, next: Entry) -> Bool {
  before.entries.has(entry)
    and (later.entries.has(next) or next.status == :withdrawn)
    and (every it in before.entries { it == entry or later.entries.has(it) })
    and every it in later.entries { it == next or before.entries.has(it) }
}

// A claim that was saved at one time is still the statement's price at any other.
pub proof fn time_moves_no_claim(
  before: Ledger,
  then: Moment,
  later: Ledger,
  now: Moment,
  holder: Size,
) {
  require are_closed_alike(before, later),
    has_same_entries(before, later),
    holder < before.deliveries.size
  claim if before.reckon(then) returns saved and later.reckon(now) returns shown {
    shown[holder].price == saved[holder].price
  }

  prove every treatment: Treatment {
    rules.minutes_booked(before, then, holder, treatment)
      == rules.minutes_booked(later, now, holder, treatment)
  } by {
    same_entries_same_minutes(before, then, later, now, holder, treatment)
  }
}

pub proof fn late_answer_moves_claims_fairly(
  before: Ledger,
  then: Moment,
  later: Ledger,
  now: Moment,
  entry: Entry,
  next: Entry,
  holder: Size,
) {
  require are_closed_alike(before, later), holder < before.deliveries.size
  require is_late_answer(entry, next), has_replaced(before, later, entry, next)

  // The claims at other terminals stay as they were, so they don't have to be saved again.
  claim if rules.terminal_of(before, entry) != some(before.deliveries[holder].terminal_id)
      and before.reckon(then) returns saved
      and later.reckon(now) returns shown {
    shown[holder].price == saved[holder].price
  }

  // An agreed amount never falls, and rises only by what was in dispute.
  claim if before.reckon(then) returns saved and later.reckon(now) returns shown {
    saved[holder].price.agreed_cents <= shown[holder].price.agreed_cents
      and shown[holder].price.agreed_cents + shown[holder].price.disputed_cents
        <= saved[holder].price.agreed_cents + saved[holder].price.disputed_cents
  }

  // No free minute gets a price, so two closed voyages that share none never will.
  claim every minute: Int {
    not rules.is_priced(later, now, holder, minute) or rules.is_priced(before, then, holder, minute)
  } by {
    alike.same_holder(before, then, later, now, holder, minute)
    late_answer_moves_minute(
      before,
      later,
      entry,
      next,
      before.deliveries[holder].terminal_id,
      minute,
    )
  }

  late_answer_moves_minutes(before, then, later, now, entry, next, holder)
  spec delivery = before.deliveries[holder]
  spec was_counted = rules.minutes_booked(before, then, holder, :counted)
  spec counted = rules.minutes_booked(later, now, holder, :counted)
  rules.cost_grows(before, delivery, was_counted, counted)
}
