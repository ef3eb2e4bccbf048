// Why the timesheet's rules, applied to a ledger's facts, say what rules.stet says of its rows.
part of ledger

spec fn Ledger.is_wait_for(self, wait: Wait, delivery: Delivery, now: Moment) -> Bool {
  wait.terminal_id == delivery.terminal_id
    and (every minute: Int {
      wait.has(minute) == rules.is_clock_running(self, now, delivery, minute)
    })
    and (every minute: Int {
      wait.is_unloading(minute) == rules.is_unloading(self, delivery, minute)
    })
    and (every minute: Int {
      wait.is_held_up(minute) == rules.is_held_up(self, delivery, minute)
    })
    and ((wait.span.size() == 0 and wait.holdups.is_empty()) or every minute: Int {
      (wait.span.from <= minute) == rules.has_started(self, delivery, minute)
    })
}

spec fn Ledger.is_stoppage_for(self, stoppage: Stoppage, entry: Entry) -> Bool {
  entry.cause == some(stoppage.cause)
    and stoppage_status(entry.status) == some(stoppage.status)
    and rules.terminal_of(self, entry) == some(stoppage.terminal_id)
    and stoppage.span.from == rules.start_of(entry)
    and stoppage.span.to == rules.end_of(entry)
    and stoppage.as_ruled.from == rules.start_as_ruled(entry)
    and stoppage.as_ruled.to == rules.end_as_ruled(entry)
}

spec fn Ledger.has_facts(self, facts: Facts, now: Moment) -> Bool {
  facts.rain_counts == @voyage.terms.value.rain_counts
    and facts.waits.size == @deliveries.size
    and (every i, delivery in @deliveries { @is_wait_for(facts.waits[i], delivery, now) })
    and (every stoppage in facts.stoppages {
      any entry in @entries { @is_stoppage_for(stoppage, entry) }
    })
    and every entry in @entries {
      if entry.cause is not none and entry.status != :withdrawn {
        any stoppage in facts.stoppages { @is_stoppage_for(stoppage, entry) }
      }
    }
}

proof fn orders_agree(books: Ledger, facts: Facts, now: Moment, i: Int, j: Int, minute: Int) {
  require books.has_facts(facts, now), 0 <= i < facts.waits.size, 0 <= j < facts.waits.size

  spec one = facts.waits[i]
  spec other = facts.waits[j]
  claim if one.has(minute) and other.has(minute) {
    one.outranks(other, minute)
      == rules.comes_before(books, books.deliveries[i], books.deliveries[j], minute)
  }

  if one.has(minute) and other.has(minute) {
    prove (one.span.from < other.span.from)
      == rules.started_first(books, books.deliveries[i], books.deliveries[j])
  }
}

pub proof fn holders_agree(books: Ledger, facts: Facts, now: Moment, holder: Int, minute: Int) {
  require books.has_facts(facts, now), 0 <= holder < facts.waits.size
  claim timesheet.is_holder(facts.waits, holder, minute)
    == rules.has_minute(books, now, holder, minute)

  prove every i, wait in facts.waits {
    if wait.has(minute) and facts.waits[holder].has(minute) {
      wait.outranks(facts.waits[holder], minute)
          == rules.comes_before(books, books.deliveries[i], books.deliveries[holder], minute)
        and facts.waits[holder].outranks(wait, minute)
          == rules.comes_before(books, books.deliveries[holder], books.deliveries[i], minute)
    }
  } by {
    orders_agree(books, facts, now, i, holder, minute)
    orders_agree(books, facts, now, holder, i, minute)
  }
}

proof fn treatments_agree(
  books: Ledger,
  facts: Facts,
  free_time: Calendar,
  now: Moment,
  terminal_id: Int,
  minute: Int,
) {
  require books.has_facts(facts, now), identical(free_time, rules.calendar_of(books))
  claim facts.due_treatment(terminal_id, free_time.kind_of(minute), minute)
    == rules.treatment_at(books, terminal_id, minute)
}

proof fn bookings_agree(
  books: Ledger,
  facts: Facts,
  free_time: Calendar,
  now: Moment,
  holder: Int,
) {
  require books.has_facts(facts, now),
    identical(free_time, rules.calendar_of(books)),
    0 <= holder < facts.waits.size
  claim every minute: Int {
    every treatment: Treatment {
      facts.is_booked(free_time, holder, treatment, minute)
        == rules.is_booked(books, now, holder, treatment, minute)
    }
  } by {
    holders_agree(books, facts, now, holder, minute)
    treatments_agree(books, facts, free_time, now, facts.waits[holder].terminal_id, minute)
  }
}

proof fn counts_agree(
  books: Ledger,
  facts: Facts,
  free_time: Calendar,
  now: Moment,
  holder: Int,
  treatment: Treatment,
) {
  require books.has_facts(facts, now),
    identical(free_time, rules.calendar_of(books)),
    0 <= holder < facts.waits.size
  claim minutes.count(minute => facts.is_booked(free_time, holder, treatment, minute))
    == rules.minutes_booked(books, now, holder, treatment)

  bookings_agree(books, facts, free_time, now, holder)
}
