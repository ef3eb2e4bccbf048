// Why an answer after closing moves only the time that was in dispute.
part of guarantees

proof fn clocks_stand_still(
  before: Ledger,
  then: Moment,
  later: Ledger,
  now: Moment,
  holder: Int,
  minute: Int,
) {
  require are_closed_alike(before, later)
  require every it in before.entries { it.kind == :stoppage or later.entries.has(it) }
  require every it in later.entries { it.kind == :stoppage or before.entries.has(it) }
  require every it in before.deliveries {
    rules.is_lying_at(before, it, minute) == rules.is_lying_at(later, it, minute)
  }

  claim rules.has_minute(before, then, holder, minute)
    == rules.has_minute(later, now, holder, minute)

  // With no cargo undelivered, no clock depends on when it's read.
  prove every it in before.deliveries { not rules.has_undelivered_cargo(before, it) }
  prove every it in before.deliveries {
    rules.is_clock_running(before, then, it, minute)
      == rules.is_clock_running(later, now, it, minute)
  }

  prove every it in before.deliveries {
    rules.group_of(before, it, minute) == rules.group_of(later, it, minute)
  }

  prove every one in before.deliveries {
    every other in before.deliveries {
      rules.started_first(before, one, other) == rules.started_first(later, one, other)
    }
  }
}

proof fn same_entries_same_treatment(before: Ledger, later: Ledger, terminal_id: Int, minute: Int) {
  require are_closed_alike(before, later), has_same_entries(before, later)
  claim rules.treatment_at(before, terminal_id, minute)
    == rules.treatment_at(later, terminal_id, minute)

  prove every it: Entry {
    rules.terminal_of(later, it) == rules.terminal_of(before, it)
  }
}

proof fn same_entries_same_minutes(
  before: Ledger,
  then: Moment,
  later: Ledger,
  now: Moment,
  holder: Int,
  treatment: Treatment,
) {
  require are_closed_alike(before, later), has_same_entries(before, later)
  require 0 <= holder < before.deliveries.size
  claim rules.minutes_booked(before, then, holder, treatment)
    == rules.minutes_booked(later, now, holder, treatment)

  prove every minute in 0..minutes.last_minute {
    rules.is_booked(before, then, holder, treatment, minute)
      == rules.is_booked(later, now, holder, treatment, minute)
  } by {
    clocks_stand_still(before, then, later, now, holder, minute)
    same_entries_same_treatment(before, later, before.deliveries[holder].terminal_id, minute)
  }
}

proof fn late_answer_moves_minute(
  before: Ledger,
  later: Ledger,
  entry: Entry,
  next: Entry,
  terminal_id: Int,
  minute: Int,
) {
  require are_closed_alike(before, later),
    is_late_answer(entry, next),
    has_replaced(before, later, entry, next)

  spec was = rules.treatment_at(before, terminal_id, minute)
  spec is_now = rules.treatment_at(later, terminal_id, minute)
  claim if rules.terminal_of(before, entry) != some(terminal_id) { is_now == was }
  claim if was == :counted { is_now == :counted }
  claim if is_now is :counted | :disputed { was is :counted | :disputed }

  prove rules.is_barge_delayed(before, minute) == rules.is_barge_delayed(later, minute)
  prove rules.terminal_of(later, next) == rules.terminal_of(before, entry)
  prove every it: Entry {
    rules.terminal_of(later, it) == rules.terminal_of(before, it)
  }
}

proof fn late_answer_moves_minutes(
  before: Ledger,
  then: Moment,
  later: Ledger,
  now: Moment,
  entry: Entry,
  next: Entry,
  holder: Int,
) {
  require are_closed_alike(before, later), 0 <= holder < before.deliveries.size
  require is_late_answer(entry, next), has_replaced(before, later, entry, next)

  spec was_counted = rules.minutes_booked(before, then, holder, :counted)
  spec was_disputed = rules.minutes_booked(before, then, holder, :disputed)
  spec counted = rules.minutes_booked(later, now, holder, :counted)
  spec disputed = rules.minutes_booked(later, now, holder, :disputed)
  claim if rules.terminal_of(before, entry) != some(before.deliveries[holder].terminal_id) {
    counted == was_counted and disputed == was_disputed
  }

  claim was_counted <= counted and counted + disputed <= was_counted + was_disputed

  prove every minute in 0..minutes.last_minute {
    (not rules.is_booked(before, then, holder, :counted, minute)
        or rules.is_booked(later, now, holder, :counted, minute))
      and (not rules.is_priced(later, now, holder, minute)
        or rules.is_priced(before, then, holder, minute))
      and if rules.terminal_of(before, entry) != some(before.deliveries[holder].terminal_id) {
        rules.is_booked(before, then, holder, :counted, minute)
            == rules.is_booked(later, now, holder, :counted, minute)
          and rules.is_booked(before, then, holder, :disputed, minute)
            == rules.is_booked(later, now, holder, :disputed, minute)
      }
  } by {
    clocks_stand_still(before, then, later, now, holder, minute)
    late_answer_moves_minute(
      before,
      later,
      entry,
      next,
      before.deliveries[holder].terminal_id,
      minute,
    )
  }

  if rules.terminal_of(before, entry) != some(before.deliveries[holder].terminal_id) {
    // Another terminal's delivery has the same minutes, and so the same totals.
    ledger.same_total(before, then, holder, later, now, holder, :counted)
    ledger.same_total(before, then, holder, later, now, holder, :disputed)
  }

  minutes.count_grows(
    minute => rules.is_booked(before, then, holder, :counted, minute),
    minute => rules.is_booked(later, now, holder, :counted, minute),
  )
  minutes.count_grows(
    minute => rules.is_priced(later, now, holder, minute),
    minute => rules.is_priced(before, then, holder, minute),
  )

  // In both ledgers, the priced minutes are the counted and the disputed ones together.
  rules.priced_minutes(later, now, holder)
  rules.priced_minutes(before, then, holder)
}
