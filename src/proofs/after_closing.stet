// Why an answer after closing moves only the time that was in dispute.
part of guarantees

proof fn same_entries_same_minutes(
  before: Ledger,
  then: Moment,
  later: Ledger,
  now: Moment,
  holder: Int,
  treatment: Treatment,
) {
  require are_closed_alike(before, later), has_same_entries(before, later)
  require 0 <= holder < before.deliveries.size
  claim rules.minutes_booked(before, then, holder, treatment)
    == rules.minutes_booked(later, now, holder, treatment)

  prove every minute in 0..minutes.last_minute {
    rules.is_booked(before, then, holder, treatment, minute)
      == rules.is_booked(later, now, holder, treatment, minute)
  } by {
    alike.same_holder(before, then, later, now, holder, minute)
    alike.same_terminals(before, later)
    alike.same_treatment(before, later, before.deliveries[holder].terminal_id, minute)
  }
}

proof fn late_answer_moves_minute(
  before: Ledger,
  later: Ledger,
  entry: Entry,
  next: Entry,
  terminal_id: Int,
  minute: Int,
) {
  require are_closed_alike(before, later),
    is_late_answer(entry, next),
    has_replaced(before, later, entry, next)

  spec was = rules.treatment_at(before, terminal_id, minute)
  spec is_now = rules.treatment_at(later, terminal_id, minute)
  claim if rules.terminal_of(before, entry) != some(terminal_id) { is_now == was }
  claim if was == :counted { is_now == :counted }
  claim if is_now is :counted | :disputed { was is :counted | :disputed }

  // A barge's delay can't be withdrawn after closing, and is free however it's answered.
  prove rules.is_barge_delayed(before, minute) == rules.is_barge_delayed(later, minute)
  alike.same_terminals(before, later)
  if rules.terminal_of(before, entry) != some(terminal_id) {
    alike.same_treatment(before, later, terminal_id, minute)
  }
}

proof fn late_answer_moves_minutes(
  before: Ledger,
  then: Moment,
  later: Ledger,
  now: Moment,
  entry: Entry,
  next: Entry,
  holder: Int,
) {
  require are_closed_alike(before, later), 0 <= holder < before.deliveries.size
  require is_late_answer(entry, next), has_replaced(before, later, entry, next)

  spec was_counted = rules.minutes_booked(before, then, holder, :counted)
  spec was_disputed = rules.minutes_booked(before, then, holder, :disputed)
  spec counted = rules.minutes_booked(later, now, holder, :counted)
  spec disputed = rules.minutes_booked(later, now, holder, :disputed)
  claim if rules.terminal_of(before, entry) != some(before.deliveries[holder].terminal_id) {
    counted == was_counted and disputed == was_disputed
  }

  claim was_counted <= counted and counted + disputed <= was_counted + was_disputed

  prove every minute in 0..minutes.last_minute {
    (not rules.is_booked(before, then, holder, :counted, minute)
        or rules.is_booked(later, now, holder, :counted, minute))
      and (not rules.is_priced(later, now, holder, minute)
        or rules.is_priced(before, then, holder, minute))
      and if rules.terminal_of(before, entry) != some(before.deliveries[holder].terminal_id) {
        rules.is_booked(before, then, holder, :counted, minute)
            == rules.is_booked(later, now, holder, :counted, minute)
          and rules.is_booked(before, then, holder, :disputed, minute)
            == rules.is_booked(later, now, holder, :disputed, minute)
      }
  } by {
    alike.same_holder(before, then, later, now, holder, minute)
    late_answer_moves_minute(
      before,
      later,
      entry,
      next,
      before.deliveries[holder].terminal_id,
      minute,
    )
  }

  if rules.terminal_of(before, entry) != some(before.deliveries[holder].terminal_id) {
    // Another terminal's delivery has the same minutes, and so the same totals.
    alike.same_total(before, then, holder, later, now, holder, :counted)
    alike.same_total(before, then, holder, later, now, holder, :disputed)
  }

  minutes.count_grows(
    minute => rules.is_booked(before, then, holder, :counted, minute),
    minute => rules.is_booked(later, now, holder, :counted, minute),
  )
  minutes.count_grows(
    minute => rules.is_priced(later, now, holder, minute),
    minute => rules.is_priced(before, then, holder, minute),
  )

  // In both ledgers, the priced minutes are the counted and the disputed ones together.
  rules.priced_minutes(later, now, holder)
  rules.priced_minutes(before, then, holder)
}
