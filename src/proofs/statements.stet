// Why other terminals' rows don't show in a delivery's statement.
part of statements

proof fn same_treatment(one: Ledger, other: Ledger, delivery: Delivery, minute: Int) {
  require one.voyage.terms.value == other.voyage.terms.value
  require has_own_rows_of(one, other, delivery), has_own_rows_of(other, one, delivery)
  require rules.is_barge_delayed(one, minute) == rules.is_barge_delayed(other, minute)
  claim rules.treatment_at(one, delivery.terminal_id, minute)
    == rules.treatment_at(other, delivery.terminal_id, minute)
}

proof fn same_total(one: Ledger, i: Int, other: Ledger, j: Int, now: Moment, treatment: Treatment) {
  require every minute in 0..minutes.last_minute {
    rules.is_booked(one, now, i, treatment, minute)
      == rules.is_booked(other, now, j, treatment, minute)
  }

  claim rules.minutes_booked(one, now, i, treatment)
    == rules.minutes_booked(other, now, j, treatment)

  count_same(
    range_list(0, minutes.last_minute),
    minute => rules.is_booked(one, now, i, treatment, minute),
    minute => rules.is_booked(other, now, j, treatment, minute),
  )
}

proof fn same_reckoning(
  one: Ledger,
  i: Int,
  first: Reckoning,
  other: Ledger,
  j: Int,
  second: Reckoning,
  now: Moment,
) {
  require one.is_reckoning_for(first, i, now), one.has_runs(first.runs, i, now)
  require other.is_reckoning_for(second, j, now), other.has_runs(second.runs, j, now)
  require first.delivery == second.delivery, one.voyage.terms.value == other.voyage.terms.value
  require every minute: Int {
    every treatment: Treatment {
      rules.is_booked(one, now, i, treatment, minute)
        == rules.is_booked(other, now, j, treatment, minute)
    }
  }

  claim first == second

  runs.minutes_decide_runs(first.runs, second.runs)
  prove every treatment: Treatment {
    rules.minutes_booked(one, now, i, treatment) == rules.minutes_booked(other, now, j, treatment)
  } by {
    same_total(one, i, other, j, now, treatment)
  }
}
