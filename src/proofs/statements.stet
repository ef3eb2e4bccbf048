// Why other terminals' rows don't show in a delivery's statement.
part of statements

proof fn same_treatment(one: Ledger, other: Ledger, delivery: Delivery, minute: Int) {
  require one.voyage.terms.value == other.voyage.terms.value
  require has_own_rows_of(one, other, delivery), has_own_rows_of(other, one, delivery)
  require rules.is_barge_delayed(one, minute) == rules.is_barge_delayed(other, minute)
  claim rules.treatment_at(one, delivery.terminal_id, minute)
    == rules.treatment_at(other, delivery.terminal_id, minute)
}
