// Why a ruling on a stoppage moves no clock, and changes how time counts only at its own terminal.
part of rulings

proof fn ruling_moves_no_clock(
  before: Ledger,
  later: Ledger,
  now: Moment,
  stoppage: Entry,
  next: Entry,
  holder: Int,
  minute: Int,
) {
  require has_settled(before, later, stoppage, next)
  claim rules.has_minute(before, now, holder, minute)
    == rules.has_minute(later, now, holder, minute)

  prove every line in before.lines {
    rules.confirmed_kg(later.entries, line) == rules.confirmed_kg(before.entries, line)
  }

  prove every it in before.deliveries {
    rules.is_lying_at(before, it, minute) == rules.is_lying_at(later, it, minute)
  }

  prove every it in before.deliveries {
    rules.is_clock_running(before, now, it, minute)
      == rules.is_clock_running(later, now, it, minute)
  }

  prove every it in before.deliveries {
    rules.group_of(before, it, minute) == rules.group_of(later, it, minute)
  }

  prove every one in before.deliveries {
    every other in before.deliveries {
      rules.started_first(before, one, other) == rules.started_first(later, one, other)
    }
  }
}

proof fn ruling_stays_at_its_terminal(
  before: Ledger,
  later: Ledger,
  stoppage: Entry,
  next: Entry,
  terminal_id: Int,
  minute: Int,
) {
  require has_settled(before, later, stoppage, next)
  require rules.terminal_of(before, stoppage) != some(terminal_id)
  claim rules.treatment_at(before, terminal_id, minute)
    == rules.treatment_at(later, terminal_id, minute)

  prove rules.is_barge_delayed(before, minute) == rules.is_barge_delayed(later, minute)
  prove rules.terminal_of(later, next) == rules.terminal_of(before, stoppage)
  prove every it: Entry {
    rules.terminal_of(later, it) == rules.terminal_of(before, it)
  }
}

spec fn has_settled(before: Ledger, later: Ledger, stoppage: Entry, next: Entry) -> Bool {
  has_saved(before, later, stoppage, next)
    and stoppage.kind == :stoppage
    and stoppage.status != :withdrawn
    and next.status != :withdrawn
    and next == Entry { ..stoppage, status: next.status, is_released: false, ruling: next.ruling }
}
