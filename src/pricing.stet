// Shares out the allowed hours, and prices the time beyond them. Amounts are in euro cents.
import json { Json }
import ./timesheet { Booking, Stretch, Treatment }

pub type HourlyRate = Int where 1 <= it <= 10_000_000

// Shares out the minutes in proportion to the weights. Remainders are carried to the next share.
pub fn share_by_weight(minutes: Size, weights: [Size]) -> List<Size> {
  require weights.sum() > 0
  claim result.size == weights.size and result.sum() == minutes

  // Each share is less than a minute from the exact one.
  claim every i in 0..weights.size {
    (result[i] * weights.sum() - minutes * weights[i]).abs() < weights.sum()
  }

  whole = weights.sum()
  var shares = List<Size>(), carried = 0
  for at, weight in weights {
    invariant shares.size == at and 0 <= carried < whole
    invariant shares.sum() * whole + carried == minutes * weights[..at].sum()

    due = minutes * weight + carried
    shares.push(due / whole)
    carried = due % whole
  }

  shares
}

// What became of the minutes that one delivery kept the barge.
pub data Tally is Json {
  counted: Size,
  disputed: Size,
  barge: Size,
  holiday: Size,
  night: Size,
  conceded: Size,
  rain: Size,
}

fn minutes_booked(sheet: [Stretch], holder: Size, treatment: Treatment) -> Size {
  claim result == timesheet.total(sheet, holder, treatment)

  sheet.sum(it => if it.booking == some(Booking { holder, treatment }) {
    it.span.size()
  } else {
    0
  })
}

pub spec fn Tally.under(self, treatment: Treatment) -> Int {
  match treatment {
    :counted => @counted
    :disputed => @disputed
    :barge => @barge
    :holiday => @holiday
    :night => @night
    :conceded => @conceded
    :rain => @rain
  }
}

pub fn tally(sheet: [Stretch], holder: Size) -> Tally {
  claim every treatment: Treatment {
    result.under(treatment) == timesheet.total(sheet, holder, treatment)
  }

  Tally {
    counted: minutes_booked(sheet, holder, :counted),
    disputed: minutes_booked(sheet, holder, :disputed),
    barge: minutes_booked(sheet, holder, :barge),
    holiday: minutes_booked(sheet, holder, :holiday),
    night: minutes_booked(sheet, holder, :night),
    conceded: minutes_booked(sheet, holder, :conceded),
    rain: minutes_booked(sheet, holder, :rain),
  }
}

// `disputed_cents` is what would be added to the agreed amount if all the disputed time counted.
pub data Price { excess_minutes: Size, agreed_cents: Size, disputed_cents: Size }

// The amount is the exact cost of the time beyond the allowance, less any part of a cent.
spec fn is_cost_of(cents: Int, used: Int, allowed: Int, rate: Int) -> Bool {
  if used <= allowed {
    cents == 0
  } else {
    cents * 60 <= (used - allowed) * rate < (cents + 1) * 60
  }
}

pub fn price(used: Tally, allowed_minutes: Size, rate: HourlyRate) -> Price {
  claim result.excess_minutes == max(used.counted - allowed_minutes, 0)
  claim is_cost_of(result.agreed_cents, used.counted, allowed_minutes, rate)
  claim is_cost_of(
    result.agreed_cents + result.disputed_cents,
    used.counted + used.disputed,
    allowed_minutes,
    rate,
  )

  excess_minutes = max(used.counted - allowed_minutes, 0)
  agreed_cents = excess_minutes * rate / 60
  if_all_counted = max(used.counted + used.disputed - allowed_minutes, 0) * rate / 60
  Price { excess_minutes, agreed_cents, disputed_cents: if_all_counted - agreed_cents }
}
