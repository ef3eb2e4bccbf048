// Compares a ledger's prices with a slow model, which is written from the rules' words and looks at
// one minute at a time. It calls none of the program's own functions.
import time { Date, TimeOfDay }
import ./calendar { Night }
import ./entries { Kind, Status }
import ./timesheet { Cause }
import ./voyages { Terms }

// Times are in steps of 37 minutes from the start of Saturday 6 February 2027, Dutch time. The
// Sunday is a rest day, and the Tuesday is a holiday.
const step = 37
const last_step = 240
type Step = Int where 0 <= it < 200
type Length = Int where 1 <= it <= 40
type Position = Int where 0 <= it < 3
type Small = Int where 0 <= it <= 3

data Drawn {
  delivery: Position,
  kind: Kind,
  status: Status,
  cause: Cause,
  start: Step,
  length: Length,
}

fn Drawn.from(self) -> Int { @start * step }

fn Drawn.to(self) -> Int {
  (@start + if @kind == :notice { 0 } else { @length }) * step
}

fn Drawn.has(self, minute: Int) -> Bool { @from() <= minute < @to() }

data Case {
  drawn: List<Drawn>,
  is_aboard: [Bool; 3],
  notice_hours: Small,
  allowed_hours: Small,
  has_night: Bool,
  rain_counts: Bool,
}

// The first two deliveries share a terminal.
fn terminal_of(delivery: Int) -> Int { delivery / 2 }

fn moment(minute: Int) -> Moment {
  Date { year: 2027, month: 2, day: 5 }.start_of_day() + 23h + 1m * minute
}

fn Case.ledger(self) -> Ledger {
  night = Night {
    from: TimeOfDay { hour: 20, minute: 0, second: 0, ms: 0 },
    to: TimeOfDay { hour: 5, minute: 30, second: 0, ms: 0 },
  }

  terms = Terms {
    allowed_hours: 3 * @allowed_hours,
    hourly_rate_cents: 4_321,
    notice_hours: @notice_hours,
    night: if @has_night { night } else { none },
    rest_days: [:sunday],
    holidays: [Date { year: 2027, month: 2, day: 9 }],
    rain_counts: @rain_counts,
  }

  voyage = Voyage {
    id: Id(1),
    skipper_id: 9,
    reference: "r",
    barge: "b",
    loaded_at: moment(0),
    terms: json.AsText(terms),
    closed_at: none,
  }

  var books = Ledger { voyage, deliveries: [], lines: [], entries: [] }
  for i in 0..3 {
    books.deliveries.push(Delivery {
      id: Id(i),
      voyage_id: Id(1),
      terminal_id: terminal_of(i),
      receiver: "r",
      allowed_minutes: 60 * @allowed_hours,
    })

    // Each slip is for a kilogram, and one more is either short or still aboard.
    slips = @drawn.count(
      it => it.delivery == i and it.kind == :slip and it.status is :pending | :confirmed | :disputed
    )
    books.lines.push(Line {
      id: Id(i),
      delivery_id: Id(i),
      goods: "g",
      loaded_kg: slips + 1,
      shortage_kg: if @is_aboard[i] { 0 } else { 1 },
      shortage_note: "",
    })
  }

  for i, it in @drawn {
    books.entries.push(Entry {
      id: Id(i),
      delivery_id: Id(it.delivery),
      kind: it.kind,
      status: it.status,
      starts_at: moment(it.from()),
      ends_at: moment(it.to()),
      cause: if it.kind == :stoppage { it.cause } else { none },
      line_id: if it.kind == :slip { Id(it.delivery) } else { none },
      slip_number: none,
      kg: if it.kind == :slip { 1 } else { none },
      note: "",
      entered_at: moment(0),
      dispute_reason: none,
      is_released: false,
    })
  }

  books
}

fn Case.model_holder(self, minute: Int) -> Int? {
  var waiting = List<(Bool, Int, Int)>()
  for delivery in 0..3 {
    var started: Int? = none
    var is_unloading = false, has_more = @is_aboard[delivery]
    for it in @drawn {
      if it.delivery != delivery or it.status != :confirmed or it.kind == :stoppage { continue }
      start = it.from() + if it.kind == :notice { 60 * @notice_hours } else { 0 }
      if start <= minute { started = min(started else start, start) }
      if it.kind == :slip and minute < it.to() { has_more = true }
      if it.kind == :slip and it.has(minute) { is_unloading = true }
    }

    if started is some(since) and has_more { waiting.push((not is_unloading, since, delivery)) }
  }

  (try waiting.min()).2
}

// Returns each delivery's agreed and disputed cents.
fn Case.model(self) -> List<(Int, Int)> {
  var agreed = [0; 3], at_most = [0; 3]
  for minute in 0..last_step * step {
    if minute / 1440 is 1 | 3 { continue }
    if @has_night and not 330 <= minute % 1440 < 1200 { continue }
    holder = @model_holder(minute) else continue

    var is_free = false, is_disputed = false
    for it in @drawn {
      if it.kind != :stoppage or it.status == :withdrawn or not it.has(minute) { continue }
      if it.cause == :barge { is_free = true }
      if terminal_of(it.delivery) != terminal_of(holder) { continue }
      if it.status == :disputed {
        is_disputed = true
      } else if it.status == :conceded or (it.cause == :rain and not @rain_counts) {
        is_free = true
      }
    }

    if not is_free { at_most[holder] += 1 }
    if not is_free and not is_disputed { agreed[holder] += 1 }
  }

  [0, 1, 2].map(i => (@cents(agreed[i]), @cents(at_most[i]) - @cents(agreed[i])))
}

fn Case.cents(self, used: Int) -> Int { max(used - 60 * @allowed_hours, 0) * 4_321 / 60 }

// Few drawn entries are confirmed, so `confirmed` adds enough to start the clocks.
test "a ledger's prices agree with the model's" (case: Case, confirmed: [Drawn; 5]) {
  busy = Case {
    ..case,
    drawn: case.drawn + confirmed.map(it => Drawn { ..it, status: :confirmed }),
  }

  reckonings = busy.ledger().reckon(moment(last_step * step))
  prices: List<(Int, Int)> = reckonings.map(it => (it.price.agreed_cents, it.price.disputed_cents))
  expect prices == busy.model()
}
