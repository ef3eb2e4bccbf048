// Compares a ledger's cargo, timesheets, totals and prices with a slow model, which is written from
// the rules' words and looks at one minute at a time. It calls none of the program's own functions.
import time { Date, TimeOfDay }
import ./calendar { Night, Weekday }
import ./entries { Kind, Ruling, Status }
import ./reliance
import ./timesheet { Cause }
import ./voyages { Kilograms, Terms }

// Times are minutes from a Saturday's midnight, Dutch time. The clocks change on the Sunday in
// spring and in autumn, and the year ends on the Sunday at new_year.
table Season | saturday: Date                          | offset: Int | change: Int {
  winter     | Date { year: 2027, month: 2, day: 6 }   | 60          | 0
  spring     | Date { year: 2027, month: 3, day: 27 }  | 60          | 60
  summer     | Date { year: 2027, month: 7, day: 3 }   | 120         | 0
  autumn     | Date { year: 2027, month: 10, day: 30 } | 120         | -60
  new_year   | Date { year: 2028, month: 12, day: 30 } | 60          | 0
}

// Entries are in steps of 37 minutes, so that they often meet end to end.
const step = 37
const last_step = 240
type Step = Int where 0 <= it < 200
type Length = Int where 1 <= it <= 40
type Small = Int where 0 <= it <= 3
type Day = Int where 0 <= it < 7
type MinuteOfDay = Int where 0 <= it < 1440
type Rate = Int where 1 <= it <= 10_000_000

// There are two cargo lines for each of three deliveries.
type LineNumber = Int where 0 <= it < 6
type Terminal = Int where 0 <= it < 3

// A ruling may take steps off an entry's start and its end, and kilograms off a slip.
type Cut = Int where 0 <= it <= 12
data Cuts { start: Cut?, end: Cut?, kg: Cut? }

data Drawn {
  line: LineNumber,
  kind: Kind,
  status: Status,
  cause: Cause,
  start: Step,
  length: Length,
  cuts: Cuts? = none,
  is_released: Bool = false,
}

fn Drawn.delivery(self) -> Int { @line / 2 }
fn Drawn.from(self) -> Int { @start * step }

fn Drawn.to(self) -> Int {
  (@start + if @kind == :notice { 0 } else { @length }) * step
}

fn Drawn.has(self, minute: Int) -> Bool { @from() <= minute < @to() }

// The cuts that a ruling could have made. They fit the entry's kind, and leave some of it.
fn Drawn.ruled(self) -> Cuts {
  uncut = Cuts { start: none, end: none, kg: none }
  cuts = @cuts else return uncut
  if @status is not :confirmed | :withdrawn { return uncut }
  if @kind == :notice { return Cuts { ..uncut, start: cuts.start } }
  if (cuts.start else 0) + (cuts.end else 0) >= @length { return uncut }
  if @kind == :slip and (cuts.kg else 0) < @length { cuts } else { Cuts { ..cuts, kg: none } }
}

fn Drawn.from_as_ruled(self) -> Int { @from() + step * (@ruled().start else 0) }
fn Drawn.to_as_ruled(self) -> Int { @to() - step * (@ruled().end else 0) }
fn Drawn.kg_as_ruled(self) -> Kilograms { @length - (@ruled().kg else 0) }
fn Drawn.has_as_ruled(self, minute: Int) -> Bool { @from_as_ruled() <= minute < @to_as_ruled() }

type State = open | closed | closed_before_holdups

data Case {
  drawn: List<Drawn>,
  terminals: [Terminal; 3],
  allowed_hours: [Small; 3],
  is_aboard: [Bool; 6],
  notice_hours: Small,
  rate: Rate,
  season: Season,
  night: (MinuteOfDay, MinuteOfDay)?,
  rest_days: (Weekday?, Weekday?),
  holidays: (Day?, Day?),  // counted from the Saturday
  rain_counts: Bool,
  state: State,
}

fn Case.moment(self, minute: Int) -> Moment {
  @season.saturday.start_of_day() + 1m * (minute - @season.offset)
}

// A slip weighs as many kilograms as it takes steps, less any that a ruling took off.
fn Case.slip_kg(self, line: Int, statuses: [Status]) -> Int {
  @drawn
    .filter(it => it.line == line and it.kind == :slip and statuses.has(it.status))
    .sum(it => it.kg_as_ruled())
}

fn Case.terms(self) -> Terms {
  var night: Night? = none
  if @night is some((dusk, dawn)) and dusk != dawn {
    night = Night {
      from: TimeOfDay.from_ms_since_midnight(dusk * 60_000),
      to: TimeOfDay.from_ms_since_midnight(dawn * 60_000),
    }
  }

  Terms {
    allowed_hours: @allowed_hours.sum(),
    hourly_rate_cents: @rate,
    notice_hours: @notice_hours,
    night,
    rest_days: [@rest_days.0, @rest_days.1].filter_map(day => day),
    holidays: [@holidays.0, @holidays.1].filter_map(
      day => time.date(@season.saturday.start_of_day() + 24h * try day)
    ),
    rain_counts: @rain_counts,
  }
}

fn Case.ruling(self, it: Drawn) -> json.AsText<Ruling>? {
  if it.cuts is none or it.status is :pending | :disputed { return none }
  from = it.ruled().start.map(_ => @moment(it.from_as_ruled()))
  json.AsText(Ruling {
    outcome: if it.status == :conceded { :rejected } else { :upheld },
    reason: "r",
    at: if it.kind == :notice { from } else { none },
    starts_at: if it.kind == :notice { none } else { from },
    ends_at: it.ruled().end.map(_ => @moment(it.to_as_ruled())),
    kg: it.ruled().kg.map(_ => it.kg_as_ruled()),
    ruled_by: 1,
    ruled_at: @moment(last_step * step),
  })
}

fn Case.ledger(self) -> Ledger {
  voyage = Voyage {
    id: Id(1),
    skipper_id: 9,
    reference: "r",
    barge: "b",
    loaded_at: @moment(0),
    terms: json.AsText(@terms()),
    closed_at: if @state == :open { none } else { @moment(last_step * step) },
    closed_with_holdups: @state == :closed,
  }

  // Ids aren't positions, so that one can't be used for the other.
  var books = Ledger { voyage, deliveries: [], lines: [], entries: [] }
  for i in 0..3 {
    books.deliveries.push(Delivery {
      id: Id(10 + i),
      voyage_id: Id(1),
      terminal_id: 20 + @terminals[i],
      receiver: "r",
      allowed_minutes: 60 * @allowed_hours[i],
    })
  }

  // Each line has one kilogram more than its slips, which is either short or still aboard.
  for i in 0..6 {
    books.lines.push(Line {
      id: Id(30 + i),
      delivery_id: Id(10 + i / 2),
      goods: "g",
      loaded_kg: @slip_kg(i, [:pending, :confirmed, :disputed]) + 1,
      shortage_kg: if @is_aboard[i] { 0 } else { 1 },
      shortage_note: "",
    })
  }

  for i, it in @drawn {
    books.entries.push(Entry {
      id: Id(i),
      delivery_id: Id(10 + it.delivery()),
      kind: it.kind,
      status: it.status,
      starts_at: @moment(it.from()),
      ends_at: @moment(it.to()),
      cause: if it.kind == :stoppage { it.cause } else { none },
      line_id: if it.kind == :slip { Id(30 + it.line) } else { none },
      slip_number: none,
      kg: if it.kind == :slip { it.length } else { none },
      note: "",
      entered_at: @moment(0),
      dispute_reason: none,
      is_released: it.is_released,
      ruling: @ruling(it),
    })
  }

  books
}

// ## The model

// Each delivery whose clock runs, with its group and when it started.
fn Case.model_waiting(self, minute: Int, is_all_short: Bool = false) -> List<(Int, Int, Int)> {
  var waiting = List<(Int, Int, Int)>()
  for delivery in 0..3 {
    var started: Int? = none
    var is_undelivered = @is_aboard[2 * delivery] or @is_aboard[2 * delivery + 1]
    var is_unloading = false, is_stopped = false, has_more = false
    for it in @drawn {
      if it.delivery() != delivery or it.status == :withdrawn { continue }
      if it.kind == :stoppage {
        if it.cause == :terminal and it.has(minute) {
          is_stopped = @state != :closed_before_holdups
        }

        continue
      }

      if it.kind == :slip and it.status is :pending | :disputed { is_undelivered = true }
      if it.status != :confirmed { continue }
      start = it.from_as_ruled() + if it.kind == :notice { 60 * @notice_hours } else { 0 }
      if start <= minute { started = min(started else start, start) }
      if it.kind == :slip and minute < it.to_as_ruled() { has_more = true }
      if it.kind == :slip and it.has_as_ruled(minute) { is_unloading = true }
    }

    since = started else continue
    if is_undelivered and not is_all_short { has_more = true }
    group = [is_unloading, is_stopped, has_more].find(true) else continue
    waiting.push((group, since, delivery))
  }

  waiting
}

fn Case.model_holder(self, minute: Int, is_all_short: Bool = false) -> Int? {
  (try @model_waiting(minute, is_all_short).min()).2
}

// The clocks change on the Sunday, at 01:00 UTC.
fn Case.wall_clock(self, minute: Int) -> Int {
  minute + if minute - @season.offset >= 25 * 60 { @season.change } else { 0 }
}

// Lists each reason why the minute might not count, and returns the first by NOTES.md's order.
fn Case.model_treatment(self, holder: Int, minute: Int) -> Treatment {
  var reasons = List<Treatment>()
  wall = @wall_clock(minute)
  (day, weekday) = (wall / 1440, Weekday.all[(wall / 1440 + 5) % 7])
  if @holidays.0 == some(day) or @holidays.1 == some(day) { reasons.push(:holiday) }
  if @rest_days.0 == some(weekday) or @rest_days.1 == some(weekday) { reasons.push(:holiday) }
  if @night is some((dusk, dawn)) and (wall + 1440 - dusk) % 1440 < (dawn + 1440 - dusk) % 1440 {
    reasons.push(:night)
  }

  for it in @drawn {
    if it.kind != :stoppage or it.status == :withdrawn or not it.has(minute) { continue }
    if it.cause == :barge { reasons.push(:barge) }
    if @terminals[it.delivery()] != @terminals[holder] { continue }
    if it.status == :disputed {
      reasons.push(:disputed)
    } else if it.status == :conceded or not it.has_as_ruled(minute) {
      reasons.push(:conceded)
    } else if it.cause == :rain and not @rain_counts {
      reasons.push(:rain)
    }
  }

  order: [Treatment; 6] = [:barge, :holiday, :night, :conceded, :rain, :disputed]
  order.first_where(it => reasons.has(it)) else :counted
}

data TimeRow { from: Moment, to: Moment, treatment: Treatment }

// Returns each delivery's timesheet.
fn Case.model(self) -> List<List<TimeRow>> {
  var sheets: List<List<TimeRow>> = [[], [], []]
  for minute in 0..last_step * step {
    holder = @model_holder(minute) else continue
    (from, treatment) = (@moment(minute), @model_treatment(holder, minute))
    if edit sheets[holder].last() is some(last)
        and last.to == from
        and last.treatment == treatment {
      last.to += 1m
    } else {
      sheets[holder].push(TimeRow { from, to: from + 1m, treatment })
    }
  }

  sheets
}

fn total(rows: [TimeRow], treatment: Treatment) -> Int {
  rows.filter(row => row.treatment == treatment).sum(row => (row.to - row.from).seconds() / 60)
}

fn Case.check(self) {
  books = @ledger()
  for i, line in books.lines {
    expect books.balance(line) == Balance {
      unloaded_kg: @slip_kg(i, [:confirmed]),
      unconfirmed_kg: @slip_kg(i, [:pending, :disputed]),
      shortage_kg: Int(not @is_aboard[i]),
      aboard_kg: Int(@is_aboard[i]),
    }
  }

  reckonings = books.reckon(@moment(last_step * step))
  expect reckonings.size == 3
  for i, rows in @model() {
    it = reckonings[i]
    expect it.runs.map(run => TimeRow {
      from: Moment.from_seconds(run.span.from * 60),
      to: Moment.from_seconds(run.span.to * 60),
      treatment: run.treatment,
    }) == rows

    expect it.used == Tally {
      counted: total(rows, :counted),
      disputed: total(rows, :disputed),
      barge: total(rows, :barge),
      holiday: total(rows, :holiday),
      night: total(rows, :night),
      conceded: total(rows, :conceded),
      rain: total(rows, :rain),
    }

    beyond = total(rows, :counted) - 60 * @allowed_hours[i]
    agreed_cents = max(beyond, 0) * @rate / 60
    at_most = max(beyond + total(rows, :disputed), 0) * @rate / 60
    expect it.price == Price {
      excess_minutes: max(beyond, 0),
      agreed_cents,
      disputed_cents: at_most - agreed_cents,
    }
  }
}

// Few drawn entries are confirmed or stoppages, so `confirmed` adds enough to start the clocks, and
// `stoppages` enough to overlap.
test "a ledger agrees with the model" (case: Case, confirmed: [Drawn; 5], stoppages: [Drawn; 5]) {
  set_time_limit(2m)
  drawn = case.drawn
    + confirmed.map(it => Drawn { ..it, status: :confirmed })
    + stoppages.map(it => Drawn { ..it, kind: :stoppage })
  Case { ..case, drawn }.check()
}

// A contract that's drawn at random may have no working time around a change of the clocks.
test "a ledger agrees with the model when a night begins or ends as the clocks change" {
  (edge, other) = (each(119, 120, 150, 180, 181), 12 * 60)
  notice = Drawn { line: 0, kind: :notice, status: :confirmed, cause: :rain, start: 0, length: 1 }
  Case {
    drawn: [notice],
    terminals: [0; 3],
    allowed_hours: [1; 3],
    is_aboard: [true; 6],
    notice_hours: 0,
    rate: 4_321,
    season: each(Season.all),
    night: each((edge, other), (other, edge)),
    rest_days: (none, none),
    holidays: (2, none),
    rain_counts: false,
    state: :open,
  }.check()
}

data Repeat { line: LineNumber, cuts: Cuts?, is_released: Bool }

// Whether a delivery that has a confirmed slip, at a terminal that hasn't released the stoppage,
// would rely on it if it were added.
fn Case.model_relies_on(self, stoppage: Drawn) -> Bool {
  with_stoppage = Case { ..self, drawn: @drawn + [stoppage] }
  for delivery in 0..3 {
    is_its_terminal = @terminals[delivery] == @terminals[stoppage.delivery()]
    has_signed =
      @drawn.any(it => it.delivery() == delivery and it.kind == :slip and it.status == :confirmed)
    if not has_signed or (stoppage.is_released and is_its_terminal) { continue }

    taken_over = @drawn.filter(
      it => it.delivery() == delivery
        and it.kind == :stoppage
        and it.cause == :terminal
        and it.status == :confirmed
        and not it.is_released
    )
    for minute in 0..last_step * step {
      relies = if stoppage.cause == :rain {
        not @rain_counts
          and is_its_terminal
          and stoppage.has(minute)
          and @model_waiting(minute).any(it => it.2 == delivery)
      } else {
        not taken_over.any(it => it.has_as_ruled(minute))
          and [false, true].any(
            is_all_short => @model_holder(minute, is_all_short) == some(delivery)
              and with_stoppage.model_holder(minute, is_all_short) != some(delivery)
          )
      }

      if relies { return true }
    }
  }

  false
}

// Only an unanswered or a released stoppage gets as far as that question. `again` may enter it on
// other deliveries too, where it's confirmed.
test "a ledger agrees with the model on whether rain or a terminal's stoppage is relied on" (
  case: Case,
  confirmed: [Drawn; 8],
  last: Drawn,
  is_rain: Bool,
  again: [Repeat?; 2],
) {
  set_time_limit(2m)
  is_released = last.status is :confirmed | :disputed | :conceded
  stoppage = Drawn {
    ..last,
    kind: :stoppage,
    cause: if is_rain { :rain } else { :terminal },
    status: if is_released { last.status } else { :pending },
    is_released,
  }

  repeats = again
    .filter_map(it => it)
    .map(it => Drawn { ..stoppage, line: it.line, cuts: it.cuts, is_released: it.is_released })
  rest = Case {
    ..case,
    drawn: case.drawn + (repeats + confirmed).map(it => Drawn { ..it, status: :confirmed }),
  }

  books = Case { ..rest, drawn: rest.drawn + [stoppage] }.ledger()
  expect reliance.is_relied_on(books, books.entries[rest.drawn.size], rest.moment(last_step * step))
    == rest.model_relies_on(stoppage)
}
