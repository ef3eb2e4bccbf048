fn span(from: Int, to: Int) -> Span { Span { from, to } }

fn waiting(terminal_id: Int, from: Int, to: Int) -> Wait {
  Wait { terminal_id, span: span(from, to), unloadings: [], holdups: [] }
}

fn stoppage_at(terminal_id: Int, whole: Span, cause: Cause, status: StoppageStatus) -> Stoppage {
  Stoppage { terminal_id, span: whole, as_ruled: whole, cause, status }
}

// Draws twelve minutes, each as its holder's position if it counts, or else a letter for why not.
fn picture(facts: Facts, night_from: Int = 12) -> Text {
  periods = [
    Period { span: span(0, night_from), kind: :working },
    Period { span: span(night_from, 12), kind: :night },
  ]

  var drawn = ""
  for stretch in facts.stretches(periods) {
    mark: Text = match stretch.booking {
      none => "."
      some(Booking { holder, treatment: :counted }) => "{holder}"
      some(booking) => booking.treatment.name.first_bytes(1)
    }

    drawn.add(mark.repeat(stretch.span.size()))
  }

  drawn
}

test "overlapping waits go to the first, unless another is being unloaded" {
  second = Wait { ..waiting(2, 2, 11), unloadings: [span(4, 6)] }
  facts = Facts { waits: [second, waiting(1, 1, 8)], stoppages: [], rain_counts: true }
  expect picture(facts) == ".1110011000."
}

test "a holdup comes after any unloading, and settles no tie between two" {
  first = Wait { ..waiting(1, 0, 9), unloadings: [span(2, 4)], holdups: [span(5, 6)] }
  second = Wait {
    ..waiting(2, 1, 4),
    unloadings: [span(3, 4)],
    holdups: [span(1, 7), span(10, 11)],
  }

  facts = Facts { waits: [second, first], stoppages: [], rain_counts: true }
  expect picture(facts) == "101101011.0."
}

test "a tie goes to the delivery that's first in the contract" {
  facts = Facts { waits: [waiting(1, 0, 3), waiting(1, 0, 6)], stoppages: [], rain_counts: true }
  expect picture(facts) == "000111......"
}

// The stoppage is at the first terminal, and runs on into the second's wait and into the night.
fn stopped(cause: Cause, status: StoppageStatus, rain_counts: Bool = false) -> Text {
  stoppage = stoppage_at(1, span(2, 11), cause, status)
  waits: List<Wait> = [waiting(1, 0, 5), waiting(2, 5, 12)]
  picture(Facts { waits, stoppages: [stoppage], rain_counts }, night_from: 9)
}

expect stopped(:barge, each(StoppageStatus.all)) == "00bbbbbbbbbn"
expect stopped(:rain, :undisputed) == "00rrr1111nnn"
expect stopped(:rain, :undisputed, rain_counts: true) == "000001111nnn"
expect stopped(:terminal, :undisputed) == "000001111nnn"
expect stopped(each(:rain, :terminal), :disputed, each(true, false)) == "00ddd1111nnn"
expect stopped(each(:rain, :terminal), :conceded, each(true, false)) == "00ccc1111nnn"

test "time that's free anyway isn't in dispute" {
  stoppages: List<Stoppage> = [
    stoppage_at(1, span(1, 12), :terminal, :disputed),
    stoppage_at(1, span(2, 4), :rain, :undisputed),
    stoppage_at(2, span(5, 7), :barge, :undisputed),
  ]

  facts = Facts { waits: [waiting(1, 0, 12)], stoppages, rain_counts: false }
  expect picture(facts, night_from: 9) == "0drrdbbddnnn"
}
