// One delivery's timesheet, as it's shown. A stretch ends at the edge of any terminal's entry, so
// stretches are joined into runs, or they'd give those entries away.
import ./minutes { Span }
import ./timesheet { Stretch, Treatment }

pub data Run { span: Span, treatment: Treatment }

pub spec fn has_minute(runs: [Run], treatment: Treatment, minute: Int) -> Bool {
  any run in runs { run.span.has(minute) and run.treatment == treatment }
}

// The runs are in order, none is empty, and no two could be one.
pub spec fn are_joined(runs: [Run]) -> Bool {
  every j, run in runs {
    run.span.size() > 0 and every i in 0..j {
      runs[i].span.to < run.span.from
        or (runs[i].span.to == run.span.from and runs[i].treatment != run.treatment)
    }
  }
}

pub fn of(sheet: [Stretch], holder: Size) -> List<Run> {
  proved require timesheet.are_in_order(sheet)
  claim are_joined(result)
  claim every minute: Int {
    every treatment: Treatment {
      has_minute(result, treatment, minute)
        == timesheet.has_booking(sheet, holder, treatment, minute)
    }
  }

  var runs = List<Run>()
  for stretch in sheet {
    if stretch.booking is some(booking) and booking.holder == holder and stretch.span.size() > 0 {
      add(edit runs, Run { span: stretch.span, treatment: booking.treatment })
    }
  }

  runs
}

fn add(edit runs: List<Run>, new: Run) {
  proved require are_joined(runs) and new.span.size() > 0
  proved require every run in runs { run.span.to <= new.span.from }
  claim are_joined(runs) and every run in runs { run.span.to <= new.span.to }
  claim every minute: Int {
    every treatment: Treatment {
      has_minute(runs, treatment, minute)
        == (has_minute(old runs, treatment, minute)
          or (new.span.has(minute) and new.treatment == treatment))
    }
  }

  if edit runs.last() is some(last)
      and last.span.to == new.span.from
      and last.treatment == new.treatment {
    last.span.to = new.span.to
  } else {
    runs.push(new)
  }
}

// Adds the time that's counted or disputed.
pub fn add_priced(edit spans: List<Span>, runs: [Run]) {
  claim every minute: Int {
    minutes.is_in(spans, minute)
      == (minutes.is_in(old spans, minute)
        or has_minute(runs, :counted, minute)
        or has_minute(runs, :disputed, minute))
  }

  for run in runs {
    if run.treatment is :counted | :disputed { spans.push(run.span) }
  }
}

// So runs show nothing but what became of each minute.
pub proof fn minutes_decide_runs(one: [Run], other: [Run]) {
  require are_joined(one), are_joined(other)
  require every minute: Int {
    every treatment: Treatment {
      has_minute(one, treatment, minute) == has_minute(other, treatment, minute)
    }
  }

  claim one == other

  if one.last() is some(a) {
    prove has_minute(one, a.treatment, a.span.to - 1)
      and has_minute(other, a.treatment, a.span.to - 1)
  }

  if other.last() is some(b) {
    prove has_minute(other, b.treatment, b.span.to - 1)
      and has_minute(one, b.treatment, b.span.to - 1)
  }

  if one.last() is some(a) and other.last() is some(b) {
    prove not has_minute(one, a.treatment, a.span.from - 1)
    prove not has_minute(other, b.treatment, b.span.from - 1)

    // So the last runs end and begin together, and what's before them has the same minutes too.
    prove a == b
    minutes_decide_runs(one[..one.size - 1], other[..other.size - 1])
  }
}
