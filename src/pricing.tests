import ./minutes { Span }

expect share_by_weight(60, [600_000, 400_000]) == [36, 24]
expect share_by_weight(10, [1, 1, 1]) == [3, 3, 4]
expect share_by_weight(0, [5]) == [0]

fn priced(counted: Size, disputed: Size, rate: HourlyRate = 6000) -> (Int, Int) {
  used = Tally { counted, disputed, barge: 9, holiday: 9, night: 9, conceded: 9, rain: 9 }
  result = price(used, 100, rate)
  (result.agreed_cents, result.disputed_cents)
}

expect priced(100, 0) == (0, 0)
expect priced(130, 20) == (3000, 2000)
expect priced(90, 30) == (0, 2000)  // The rest of the allowance goes to the disputed time first.
expect priced(101, 1, rate: 119) == (1, 2)

test "a tally has only its own delivery's minutes, each under its treatment" {
  var sheet: List<Stretch> = [Stretch { span: Span { from: 0, to: 100 }, booking: none }]
  for i, treatment in Treatment.all {
    for holder in 0..2 {
      from = 100 * (2 * i + holder + 1)
      span = Span { from, to: from + 10 * holder + i + 1 }
      sheet.push(Stretch { span, booking: Booking { holder, treatment } })
    }
  }

  expect tally(sheet, 0)
    == Tally { counted: 1, disputed: 2, barge: 3, holiday: 4, night: 5, conceded: 6, rain: 7 }
}
