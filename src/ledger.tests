import ./samples { period }

fn sample() -> Ledger { Ledger(500, [period(1000, 10, 2), period(3000, 10, 2)]) }

test "requests take a period's slots in turn" {
  var ledger = sample()
  expect ledger.book(0, Span(20, 23), 0).due == 1030
  expect ledger.book(0, Span(0, 7), 0)
    == Request { packets: Span(0, 7), period: 0, first_slot: 3, sent: 0, due: 1100 }

  expect ledger.in_flight(1029) == [Span(0, 7), Span(20, 23)]
  expect ledger.in_flight(1030) == [Span(0, 7)]
}

test "a packet can be asked for again once its answer is due, and no sooner" {
  var ledger = sample()
  _ = ledger.book(0, Span(0, 5), 0)
  expect ledger.book(1, Span(4, 6), 1049) fails :still_in_flight
  _ = ledger.book(1, Span(5, 6), 1049)
  _ = ledger.book(1, Span(4, 5), 1050)
}

test "a request has to fit its period, and be sent in time for it" {
  var ledger = sample()
  expect ledger.book(0, Span(0, 1), 1) fails :too_late

  _ = ledger.book(0, Span(0, 5), 0)
  expect ledger.book(0, Span(10, 16), 0) fails :over_capacity

  _ = ledger.book(0, Span(10, 11), 0)
  expect ledger.book(0, Span(20, 21), 0) fails :too_many_commands
}

test "ranges that are booked together are checked against the earlier ones, and each other" {
  var ledger = sample()
  expect ledger.book_all(0, [Span(0, 5), Span(4, 6)], 0, []) fails :still_in_flight
  expect ledger.book_all(1, [Span(4, 6)], 1049, ledger.in_flight(1049)) fails :still_in_flight
}
