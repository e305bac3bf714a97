import ./samples { ada, blank_order, bo, entry, order_by }

test "screening blanks one customer's orders, and keeps all else" {
  log = [entry(1, order_by(ada, 19.99)), entry(2, order_by(bo)), entry(3, :erase(ada))]
  screened = screen(log, Set.of([ada]))
  expect screened == [entry(1, blank_order(19.99)), entry(2, order_by(bo)), entry(3, :erase(ada))]
  expect Totals.of(screened) == Totals { orders: 2, cents: 2499 }
}

test "screening never changes the totals" (log: List<Entry>) {
  everyone = Set.of(log.filter_map(each => each.customer()))
  expect Totals.of(screen(log, everyone)) == Totals.of(log)
}

test "totals can exceed the largest amount" {
  largest = order_by(ada, 92_233_720_368_547_758.07)
  expect Totals.of([entry(1, largest), entry(2, largest)]).amount_text() == "184467440737095516.14"
  expect Totals.of([]).amount_text() == "0.00"
}
