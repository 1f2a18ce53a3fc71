import ./samples { lines, pieces, sale_of }

test "a sale is rounded once, and not line by line" {
  sale = sale_of([452, 1232], [2000])
  expect (sale.total(), sale.due, sale.change) == (1684, 1685, 315)
  expect sale.rounded_by_line() == 1680
  expect sale.needs_rounding() and sale.crosses_dollar() and not sale.has_extra()
}

test "an extra coin lowers the start of the count" {
  sale = sale_of([1720], [2000], extra: [20])
  expect (sale.count_from(), sale.count_to(), sale.change) == (1700, 2000, 300)
  expect sale.has_extra() and not sale.needs_rounding() and not sale.crosses_dollar()
}

test "a note covers a total that rounds down to it, but no more" {
  expect sale_of([2002], [2000]).change == 0
  expect Sale.paid_with(lines([2003]), pieces([2000]), []) is none
}

expect Sale.paid_exactly(lines([733])).tendered == pieces([500, 200, 20, 10, 5])
