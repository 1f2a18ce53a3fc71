import ./samples { pieces, sale_of }

expect running_count(1785, pieces([5, 10, 200])) == [1790, 1800, 2000]
expect running_count(1785, []).is_empty()

test "the count starts from what she called, even if that's wrong" {
  sale = sale_of([1783], [2000])
  expect Calls {}.count_from(sale) is none
  expect Calls { total: 1780 }.count_from(sale) == 1780
  expect Calls {}.count_from(sale_of([1785], [2000])) == 1785
}

test "extra coins need a call of their own" {
  sale = sale_of([1721], [2000], extra: [20])
  expect Calls { total: 1720 }.count_from(sale) is none
  expect Calls { total: 1720, start: 1700 }.count_from(sale) == 1700
}

test "she's asked for the total and then the start, and only a choice is taken" {
  sale = sale_of([1721], [2000], extra: [20])
  var calls = Calls {}
  expect calls.next_question(sale)?.choices(sale) == [1715, 1720, 1725, 1730]
  calls.answer(sale, -Int.max_value())
  expect calls == Calls {}
  calls.answer(sale, 1725)
  expect calls.next_question(sale)?.choices(sale).sorted() == [1685, 1705, 1725, 1745]
  calls.answer(sale, 1705)
  expect calls == Calls { total: 1725, start: 1705 } and calls.next_question(sale) is none
}
