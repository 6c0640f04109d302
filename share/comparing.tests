fn span(last_without: Day?, first_with: Day?) -> Span? { Span { last_without, first_with } }

test "a variety is earlier only if all its spans end before any of the other's begin" {
  early = [span(3, 5), span(1, 3)]
  expect is_earlier(early, [span(8, 9), span(6, 8)])
  expect not is_earlier([span(8, 9), span(6, 8)], early)
  expect not is_earlier(early, [span(8, 9), span(4, 7)])
  expect not is_earlier(early, early)
}

test "spans that share a day are too close to call" {
  expect not is_earlier([span(1, 3)], [span(3, 5)])
}

test "a variety can be later, but not earlier, while a plot hasn't flowered" {
  expect is_earlier([span(1, 3)], [span(4, none)])
  expect not is_earlier([span(1, 3), span(2, none)], [span(8, 9)])
}

test "a variety can be earlier, but not later, if a plot was in flower at its first visit" {
  expect is_earlier([span(none, 3)], [span(4, 6)])
  expect not is_earlier([span(1, 3)], [span(7, 9), span(none, 9)])
}

test "a plot that nobody has visited stops a verdict either way" {
  expect not is_earlier([span(1, 3), span(none, none)], [span(7, 9)])
  expect not is_earlier([span(1, 3)], [span(none, none), span(7, 9)])
}

test "a plot in dispute is left out, and a variety with no other plot isn't compared" {
  expect is_earlier([none, span(1, 3)], [span(7, 9), none])
  expect not is_earlier([none], [span(7, 9)]) and not is_earlier([span(1, 3)], [none])
  expect not is_earlier([], [])
}

test "two varieties that can't be told apart aren't mixed up with two that aren't compared" {
  expect verdict_on([span(1, 3)], [span(4, 5)]) == :earlier
  expect verdict_on([span(4, 5)], [span(1, 3)]) == :later
  expect verdict_on([span(1, 3), none], [span(each(2, 3), 5)]) == :unclear
  expect verdict_on([span(none, none)], [span(1, 3)]) == :unclear
  expect verdict_on([none], [span(1, 3)]) == :not_compared
  expect verdict_on([span(1, 3)], [none]) == :not_compared
}
