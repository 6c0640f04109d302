import ./flowering { close, in_flower, not_yet }

const day_ten = Schedule { today: 10, limit: 3 }

test "a plot is due on the last day that keeps its span within the limit" {
  expect need_of([not_yet(8)], day_ten) is none
  expect need_of([not_yet(7)], day_ten) == :due
  expect need_of([not_yet(6)], day_ten) == :overdue
  expect need_of([], day_ten) == :first_look
}

test "a plot is due sooner if nobody will walk tomorrow" {
  before_a_day_off = Schedule { ..day_ten, days_to_next_walk: 2 }
  expect need_of([not_yet(8)], before_a_day_off) == :due
  expect need_of([not_yet(9)], before_a_day_off) is none
}

test "a plot that's close is offered, but isn't needed until it's due" {
  expect need_of([close(9)], day_ten) == :close and not needs_look([close(9)], day_ten)
  expect need_of([close(7)], day_ten) == :due
  expect need_of([close(5), not_yet(9)], day_ten) is none
}

test "a plot that was checked today stays on the walk, but needs no other look" {
  visits = [not_yet(7), each(not_yet(10), in_flower(10), not_yet(11))]
  expect need_of(visits, day_ten) == :due and not needs_look(visits, day_ten)
}

test "a plot in dispute is walked until flowers are seen that nobody contradicts" {
  expect needs_look([in_flower(each(5, 7)), not_yet(7)], day_ten)
  expect not needs_look([in_flower(2), not_yet(3), in_flower(4)], day_ten)
}

test "scouts who only follow the walk pin a plot down, with no visit to spare" (
  limit: Limit,
  wait: u8,
) {
  flowering_day = Int(wait) + 1
  var visits = List<Visit>()
  for today in 0..300 {
    if not needs_look(visits, Schedule { today, limit }) { continue }
    visits.push(if today < flowering_day { not_yet(today) } else { in_flower(today) })
  }

  expect span_of(visits)?.width() == Int(limit)
  expect visits.size == flowering_day.ceil_div(limit) + 1
}
