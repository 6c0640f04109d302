import ./flowering { close, not_yet }

fn span(last_without: Day?, first_with: Day?) -> Evidence {
  :compared(Span { last_without, first_with })
}

const disputed = Evidence.disputed

test "a variety is earlier only if all its spans end before any of the other's begin" {
  early = [span(3, 5), span(1, 3)]
  expect is_earlier(early, [span(8, 9), span(6, 8)])
  expect not is_earlier([span(8, 9), span(6, 8)], early)
  expect not is_earlier(early, [span(8, 9), span(4, 7)])
  expect not is_earlier(early, early)
}

test "spans that share a day are too close to call" {
  expect not is_earlier([span(1, 3)], [span(3, 5)])
}

test "a variety can be later, but not earlier, while a plot hasn't flowered" {
  expect is_earlier([span(1, 3)], [span(4, none)])
  expect not is_earlier([span(1, 3), span(2, none)], [span(8, 9)])
}

test "a variety can be earlier, but not later, if a plot was in flower at its first visit" {
  expect is_earlier([span(none, 3)], [span(4, 6)])
  expect not is_earlier([span(1, 3)], [span(7, 9), span(none, 9)])
}

test "a plot that nobody has visited stops a verdict either way" {
  expect not is_earlier([span(1, 3), span(none, none)], [span(7, 9)])
  expect not is_earlier([span(1, 3)], [span(none, none), span(7, 9)])
}

test "a plot in dispute is left out, and a variety with no other plot isn't compared" {
  expect is_earlier([disputed, span(1, 3)], [span(7, 9), disputed])
  expect not is_earlier([disputed], [span(7, 9)]) and not is_earlier([span(1, 3)], [disputed])
  expect not is_earlier([], [])
}

test "two varieties that can't be told apart aren't mixed up with two that aren't compared" {
  expect verdict_on([span(1, 3)], [span(4, 5)]) == :earlier
  expect verdict_on([span(4, 5)], [span(1, 3)]) == :later
  expect verdict_on([span(1, 3), disputed], [span(each(2, 3), 5)]) == :unclear
  expect verdict_on([span(none, none)], [span(1, 3)]) == :unclear
  expect verdict_on([disputed], [span(1, 3)]) == :not_compared
  expect verdict_on([span(1, 3)], [disputed]) == :not_compared
}

fn lost(last_alive: Day?) -> Evidence { :lost(Loss { lost_on: 30, last_alive }) }

test "a lost plot only stops its variety from being earlier if it was seen alive too late" {
  theirs = [span(8, 9), span(6, 8)]
  expect is_earlier([span(1, 3), lost(none), lost(5)], theirs)
  expect verdict_on([span(1, 3), lost(5), lost(each(6, 7, 20))], theirs) == :unclear
}

test "a lost plot only holds a verdict back if nothing else does" {
  expect is_held_back([span(1, 3), lost(6)], [span(6, 8)])
  expect not is_held_back([span(1, 3), lost(5)], [span(6, 8)])
  expect not is_held_back([each(span(1, 6), span(1, none), disputed), lost(6)], [span(6, 8)])
}

test "a lost plot never stops its variety from being later" {
  expect verdict_on([span(7, 9), lost(none), lost(each(0, 3, 20))], [span(1, 3)]) == :later
}

test "a variety with only lost or disputed plots isn't compared" {
  expect verdict_on([lost(each(0, 20)), disputed], [span(7, 9)]) == :not_compared
  expect verdict_on([span(1, 3)], [lost(each(0, 20))]) == :not_compared
}

test "a plot was last seen alive before its day of loss, in whatever order its visits came" {
  visits = [not_yet(9), close(5), not_yet(7), not_yet(2)]
  expect [2, 3, 7, 8, 10].map(day => loss_of(visits, day).last_alive) == [none, 2, 5, 7, 9]
}
