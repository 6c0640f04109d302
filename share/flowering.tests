pub fn not_yet(day: Day) -> Visit { Visit { day, stage: :not_yet } }
pub fn close(day: Day) -> Visit { Visit { day, stage: :close } }
pub fn in_flower(day: Day) -> Visit { Visit { day, stage: :flowering } }

test "a span runs from the last visit without flowers to the first with them" {
  visits = [in_flower(12), close(7), in_flower(9), not_yet(2)]
  expect span_of(visits) == Span { last_without: 7, first_with: 9 }
}

test "a span is open on a side that has had no visit" {
  expect span_of([]) == Span {}
  expect span_of([not_yet(2)]) == Span { last_without: 2 }
  expect span_of([in_flower(2)]) == Span { first_with: 2 }
}

test "there's no span if a visit saw no flowers on or after a day that had them" {
  expect span_of([not_yet(1), in_flower(5), close(each(5, 6)), in_flower(9)]) is none
}

test "going from close back to not yet contradicts nothing" {
  expect span_of([close(2), not_yet(4)]) == Span { last_without: 4 }
}

test "a plot's status follows its latest visits and the limit" {
  expect status_of([], 3) == :unvisited
  expect status_of([not_yet(4), close(2)], 3) == :not_yet
  expect status_of([close(4), not_yet(4)], 3) == :close
  expect status_of([not_yet(4), in_flower(7)], 3) == :pinned
  expect status_of([not_yet(4), in_flower(8)], 3) == :too_wide
  expect status_of([in_flower(8)], 3) == :too_wide
  expect status_of([not_yet(8), in_flower(8)], 3) == :disputed
}
