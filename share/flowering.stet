// What a plot's visits say about the day that it flowered.
import ./days { Day }
import ./trial_settings { Limit }

pub table Stage | label: Str {
  not_yet       | "Not yet"
  close         | "Close"
  flowering     | "Flowering"
}

pub data Visit { day: Day, stage: Stage }

pub fn Visit.saw_flowers(self) -> Bool {
  claim result == (@stage != :not_yet and @stage != :close)

  @stage == :flowering
}

// A plot can't go back out of flower, and two visits on one day have no order.
pub fn Visit.contradicts(self, other: Visit) -> Bool {
  claim result
    == ((@saw_flowers() and not other.saw_flowers() and @day <= other.day)
      or (other.saw_flowers() and not @saw_flowers() and other.day <= @day))

  if @saw_flowers() == other.saw_flowers() { return false }
  if @saw_flowers() { @day <= other.day } else { other.day <= @day }
}

// An end is none until there has been such a visit, and the span is open on that side.
pub data Span { last_without: Day? = none, first_with: Day? = none }
  where are_in_order(last_without, first_with)

fn are_in_order(last_without: Day?, first_with: Day?) -> Bool {
  (last_without else return true) < (first_with else return true)
}

pub fn Span.width(self) -> Int? {
  claim if @last_without is some(from) and @first_with is some(to) {
    result == some(to - from)
  } else {
    result is none
  }

  Int(try @first_with) - (try @last_without)
}

pub fn last_without_flowers(visits: [Visit]) -> Day? {
  claim every visit in visits {
    visit.saw_flowers() or (result is some(day) and visit.day <= day)
  }

  claim if result is some(day) {
    any visit in visits { not visit.saw_flowers() and visit.day == day }
  }

  var last: Day? = none
  for visit in visits {
    if not visit.saw_flowers() { last = max(visit.day, last else visit.day) }
  }

  last
}

fn first_with_flowers(visits: [Visit]) -> Day? {
  claim every visit in visits {
    not visit.saw_flowers() or (result is some(day) and day <= visit.day)
  }

  claim if result is some(day) {
    any visit in visits { visit.saw_flowers() and visit.day == day }
  }

  var first: Day? = none
  for visit in visits {
    if visit.saw_flowers() { first = min(visit.day, first else visit.day) }
  }

  first
}

// A plot in dispute has no span, so there's nothing that a comparison could use by mistake. The
// visits may be in any order.
pub fn span_of(visits: [Visit]) -> Span? {
  claim (result is none) == (any one in visits {
    any other in visits { one.contradicts(other) }
  })

  claim if result is some(span) {
    span.last_without == last_without_flowers(visits)
      and span.first_with == first_with_flowers(visits)
  }

  (last_without, first_with) = (last_without_flowers(visits), first_with_flowers(visits))
  if are_in_order(last_without, first_with) { Span { last_without, first_with } } else { none }
}

// `last_alive` is the plot's last visit before the day that it was lost, if it had one.
pub data Loss { lost_on: Day, last_alive: Day? }

// A later visit only found a dead plot, so it says nothing about when the variety flowers.
pub fn loss_of(visits: [Visit], lost_on: Day) -> Loss {
  claim result.lost_on == lost_on
  claim every visit in visits {
    if visit.day < lost_on and not visit.saw_flowers() {
      result.last_alive is some(day) and visit.day <= day
    }
  }

  claim if result.last_alive is some(day) {
    day < lost_on and any visit in visits { not visit.saw_flowers() and visit.day == day }
  }

  Loss { lost_on, last_alive: last_without_flowers(visits.filter(visit => visit.day < lost_on)) }
}

pub table Status | label: Str {
  unvisited      | "Not visited"
  not_yet        | "Not yet"
  close          | "Close"
  pinned         | "Pinned down"
  too_wide       | "Too wide"
  disputed       | "In dispute"
  lost           | "Lost"
}

// For a plot that hasn't been written off.
pub fn status_of(visits: [Visit], limit: Limit) -> Status {
  claim result != :lost
  claim (result == :disputed) == (span_of(visits) is none)
  claim (result == :pinned)
    == (span_of(visits) is some(found) and found.width() is some(days) and days <= limit)
  claim (result == :unvisited) == visits.is_empty()
  claim (result is :pinned | :too_wide) == (span_of(visits)?.first_with is not none)
  claim (result == :close) == (any visit in visits {
    visit.stage == :close
      and every other in visits { not other.saw_flowers() and other.day <= visit.day }
  })

  span = span_of(visits) else return :disputed
  match (span.last_without, span.first_with) {
    (none, none) => :unvisited
    (some(day), none) => if visits.has(Visit { day, stage: :close }) { :close } else { :not_yet }
    (_, some(_)) => if span.width() is some(width) and width <= limit { :pinned } else { :too_wide }
  }
}
