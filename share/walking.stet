// Which plots belong on today's walk.
import ./days { Day }
import ./flowering { last_without_flowers, span_of, Visit }
import ./trial_settings { Limit }

// Why a plot is on the walk. One that's only `close` could wait, but a look may narrow its span.
pub table Need | label: Str {
  first_look   | "First look"
  overdue      | "Overdue"
  due          | "Due"
  close        | "Optional"
}

// A plot is on nobody's walk, on those of scouts who add the close plots, or on everyone's.
pub table firmness(need: Need?) -> Int {
  none         => 0
  some(:close) => 1
  else         => 2
}

pub data Schedule { today: Day, limit: Limit, days_to_next_walk: Limit = 1 }

// This goes by the visits before today, so a plot keeps its place on the walk when it's checked.
pub fn need_of(visits: [Visit], schedule: Schedule) -> Need? {
  claim (result == :first_look) == (every visit in visits { visit.day >= schedule.today })
  claim if was_caught_before(visits, schedule.today) { result is none }

  // Any other plot goes by its last visit without flowers, whether or not it's in dispute.
  claim if not was_caught_before(visits, schedule.today) {
    every visit in visits {
      if is_last_bare_visit(visit, visits, schedule.today) {
        result == need_after(visit.day, visits.has(Visit { ..visit, stage: :close }), schedule)
      }
    }
  }

  earlier = visits.filter(visit => visit.day < schedule.today)
  last = last_without_flowers(earlier)
    else return if earlier.is_empty() { :first_look } else { none }

  // Flowers that a later visit didn't see may yet be set aside, so the clock runs on in a dispute.
  if earlier.any(visit => visit.saw_flowers() and visit.day > last) { return none }

  days_since = Int(schedule.today) - last
  if days_since > schedule.limit { return :overdue }
  if days_since + schedule.days_to_next_walk > schedule.limit { return :due }
  if earlier.has(Visit { day: last, stage: :close }) { :close } else { none }
}

// Whether flowers were seen before today, and after every such visit that saw none.
spec fn was_caught_before(visits: [Visit], today: Day) -> Bool {
  any flowers in visits {
    flowers.saw_flowers() and flowers.day < today and every other in visits {
      other.saw_flowers() or not (flowers.day <= other.day < today)
    }
  }
}

spec fn is_last_bare_visit(visit: Visit, visits: [Visit], today: Day) -> Bool {
  not visit.saw_flowers()
    and visit.day < today
    and every other in visits { other.saw_flowers() or not (visit.day < other.day < today) }
}

// The deadline is the last day on which flowers would give a span that's within the limit.
spec fn need_after(last_without: Day, was_close: Bool, schedule: Schedule) -> Need? {
  deadline = last_without + schedule.limit
  next_walk = schedule.today + schedule.days_to_next_walk
  if deadline < schedule.today {
    :overdue
  } else if deadline < next_walk {
    :due
  } else if was_close {
    :close
  } else {
    none
  }
}

// A visit can be after today, since earlier releases let a trial with reports change its time zone.
pub fn is_checked(visits: [Visit], today: Day) -> Bool { visits.any(visit => visit.day >= today) }

// Whether someone still has to go to this plot today.
pub fn needs_look(visits: [Visit], schedule: Schedule) -> Bool {
  claim if visits.is_empty() { result }

  // Nobody is sent back to a plot that's known to be in flower.
  claim if span_of(visits) is some(span) and span.first_with is not none { not result }

  // Any other is listed just when flowers at the next walk would come too late for the limit.
  claim if schedule.days_to_next_walk <= schedule.limit
      and span_of(visits) is some(span)
      and span.first_with is none
      and span.last_without is some(last) {
    result == (schedule.today + schedule.days_to_next_walk - last > schedule.limit)
  }

  // This covers a plot in dispute too, and a break of any length.
  claim if not visits.is_empty() {
    result
      == (last_without_flowers(visits) is some(last)
        and (every visit in visits { visit.day <= last })
        and last < schedule.today
        and schedule.today + schedule.days_to_next_walk - last > schedule.limit)
  }

  // The walk screen lists plots by their need, and this is what ties its list to the claims above.
  claim result
    == (need_of(visits, schedule) is some(why)
      and why != :close
      and every visit in visits { visit.day < schedule.today })

  need = need_of(visits, schedule) else return false
  need != :close and not is_checked(visits, schedule.today)
}

// ## What must never happen

// A tap doesn't move a plot on or off the walk, and nobody is then sent there a second time.
pub proof fn a_check_in_keeps_its_place(
  before: [Visit],
  after: [Visit],
  tap: Visit,
  schedule: Schedule,
) {
  require tap.day == schedule.today and after == before + [tap]
  claim need_of(after, schedule) == need_of(before, schedule)
  claim not needs_look(after, schedule)
}

// A plot that's left off today's walk isn't overdue at the next one, whatever break follows that.
pub proof fn waiting_is_safe(visits: [Visit], schedule: Schedule, next: Schedule) {
  require schedule.days_to_next_walk <= schedule.limit
  require every visit in visits { visit.day <= schedule.today }
  require next.today == schedule.today + schedule.days_to_next_walk and next.limit == schedule.limit
  claim if not needs_look(visits, schedule) { need_of(visits, next) != :overdue }
}
