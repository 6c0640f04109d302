// Which plots belong on today's walk.
import ./days { Day }
import ./flowering { last_without_flowers, span_of, Visit }
import ./trial_settings { Limit }

// Why a plot is on the walk. One that's only `close` could wait, but a look may narrow its span.
pub table Need | label: Str {
  first_look   | "First look"
  overdue      | "Overdue"
  due          | "Due"
  close        | "Optional"
}

pub data Schedule { today: Day, limit: Limit, days_to_next_walk: Limit = 1 }

// This goes by what was known this morning, so a plot keeps its place on the walk once it has been
// checked, and the list doesn't move under a scout's thumb.
pub fn need_of(visits: [Visit], schedule: Schedule) -> Need? {
  earlier = visits.filter(visit => visit.day < schedule.today)
  last = last_without_flowers(earlier)
    else return if earlier.is_empty() { :first_look } else { none }

  // Flowers that a later visit didn't see may yet be set aside, so the clock runs on in a dispute.
  if earlier.any(visit => visit.saw_flowers() and visit.day > last) { return none }

  days_since = Int(schedule.today) - last
  if days_since > schedule.limit { return :overdue }
  if days_since + schedule.days_to_next_walk > schedule.limit { return :due }
  if earlier.has(Visit { day: last, stage: :close }) { :close } else { none }
}

// A visit can be after today if the trial has been moved to another time zone.
pub fn is_checked(visits: [Visit], today: Day) -> Bool { visits.any(visit => visit.day >= today) }

// Whether someone still has to go to this plot today.
pub fn needs_look(visits: [Visit], schedule: Schedule) -> Bool {
  claim if visits.is_empty() { result }

  // Nobody is sent back to a plot that's known to be in flower.
  claim if span_of(visits) is some(span) and span.first_with is not none { not result }

  // Any other is listed just when flowers at the next walk would come too late for the limit.
  claim if schedule.days_to_next_walk <= schedule.limit
      and span_of(visits) is some(span)
      and span.first_with is none
      and span.last_without is some(last) {
    result == (schedule.today + schedule.days_to_next_walk - last > schedule.limit)
  }

  need = need_of(visits, schedule) else return false
  need != :close and not is_checked(visits, schedule.today)
}
