// Which plots belong on today's walk. `need_of` says why a plot's visits put it there, and
// `kept_need` keeps it there once it's checked.
import ./days { Day }
import ./flowering { last_without_flowers, span_of, Visit }
import ./reporting { counted_visits, Report }
import ./trial_settings { Limit }

// Why a plot is on the walk. One that's only `close` could wait, but a look may narrow its span.
pub table Need | label: Str {
  first_look   | "First look"
  overdue      | "Overdue"
  due          | "Due"
  close        | "Optional"
}

// A plot is on nobody's walk, on those of scouts who add the close plots, or on everyone's.
pub table firmness(need: Need?) -> Int {
  none         => 0
  some(:close) => 1
  else         => 2
}

pub data Schedule { today: Day, limit: Limit, days_to_next_walk: Limit = 1 }

// This goes by the visits before today, so today's check-ins don't change it.
pub fn need_of(visits: [Visit], schedule: Schedule) -> Need? {
  claim (result == :first_look) == (every visit in visits { visit.day >= schedule.today })
  claim if was_caught_before(visits, schedule.today) { result is none }

  // Any other plot goes by its last visit without flowers, whether or not it's in dispute.
  claim if not was_caught_before(visits, schedule.today) {
    every visit in visits {
      if is_last_bare_visit(visit, visits, schedule.today) {
        result == need_after(visit.day, visits.has(Visit { ..visit, stage: :close }), schedule)
      }
    }
  }

  earlier = visits.filter(visit => visit.day < schedule.today)
  last = last_without_flowers(earlier)
    else return if earlier.is_empty() { :first_look } else { none }

  // Flowers that a later visit didn't see may yet be set aside, so the clock runs on in a dispute.
  if earlier.any(visit => visit.saw_flowers() and visit.day > last) { return none }

  days_since = Int(schedule.today) - last
  if days_since > schedule.limit { return :overdue }
  if days_since + schedule.days_to_next_walk > schedule.limit { return :due }
  if earlier.has(Visit { day: last, stage: :close }) { :close } else { none }
}

// Whether flowers were seen before today, and after every such visit that saw none.
spec fn was_caught_before(visits: [Visit], today: Day) -> Bool {
  any flowers in visits {
    flowers.saw_flowers() and flowers.day < today and every other in visits {
      other.saw_flowers() or not (flowers.day <= other.day < today)
    }
  }
}

spec fn is_last_bare_visit(visit: Visit, visits: [Visit], today: Day) -> Bool {
  not visit.saw_flowers()
    and visit.day < today
    and every other in visits { other.saw_flowers() or not (visit.day < other.day < today) }
}

// The deadline is the last day on which flowers would give a span that's within the limit.
spec fn need_after(last_without: Day, was_close: Bool, schedule: Schedule) -> Need? {
  deadline = last_without + schedule.limit
  next_walk = schedule.today + schedule.days_to_next_walk
  if deadline < schedule.today {
    :overdue
  } else if deadline < next_walk {
    :due
  } else if was_close {
    :close
  } else {
    none
  }
}

// A visit can be after today, since earlier releases let a trial with reports change its time zone.
pub fn is_checked(visits: [Visit], today: Day) -> Bool { visits.any(visit => visit.day >= today) }

// Whether someone still has to go to this plot today.
pub fn needs_look(visits: [Visit], schedule: Schedule) -> Bool {
  claim if visits.is_empty() { result }

  // Nobody is sent back to a plot that's known to be in flower.
  claim if span_of(visits) is some(span) and span.first_with is not none { not result }

  // Any other is listed just when flowers at the next walk would come too late for the limit.
  claim if schedule.days_to_next_walk <= schedule.limit
      and span_of(visits) is some(span)
      and span.first_with is none
      and span.last_without is some(last) {
    result == (schedule.today + schedule.days_to_next_walk - last > schedule.limit)
  }

  // This covers a plot in dispute too, and a break of any length.
  claim if not visits.is_empty() {
    result
      == (last_without_flowers(visits) is some(last)
        and (every visit in visits { visit.day <= last })
        and last < schedule.today
        and schedule.today + schedule.days_to_next_walk - last > schedule.limit)
  }

  // The walk screen lists plots by their need, and this is what ties its list to the claims above.
  claim result
    == (need_of(visits, schedule) is some(why)
      and why != :close
      and every visit in visits { visit.day < schedule.today })

  need = need_of(visits, schedule) else return false
  need != :close and not is_checked(visits, schedule.today)
}

// ## A checked plot keeps its place
// The list mustn't shift under a scout's thumb. But an earlier visit can be entered or moved in
// after a plot is checked, and `need_of` would then go by that. So a checked plot keeps the firmest
// need that it has had since its *opening check*, the report that made it checked.
//
// That report may have been undone since, and left the plot checked by another. The reports alone
// don't show that, so a plot saves its opening check's index when it's filed.

// Whether a new report for `day` is an opening check. It isn't if one for that day still counts,
// since the plot is checked already. Nor is it if there's one for a later day, since it's then an
// earlier visit that's entered late.
pub fn opens_check(reports: [Report], day: Day) -> Bool {
  reports.all(it => it.visit.day < day or (it.visit.day == day and not it.counts()))
}

// Why a plot is on the walk. Its reports are in the order that they were filed.
pub fn kept_need(reports: [Report], opening_check_index: Int?, schedule: Schedule) -> Need? {
  spec visits = counted_visits(reports)
  spec fewest = count_before_check(reports, opening_check_index, schedule.today)
  claim is_checked(visits, schedule.today) or result == need_of(visits, schedule)
  claim any count in fewest..=reports.size { result == need_by_first(reports, count, schedule) }
  claim every count in fewest..=reports.size {
    firmness(need_by_first(reports, count, schedule)) <= firmness(result)
  }

  var need = need_by_first(reports, reports.size, schedule)
  before_check = count_before_check(reports, opening_check_index, schedule.today)
  for count in reverse before_check..reports.size {
    invariant any later in count..=reports.size { need == need_by_first(reports, later, schedule) }
    invariant every later in count..=reports.size {
      firmness(need_by_first(reports, later, schedule)) <= firmness(need)
    }

    earlier = need_by_first(reports, count, schedule)
    if firmness(earlier) > firmness(need) { need = earlier }
  }

  need
}

// Goes by just the first `count` reports.
pub fn need_by_first(reports: [Report], count: Int, schedule: Schedule) -> Need? {
  need_of(counted_visits(reports[..count]), schedule)
}

// How many reports the plot had when it became checked, or all of them if it isn't checked.
pub fn count_before_check(reports: [Report], opening_check_index: Int?, today: Day) -> Int {
  claim 0 <= result <= reports.size
  claim if is_checked(counted_visits(reports), today) {
    result < reports.size
      and is_check(reports, opening_check_index, result, today)
      and every i in 0..result { not is_check(reports, opening_check_index, i, today) }
  } else {
    result == reports.size
  }

  if is_checked(counted_visits(reports), today) {
    for index in 0..reports.size {
      if is_check(reports, opening_check_index, index, today) { return index }
    }
  }

  reports.size
}

// The opening check is one of today's checks even once it's undone.
fn is_check(reports: [Report], opening_check_index: Int?, index: Int, today: Day) -> Bool {
  reports[index].visit.day >= today and (reports[index].counts() or opening_check_index == index)
}

// ## What must never happen
// src/history/walk_proofs.stet proves that a saved plot keeps its place once it's checked.

// A tap doesn't move a plot on or off the walk, and nobody is then sent there a second time.
pub proof fn a_check_in_keeps_its_place(
  before: [Visit],
  after: [Visit],
  tap: Visit,
  schedule: Schedule,
) {
  require tap.day == schedule.today and after == before + [tap]
  claim need_of(after, schedule) == need_of(before, schedule)
  claim not needs_look(after, schedule)
}

// A plot that's left off today's walk isn't overdue at the next one, whatever break follows that.
pub proof fn waiting_is_safe(visits: [Visit], schedule: Schedule, next: Schedule) {
  require schedule.days_to_next_walk <= schedule.limit
  require every visit in visits { visit.day <= schedule.today }
  require next.today == schedule.today + schedule.days_to_next_walk and next.limit == schedule.limit
  claim if not needs_look(visits, schedule) { need_of(visits, next) != :overdue }
}
