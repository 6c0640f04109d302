// What must never happen on the walk when a report is filed. The rules that these rest on are in
// share/walking.stet.
part of history

// No visit that's entered or moved in takes a checked plot off the walk, whatever the scout's
// break, and with or without the close plots. The server takes no report for a later day.
pub proof fn a_checked_plot_stays(was: History, report: Report, schedule: Schedule) {
  require report.standing == :filed and report.visit.day <= schedule.today
  require walking.is_checked(was.visits(), schedule.today)
  claim if was.need(schedule) is some(need) {
    with_report(was, report).need(schedule) is some(kept) and (kept != :close or need == :close)
  }

  if was.need(schedule) is none { return }
  spec new = with_report(was, report)
  prove count_before_check(new.reports, new.opening_check_index, schedule.today)
    <= count_before_check(was.reports, was.opening_check_index, schedule.today)
  prove every count in 0..=was.reports.size {
    need_by_first(new.reports, count, schedule) == need_by_first(was.reports, count, schedule)
  }
}

// Checking a plot moves it neither on nor off the walk, whatever was checked and undone before.
pub proof fn a_check_moves_no_plot(was: History, report: Report, schedule: Schedule) {
  require report.standing == :filed and report.visit.day == schedule.today
  require every other in was.reports { other.visit.day <= schedule.today }
  claim firmness(with_report(was, report).need(schedule)) == firmness(was.need(schedule))

  spec new = with_report(was, report)
  prove count_before_check(new.reports, new.opening_check_index, schedule.today)
    == count_before_check(was.reports, was.opening_check_index, schedule.today)
  prove every count in 0..=was.reports.size {
    need_by_first(new.reports, count, schedule) == need_by_first(was.reports, count, schedule)
  }

  proof walking.a_check_in_keeps_its_place(was.visits(), new.visits(), report.visit, schedule)
  prove need_by_first(new.reports, new.reports.size, schedule)
    == need_by_first(was.reports, was.reports.size, schedule)
}

fn with_report(take plot: History, report: Report) -> History {
  require report.standing == :filed

  plot.file(report)
  plot
}
