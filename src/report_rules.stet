// How one change may alter a plot's reports. `State.rules` holds every change to these.
import ../share/flowering { span_of }
import ../share/reporting { Report }
import ./history { History }

// Each report is where it was, and nothing but its standing has changed.
pub fn keeps_reports(was: History, new: History) -> Bool {
  was.reports.size <= new.reports.size
    and every i in 0..was.reports.size { says_the_same(was.reports[i], new.reports[i]) }
}

fn says_the_same(was: Report, new: Report) -> Bool {
  was == Report { ..new, standing: was.standing, breeder_id: was.breeder_id }
}

// A plot is none before it's laid out, and after it's removed.
pub fn all_new_reports(was: History?, new: History?, rule: fn(Report) -> Bool) -> Bool {
  plot = new else return true
  every i in (was?.reports.size else 0)..plot.reports.size { rule(plot.reports[i]) }
}

pub fn has_new_report(was: History?, new: History?, report: Report) -> Bool {
  not all_new_reports(was, new, added => added != report)
}

// Tests each report that was already saved and has changed, as it was and as it is now.
pub fn all_changed_reports(was: History, new: History, rule: fn(Report, Report) -> Bool) -> Bool {
  every i in 0..min(was.reports.size, new.reports.size) {
    was.reports[i] == new.reports[i] or rule(was.reports[i], new.reports[i])
  }
}

// Whether this change to one of `plot`'s reports is a withdrawal that the user may make.
pub fn is_own_withdrawal(plot: History, was: Report, new: Report, user_id: Str) -> Bool {
  new == Report { ..was, standing: :withdrawn }
    and was.scout_id == user_id
    and was.standing == :filed
    and not plot.is_contested(was)
}

// Whether this change to a report is the user's own move. The plot is given as it was and as it is.
pub fn is_own_move(plot: History, left: History, was: Report, new: Report, user_id: Str) -> Bool {
  new.standing is :moved(_)
    and new == Report { ..was, standing: new.standing }
    and was.scout_id == user_id
    and was.standing == :filed
    and (span_of(plot.visits()) is not none or span_of(left.visits()) is none)
}

pub fn is_own_ruling(new: Report, user_id: Str) -> Bool {
  new.standing is :upheld | :set_aside and new.breeder_id == user_id
}

// So a breeder who saw this revision has seen these very reports.
pub fn counts_revisions(was: History, new: History) -> Bool {
  new.revision > was.revision or (new.revision == was.revision and new.reports == was.reports)
}

// All that a scout can do to a report is withdraw it or move it, and only if it's theirs.
pub fn only_strikes_out_own(was: History, new: History, user_id: Str) -> Bool {
  all_changed_reports(was, new, (report, changed) => {
    is_own_withdrawal(was, report, changed, user_id)
      or is_own_move(was, new, report, changed, user_id)
  })
}

// Whatever those rules let a scout do, a plot that had no span to compare still has none.
pub proof fn a_scout_never_ends_a_dispute(was: History, new: History, user_id: Str) {
  require keeps_reports(was, new) and only_strikes_out_own(was, new, user_id)
  claim if span_of(was.visits()) is none { span_of(new.visits()) is none }
}
