// The rules on filing reports and keeping them. They bind breeders too. A plot is none before it's
// laid out, and after it's removed.
part of state

fn keep_report_rules(before: State, after: State, edit tx: Tx) {
  var kept = tx.keeps_rule("no report is rewritten or deleted", are_reports_kept(before, after))
  proved require kept

  kept = tx.keeps_rule(
    "a report is its scout's own, from a day of an open trial",
    are_new_reports_honest(before, after, tx.user_id, tx.now),
  )
  proved require kept

  kept = tx.keeps_rule(
    "a plot's revision goes up with each change",
    are_revisions_counted(before, after),
  )
  proved require kept

  kept = tx.keeps_rule("nobody piles up reports on a plot", are_within_report_limit(before, after))
  proved require kept
}

fn are_reports_kept(before: State, after: State) -> Bool {
  after.plots.all_changes(before.plots, (_, was, new) => {
    plot = was else return true
    if new is some(changed) { keeps_reports(plot, changed) } else { plot.reports.is_empty() }
  })
}

// Each report is where it was, and nothing but its standing has changed.
fn keeps_reports(was: History, new: History) -> Bool {
  was.reports.size <= new.reports.size
    and every i in 0..was.reports.size { says_the_same(was.reports[i], new.reports[i]) }
}

fn says_the_same(was: Report, new: Report) -> Bool {
  was == Report { ..new, standing: was.standing, breeder_id: was.breeder_id }
}

fn are_new_reports_honest(before: State, after: State, user_id: Str, now: Moment) -> Bool {
  after.plots.all_changes(before.plots, (key, was, new) => {
    all_new_reports(was, new, report => {
      is_sample = not before.trials.has(key.0) and is_made_up(report)
      (report.scout_id == user_id or is_sample)
        and after.trials.get(key.0) is some(trial)
        and may_be_filed(report, trial, now)
    })
  })
}

fn may_be_filed(report: Report, trial: Trial, now: Moment) -> Bool {
  report.standing == :filed
    and report.breeder_id is none
    and not trial.is_closed
    and trial.first_day <= report.visit.day <= trial.today(now)
}

// So a breeder who saw a revision has seen those very reports.
fn are_revisions_counted(before: State, after: State) -> Bool {
  after.plots.all_changes(before.plots, (_, was, new) => {
    (some(plot), some(changed)) = (was, new) else return true
    changed.revision > plot.revision
      or (changed.revision == plot.revision and changed.reports == plot.reports)
  })
}

fn are_within_report_limit(before: State, after: State) -> Bool {
  after.plots.all_changes(before.plots, (_, was, new) => {
    (some(_), some(plot)) = (was, new) else return true
    all_new_reports(was, new, report => plot.filed_by(report.scout_id) <= max_reports_each)
  })
}

// ## The reports that a change adds or alters

fn all_new_reports(was: History?, new: History?, rule: fn(Report) -> Bool) -> Bool {
  plot = new else return true
  every i in (was?.reports.size else 0)..plot.reports.size { rule(plot.reports[i]) }
}

// Tests each report that was already saved and has changed, as it was and as it is now.
fn all_changed_reports(was: History, new: History, rule: fn(Report, Report) -> Bool) -> Bool {
  every i in 0..min(was.reports.size, new.reports.size) {
    was.reports[i] == new.reports[i] or rule(was.reports[i], new.reports[i])
  }
}

// The same for every plot. The rule is also given the plot's key, and the plot as it was.
fn all_standing_changes(
  before: State,
  after: State,
  rule: fn(PlotKey, History, Report, Report) -> Bool,
) -> Bool {
  after.plots.all_changes(before.plots, (key, was, new) => {
    plot = was else return true
    all_changed_reports(
      plot,
      new else return true,
      (report, changed) => rule(key, plot, report, changed),
    )
  })
}
