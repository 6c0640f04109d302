// What's saved for a plot: its reports, and the steps towards losing it. Each is known by its place
// in its list, which only ever grows. Whatever happens after a report is filed is in this module's
// parts.
part history/reports, history/rulings, history/steps, history/walk_proofs

import calls { Seen }
import server/private_rows { Private }
import server/store
import ../share/comparing { Evidence, evidence_of }
import ../share/days { Day }
import ../share/field { PlotNumber }
import ../share/flowering { span_of, Status, status_of, Visit }
import ../share/reporting { counted_visits, Report, Standing }
import ../share/trial_settings { Limit }
import ../share/walking {
  count_before_check, firmness, kept_need, Need, need_by_first, opens_check, Schedule,
}

// `revision` goes up with each change to the reports, so that a breeder can't decide from an old
// screen. Other modules can only change a History through its methods.
pub type History {
  pub readonly reports: List<Report> = [],
  pub readonly revision: Int = 0,
  pub readonly steps: List<Step> = [],

  // Where the last report for which `opens_check` held is in `reports`. share/walking.stet says why
  // the walk needs it.
  opening_check_index: Int? = none,
}
  // These two are the only ways to rule on a report, and each checks what the breeder saw.
  claim every method except [uphold, set_aside] { @has_no_ruling_since(old self) }
  // The same goes for these three, and the steps that only a breeder takes.
  claim every method except [dismiss_flag, write_off, restore] { @has_only_flags_since(old self) }

pub History is store.Row { opening_check_index as "checked_by" }

pub fn History.new() -> History { History {} }

pub fn History.is_empty(self) -> Bool { @reports.is_empty() and @steps.is_empty() }

// A report is taken even if it contradicts the others.
pub fn History.file(edit self, take report: Report) {
  proved require report.standing == :filed
  claim @reports == old @reports + [report] and @revision > old @revision and @steps == old @steps

  if opens_check(@reports, report.visit.day) { @opening_check_index = @reports.size }
  @reports.push(report)
  @revision += 1
}

// The visits that spans, walks and comparisons go by.
pub fn History.visits(self) -> List<Visit> {
  claim every report in @reports { not report.counts() or result.has(report.visit) }
  claim every visit in result {
    any report in @reports { report.counts() and report.visit == visit }
  }

  counted_visits(@reports)
}

pub fn History.status(self, limit: Limit) -> Status {
  // The queries and their claims both call this, so their proofs wouldn't notice a mistake in it.
  claim (result == :lost) == @is_lost()
  claim @is_lost() or result == status_of(@visits(), limit)

  if @is_lost() { :lost } else { status_of(@visits(), limit) }
}

// Why the plot is on the walk, unless it's lost or the trial has none.
pub fn History.need(self, schedule: Schedule) -> Need? {
  // The board and its claim both call this, so their proofs wouldn't notice a mistake in it.
  claim result == kept_need(@reports, @opening_check_index, schedule)

  kept_need(@reports, @opening_check_index, schedule)
}

pub fn History.evidence(self) -> Evidence { evidence_of(@visits(), @lost_on()) }

// ## For the claims on every method

spec fn History.has_no_ruling_since(self, was: History) -> Bool {
  every i, report in @reports {
    report.standing is :filed | :withdrawn | :moved(_) or was.reports.get(i) == report
  }
}

spec fn History.has_only_flags_since(self, was: History) -> Bool {
  every i, step in @steps { step.action is :flagged(_) or was.steps.get(i) == step }
}
