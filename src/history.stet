// A plot's reports and the steps towards losing it, and all that can happen to them. Each is known
// by its place in its list, which only ever grows.
part history/walk_proofs

import calls { Seen }
import server/private_rows { Private }
import server/store
import ../share/comparing { Evidence, evidence_of }
import ../share/days { Day }
import ../share/field { PlotNumber }
import ../share/flowering { span_of, Status, status_of, Visit }
import ../share/reporting { counted_visits, Report, Standing }
import ../share/trial_settings { Limit }
import ../share/walking {
  count_before_check, firmness, kept_need, Need, need_by_first, opens_check, Schedule,
}

// For one person on one plot. A plot's cost grows with the square of its reports, and a limit for
// the whole plot would let one person shut the others out.
pub const max_reports_each = 500

const changed =
  "This plot's reports have changed since you looked. Read them again before you choose."

pub type Reason = Text
  where not it.is_blank() and it.char_count() <= 300, "Give a reason of up to 300 characters."

// A write-off's reason may name a variety, so only `access.write_off_reason` can look inside it.
pub type Action =
  | flagged(reason: Reason)
  | dismissed
  | written_off(lost_on: Day, reason: Private<Reason>)
  | restored

// Who took a step, and when. `day` is the field's.
pub data Stamp { user_id: Text, day: Day, at: Moment }

pub data Step { action: Action, stamp: Stamp }

// Stands for all of a plot's reports and steps, as they were when a breeder read them.
pub data Version { number: PlotNumber, revision: Int, step_count: Int }

// `revision` goes up with each change to the reports, so that a breeder can't decide from an old
// screen. Other modules can only change a History through its methods.
pub type History {
  pub readonly reports: List<Report> = [],
  pub readonly revision: Int = 0,
  pub readonly steps: List<Step> = [],

  // Where the last report for which `opens_check` held is in `reports`. share/walking.stet says why
  // the walk needs it.
  opening_check_index: Int? = none,
}
  // These two are the only ways to rule on a report, and each checks what the breeder saw.
  claim every method except [uphold, set_aside] { @has_no_ruling_since(old self) }
  // The same goes for these three, and the steps that only a breeder takes.
  claim every method except [dismiss_flag, write_off, restore] { @has_only_flags_since(old self) }

pub History is store.Row { opening_check_index as "checked_by" }

pub fn History.new() -> History { History {} }

pub fn History.is_empty(self) -> Bool { @reports.is_empty() and @steps.is_empty() }

// The visits that spans, walks and comparisons go by.
pub fn History.visits(self) -> List<Visit> {
  claim every report in @reports { not report.counts() or result.has(report.visit) }
  claim every visit in result {
    any report in @reports { report.counts() and report.visit == visit }
  }

  counted_visits(@reports)
}

pub fn History.status(self, limit: Limit) -> Status {
  // The queries and their claims both call this, so their proofs wouldn't notice a mistake in it.
  claim (result == :lost) == @is_lost()
  claim @is_lost() or result == status_of(@visits(), limit)

  if @is_lost() { :lost } else { status_of(@visits(), limit) }
}

// Why the plot is on the walk, unless it's lost or the trial has none.
pub fn History.need(self, schedule: Schedule) -> Need? {
  // The board and its claim both call this, so their proofs wouldn't notice a mistake in it.
  claim result == kept_need(@reports, @opening_check_index, schedule)

  kept_need(@reports, @opening_check_index, schedule)
}

pub fn History.evidence(self) -> Evidence { evidence_of(@visits(), @lost_on()) }

// Where the reports that count are, in the order of their visits.
pub fn History.counted_indexes(self) -> List<Int> {
  claim every i: Int {
    result.has(i) == (0 <= i < @reports.size and @reports[i].counts())
  }

  claim every at in 1..result.size {
    @reports[result[at - 1]].visit.day <= @reports[result[at]].visit.day
  }

  indexes: List<Int> = List.filled_by(@reports.size, index => index)
  indexes.filter(i => @reports[i].counts()).sorted_by(i => @reports[i].visit.day)
}

// This includes reports that no longer count, since they're kept too.
pub fn History.filed_by(self, scout_id: Str) -> Int {
  @reports.count(report => report.scout_id == scout_id)
}

pub fn History.contradicts(self, visit: Visit) -> Bool {
  @reports.any(report => report.counts() and report.visit.contradicts(visit))
}

pub fn History.is_contested(self, report: Report) -> Bool {
  // The rules and the code both call this, so their proofs wouldn't notice a mistake in it.
  claim result == (report.counts() and (any visit in @visits() { visit.contradicts(report.visit) }))

  report.counts() and @contradicts(report.visit)
}

// Whether the plot is in dispute, and wouldn't be without this report.
pub fn History.has_dispute_resting_on(self, index: Int) -> Bool {
  claim result == (span_of(@visits()) is none and not @has_dispute_without(index))

  if not @is_contested(@reports[index]) { return false }
  indexes: List<Int> = List.filled_by(@reports.size, i => i)
  others = indexes.filter(i => i != index and @reports[i].counts())
  span_of(others.map(i => @reports[i].visit)) is not none
}

pub fn History.report(self, index: Int) -> Report {
  @reports.get(index) else fail calls.not_found("There's no such report.")
}

// A report is taken even if it contradicts the others.
pub fn History.file(edit self, take report: Report) {
  proved require report.standing == :filed
  claim @reports == old @reports + [report] and @revision > old @revision and @steps == old @steps

  if opens_check(@reports, report.visit.day) { @opening_check_index = @reports.size }
  @reports.push(report)
  @revision += 1
}

// Withdraws a report, or marks it as moved. access.stet says who may do each, and whoever moves one
// also files it on the other plot.
pub fn History.strike_out(edit self, index: Int, standing: Standing) {
  proved require standing is :withdrawn | :moved(_)
  claim succeeds == (0 <= index < (old @reports).size)
  claim if fails { self == old self } else { @strikes_out(old self, index, standing) }

  report = @report(index)
  @reports[index] = Report { ..report, standing }
  @revision += 1
}

pub fn History.set_aside(edit self, index: Int, breeder_id: Str, seen: Seen<Int>) {
  claim succeeds == (old self).may_rule_on(index, seen.value)
  claim if fails { self == old self } else { @is_setting_aside_of(old self, index, breeder_id) }

  report = @report_to_rule_on(index, seen)
  @reports[index] = Report { ..report, standing: :set_aside, breeder_id }
  @revision += 1
}

// A breeder can uphold a report that was set aside, which reverses that choice.
pub fn History.uphold(edit self, index: Int, breeder_id: Str, seen: Seen<Int>) {
  claim succeeds == (old self).may_rule_on(index, seen.value)
  claim if fails { self == old self } else { @is_choice_of(old self, index, breeder_id) }
  claim if succeeds {
    @reports[index].counts() and not @contradicts(@reports[index].visit)
  }

  // A report that agrees with the chosen one is left alone.
  claim if succeeds {
    every i, report in old @reports {
      i == index or report.visit.contradicts(@reports[index].visit) or @reports[i] == report
    }
  }

  chosen = @report_to_rule_on(index, seen)
  @reports = @reports.map(report => {
    if report.counts() and report.visit.contradicts(chosen.visit) {
      Report { ..report, standing: :set_aside, breeder_id }
    } else {
      report
    }
  })

  @reports[index] = Report { ..chosen, standing: :upheld, breeder_id }
  @revision += 1
}

// `seen` is the revision that the breeder read. main.stet stops the server from making one up.
fn History.report_to_rule_on(self, index: Int, seen: Seen<Int>) -> Report {
  seen.check_unchanged(@revision, changed)
  report = @report(index)
  if report.standing == :withdrawn { fail calls.invalid("Its scout has withdrawn that report.") }
  if report.standing is :moved(to) {
    fail calls.invalid("Its scout has moved that report to plot {to}.")
  }

  report
}

// ## Flags and write-offs
// Only the latest step is in force, so a plot has one open flag at most, and a write-off closes it.

pub fn History.has_open_flag(self) -> Bool { @steps.last()?.action is some(:flagged(_)) }

pub fn History.flagged_on(self) -> Day? {
  if @has_open_flag() { @steps.last()?.stamp.day } else { none }
}

// This is none unless the plot has been written off, and not restored.
pub fn History.lost_on(self) -> Day? {
  if @steps.last()?.action is some(:written_off(day, _)) { day } else { none }
}

pub fn History.is_lost(self) -> Bool { @lost_on() is not none }

pub fn History.check_not_lost(self, number: PlotNumber) {
  if @is_lost() { fail calls.invalid("Plot {number} has been written off.") }
}

pub fn History.has_flowers(self) -> Bool {
  // The rules and the code both call this, so their proofs wouldn't notice a mistake in it.
  claim result == (any visit in @visits() { visit.stage == :flowering })

  @reports.any(report => report.counts() and report.visit.saw_flowers())
}

pub fn History.version(self, number: PlotNumber) -> Version {
  Version { number, revision: @revision, step_count: @steps.size }
}

pub fn History.flag(edit self, number: PlotNumber, reason: Reason, stamp: Stamp) {
  claim succeeds == not ((old self).has_open_flag() or (old self).is_lost())
  claim if fails { self == old self } else { @adds_step_to(old self, :flagged(reason), stamp) }
  claim if succeeds { @flagged_on() == stamp.day and not @is_lost() }

  @check_not_lost(number)
  if @has_open_flag() {
    fail calls.invalid("Plot {number} has already been flagged.")
  }

  @steps.push(Step { action: :flagged(reason), stamp })
}

pub fn History.dismiss_flag(edit self, seen: Seen<Version>, stamp: Stamp) {
  claim succeeds == ((old self).is_at(seen.value) and (old self).has_open_flag())
  claim if fails { self == old self } else { @adds_step_to(old self, :dismissed, stamp) }
  claim if succeeds { not @has_open_flag() and not @is_lost() }

  @check_seen(seen.value)
  if not @has_open_flag() {
    fail calls.invalid("Plot {seen.value.number} has no open flag.")
  }

  @steps.push(Step { action: :dismissed, stamp })
}

// Several plots are written off at once, and this one is at `index` among those that were seen.
pub fn History.write_off(
  edit self,
  seen: Seen<List<Version>>,
  index: Int,
  lost_on: Day,
  reason: Private<Reason>,
  stamp: Stamp,
) {
  proved require 0 <= index < seen.value.size
  spec action = Action.written_off(lost_on, reason)
  claim succeeds == (old self).may_be_written_off(seen.value[index])
  claim if fails { self == old self } else { @adds_step_to(old self, action, stamp) }
  claim if succeeds { @lost_on() == lost_on and not @has_open_flag() }

  number = seen.value[index].number
  @check_not_lost(number)
  @check_seen(seen.value[index])
  if @has_flowers() {
    fail calls.invalid(
      "Plot {number} has a “Flowering” report that counts, so it can't be written off."
    )
  }

  @steps.push(Step { action: :written_off(lost_on, reason), stamp })
}

pub fn History.restore(edit self, seen: Seen<Version>, stamp: Stamp) {
  claim succeeds == ((old self).is_at(seen.value) and (old self).is_lost())
  claim if fails { self == old self } else { @adds_step_to(old self, :restored, stamp) }
  claim if succeeds { not @has_open_flag() and not @is_lost() }

  @check_seen(seen.value)
  if not @is_lost() {
    fail calls.invalid("Plot {seen.value.number} isn't written off.")
  }

  @steps.push(Step { action: :restored, stamp })
}

// `Seen.check_unchanged` would refuse a list whole, without naming the plot that had changed.
fn History.check_seen(self, seen: Version) {
  if seen == @version(seen.number) { return }
  message = "Plot {seen.number} has changed since you looked. Read it again before you decide."
  fail calls.invalid(message).with_code("changed_elsewhere")
}

// ## What each change does, for the claims here and on the mutations

// Every change to a plot's reports raises its revision (`State.rules`), so a ruling is only ever
// made on the reports that the breeder saw.
pub spec fn History.may_rule_on(self, index: Int, seen_revision: Int) -> Bool {
  seen_revision == @revision
    and 0 <= index < @reports.size
    and @reports[index].standing is not :withdrawn | :moved(_)
}

pub spec fn History.has_dispute_without(self, index: Int) -> Bool {
  any i, one in @reports {
    any j, other in @reports {
      i != index
        and j != index
        and one.counts()
        and other.counts()
        and one.visit.contradicts(other.visit)
    }
  }
}

spec fn History.has_no_ruling_since(self, was: History) -> Bool {
  every i, report in @reports {
    report.standing is :filed | :withdrawn | :moved(_) or was.reports.get(i) == report
  }
}

// Steps are only ever added (`State.rules`), so their number stands for them.
pub spec fn History.is_at(self, seen: Version) -> Bool {
  seen.revision == @revision and seen.step_count == @steps.size
}

pub spec fn History.may_be_written_off(self, seen: Version) -> Bool {
  @is_at(seen) and not @is_lost() and not @has_flowers()
}

spec fn History.has_only_flags_since(self, was: History) -> Bool {
  every i, step in @steps { step.action is :flagged(_) or was.steps.get(i) == step }
}

pub spec fn History.adds_step_to(self, was: History, action: Action, stamp: Stamp) -> Bool {
  @reports == was.reports
    and @revision == was.revision
    and @steps == was.steps + [Step { action, stamp }]
}

spec fn History.is_revision_of(self, was: History) -> Bool {
  @reports.size == was.reports.size and @revision > was.revision and @steps == was.steps
}

pub spec fn History.strikes_out(self, was: History, index: Int, standing: Standing) -> Bool {
  @is_revision_of(was) and every i, report in was.reports {
    @reports[i] == if i == index { Report { ..report, standing } } else { report }
  }
}

pub spec fn History.is_setting_aside_of(self, was: History, index: Int, breeder_id: Str) -> Bool {
  @is_revision_of(was) and every i, report in was.reports {
    if i == index {
      is_ruled(@reports[i], report, :set_aside, breeder_id)
    } else {
      @reports[i] == report
    }
  }
}

pub spec fn History.is_choice_of(self, was: History, index: Int, breeder_id: Str) -> Bool {
  @is_revision_of(was) and 0 <= index < was.reports.size and every i, report in was.reports {
    if i == index {
      is_ruled(@reports[i], report, :upheld, breeder_id)
    } else if report.counts() and report.visit.contradicts(was.reports[index].visit) {
      is_ruled(@reports[i], report, :set_aside, breeder_id)
    } else {
      @reports[i] == report
    }
  }
}

spec fn is_ruled(new: Report, was: Report, standing: Standing, breeder_id: Str) -> Bool {
  new.standing == standing
    and new.breeder_id == breeder_id
    and was == Report { ..new, standing: was.standing, breeder_id: was.breeder_id }
}
