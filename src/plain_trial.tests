// A slow, plain model of a trial, written from SPEC.md and NOTES.md. It borrows the app's names for
// things, but none of its code, and it works a span out by trying every day that the plot might
// have flowered on. Days are counted from March 1, when a scene begins.
import ../share/comparing { Verdict }
import ../share/field { PlotNumber }
import ../share/flowering { Stage, Status }
import ../share/reporting { Standing }
import ../share/trial_settings { Limit }
import ../share/walking { Need }

// No visit is anywhere near these, so a span that reaches one is open on that side.
const long_ago = -40
const far_ahead = 40

pub type Person = ann | bo | bea | cy

pub fn Person.is_breeder(self) -> Bool { self is :bea | :cy }

pub data PlainReport {
  by: Person,
  day: Int,
  stage: Stage,
  standing: Standing = :filed,
  ruled_by: Person? = none,
  moved_from: PlotNumber? = none,
}

fn PlainReport.counts(self) -> Bool { @standing == :filed or @standing == :upheld }

// The days that the plot may have come into flower on, if all of these reports are right.
fn possible_days(reports: [PlainReport]) -> List<Int> {
  List.filled_by(far_ahead - long_ago + 1, i => long_ago + i).filter(day => {
    reports.all(report => (report.stage == :flowering) == (day <= report.day))
  })
}

fn clash(one: PlainReport, other: PlainReport) -> Bool { possible_days([one, other]).is_empty() }

// `log` has a line for each flag, dismissal, write-off and restoring. `opening_check_index` is the
// place of the last report that turned the plot from unchecked to checked.
pub data PlainPlot {
  number: PlotNumber,
  variety: Text,
  reports: List<PlainReport> = [],
  is_flagged: Bool = false,
  lost_on: Int? = none,
  log: List<Text> = [],
  opening_check_index: Int? = none,
}

pub fn PlainPlot.is_lost(self) -> Bool { @lost_on is not none }

pub fn PlainPlot.may_be_written_off(self) -> Bool {
  not @is_lost() and @counted().all(report => report.stage != :flowering)
}

pub fn PlainPlot.counted(self) -> List<PlainReport> { @reports.filter(it => it.counts()) }

pub fn PlainPlot.is_contested(self, index: Int) -> Bool {
  @reports[index].counts() and @counted().any(other => clash(@reports[index], other))
}

// The last day without flowers and the first with them, or none in a dispute.
pub fn PlainPlot.span(self) -> (Int?, Int?)? {
  days = possible_days(@counted())
  (first, last) = (try days.first(), try days.last())
  (if first == long_ago { none } else { first - 1 }, if last == far_ahead { none } else { last })
}

// Goes back from the day before it was lost.
pub fn PlainPlot.last_alive(self) -> Int? {
  for day in reverse long_ago..(try @lost_on) {
    if @counted().any(report => report.day == day) { return day }
  }

  none
}

pub fn PlainPlot.status(self, limit: Limit) -> Status {
  if @is_lost() { return :lost }
  days = possible_days(@counted())
  if days.is_empty() { return :disputed }
  if @counted().is_empty() { return :unvisited }
  if not days.has(far_ahead) {
    return if days.has(long_ago) or days.size > limit { :too_wide } else { :pinned }
  }

  was_close = @counted().any(report => report.stage == :close and report.day == days[0] - 1)
  if was_close { :close } else { :not_yet }
}

pub fn PlainPlot.rule(edit self, breeder: Person, index: Int, standing: Standing) {
  chosen = copy @reports[index]
  for i, edit report in @reports {
    if i == index {
      (report.standing, report.ruled_by) = (standing, breeder)
    } else if standing == :upheld and report.counts() and clash(report, chosen) {
      (report.standing, report.ruled_by) = (:set_aside, breeder)
    }
  }
}

// A season is played just after 09:00 in UTC, when it's still the day before in Honolulu.
pub table PlainZone | id: Text           | days_behind: Int {
  utc               | "UTC"              | 0
  berlin            | "Europe/Berlin"    | 0
  honolulu          | "Pacific/Honolulu" | 1
}

pub data PlainTrial {
  plots: List<PlainPlot>,
  today: Int = 0,
  first_day: Int,
  limit: Limit,
  zone: PlainZone = :utc,
  is_closed: Bool = false,
}

pub fn PlainTrial.may_be_in(self, zone: PlainZone) -> Bool {
  zone == @zone or @plots.all(plot => plot.reports.is_empty() and plot.log.is_empty())
}

pub fn PlainTrial.change_zone(edit self, zone: PlainZone) {
  @today += @zone.days_behind - zone.days_behind
  @zone = zone
}

pub fn PlainTrial.takes_report_on(self, day: Int) -> Bool {
  not @is_closed and @first_day <= day and day <= @today
}

pub fn PlainTrial.takes_loss_on(self, day: Int) -> Bool {
  has_started = @today >= @first_day
  if has_started { @first_day <= day and day <= @today } else { day <= @today }
}

pub fn PlainTrial.may_withdraw(self, person: Person, plot: PlainPlot, index: Int) -> Bool {
  report = plot.reports.get(index) else return false
  report.by == person
    and report.standing == :filed
    and not plot.is_contested(index)
    and not @is_closed
    and not plot.is_lost()
}

// Whether the person could move this report to a plot that would take it.
pub fn PlainTrial.may_move(self, person: Person, plot: PlainPlot, index: Int) -> Bool {
  report = plot.reports.get(index) else return false
  var without = copy plot
  _ = without.reports.remove(index)
  ends_dispute = plot.span() is none and without.span() is not none
  report.by == person
    and report.standing == :filed
    and not ends_dispute
    and not @is_closed
    and not plot.is_lost()
}

pub fn PlainTrial.file(edit self, at: Int, report: PlainReport) {
  if report.day == @today and not @is_checked(@plots[at]) {
    @plots[at].opening_check_index = @plots[at].reports.size
  }

  @plots[at].reports.push(report)
}

// `from` and `to` are places among the plots.
pub fn PlainTrial.move_report(edit self, from: Int, index: Int, to: Int) {
  arrival = PlainReport { ..@plots[from].reports[index], moved_from: @plots[from].number }
  @plots[from].reports[index].standing = :moved(@plots[to].number)
  @file(to, arrival)
}

// Plays the reports again as they came. Once the plot is checked, one can't take it off the walk,
// or leave it for just those scouts who add the close plots.
pub fn PlainTrial.need(self, plot: PlainPlot, days_to_next_walk: Int) -> Need? {
  if @is_closed or @today < @first_day or plot.is_lost() { return none }
  var so_far = PlainPlot { ..plot, reports: [] }, need: Need? = :first_look, stays = false
  for index, report in plot.reports {
    so_far.reports.push(report)
    fresh = @need_by_last_visit(so_far, days_to_next_walk)
    is_kept = stays and (fresh is none or (fresh == :close and need is not none))
    if not is_kept { need = fresh }
    if report.day == @today and (report.counts() or plot.opening_check_index == index) {
      stays = @is_checked(plot)
    }
  }

  need
}

// Goes back from yesterday to the last day on which anyone visited the plot.
fn PlainTrial.need_by_last_visit(self, plot: PlainPlot, days_to_next_walk: Int) -> Need? {
  for day in reverse long_ago..@today {
    stages = plot.counted().filter(report => report.day == day).map(report => report.stage)
    if stages.is_empty() { continue }
    if stages.all(stage => stage == :flowering) { return none }
    if @today - day > @limit { return :overdue }
    if @today + days_to_next_walk - day > @limit { return :due }
    return if stages.has(:close) { :close } else { none }
  }

  :first_look
}

pub fn PlainTrial.is_checked(self, plot: PlainPlot) -> Bool {
  plot.counted().any(report => report.day == @today)
}

pub fn PlainTrial.needs_look(self, plot: PlainPlot, days_to_next_walk: Int) -> Bool {
  @need(plot, days_to_next_walk) is some(:first_look | :overdue | :due) and not @is_checked(plot)
}

pub fn plain_name(variety: Str) -> Text {
  var name = variety.trim().lower_ascii()
  for (plain, others) in [("i", "ıİ"), ("'", "’‘ʼ"), ("-", "‐‑‒–—―−")] {
    for other in others.chars { name = name.replace("{other}", plain) }
  }

  name
}

pub fn PlainTrial.variety_names(self) -> List<Text> {
  names = @plots.map(plot => plain_name(plot.variety))
  Set.of(names).into_list().sorted()
}

pub fn PlainTrial.plots_of(self, variety: Str) -> List<PlainPlot> {
  @plots.filter(plot => plain_name(plot.variety) == plain_name(variety))
}

fn PlainTrial.flowering_days(self, variety: Str) -> List<Int> {
  standing = @plots_of(variety).filter(plot => not plot.is_lost())
  standing.flat_map(plot => possible_days(plot.counted()))
}

// Two varieties are told apart if there's a whole day between the days that they may have flowered
// on, since the day before a plot's first is the visit that its span begins with.
fn PlainTrial.is_before(self, day: Int, theirs: Str) -> Bool {
  @flowering_days(theirs).all(their_day => day + 1 < their_day)
}

// Our lost plots that were seen alive too late for ours to be earlier.
fn PlainTrial.late_losses(self, ours: Str, theirs: Str) -> List<PlainPlot> {
  @plots_of(ours).filter(plot => plot.last_alive() is some(day) and not @is_before(day, theirs))
}

fn PlainTrial.flowered_first(self, ours: Str, theirs: Str) -> Bool {
  @flowering_days(ours).max() is some(last) and @is_before(last, theirs)
}

pub fn PlainTrial.is_held_back(self, ours: Str, theirs: Str) -> Bool {
  @verdict(ours, theirs) == :unclear and @flowered_first(ours, theirs)
}

pub fn PlainTrial.verdict(self, ours: Str, theirs: Str) -> Verdict {
  if @flowering_days(ours).is_empty() or @flowering_days(theirs).is_empty() { return :not_compared }
  if @flowered_first(ours, theirs) and @late_losses(ours, theirs).is_empty() { return :earlier }
  if @flowered_first(theirs, ours) and @late_losses(theirs, ours).is_empty() {
    :later
  } else {
    :unclear
  }
}
