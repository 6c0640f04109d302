// A plot's reports, and all that can happen to them. A report is known by its place in the list,
// which only ever grows.
import calls
import ../share/flowering { Visit }

pub type Note = Text where it.char_count() <= 300, "Keep the note to 300 characters."

// A report is `withdrawn` by its scout, and `upheld` or `set_aside` by a breeder.
pub type Standing = filed | withdrawn | upheld | set_aside

pub data Report {
  visit: Visit,
  scout_id: Text,
  note: Note,
  filed_at: Moment,
  standing: Standing = :filed,
  breeder_id: Text? = none,  // who last ruled on it
}

pub fn Report.counts(self) -> Bool {
  claim result == (@standing != :withdrawn and @standing != :set_aside)

  @standing is :filed | :upheld
}

// `revision` goes up with each change, so that a breeder can't decide from an old screen.
pub data History { reports: List<Report> = [], revision: Int = 0 }

// The visits that spans, walks and comparisons go by.
pub fn History.visits(self) -> List<Visit> {
  claim every report in @reports { not report.counts() or result.has(report.visit) }
  claim every visit in result {
    any report in @reports { report.counts() and report.visit == visit }
  }

  @reports.filter(report => report.counts()).map(report => report.visit)
}

// Where the reports that count are, in the order of their visits.
pub fn History.counted_indexes(self) -> List<Int> {
  indexes: List<Int> = List.filled_by(@reports.size, index => index)
  indexes.filter(i => @reports[i].counts()).sorted_by(i => @reports[i].visit.day)
}

pub fn History.contradicts(self, visit: Visit) -> Bool {
  @reports.any(report => report.counts() and report.visit.contradicts(visit))
}

pub fn History.is_contested(self, report: Report) -> Bool {
  report.counts() and @contradicts(report.visit)
}

pub fn History.report(self, index: Int) -> Report {
  @reports.get(index) else fail calls.not_found("There's no such report.")
}

// A report is taken even if it contradicts the others.
pub fn History.file(edit self, take report: Report) {
  @reports.push(report)
  @revision += 1
}

pub fn History.withdraw(edit self, index: Int) {
  report = @report(index)
  @reports[index] = Report { ..report, standing: :withdrawn }
  @revision += 1
}

pub fn History.set_aside(edit self, index: Int, breeder_id: Str) {
  report = @report_to_rule_on(index)
  @reports[index] = Report { ..report, standing: :set_aside, breeder_id }
  @revision += 1
}

// A breeder can uphold a report that was set aside, which reverses that choice.
pub fn History.uphold(edit self, index: Int, breeder_id: Str) {
  claim if succeeds {
    @reports[index].counts() and not @contradicts(@reports[index].visit)
  }

  // A report that agrees with the chosen one is left alone.
  claim if succeeds {
    every i, report in old @reports {
      i == index or report.visit.contradicts(@reports[index].visit) or @reports[i] == report
    }
  }

  chosen = @report_to_rule_on(index)
  @reports = @reports.map(report => {
    if report.counts() and report.visit.contradicts(chosen.visit) {
      Report { ..report, standing: :set_aside, breeder_id }
    } else {
      report
    }
  })

  @reports[index] = Report { ..chosen, standing: :upheld, breeder_id }
  @revision += 1
}

fn History.report_to_rule_on(self, index: Int) -> Report {
  report = @report(index)
  if report.standing == :withdrawn { fail calls.invalid("Its scout has withdrawn that report.") }
  report
}
