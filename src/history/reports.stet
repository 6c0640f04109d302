// Looking through a plot's reports, and striking one out.
part of history

// For one person on one plot. A plot's cost grows with the square of its reports, and a limit for
// the whole plot would let one person shut the others out.
pub const max_reports_each = 500

// Where the reports that count are, in the order of their visits.
pub fn History.counted_indexes(self) -> List<Int> {
  claim every i: Int {
    result.has(i) == (0 <= i < @reports.size and @reports[i].counts())
  }

  claim every at in 1..result.size {
    @reports[result[at - 1]].visit.day <= @reports[result[at]].visit.day
  }

  indexes: List<Int> = List.filled_by(@reports.size, index => index)
  indexes.filter(i => @reports[i].counts()).sorted_by(i => @reports[i].visit.day)
}

// This includes reports that no longer count, since they're kept too.
pub fn History.filed_by(self, scout_id: Str) -> Int {
  @reports.count(report => report.scout_id == scout_id)
}

pub fn History.contradicts(self, visit: Visit) -> Bool {
  @reports.any(report => report.counts() and report.visit.contradicts(visit))
}

pub fn History.is_contested(self, report: Report) -> Bool {
  // The rules and the code both call this, so their proofs wouldn't notice a mistake in it.
  claim result == (report.counts() and (any visit in @visits() { visit.contradicts(report.visit) }))

  report.counts() and @contradicts(report.visit)
}

// Whether the plot is in dispute, and wouldn't be without this report.
pub fn History.has_dispute_resting_on(self, index: Int) -> Bool {
  claim result == (span_of(@visits()) is none and not @has_dispute_without(index))

  if not @is_contested(@reports[index]) { return false }
  indexes: List<Int> = List.filled_by(@reports.size, i => i)
  others = indexes.filter(i => i != index and @reports[i].counts())
  span_of(others.map(i => @reports[i].visit)) is not none
}

pub fn History.report(self, index: Int) -> Report {
  @reports.get(index) else fail calls.not_found("There's no such report.")
}

// Withdraws a report, or marks it as moved. access.stet says who may do each, and whoever moves one
// also files it on the other plot.
pub fn History.strike_out(edit self, index: Int, standing: Standing) {
  proved require standing is :withdrawn | :moved(_)
  claim succeeds == (0 <= index < (old @reports).size)
  claim if fails { self == old self } else { @strikes_out(old self, index, standing) }

  report = @report(index)
  @reports[index] = Report { ..report, standing }
  @revision += 1
}

// ## What each change does, for the claims here and on the mutations

pub spec fn History.has_dispute_without(self, index: Int) -> Bool {
  any i, one in @reports {
    any j, other in @reports {
      i != index
        and j != index
        and one.counts()
        and other.counts()
        and one.visit.contradicts(other.visit)
    }
  }
}

spec fn History.is_revision_of(self, was: History) -> Bool {
  @reports.size == was.reports.size and @revision > was.revision and @steps == was.steps
}

pub spec fn History.strikes_out(self, was: History, index: Int, standing: Standing) -> Bool {
  @is_revision_of(was) and every i, report in was.reports {
    @reports[i] == if i == index { Report { ..report, standing } } else { report }
  }
}
