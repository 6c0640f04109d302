// How a breeder rules on a report, by choosing it or setting it aside.
part of history

const changed =
  "This plot's reports have changed since you looked. Read them again before you choose."

pub fn History.set_aside(edit self, index: Int, breeder_id: Str, seen: Seen<Int>) {
  claim succeeds == (old self).may_rule_on(index, seen.value)
  claim if fails { self == old self } else { @is_setting_aside_of(old self, index, breeder_id) }

  report = @report_to_rule_on(index, seen)
  @reports[index] = Report { ..report, standing: :set_aside, breeder_id }
  @revision += 1
}

// A breeder can uphold a report that was set aside, which reverses that choice.
pub fn History.uphold(edit self, index: Int, breeder_id: Str, seen: Seen<Int>) {
  claim succeeds == (old self).may_rule_on(index, seen.value)
  claim if fails { self == old self } else { @is_choice_of(old self, index, breeder_id) }
  claim if succeeds {
    @reports[index].counts() and not @contradicts(@reports[index].visit)
  }

  // A report that agrees with the chosen one is left alone.
  claim if succeeds {
    every i, report in old @reports {
      i == index or report.visit.contradicts(@reports[index].visit) or @reports[i] == report
    }
  }

  chosen = @report_to_rule_on(index, seen)
  @reports = @reports.map(report => {
    if report.counts() and report.visit.contradicts(chosen.visit) {
      Report { ..report, standing: :set_aside, breeder_id }
    } else {
      report
    }
  })

  @reports[index] = Report { ..chosen, standing: :upheld, breeder_id }
  @revision += 1
}

// `seen` is the revision that the breeder read. main.stet stops the server from making one up.
fn History.report_to_rule_on(self, index: Int, seen: Seen<Int>) -> Report {
  seen.check_unchanged(@revision, changed)
  report = @report(index)
  if report.standing == :withdrawn { fail calls.invalid("Its scout has withdrawn that report.") }
  if report.standing is :moved(to) {
    fail calls.invalid("Its scout has moved that report to plot {to}.")
  }

  report
}

// ## What each change does, for the claims here and on the mutations

// Every change to a plot's reports raises its revision (`State.rules`), so a ruling is only ever
// made on the reports that the breeder saw.
pub spec fn History.may_rule_on(self, index: Int, seen_revision: Int) -> Bool {
  seen_revision == @revision
    and 0 <= index < @reports.size
    and @reports[index].standing is not :withdrawn | :moved(_)
}

pub spec fn History.is_setting_aside_of(self, was: History, index: Int, breeder_id: Str) -> Bool {
  @is_revision_of(was) and every i, report in was.reports {
    if i == index {
      is_ruled(@reports[i], report, :set_aside, breeder_id)
    } else {
      @reports[i] == report
    }
  }
}

pub spec fn History.is_choice_of(self, was: History, index: Int, breeder_id: Str) -> Bool {
  @is_revision_of(was) and 0 <= index < was.reports.size and every i, report in was.reports {
    if i == index {
      is_ruled(@reports[i], report, :upheld, breeder_id)
    } else if report.counts() and report.visit.contradicts(was.reports[index].visit) {
      is_ruled(@reports[i], report, :set_aside, breeder_id)
    } else {
      @reports[i] == report
    }
  }
}

spec fn is_ruled(new: Report, was: Report, standing: Standing, breeder_id: Str) -> Bool {
  new.standing == standing
    and new.breeder_id == breeder_id
    and was == Report { ..new, standing: was.standing, breeder_id: was.breeder_id }
}
