import ../share/flowering { close, in_flower, not_yet, Span, span_of }

pub fn report_by(scout_id: Str, visit: Visit) -> Report {
  Report { visit, scout_id, note: "", filed_at: Moment.epoch() }
}

// What a breeder sends who has just read these reports.
pub fn seen_now(history: History) -> Seen<Int> { Seen.of(history.revision) }

// Lets a test make a History that its methods never would.
pub data Forgery { reports: List<Report>, revision: Int = 0, steps: List<Step> = [] }

pub fn Forgery.history(self) -> History {
  History { reports: @reports, revision: @revision, steps: @steps }
}

fn history_of(visits: [Visit]) -> History {
  var history = History {}
  for visit in visits { history.file(report_by("ann", visit)) }
  history
}

fn standings(history: History) -> List<Standing> { history.reports.map(report => report.standing) }

test "upholding a report sets aside just those that contradict it, and can be reversed" {
  var history = history_of([not_yet(1), in_flower(3), close(4), close(5), in_flower(7)])
  expect history.reports.map(it => history.is_contested(it)) == [false, true, true, true, false]

  history.uphold(1, "bea", seen_now(history))
  expect standings(history) == [:filed, :upheld, :set_aside, :set_aside, :filed]
  expect span_of(history.visits()) == Span { last_without: 1, first_with: 3 }

  history.uphold(3, "bea", seen_now(history))
  expect standings(history) == [:filed, :set_aside, :set_aside, :upheld, :filed]
  expect span_of(history.visits()) == Span { last_without: 5, first_with: 7 }
}

test "a plot stays in dispute until every contradiction has been settled" {
  var history = history_of([in_flower(3), not_yet(4), in_flower(5), not_yet(6)])
  history.uphold(1, "bea", seen_now(history))
  expect span_of(history.visits()) is none
  history.set_aside(3, "bea", seen_now(history))
  expect span_of(history.visits()) == Span { last_without: 4, first_with: 5 }
}

test "a withdrawn report stays withdrawn" {
  var history = history_of([in_flower(3), not_yet(4)])
  history.strike_out(0, :withdrawn)
  history.uphold(1, "bea", seen_now(history))
  expect history.uphold(0, "bea", seen_now(history)) fails e
    and e.message == "Its scout has withdrawn that report."
  expect history.set_aside(each(-1, 2), "bea", seen_now(history)) fails e and e.kind is :not_found
  expect standings(history) == [:withdrawn, :upheld] and history.visits() == [not_yet(4)]
}
