// These tests break each rule on purpose. The mutations never do, so nothing else would notice if
// one were weakened.
import error
import time
import ../share/days { date_of }
import ../share/flowering { close, in_flower, not_yet }
import ../share/reporting { Standing }
import ./history { Forgery, report_by, seen_now }

// It's day 10, in a trial that started on day 2.
const day_ten = Moment.epoch() + 250h

fn pea_trial() -> Trial { Trial { name: "Peas", limit: 3, first_day: 2, zone: "UTC" } }

// Plot 101 has an undisputed report of Ann's, and then two that contradict each other. Plot 102 has
// one of hers that was upheld, and one that she withdrew. Plot 104 has three of Bea's, and the last
// two contradict each other.
fn sample_state() -> State {
  var sample = State {}
  sample.trials.insert("peas", pea_trial())
  sow(edit sample, ("peas", 101))
  file(edit sample, report_by("ann", not_yet(2)))
  file(edit sample, report_by("ann", in_flower(4)))
  file(edit sample, report_by("bo", close(5)))
  upheld = Report { ..report_by("ann", close(3)), standing: :upheld, breeder_id: "cy" }
  withdrawn = Report { ..report_by("ann", close(4)), standing: :withdrawn }
  sow(edit sample, ("peas", 102), [upheld, withdrawn])
  sow(
    edit sample,
    ("peas", 104),
    [not_yet(2), in_flower(4), close(5)].map(it => report_by("bea", it)),
  )
  sample
}

fn sow(edit db: State, key: PlotKey, reports: [Report] = []) {
  db.plots.put(key, Forgery { reports }.history())
  db.varieties.put(key, Private(key.0, "Ada"))
}

// Changes a plot without History's methods, as a careless new one might.
fn forge(edit history: History, make_edit: fn(edit Forgery)) {
  var forgery = Forgery {
    reports: history.reports,
    revision: history.revision,
    steps: history.steps,
  }

  make_edit(edit forgery)
  history = forgery.history()
}

fn file(edit db: State, report: Report) {
  _ = db.plots.update(("peas", 101), it => forge(edit it, history => {
    history.reports.push(report)
    history.revision += 1
  }))
}

fn may_change(user_id: Str, number: PlotNumber, make_edit: fn(edit History)) -> Bool {
  is_allowed(user_id, db => { _ = db.plots.update(("peas", number), make_edit) })
}

fn may_forge(user_id: Str, number: PlotNumber, make_edit: fn(edit Forgery)) -> Bool {
  may_change(user_id, number, history => forge(edit history, make_edit))
}

fn set_standing(edit history: Forgery, index: Int, standing: Standing, breeder_id: Text?) {
  history.reports[index] = Report { ..history.reports[index], standing, breeder_id }
  history.revision += 1
}

fn is_allowed(user_id: Str, make_edit: fn(edit State)) -> Bool {
  rule_broken_by(user_id, make_edit) is none
}

fn rule_broken_by(user_id: Str, make_edit: fn(edit State)) -> error.Error? {
  broken_from(sample_state(), user_id, make_edit)
}

// Bea is a breeder, and everyone else is a scout.
fn broken_from(before: State, user_id: Str, make_edit: fn(edit State)) -> error.Error? {
  role: Role = if user_id == "bea" { :breeder } else { :scout }
  var after = copy before, tx = saved_state.fake_tx(user_id, day_ten, role.rank())
  make_edit(edit after)
  saved_state.run_rules(before, after, edit tx)
  tx.broken_rule
}

test "only a breeder can set someone else's name" {
  expect is_allowed(each("ann", "bea"), db => db.names.put("ann", "Ann"))
  expect not is_allowed("bo", db => db.names.put("ann", "Ann"))
}

test "only a breeder sets up a trial" {
  user = each("ann", "bea")
  expect is_allowed(user, db => db.trials.put("beans", pea_trial())) == (user == "bea")
  expect is_allowed(user, db => db.trials.put("peas", Trial { ..pea_trial(), limit: 9 }))
    == (user == "bea")
}

test "only a breeder lays out plots" {
  user = each("ann", "bea")
  expect is_allowed(user, db => sow(edit db, ("peas", 103))) == (user == "bea")
  expect is_allowed(user, db => db.varieties.put(("peas", 101), Private("peas", "Bix")))
    == (user == "bea")
}

test "not even a breeder can rewrite or delete a report" {
  expect not may_forge("bea", 101, history => history.reports.truncate(2))
  expect not may_forge("bea", 101, history => { history.reports[0].visit.day = 3 })
  expect not may_forge("bea", 101, history => { history.reports[0].scout_id = "bea" })
  expect not is_allowed("bea", db => {
    db.plots.remove(("peas", 101))
    db.varieties.remove(("peas", 101))
  })
}

test "a report is its scout's own, from a day of an open trial" {
  expect is_allowed("bo", db => file(edit db, report_by("bo", close(each(2, 10)))))
  expect not is_allowed("bo", db => file(edit db, report_by("bo", close(each(1, 11)))))
  expect not is_allowed("bea", db => file(edit db, report_by("bo", close(10))))
  expect not is_allowed("bo", db => file(edit db, Report {
    ..report_by("bo", close(10)),
    standing: :upheld,
  }))

  expect not is_allowed("bea", db => {
    db.trials.put("peas", Trial { ..pea_trial(), is_closed: true })
    file(edit db, report_by("bea", close(10)))
  })
}

test "a made-up scout only reports in the change that creates a trial" {
  made_up = report_by(MadeUpScout.ines.id, close(3))
  expect not is_allowed("bea", db => file(edit db, made_up))

  report = each(made_up, report_by("ann", close(3)))
  is_created = is_allowed("bea", db => {
    db.trials.put("beans", pea_trial())
    sow(edit db, ("beans", 101), [report])
  })

  expect is_created == (report == made_up)
}

test "a new report can't come with a ruling" {
  ruled = Report { ..report_by("bo", close(10)), breeder_id: "bea" }
  expect not is_allowed("bo", db => file(edit db, ruled))
}

test "a made-up scout's report follows every rule but the one about its name" {
  made_up = report_by(MadeUpScout.ines.id, close(3))
  report = each(
    Report { ..made_up, visit: close(1) },
    Report { ..made_up, visit: close(11) },
    Report { ..made_up, standing: :upheld, breeder_id: "cy" },
  )

  expect not is_allowed("bea", db => {
    db.trials.put("beans", pea_trial())
    sow(edit db, ("beans", 101), [report])
  })
}

test "only a breeder chooses between reports" {
  expect may_change("ann", 101, history => history.strike_out(0, :withdrawn))
  expect not may_change("bo", 101, history => history.strike_out(0, :withdrawn))
  expect not may_change("ann", 101, history => history.strike_out(1, :withdrawn))
  expect not may_change("ann", 102, history => history.strike_out(0, :withdrawn))
  expect not may_change("ann", 101, history => history.uphold(each(0, 1), "ann", seen_now(history)))
  expect may_change("bea", 101, history => history.uphold(1, "bea", seen_now(history)))
}

test "not even a breeder can withdraw another's report, or their own from a dispute" {
  expect may_change("bea", 104, history => history.strike_out(0, :withdrawn))
  expect not may_change("bea", 101, history => history.strike_out(0, :withdrawn))
  expect not may_change("bea", 104, history => history.strike_out(1, :withdrawn))
  expect not may_forge("bea", 104, history => set_standing(edit history, 0, :withdrawn, "bea"))
}

test "nobody withdraws a report from a closed trial" {
  broken = rule_broken_by("bea", db => {
    db.trials.put("peas", Trial { ..pea_trial(), is_closed: true })
    _ = db.plots.update(("peas", 104), history => history.strike_out(0, :withdrawn))
  })

  expect broken?.text()
    == "only its scout withdraws a report, while it's undisputed and the trial is open"
}

test "a withdrawal is final" {
  (user, standing) = (each("ann", "bea"), each(Standing.filed, :upheld, :set_aside))
  expect not may_forge(user, 102, history => set_standing(edit history, 1, standing, user))
  expect not may_forge(user, 102, history => set_standing(edit history, 1, standing, none))
}

test "a ruling is in the name of the breeder who made it, and is never wiped" {
  standing = each(Standing.upheld, :set_aside)
  expect may_forge("bea", 102, history => set_standing(edit history, 0, standing, "bea"))
  expect not may_forge("bea", 101, history => set_standing(edit history, 0, standing, "cy"))
  expect not may_forge("bea", 101, history => set_standing(edit history, 0, standing, none))
  expect not may_forge("bea", 102, history => set_standing(edit history, 0, :set_aside, "cy"))
  expect not may_forge("bea", 102, history => set_standing(edit history, 0, :filed, "bea"))
}

test "a plot's revision goes up with each change to its reports, and never goes back" {
  expect not may_forge("bo", 101, history => history.reports.push(report_by("bo", close(10))))
  expect not may_forge("ann", 101, history => { history.reports[0].standing = :withdrawn })
  expect not may_forge("bea", 101, history => { history.revision -= 1 })
  expect not may_change("bea", 101, history => {
    history.uphold(1, "bea", seen_now(history))
    forge(edit history, it => { it.revision = each(2, 3) })
  })
}

test "every plot is in a trial, and has a variety" {
  expect not is_allowed("bea", db => sow(edit db, ("beans", 101)))
  expect not is_allowed("bea", db => db.trials.remove("peas"))
  expect not is_allowed("bea", db => db.varieties.remove(("peas", 101)))
  expect not is_allowed("bea", db => db.plots.put(("peas", 103), History()))
}

fn put_in_honolulu(edit db: State, id: Str) {
  db.trials.put(id, Trial { ..pea_trial(), zone: "Pacific/Honolulu" })
}

test "a trial keeps its time zone once it has a report, even one that doesn't count" {
  standing = each(Standing.filed, :withdrawn, :upheld, :set_aside, :moved(101))
  is_closed = each(false, true)
  var before = sample_state()
  before.trials.put("beans", Trial { ..pea_trial(), is_closed })
  sow(edit before, ("beans", 101))
  expect broken_from(before, "bea", db => put_in_honolulu(edit db, "beans")) is none

  sow(edit before, ("beans", 102), [Report { ..report_by("ann", close(3)), standing }])
  expect broken_from(before, "bea", db => put_in_honolulu(edit db, "beans"))?.text()
    == "a trial with a history keeps its time zone"
}

test "a trial can't get a new zone in the change that files its first report" {
  var before = State {}
  before.trials.put("peas", pea_trial())
  sow(edit before, ("peas", 101))
  broken = broken_from(before, "bea", db => {
    file(edit db, report_by("bea", close(3)))
    put_in_honolulu(edit db, "peas")
  })

  expect broken?.text() == "a trial with a history keeps its time zone"
}

// The rules and the mutations share `Trial.today`, so no proof would notice a mistake in it.
test "a field's day changes at its own midnight, in summer time too" {
  (zone, midnight, date) = each(
    ("Europe/Berlin", "2027-03-27T23:00:00Z", "2027-03-28"),
    ("Europe/Berlin", "2027-03-28T22:00:00Z", "2027-03-29"),
    ("Pacific/Kiritimati", "2027-12-31T10:00:00Z", "2028-01-01"),
    ("America/Chicago", "2060-07-01T05:00:00Z", "2060-07-01"),
  )

  trial = Trial { ..pea_trial(), zone }
  moment = time.parse(midnight) else panic("that isn't a time")
  expect "{date_of(trial.today(moment))}" == date
  expect trial.today(moment - 1ms) == trial.today(moment) - 1
}

test "nobody piles up reports on a plot" {
  added = each(499, 500)  // Bo has one there already.
  is_taken = may_change("bo", 101, history => {
    for _ in 0..added { history.file(report_by("bo", close(10))) }
  })

  expect is_taken == (added == 499)
}

// ## Moves

// Strikes a report out on plot `number`, and has plot `to` take what `deliver` makes of it.
fn move_report(
  edit db: State,
  number: PlotNumber,
  index: Int,
  to: PlotNumber,
  deliver: fn(Report) -> Report?,
) {
  report = db.plots.get(("peas", number))?.reports.get(index) else panic("no such report")
  _ = db.plots.update(("peas", number), history => history.strike_out(index, :moved(to)))
  if deliver(report.moved_off(number, day_ten)) is some(arrival) {
    _ = db.plots.update(("peas", to), history => history.file(arrival))
  }
}

fn may_move(user_id: Str, number: PlotNumber, index: Int, to: PlotNumber) -> Bool {
  is_allowed(user_id, db => move_report(edit db, number, index, to, report => some(copy report)))
}

test "only its scout moves a report, and not one that's ruled on or withdrawn" {
  expect may_move("ann", 101, 0, 102) and may_move("bea", 104, 0, 102)
  expect not may_move(each("bo", "bea"), 101, 0, 102)
  expect not may_move("ann", 102, each(0, 1), 101)

  // Nor does it help to take the report over on the way.
  broken = rule_broken_by("bea", db => {
    move_report(edit db, 101, 0, 102, report => some(Report { ..report, scout_id: "bea" }))
  })

  expect broken?.text() == "only its scout moves a report, and that ends no dispute"
}

test "not even a breeder ends a dispute by moving their own side of it" {
  expect not may_move("ann", 101, 1, 102) and not may_move("bea", 104, each(1, 2), 102)
}

test "a moved report reaches another plot as it was" {
  moved = report_by("ann", not_yet(2)).moved_off(101, day_ten)
  arrival: Report? = each(
    none,
    Report { ..moved, visit: not_yet(3) },
    Report { ..moved, visit: close(2) },
    Report { ..moved, note: "Buds" },
    Report { ..moved, moved_from: none },
  )

  expect rule_broken_by("ann", db => move_report(edit db, 101, 0, 102, _ => copy arrival))?.text()
    == "a moved report reaches another plot as it was"
  expect not may_move("ann", 101, 0, each(101, 201))
}

test "a move is final" {
  var before = sample_state()
  move_report(edit before, 101, 0, 102, report => some(copy report))
  broken = broken_from(before, "bea", db => {
    _ = db.plots.update(("peas", 101), it => {
      forge(edit it, history => set_standing(edit history, 0, :upheld, "bea"))
    })
  })

  expect broken?.text() == "a withdrawal or a move is final"
}

// ## Flags and write-offs

const flagged = Action.flagged("Deer")

fn step_by(user_id: Str, action: Action) -> Step {
  Step { action, stamp: Stamp { user_id, day: 10, at: day_ten } }
}

// Plot 102 has no flowers, and Bea has taken these steps there.
fn state_after(actions: [Action]) -> State {
  var db = sample_state()
  for action in actions { add_step(edit db, 102, step_by("bea", action)) }
  db
}

fn add_step(edit db: State, number: PlotNumber, step: Step) {
  _ = db.plots.update(("peas", number), it => forge(edit it, history => history.steps.push(step)))
}

fn may_take(before: State, user_id: Str, action: Action) -> Bool {
  broken_from(before, user_id, db => add_step(edit db, 102, step_by(user_id, action))) is none
}

test "a plot has one open flag at most, which only a breeder dismisses" {
  user = each("ann", "bea")
  expect may_take(state_after([]), user, flagged)
  expect not may_take(state_after([flagged]), user, flagged)
  expect may_take(state_after([flagged]), user, :dismissed) == (user == "bea")
  expect may_take(state_after([flagged, :dismissed]), user, flagged)
  expect not may_take(state_after([flagged, :dismissed]), user, :dismissed)
}

test "a closed trial takes no flag" {
  var before = state_after([])
  before.trials.put("peas", Trial { ..pea_trial(), is_closed: true })
  expect not may_take(before, each("ann", "bea"), flagged)
}

test "a step is its sender's own, and from today" {
  own = step_by("bea", flagged).stamp
  stamp = each(
    Stamp { ..own, user_id: "ann" },
    Stamp { ..own, day: 9 },
    Stamp { ..own, at: day_ten - 1h },
  )

  expect not is_allowed("bea", db => add_step(edit db, 102, Step { action: flagged, stamp }))
}

test "not even a breeder can rewrite or delete a step" {
  steps: List<Step> = each([], [step_by("bea", :flagged("Hail"))], [step_by("ann", flagged)])
  broken = broken_from(state_after([flagged]), "bea", db => {
    _ = db.plots.update(("peas", 102), it => forge(edit it, history => { history.steps = steps }))
  })

  expect broken?.text() == "no flag or write-off is rewritten or deleted"
}

test "a flag fixes the time zone, and keeps its plot from being deleted" {
  var before = State {}
  before.trials.put("peas", pea_trial())
  sow(edit before, ("peas", 102))
  add_step(edit before, 102, step_by("ann", flagged))
  expect broken_from(before, "bea", db => put_in_honolulu(edit db, "peas"))?.text()
    == "a trial with a history keeps its time zone"

  broken = broken_from(before, "bea", db => {
    db.plots.remove(("peas", 102))
    db.varieties.remove(("peas", 102))
  })

  expect broken?.text() == "no flag or write-off is rewritten or deleted"
}

fn written_off(lost_on: Day) -> Action { :written_off(lost_on, Private("peas", "Flood")) }

test "only a breeder writes off or restores a plot, each in its turn" {
  user = each("ann", "bea")
  expect may_take(state_after([]), user, written_off(10)) == (user == "bea")
  expect may_take(state_after([flagged]), user, written_off(2)) == (user == "bea")
  expect may_take(state_after([written_off(5)]), user, :restored) == (user == "bea")
  expect not may_take(state_after([]), user, each(written_off(11), :restored))
  expect not may_take(state_after([written_off(5)]), user, each(written_off(5), flagged))
}

test "once scouting has started, no plot is lost from before its first day" {
  first_day = each(2, 10, 11)
  var before = state_after([])
  before.trials.put("peas", Trial { ..pea_trial(), first_day, is_closed: each(false, true) })
  expect may_take(before, "bea", written_off(1)) == (first_day == 11)
}

test "a lost plot takes no report or ruling" {
  is_ruling = each(false, true)
  broken = broken_from(state_after([written_off(5)]), "bea", db => {
    _ = db.plots.update(("peas", 102), history => {
      if is_ruling {
        history.set_aside(0, "bea", seen_now(history))
      } else {
        history.file(report_by("bea", close(10)))
      }
    })
  })

  expect broken?.text() == "a lost plot's reports stay as they were"
}

test "writing off or restoring a plot can't change a report" {
  is_lost = each(false, true)
  before = if is_lost { state_after([written_off(5)]) } else { state_after([]) }
  broken = broken_from(before, "bea", db => {
    _ = db.plots.update(("peas", 102), history => history.set_aside(0, "bea", seen_now(history)))
    add_step(edit db, 102, step_by("bea", if is_lost { :restored } else { written_off(5) }))
  })

  expect broken?.text() == "a lost plot's reports stay as they were"
}

test "a plot with a report of flowers that counts is never lost" {
  broken = rule_broken_by("bea", db => add_step(edit db, 101, step_by("bea", written_off(3))))
  expect broken?.text() == "a lost plot has no report of flowers that counts"
}
