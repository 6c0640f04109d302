// The people and the trial that most scenes begin with, and the calls that they often make.
import calls { Edit, ExportCall, Seen }
import time
import server/scenarios { TestClient }
import ../share/field { PlotNumber }
import ../share/flowering { Stage }
import ../share/trial_settings { Limit }
import ./history { Version }
import ./losses
import ./main { play }
import ./people { invited }
import ./plots
import ./reports { PlotRecord }
import ./trials { Details }
import ./varieties

// A scene begins on Monday, March 1, 2027.
pub fn february(day: Int) -> time.Date { time.Date.of(2027, 2, day) else panic("no such day") }
pub fn march(day: Int) -> time.Date { time.Date.of(2027, 3, day) else panic("no such day") }

pub fn peas() -> Details {
  Details { name: "Peas", limit: 3, starts_on: february(15), zone: "UTC" }
}

// Bea is the breeder, and Ann and Bo are scouts.
pub data Team { bea: TestClient, ann: TestClient, bo: TestClient, trial: Text }

// The trial's limit is 3 days, and its scouting started on February 15.
pub fn with_team(scene: fn(Team), plan: Str = "Avola, Bingo, Cosmo\nCosmo, Avola, Bingo") {
  play(() => {
    bea = invited("bea", :breeder).0
    trial = bea.send(Server.trials.add(peas()))
    bea.send(Server.plots.lay_out(trial, plan, 1))
    scene(Team { bea, ann: invited("ann").0, bo: invited("bo").0, trial })
  })
}

pub fn Team.start_scouting(self, starts_on: time.Date) {
  was = @bea.send(Server.trials.details(@trial))
  _ = @bea.send(Server.trials.update(@trial, Edit.of(was, Details { ..was, starts_on })))
}

pub fn Team.set_limit(self, limit: Limit) {
  was = @bea.send(Server.trials.details(@trial))
  _ = @bea.send(Server.trials.update(@trial, Edit.of(was, Details { ..was, limit })))
}

// Has `scout` report a visit on a day in February.
pub fn Team.report(self, scout: TestClient, number: PlotNumber, stage: Stage, day: Int) {
  scout.send(Server.reports.check_in(@trial, number, stage, february(day), ""))
}

// Has `scout` check in for today, as a tap on the walk does.
pub fn Team.tap(self, scout: TestClient, number: PlotNumber, stage: Stage) {
  scout.send(tap_call(@trial, number, stage))
}

// The same call, for a scene that sends it in its own way or to another trial.
pub fn tap_call(trial: Str, number: PlotNumber, stage: Stage) -> ExportCall<()> {
  Server.reports.check_in(trial, number, stage, none, "")
}

// Gives a plot a span between two days in February.
pub fn Team.catch_flowering(self, number: PlotNumber, last_without: Int, first_with: Int) {
  @report(@ann, number, :close, last_without)
  @report(@ann, number, :flowering, first_with)
}

// Ann saw no flowers on February 18 and some on the 20th, and then Bo saw none on the 22nd.
pub fn Team.disagree_on(self, number: PlotNumber) {
  @catch_flowering(number, 18, 20)
  @report(@bo, number, :not_yet, 22)
}

pub fn Team.plot(self, number: PlotNumber) -> PlotRecord {
  @bea.send(Server.reports.of_plot(@trial, number))
}

// Each variety's name, and how many others it's earlier than.
pub fn Team.leads(self) -> Text {
  listed = @bea.send(Server.varieties.list(@trial))
  listed.map(it => Text("{it.name} {it.earlier_than}")).sorted().join(", ")
}

// Avola flowered before Bingo in 101, but 103 and 104 never did, and both are overdue.
pub fn with_laggards(scene: fn(Team)) {
  with_team(plan: "Avola, Bingo, Avola, Cleo", team => {
    for (number, day) in [(101, 16), (102, 21), (103, 16), (103, 19), (103, 22), (103, 25)] {
      team.report(team.ann, number, :not_yet, day)
    }

    team.report(team.ann, 104, :not_yet, 25)
    team.report(team.ann, 101, :flowering, 18)
    team.report(team.ann, 102, :flowering, 23)
    scene(team)
  })
}

// Ann stood one plot off on February 18, so her second report on 102 was meant for 101.
pub fn with_slip(scene: fn(Team)) {
  with_team(plan: "Avola, Bingo, Cleo", team => {
    for (number, day) in [(101, 16), (102, 16), (103, 21), (103, 27)] {
      team.report(team.ann, number, :not_yet, day)
    }

    team.ann.send(
      Server.reports.check_in(team.trial, 102, :flowering, february(18), "First blooms")
    )
    scene(team)
  })
}

pub fn Team.move(self, scout: TestClient, number: PlotNumber, index: Int, to: PlotNumber) {
  scout.send(Server.reports.move(@trial, number, index, to))
}

// What a breeder sends who has just read this plot.
pub fn Team.seen(self, number: PlotNumber) -> Seen<Version> { Seen.of(@plot(number).version) }

pub fn Team.all_seen(self, numbers: [PlotNumber]) -> Seen<List<Version>> {
  Seen.of(numbers.map(number => @plot(number).version))
}

pub fn Team.flag(self, scout: TestClient, number: PlotNumber) {
  scout.send(Server.losses.flag(@trial, number, "Eaten by deer"))
}

pub fn Team.write_off(self, numbers: [PlotNumber], lost_on: time.Date) {
  @bea.send(Server.losses.write_off(@trial, @all_seen(numbers), lost_on, "Avola drowned"))
}

pub fn Team.restore(self, number: PlotNumber) {
  @bea.send(Server.losses.restore(@trial, @seen(number)))
}
