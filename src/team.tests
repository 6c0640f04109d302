// The people and the trial that most scenes begin with. A scene begins on Monday, March 1, 2027.
import server/scenarios { TestClient }
import ../share/field { PlotNumber }
import ../share/flowering { Stage }
import ./main { play }
import ./people { invited }
import ./plots
import ./reports { PlotRecord }
import ./trials { february, peas }

// Bea is the breeder, and Ann and Bo are scouts.
pub data Team { bea: TestClient, ann: TestClient, bo: TestClient, trial: Text }

// The trial's limit is 3 days, and its scouting started on February 15.
pub fn with_team(scene: fn(Team), plan: Str = "Avola, Bingo, Cosmo\nCosmo, Avola, Bingo") {
  play(() => {
    bea = invited("bea", :breeder).0
    trial = bea.send(Server.trials.add(peas()))
    bea.send(Server.plots.lay_out(trial, plan, 1))
    scene(Team { bea, ann: invited("ann").0, bo: invited("bo").0, trial })
  })
}

// Has `scout` report a visit on a day in February.
pub fn Team.report(self, scout: TestClient, number: PlotNumber, stage: Stage, day: Int) {
  scout.send(Server.reports.check_in(@trial, number, stage, february(day), ""))
}

// Gives a plot a span between two days in February.
pub fn Team.catch_flowering(self, number: PlotNumber, last_without: Int, first_with: Int) {
  @report(@ann, number, :close, last_without)
  @report(@ann, number, :flowering, first_with)
}

// Ann saw no flowers on February 18 and some on the 20th, and then Bo saw none on the 22nd.
pub fn Team.disagree_on(self, number: PlotNumber) {
  @catch_flowering(number, 18, 20)
  @report(@bo, number, :not_yet, 22)
}

pub fn Team.plot(self, number: PlotNumber) -> PlotRecord {
  @bea.send(Server.reports.of_plot(@trial, number))
}
