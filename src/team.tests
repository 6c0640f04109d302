// The people and the trial that most scenes begin with. A scene begins on Monday, March 1, 2027.
import server/scenarios { TestClient }
import ./main { play }
import ./people { invited }
import ./plots
import ./trials { peas }

// Bea is the breeder, and Ann and Bo are scouts.
pub data Team { bea: TestClient, ann: TestClient, bo: TestClient, trial: Text }

// The trial's limit is 3 days, and its scouting started on February 15.
pub fn with_team(scene: fn(Team), plan: Str = "Avola, Bingo, Cosmo\nCosmo, Avola, Bingo") {
  play(() => {
    bea = invited("bea", :breeder).0
    trial = bea.send(Server.trials.add(peas()))
    bea.send(Server.plots.lay_out(trial, plan, 1))
    scene(Team { bea, ann: invited("ann").0, bo: invited("bo").0, trial })
  })
}
