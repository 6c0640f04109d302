// Puts the questions of share/comparing.stet to two of the varieties that the server listed.
import ../../share/comparing { Evidence, is_clear_of, is_held_back, Verdict, verdict_on }
import ../../share/field { PlotNumber }
import ../../src/varieties { Variety }

pub fn compare(ours: Variety, theirs: Variety) -> Verdict {
  verdict_on(evidence_in(ours), evidence_in(theirs))
}

// Our lost plots that keep ours from being earlier, if nothing else does.
pub fn holding_back(ours: Variety, theirs: Variety) -> List<PlotNumber>? {
  against = evidence_in(theirs)
  if not is_held_back(evidence_in(ours), against) { return none }
  ours.plots.filter(plot => not is_clear_of(plot.evidence, against)).map(plot => plot.number)
}

fn evidence_in(variety: Variety) -> List<Evidence> { variety.plots.map(plot => plot.evidence) }
