// The day of loss that the write-off forms suggest.
import ../../share/comparing { Evidence, evidence_of, is_earlier }
import ../../share/days { Day }
import ../../share/flowering { Visit }
import ../../src/trials { Overview }

// `flagged_on` has an entry for each plot, which is none unless it has an open flag. Visits from
// the day of loss on hold no verdict back, so several plots get the latest of their own days.
pub fn suggested_day(trial: Overview, flagged_on: [Day?]) -> Day {
  day = flagged_on.map(flag => flag else trial.today).max() else trial.today

  // A flag can be from before scouting started, and that day would now be refused.
  if day < trial.first_day <= trial.today { trial.first_day } else { day }
}

// So the day isn't put off any further than one of the plots needs.
pub proof fn suggests_the_latest_of_their_days(trial: Overview, ticked: [Day?]) {
  require not ticked.is_empty()
  claim every flag in ticked { suggested_day(trial, [flag]) <= suggested_day(trial, ticked) }
  claim any flag in ticked { suggested_day(trial, [flag]) == suggested_day(trial, ticked) }
}

// ## What must never happen

// `lost_on` is for a plot that was written off before.
pub data Plot { visits: List<Visit>, lost_on: Day?, flagged_on: Day?, is_ticked: Bool }

fn after_write_off(plots: [Plot], day_for: fn(Plot) -> Day) -> List<Evidence> {
  plots.map(
    plot => evidence_of(plot.visits, if plot.is_ticked { day_for(plot) } else { plot.lost_on })
  )
}

// Accepting the day for several plots gives no verdict that accepting each one's own would hold
// back. `ticked` may have plots of other varieties too.
pub proof fn together_frees_no_verdict(
  trial: Overview,
  ticked: [Day?],
  ours: [Plot],
  theirs: [Plot],
) {
  require every plot in ours { not plot.is_ticked or ticked.has(plot.flagged_on) }

  spec together = suggested_day(trial, ticked)
  claim if is_earlier(
    after_write_off(ours, _ => together),
    after_write_off(theirs, _ => together),
  ) {
    is_earlier(
      after_write_off(ours, plot => suggested_day(trial, [plot.flagged_on])),
      after_write_off(theirs, plot => suggested_day(trial, [plot.flagged_on])),
    )
  }
}
