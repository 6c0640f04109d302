// How one change may alter a plot's flags and write-offs. `State.rules` holds every change to
// these. A plot is none before it's laid out, and after it's removed.
import ../share/days { Day }
import ./history { Action, History, Step }

// Each step is where it was, and as it was.
pub fn keeps_steps(was: History?, new: History?) -> Bool {
  plot = was else return true
  changed = new else return plot.steps.is_empty()
  plot.steps.size <= changed.steps.size
    and every i in 0..plot.steps.size { plot.steps[i] == changed.steps[i] }
}

// The rule is given what was done just before each new step, and the step.
pub fn all_new_steps(was: History?, new: History?, rule: fn(Action?, Step) -> Bool) -> Bool {
  plot = new else return true
  every i in (was?.steps.size else 0)..plot.steps.size {
    rule(plot.steps.get(i - 1)?.action, plot.steps[i])
  }
}

pub fn may_follow(previous: Action?, step: Step, first_day: Day, is_closed: Bool) -> Bool {
  is_flagged = previous is some(:flagged(_))
  is_lost = previous is some(:written_off(_, _))
  match step.action {
    :flagged(_) => not is_flagged and not is_lost and not is_closed
    :dismissed => is_flagged
    :written_off(lost_on, _) => not is_lost
      and lost_on <= step.stamp.day
      and (first_day <= lost_on or step.stamp.day < first_day)
    :restored => is_lost
  }
}

// Reports only change while a plot isn't lost, and never in the same change as a step.
pub fn spares_reports(was: History, new: History) -> Bool {
  new.reports == was.reports or (not was.is_lost() and new.steps.size == was.steps.size)
}
