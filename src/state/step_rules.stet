// The rules on flags, write-offs and lost plots. A plot is none before it's laid out, and after
// it's removed.
part of state

fn keep_step_rules(before: State, after: State, edit tx: Tx) {
  var kept =
    tx.keeps_rule("no flag or write-off is rewritten or deleted", are_steps_kept(before, after))
  proved require kept

  kept = tx.keeps_rule(
    "only a breeder decides whether a plot is lost",
    roles.is_breeder(tx.role) or are_new_steps_flags(before, after),
  )
  proved require kept

  kept = tx.keeps_rule(
    "a step is its sender's own, from today, and in turn",
    are_new_steps_honest(before, after, tx.user_id, tx.now),
  )
  proved require kept

  kept =
    tx.keeps_rule("a lost plot's reports stay as they were", are_lost_reports_spared(before, after))
  proved require kept

  kept = tx.keeps_rule(
    "a lost plot has no report of flowers that counts",
    are_lost_plots_bare(before, after),
  )
  proved require kept
}

fn are_steps_kept(before: State, after: State) -> Bool {
  after.plots.all_changes(before.plots, (_, was, new) => keeps_steps(was, new))
}

// Each step is where it was, and as it was.
fn keeps_steps(was: History?, new: History?) -> Bool {
  plot = was else return true
  changed = new else return plot.steps.is_empty()
  plot.steps.size <= changed.steps.size
    and every i in 0..plot.steps.size { plot.steps[i] == changed.steps[i] }
}

fn are_new_steps_flags(before: State, after: State) -> Bool {
  after.plots.all_changes(before.plots, (_, was, new) => {
    all_new_steps(was, new, (_, step) => step.action is :flagged(_))
  })
}

fn are_new_steps_honest(before: State, after: State, user_id: Str, now: Moment) -> Bool {
  after.plots.all_changes(before.plots, (key, was, new) => {
    all_new_steps(was, new, (previous, step) => {
      after.trials.get(key.0) is some(trial)
        and step.stamp == trial.stamp(user_id, now)
        and may_follow(previous, step, trial.first_day, trial.is_closed)
    })
  })
}

// The rule is given what was done just before each new step, and the step.
fn all_new_steps(was: History?, new: History?, rule: fn(Action?, Step) -> Bool) -> Bool {
  plot = new else return true
  every i in (was?.steps.size else 0)..plot.steps.size {
    rule(plot.steps.get(i - 1)?.action, plot.steps[i])
  }
}

fn may_follow(previous: Action?, step: Step, first_day: Day, is_closed: Bool) -> Bool {
  is_flagged = previous is some(:flagged(_))
  is_lost = previous is some(:written_off(_, _))
  match step.action {
    :flagged(_) => not is_flagged and not is_lost and not is_closed
    :dismissed => is_flagged
    :written_off(lost_on, _) => not is_lost
      and lost_on <= step.stamp.day
      and (first_day <= lost_on or step.stamp.day < first_day)
    :restored => is_lost
  }
}

// Reports only change while a plot isn't lost, and never in the same change as a step.
fn are_lost_reports_spared(before: State, after: State) -> Bool {
  after.plots.all_changes(before.plots, (_, was, new) => {
    (some(plot), some(changed)) = (was, new) else return true
    changed.reports == plot.reports
      or (not plot.is_lost() and changed.steps.size == plot.steps.size)
  })
}

fn are_lost_plots_bare(before: State, after: State) -> Bool {
  after.plots.all_changes(before.plots, (_, _, new) => {
    plot = new else return true
    not (plot.is_lost() and plot.has_flowers())
  })
}
