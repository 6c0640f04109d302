// The rules on choosing a report, or setting one aside.
part of state

fn keep_ruling_rules(before: State, after: State, edit tx: Tx) {
  var kept = tx.keeps_rule(
    "only a breeder chooses between reports",
    roles.is_breeder(tx.role) or are_only_own_strike_outs(before, after, tx.user_id),
  )
  proved require kept

  kept = tx.keeps_rule(
    "a ruling is in the name of whoever made it",
    are_rulings_own(before, after, tx.user_id),
  )
  proved require kept
}

fn are_only_own_strike_outs(before: State, after: State, user_id: Str) -> Bool {
  after.plots.all_changes(before.plots, (_, was, new) => {
    only_strikes_out_own(was else return true, new else return true, user_id)
  })
}

// All that a scout can do to a report is withdraw it or move it, and only if it's theirs.
fn only_strikes_out_own(was: History, new: History, user_id: Str) -> Bool {
  all_changed_reports(was, new, (report, changed) => {
    is_own_withdrawal(was, report, changed, user_id)
      or is_own_move(was, new, report, changed, user_id)
  })
}

fn are_rulings_own(before: State, after: State, user_id: Str) -> Bool {
  all_standing_changes(before, after, (_, _, _, new) => {
    new.standing is :withdrawn | :moved(_)
      or (new.standing is :upheld | :set_aside and new.breeder_id == user_id)
  })
}

// Whatever the rules let a scout do, a plot that had no span to compare still has none.
pub proof fn a_scout_never_ends_a_dispute(was: History, new: History, user_id: Str) {
  require keeps_reports(was, new) and only_strikes_out_own(was, new, user_id)
  claim if span_of(was.visits()) is none { span_of(new.visits()) is none }
}
