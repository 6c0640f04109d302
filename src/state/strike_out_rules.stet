// The rules on striking a report out, by withdrawing it or moving it. They bind breeders too.
part of state

fn keep_strike_out_rules(before: State, after: State, edit tx: Tx) {
  var kept = tx.keeps_rule(
    "only its scout withdraws a report, while it's undisputed and the trial is open",
    are_withdrawals_allowed(before, after, tx.user_id),
  )
  proved require kept

  kept = tx.keeps_rule(
    "only its scout moves a report, and that ends no dispute",
    are_moves_allowed(before, after, tx.user_id),
  )
  proved require kept

  kept = tx.keeps_rule(
    "a moved report reaches another plot as it was",
    are_moves_delivered(before, after, tx.now),
  )
  proved require kept

  kept = tx.keeps_rule("a withdrawal or a move is final", are_strike_outs_final(before, after))
  proved require kept
}

fn are_withdrawals_allowed(before: State, after: State, user_id: Str) -> Bool {
  all_standing_changes(before, after, (key, plot, was, new) => {
    new.standing != :withdrawn
      or (is_own_withdrawal(plot, was, new, user_id)
        and after.trials.get(key.0)?.is_closed == false)
  })
}

// Whether this change to one of `plot`'s reports is a withdrawal that the user may make.
fn is_own_withdrawal(plot: History, was: Report, new: Report, user_id: Str) -> Bool {
  new == Report { ..was, standing: :withdrawn }
    and was.scout_id == user_id
    and was.standing == :filed
    and not plot.is_contested(was)
}

fn are_moves_allowed(before: State, after: State, user_id: Str) -> Bool {
  all_standing_changes(before, after, (key, plot, was, new) => {
    new.standing is not :moved(_)
      or (after.plots.get(key) is some(left) and is_own_move(plot, left, was, new, user_id))
  })
}

// Whether this change to a report is the user's own move. The plot is given as it was and as it is.
fn is_own_move(plot: History, left: History, was: Report, new: Report, user_id: Str) -> Bool {
  new.standing is :moved(_)
    and new == Report { ..was, standing: new.standing }
    and was.scout_id == user_id
    and was.standing == :filed
    and (span_of(plot.visits()) is not none or span_of(left.visits()) is none)
}

fn are_moves_delivered(before: State, after: State, now: Moment) -> Bool {
  all_standing_changes(before, after, (key, _, was, new) => {
    :moved(to) = new.standing else return true
    right = (key.0, to)
    to != key.1
      and has_new_report(before.plots.get(right), after.plots.get(right), was.moved_off(key.1, now))
  })
}

fn has_new_report(was: History?, new: History?, report: Report) -> Bool {
  not all_new_reports(was, new, added => added != report)
}

fn are_strike_outs_final(before: State, after: State) -> Bool {
  all_standing_changes(before, after, (_, _, was, _) => was.standing is not :withdrawn | :moved(_))
}
