// What the server saves, and the rules that every change has to follow. access.stet says who may
// see and do what.
import tzdata
import server/members
import server/private_rows { Private }
import server/saved_state
import server/store
import ../share/days { Day }
import ../share/field { PlotNumber, VarietyName }
import ../share/reporting { Report }
import ../share/trial_settings { Limit, TrialName }
import ./history { History, max_reports_each, Stamp }
import ./report_rules {
  all_changed_reports, all_new_reports, counts_revisions, has_new_report, is_own_move,
  is_own_ruling, is_own_withdrawal, keeps_reports, only_strikes_out_own,
}
import ./roles { Role }
import ./step_rules { all_new_steps, keeps_steps, may_follow, spares_reports }

pub type UserName = Text
  where not it.is_blank() and it.char_count() <= 100, "Enter a name of up to 100 characters."

// The sample trial's reports are in these names, and never in a real person's.
pub table MadeUpScout | id: Str          | full_name: Str {
  ines                | "sample:ines"    | "Inês Prado"
  tomas               | "sample:tomas"   | "Tomas Berg"
  wanjiru             | "sample:wanjiru" | "Wanjiru Kamau"
}

pub fn is_made_up(report: Report) -> Bool { MadeUpScout.all.any(it => it.id == report.scout_id) }

pub data Trial {
  name: TrialName,
  limit: Limit,
  first_day: Day,  // when scouting starts
  zone: Text,      // the field's time zone, such as "Europe/Berlin"
  is_closed: Bool = false,
}

// The day that it is in the field, wherever the server or the reader may be.
pub fn Trial.today(self, now: Moment) -> Day {
  zone = tzdata.load(@zone) else panic("a trial is only saved with a known time zone")
  zone.to_local(now).date.day_number()
}

pub fn Trial.is_walked_on(self, day: Day) -> Bool { not @is_closed and @first_day <= day }

pub fn Trial.stamp(self, user_id: Str, now: Moment) -> Stamp {
  Stamp { user_id, day: @today(now), at: now }
}

// A trial's id, and a plot's number in it.
pub type PlotKey = (Text, PlotNumber)

pub type State {
  pub names: store.Table<Text, UserName> = store.Table(),  // by user id
  pub trials: store.Table<Text, Trial> = store.Table(),
  pub plots: store.Table<PlotKey, History> = store.Table(),

  // What grows in each plot. Only `access.variety` can look inside these.
  pub varieties: store.Table<PlotKey, Private<VarietyName>> = store.Table(),
}

pub State is store.Tables

// Whether a trial has had a report, a flag or a write-off, even one that no longer counts.
pub fn State.has_history(self, trial_id: Str) -> Bool {
  // The rules and the code both call this, so their proofs wouldn't notice a mistake in it.
  claim result == @is_under_way(trial_id)

  @plots.all().under(trial_id).to_list().any(((_, plot)) => not plot.is_empty())
}

pub spec fn State.is_under_way(self, trial_id: Str) -> Bool {
  any key: PlotKey {
    key.0 == trial_id and @plots.row(key) is some(plot) and plot.reports.size + plot.steps.size > 0
  }
}

pub const database = saved_state.Database<State>.new()

// Users sign in with an email address that they've shown is theirs. Their session is in a cookie.
pub const store_options: saved_state.Options = saved_state.Options {
  members: members.Options {
    token_transport: :cookie,
    names: :confirmed_emails,
    top_role: Role.admin.rank(),  // so that an admin who leaves can be removed by another
  },
}

pub State is saved_state.Stored {
  keeps_members = true
  keeps_jobs = true
  staff_role = Role.breeder.rank()

  // These are checked after every change. Each `proved require` is proved for every mutation too.
  fn rules(before: State, after: State, edit tx: saved_state.Tx) {
    State { names, trials, plots, varieties } = after
    is_breeder = roles.is_breeder(tx.role)

    only_own_name = names.all_changes(before.names, (member_id, _, _) => member_id == tx.user_id)
    tx.guard_rule("only a breeder can set someone else's name", only_own_name or is_breeder)

    is_same_setup = trials.all_changes(before.trials, (_, _, _) => false)
      and varieties.all_changes(before.varieties, (_, _, _) => false)
      and plots.all_changes(before.plots, (_, was, new) => was is not none and new is not none)
    kept_setup = tx.keeps_rule("only a breeder sets up a trial", is_breeder or is_same_setup)
    proved require kept_setup

    are_kept = plots.all_changes(before.plots, (_, was, new) => {
      plot = was else return true
      if new is some(changed) { keeps_reports(plot, changed) } else { plot.reports.is_empty() }
    })

    kept_reports = tx.keeps_rule("no report is rewritten or deleted", are_kept)
    proved require kept_reports

    are_honest = plots.all_changes(before.plots, (key, was, new) => {
      all_new_reports(was, new, report => {
        is_sample = not before.trials.has(key.0) and is_made_up(report)
        (report.scout_id == tx.user_id or is_sample)
          and trials.get(key.0) is some(trial)
          and may_be_filed(report, trial, tx.now)
      })
    })

    kept_honest =
      tx.keeps_rule("a report is its scout's own, from a day of an open trial", are_honest)
    proved require kept_honest

    are_unjudged = plots.all_changes(before.plots, (_, was, new) => {
      only_strikes_out_own(was else return true, new else return true, tx.user_id)
    })

    kept_choices =
      tx.keeps_rule("only a breeder chooses between reports", is_breeder or are_unjudged)
    proved require kept_choices

    // The rest bind breeders too.
    are_own_withdrawals = all_standing_changes(before, after, (key, plot, was, new) => {
      new.standing != :withdrawn
        or (is_own_withdrawal(plot, was, new, tx.user_id) and trials.get(key.0)?.is_closed == false)
    })

    kept_withdrawals = tx.keeps_rule(
      "only its scout withdraws a report, while it's undisputed and the trial is open",
      are_own_withdrawals,
    )
    proved require kept_withdrawals

    are_own_moves = all_standing_changes(before, after, (key, plot, was, new) => {
      new.standing is not :moved(_)
        or (plots.get(key) is some(left) and is_own_move(plot, left, was, new, tx.user_id))
    })

    kept_moves =
      tx.keeps_rule("only its scout moves a report, and that ends no dispute", are_own_moves)
    proved require kept_moves

    are_delivered = all_standing_changes(before, after, (key, _, was, new) => {
      :moved(to) = new.standing else return true
      right = (key.0, to)
      to != key.1
        and has_new_report(before.plots.get(right), plots.get(right), was.moved_off(key.1, tx.now))
    })

    kept_deliveries = tx.keeps_rule("a moved report reaches another plot as it was", are_delivered)
    proved require kept_deliveries

    are_final = all_standing_changes(before, after, (_, _, was, _) => {
      was.standing is not :withdrawn | :moved(_)
    })

    kept_final = tx.keeps_rule("a withdrawal or a move is final", are_final)
    proved require kept_final

    are_own_rulings = all_standing_changes(before, after, (_, _, _, new) => {
      new.standing is :withdrawn | :moved(_) or is_own_ruling(new, tx.user_id)
    })

    kept_rulings = tx.keeps_rule("a ruling is in the name of whoever made it", are_own_rulings)
    proved require kept_rulings

    are_counted = plots.all_changes(before.plots, (_, was, new) => {
      counts_revisions(was else return true, new else return true)
    })

    kept_revisions = tx.keeps_rule("a plot's revision goes up with each change", are_counted)
    proved require kept_revisions

    are_few = plots.all_changes(before.plots, (_, was, new) => {
      (some(_), some(plot)) = (was, new) else return true
      all_new_reports(was, new, report => plot.filed_by(report.scout_id) <= max_reports_each)
    })

    kept_few = tx.keeps_rule("nobody piles up reports on a plot", are_few)
    proved require kept_few

    are_steps_kept = plots.all_changes(before.plots, (_, was, new) => keeps_steps(was, new))
    kept_steps = tx.keeps_rule("no flag or write-off is rewritten or deleted", are_steps_kept)
    proved require kept_steps

    are_only_flags = plots.all_changes(before.plots, (_, was, new) => {
      all_new_steps(was, new, (_, step) => step.action is :flagged(_))
    })

    kept_decisions =
      tx.keeps_rule("only a breeder decides whether a plot is lost", is_breeder or are_only_flags)
    proved require kept_decisions

    are_in_turn = plots.all_changes(before.plots, (key, was, new) => {
      all_new_steps(was, new, (previous, step) => {
        trials.get(key.0) is some(trial)
          and step.stamp == trial.stamp(tx.user_id, tx.now)
          and may_follow(previous, step, trial.first_day, trial.is_closed)
      })
    })

    kept_turns = tx.keeps_rule("a step is its sender's own, from today, and in turn", are_in_turn)
    proved require kept_turns

    are_spared = plots.all_changes(before.plots, (_, was, new) => {
      spares_reports(was else return true, new else return true)
    })

    kept_spared = tx.keeps_rule("a lost plot's reports stay as they were", are_spared)
    proved require kept_spared

    are_bare = plots.all_changes(before.plots, (_, _, new) => {
      plot = new else return true
      not (plot.is_lost() and plot.has_flowers())
    })

    kept_bare = tx.keeps_rule("a lost plot has no report of flowers that counts", are_bare)
    proved require kept_bare

    // Days that were counted in different zones can't be compared.
    are_zones_kept = trials.all_changes(before.trials, (id, was, new) => {
      trial = was else return true
      new?.zone == trial.zone or not after.has_history(id)
    })

    kept_zones = tx.keeps_rule("a trial with a history keeps its time zone", are_zones_kept)
    proved require kept_zones
  }

  fn invariants(before: State, after: State, edit checks: saved_state.Checks) {
    State { trials, plots, varieties, .. } = after

    are_in_trials = plots.all_changes(
      before.plots,
      (key, _, new) => new is none or trials.has(key.0),
    )
      and trials.all_changes(
        before.trials,
        (id, _, new) => new is not none or plots.count_under(id) == 0,
      )
    checks.guard_rule("every plot is in a trial", are_in_trials)

    are_sown = plots.all_changes(before.plots, (key, _, _) => plots.has(key) == varieties.has(key))
      and varieties.all_changes(
        before.varieties,
        (key, _, _) => plots.has(key) == varieties.has(key),
      )
    checks.guard_rule("every plot has one variety", are_sown)
  }
}

// Tests each saved report that a change has altered. The rule is given its plot as that was before.
fn all_standing_changes(
  before: State,
  after: State,
  rule: fn(PlotKey, History, Report, Report) -> Bool,
) -> Bool {
  after.plots.all_changes(before.plots, (key, was, new) => {
    plot = was else return true
    all_changed_reports(
      plot,
      new else return true,
      (report, changed) => rule(key, plot, report, changed),
    )
  })
}

fn may_be_filed(report: Report, trial: Trial, now: Moment) -> Bool {
  report.standing == :filed
    and report.breeder_id is none
    and not trial.is_closed
    and trial.first_day <= report.visit.day <= trial.today(now)
}
