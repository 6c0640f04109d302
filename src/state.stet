// What the server saves, and the rules that every change has to follow. Those on people and trials
// are here, and each part has those on one other subject. access.stet says who may see and do what.
part state/report_rules, state/strike_out_rules, state/ruling_rules, state/step_rules

import tzdata
import server/members
import server/private_rows { Private }
import server/saved_state { Tx }
import server/store
import ../share/days { Day }
import ../share/field { PlotNumber }
import ../share/flowering { span_of }
import ../share/reporting { Report }
import ../share/trial_settings { Limit, TrialName }
import ../share/variety_names { VarietyName }
import ./history { Action, History, max_reports_each, Stamp, Step }
import ./roles { Role }

pub type UserName = Text
  where not it.is_blank() and it.char_count() <= 100, "Enter a name of up to 100 characters."

// The sample trial's reports are in these names, and never in a real person's.
pub table MadeUpScout | id: Str          | full_name: Str {
  ines                | "sample:ines"    | "Inês Prado"
  tomas               | "sample:tomas"   | "Tomas Berg"
  wanjiru             | "sample:wanjiru" | "Wanjiru Kamau"
}

pub fn is_made_up(report: Report) -> Bool { MadeUpScout.all.any(it => it.id == report.scout_id) }

pub data Trial {
  name: TrialName,
  limit: Limit,
  first_day: Day,  // when scouting starts
  zone: Text,      // the field's time zone, such as "Europe/Berlin"
  is_closed: Bool = false,
}

// The day that it is in the field, wherever the server or the reader may be.
pub fn Trial.today(self, now: Moment) -> Day {
  zone = tzdata.load(@zone) else panic("a trial is only saved with a known time zone")
  zone.to_local(now).date.day_number()
}

pub fn Trial.is_walked_on(self, day: Day) -> Bool { not @is_closed and @first_day <= day }

pub fn Trial.stamp(self, user_id: Str, now: Moment) -> Stamp {
  Stamp { user_id, day: @today(now), at: now }
}

// A trial's id, and a plot's number in it.
pub type PlotKey = (Text, PlotNumber)

pub type State {
  pub names: store.Table<Text, UserName> = store.Table(),  // by user id
  pub trials: store.Table<Text, Trial> = store.Table(),
  pub plots: store.Table<PlotKey, History> = store.Table(),

  // What grows in each plot. Only `access.variety` can look inside these.
  pub varieties: store.Table<PlotKey, Private<VarietyName>> = store.Table(),
}

pub State is store.Tables

// Whether a trial has had a report, a flag or a write-off, even one that no longer counts.
pub fn State.has_history(self, trial_id: Str) -> Bool {
  // The rules and the code both call this, so their proofs wouldn't notice a mistake in it.
  claim result == @is_under_way(trial_id)

  @plots.all().under(trial_id).to_list().any(((_, plot)) => not plot.is_empty())
}

pub spec fn State.is_under_way(self, trial_id: Str) -> Bool {
  any key: PlotKey {
    key.0 == trial_id and @plots.row(key) is some(plot) and plot.reports.size + plot.steps.size > 0
  }
}

pub const database = saved_state.Database<State>.new()

// Users sign in with an email address that they've shown is theirs. Their session is in a cookie.
pub const store_options: saved_state.Options = saved_state.Options {
  members: members.Options {
    token_transport: :cookie,
    names: :confirmed_emails,
    top_role: Role.admin.rank(),  // so that an admin who leaves can be removed by another
  },
}

pub State is saved_state.Stored {
  keeps_members = true
  keeps_jobs = true
  staff_role = Role.breeder.rank()

  // These are checked after every change, and each `proved require` is proved for every mutation.
  // The parts' lines only reach those proofs because this function has such lines of its own.
  fn rules(before: State, after: State, edit tx: Tx) {
    // A new table has to be listed here.
    State { names, trials: _, plots: _, varieties: _ } = after
    is_breeder = roles.is_breeder(tx.role)

    only_own_name = names.all_changes(before.names, (member_id, _, _) => member_id == tx.user_id)
    tx.guard_rule("only a breeder can set someone else's name", only_own_name or is_breeder)

    var kept =
      tx.keeps_rule("only a breeder sets up a trial", is_breeder or is_same_setup(before, after))
    proved require kept

    kept =
      tx.keeps_rule("a trial with a history keeps its time zone", are_zones_kept(before, after))
    proved require kept

    keep_report_rules(before, after, edit tx)
    keep_strike_out_rules(before, after, edit tx)
    keep_ruling_rules(before, after, edit tx)
    keep_step_rules(before, after, edit tx)
  }

  fn invariants(before: State, after: State, edit checks: saved_state.Checks) {
    State { trials, plots, varieties, .. } = after

    are_in_trials = plots.all_changes(
      before.plots,
      (key, _, new) => new is none or trials.has(key.0),
    )
      and trials.all_changes(
        before.trials,
        (id, _, new) => new is not none or plots.count_under(id) == 0,
      )
    checks.guard_rule("every plot is in a trial", are_in_trials)

    are_sown = plots.all_changes(before.plots, (key, _, _) => plots.has(key) == varieties.has(key))
      and varieties.all_changes(
        before.varieties,
        (key, _, _) => plots.has(key) == varieties.has(key),
      )
    checks.guard_rule("every plot has one variety", are_sown)
  }
}

fn is_same_setup(before: State, after: State) -> Bool {
  after.trials.all_changes(before.trials, (_, _, _) => false)
    and after.varieties.all_changes(before.varieties, (_, _, _) => false)
    and after.plots.all_changes(before.plots, (_, was, new) => was is not none and new is not none)
}

// Days that were counted in different zones can't be compared.
fn are_zones_kept(before: State, after: State) -> Bool {
  after.trials.all_changes(before.trials, (id, was, new) => {
    trial = was else return true
    new?.zone == trial.zone or not after.has_history(id)
  })
}
