// A trial's plots: listing them, and laying them out.
import calls { Edit, Seen }
import server/backend { User }
import server/private_rows { Private }
import ../share/comparing { Evidence, evidence_of }
import ../share/days { Day }
import ../share/field { PlotNumber, Row, row_of }
import ../share/field_plan { read_plan }
import ../share/flowering { Status }
import ../share/variety_names { VarietyName }
import ./access
import ./history { History, Version }
import ./state { PlotKey, State, Trial }

// `variety` is none for a scout.
pub data ListedPlot {
  key number: PlotNumber,
  variety: Text?,
  status: Status,
  evidence: Evidence,
  flagged_on: Day?,  // if it has an open flag
  version: Version,
}

export query list(user: User, db: State, trial_id: Text) -> List<ListedPlot> {
  claim succeeds == (db.trials.row(trial_id) is not none)
  claim if succeeds { result == listed(db, user, trial_id) }

  listed(db, user, trial_id)
}

pub fn listed(db: State, user: User, trial_id: Str) -> List<ListedPlot> {
  spec saved = access.plots(db, user, trial_id)
  claim succeeds == (db.trials.row(trial_id) is not none)
  claim if succeeds and db.trials.row(trial_id) is some(its_trial) {
    result.size == saved.size and every i, (key, plot) in saved {
      result[i].number == key.1
        and result[i].variety == access.variety(db, user, key)
        and result[i].status == plot.status(its_trial.limit)
        and result[i].evidence == evidence_of(plot.visits(), plot.lost_on())
        and result[i].version == plot.version(key.1)
    }
  }

  trial = access.trial(db, user, trial_id)
  access.plots(db, user, trial_id).map(((key, plot)) => shown(db, user, trial, key, plot))
}

pub fn shown(db: State, user: User, trial: Trial, key: PlotKey, plot: History) -> ListedPlot {
  ListedPlot {
    number: key.1,
    variety: access.variety(db, user, key),
    status: plot.status(trial.limit),
    evidence: plot.evidence(),
    flagged_on: plot.flagged_on(),
    version: plot.version(key.1),
  }
}

// The row after the last one that has plots, if the field has room for it.
export query next_free_row(user: User, db: State, trial_id: Text) -> Row? {
  _ = access.trial_to_manage(db, user, trial_id)
  last_row = access.plots(db, user, trial_id).map(((key, _)) => row_of(key.1)).max() else 0
  Row.of(last_row + 1)
}

// Adds all of the plan's plots, or none of them.
export mutation lay_out(user: User, edit db: State, trial_id: Text, plan: Text, first_row: Row) {
  _ = access.trial_to_manage(db, user, trial_id)
  for sowing in read_plan(plan, first_row) {
    invariant every other: PlotKey {
      identical(db.plots.row(other), (old db).plots.row(other))
        or ((old db).plots.row(other) is none and db.plots.row(other)?.is_empty() == true)
    }

    key = (trial_id, sowing.number)
    if db.plots.has(key) {
      fail calls.invalid("Plot {sowing.number} is already laid out, so nothing was added.")
    }

    db.plots.insert(key, History())
    db.varieties.put(key, Private(trial_id, sowing.variety))
  }
}

export mutation correct_variety(
  user: User,
  edit db: State,
  trial_id: Text,
  number: PlotNumber,
  variety: Edit<VarietyName>,
) -> VarietyName {
  key = (trial_id, number)
  corrected = variety.over(access.variety_to_manage(db, user, key))
  db.varieties.put(key, Private(trial_id, corrected))
  corrected
}

export mutation remove(
  user: User,
  edit db: State,
  trial_id: Text,
  number: PlotNumber,
  variety: Seen<VarietyName>,
) {
  key = (trial_id, number)
  variety.check_unchanged(access.variety_to_manage(db, user, key))
  plot = access.plot(db, user, key)
  if not plot.is_empty() {
    fail calls.invalid("Plot {number} has {name_of_contents([plot])}, which are always kept.")
  }

  db.plots.remove(key)
  db.varieties.remove(key)
}

// What a refusal says that these plots have, if their histories aren't all empty.
pub fn name_of_contents(histories: [History]) -> Str {
  if histories.any(it => not it.reports.is_empty()) { "reports" } else { "flags or write-offs" }
}
