// A made-up trial in the middle of its season, for trying the app out.
import calls
import tzdata
import server/backend { Tx, User }
import server/private_rows { Private }
import ../share/days { Day }
import ../share/flowering { Stage, Visit }
import ../share/reporting { Note, Report }
import ../share/variety_names { VarietyName }
import ../share/walking { needs_look, Schedule }
import ./access
import ./history { History }
import ./state { is_made_up, MadeUpScout, PlotKey, State, Trial }

const days_so_far = 17
const plots_in_row = 8

// `flowers_after` is in days from the start of scouting.
table Pea    | title: VarietyName  | flowers_after: Int {
  meteor     | "Meteor"            | 4
  avola      | "Avola"             | 6
  misty      | "Misty"             | 7
  line_41    | "CF-41"             | 10
  kelvedon   | "Kelvedon Wonder"   | 11
  line_87    | "CF-87"             | 13
  onward     | "Onward"            | 15
  line_112   | "CF-112"            | 16
  hurst      | "Hurst Green Shaft" | 17
  ambassador | "Ambassador"        | 18
  rondo      | "Rondo"             | 20
  alderman   | "Alderman"          | 23
}

// Each block has every variety once, and steps through them by one of these.
const block_strides = [5, 7, 11, 5]

export mutation load(user: User, edit db: State, edit tx: Tx, zone: Text) -> Text {
  access.check_breeder(user)
  var trial = Trial {
    name: "Sample: garden peas",
    limit: 3,
    first_day: 0,
    zone: if tzdata.load(zone) is none { "UTC" } else { zone },
  }

  trial.first_day = trial.today(tx.now) - days_so_far

  id = tx.new_id()
  for index in 0..Pea.all.size * block_strides.size {
    invariant every other: PlotKey {
      identical(db.plots.row(other), (old db).plots.row(other))
        or ((old db).plots.row(other) is none
          and other.0 == id
          and db.plots.row(other) is some(plot)
          and plot.steps.is_empty()
          and plot.reports.all(report => is_sample_report(report, trial.first_day)))
    }

    key = (id, (index / plots_in_row + 1) * 100 + index % plots_in_row + 1)
    db.plots.insert(key, history_of(index, trial, tx.now))
    db.varieties.put(key, Private(id, pea_in(index).title))
  }

  db.trials.insert(id, trial)
  id
}

fn pea_in(index: Int) -> Pea {
  block = index / Pea.all.size
  Pea.all[(index * block_strides[block] + block * 3) % Pea.all.size]
}

// The scouts follow the board, but now and then they pass a plot by, or look at it early.
fn history_of(index: Int, trial: Trial, now: Moment) -> History {
  claim every report in result.reports { is_sample_report(report, trial.first_day) }
  claim result.steps.is_empty()

  flowering_day = trial.first_day + pea_in(index).flowers_after + index % 5 / 2 - 1
  var plot = History()
  for elapsed in 0..days_so_far {
    day = trial.first_day + elapsed
    is_due = needs_look(plot.visits(), Schedule { today: day, limit: trial.limit })
    is_missed = elapsed > 0 and (index + elapsed * 5) % 9 == 0
    is_early = elapsed == index % 3 and elapsed > 0
    if (is_due and not is_missed) or is_early {
      scout = MadeUpScout.all[(elapsed + index / 16) % MadeUpScout.all.size]
      plot.file(made_up(scout, Visit { day, stage: stage_at(flowering_day - day) }, "", now))
    }
  }

  if mistaken_note(index) is some(note) {
    plot.file(made_up(:tomas, Visit { day: flowering_day - 5, stage: :flowering }, note, now))
  }

  plot
}

// What `State.rules` needs to know of the sample's reports.
spec fn is_sample_report(report: Report, first_day: Day) -> Bool {
  is_made_up(report)
    and report.standing == :filed
    and report.breeder_id is none
    and first_day <= report.visit.day <= first_day + days_so_far
}

fn stage_at(days_to_flowering: Int) -> Stage {
  if days_to_flowering <= 0 {
    :flowering
  } else if days_to_flowering <= 3 {
    :close
  } else {
    :not_yet
  }
}

// Two plots have a report of flowers that a later visit contradicts.
table mistaken_note(index: Int) -> Note? {
  1    => "Two open flowers by the path. Could be a stray plant?"
  21   => "First blooms at the north end"
  else => none
}

fn made_up(scout: MadeUpScout, visit: Visit, note: Note, now: Moment) -> Report {
  Report { visit, scout_id: scout.id, note, filed_at: now }
}
