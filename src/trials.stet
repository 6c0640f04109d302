// Listing trials, and setting one up.
import calls
import time
import tzdata
import server/backend { Now, Tx, User }
import ../share/days { Day }
import ../share/flowering { Status, status_of }
import ../share/trial_settings { Limit, TrialName }
import ../share/walking { needs_look, Schedule }
import ./access
import ./state { State, Trial }

// What a trial's form holds. `zone` is none until one has been picked.
pub data Details { name: TrialName, limit: Limit = 3, starts_on: time.Date, zone: Text? }

pub data Overview {
  key id: Text,
  name: Text,
  limit: Limit,
  first_day: Day,
  today: Day,
  is_closed: Bool,
  statuses: List<Status>,  // one for each plot
  plots_to_check: Int,
}

export query list(user: User, db: State, now: Now) -> List<Overview> {
  access.trials(db, user).map(((id, trial)) => overview_of(db, user, id, trial, trial.today(now)))
}

export query overview(user: User, db: State, now: Now, id: Text) -> Overview {
  trial = access.trial(db, user, id)
  overview_of(db, user, id, trial, trial.today(now))
}

fn overview_of(db: State, user: User, id: Str, trial: Trial, today: Day) -> Overview {
  Trial { name, limit, first_day, is_closed, .. } = trial
  plots = access.plots(db, user, id).map(((_, plot)) => plot.visits())
  statuses = plots.map(visits => status_of(visits, limit))
  plots_to_check = plots.count(
    visits => trial.is_walked_on(today) and needs_look(visits, Schedule { today, limit })
  )
  Overview { id, name, limit, first_day, today, is_closed, statuses, plots_to_check }
}

export query zones(_user: User) -> List<Text> { tzdata.names() }

export mutation add(user: User, edit db: State, edit tx: Tx, details: Details) -> Text {
  access.check_breeder(user)
  id = tx.new_id()
  db.trials.insert(id, Trial {
    name: details.name,
    limit: details.limit,
    first_day: details.starts_on.day_number(),
    zone: known_zone(details),
  })

  id
}

fn known_zone(details: Details) -> Text {
  if details.zone is some(zone) and tzdata.load(zone) is not none { return zone }
  fail calls.invalid("Choose the field's time zone from the list.", field: "details.zone")
}
