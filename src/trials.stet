// Listing trials, and setting one up.
import calls
import time
import tzdata
import server/backend { Now, Tx, User }
import ../share/days { Day }
import ../share/trial_settings { Limit, TrialName }
import ./access
import ./state { State, Trial }

// What a trial's form holds. `zone` is none until one has been picked.
pub data Details { name: TrialName, limit: Limit = 3, starts_on: time.Date, zone: Text? }

pub data Overview { key id: Text, name: Text, limit: Limit, first_day: Day, today: Day }

export query list(user: User, db: State, now: Now) -> List<Overview> {
  access.trials(db, user).map(((id, trial)) => overview_of(id, trial, now))
}

export query overview(user: User, db: State, now: Now, id: Text) -> Overview {
  overview_of(id, access.trial(db, user, id), now)
}

fn overview_of(id: Str, trial: Trial, now: Moment) -> Overview {
  Overview {
    id,
    name: trial.name,
    limit: trial.limit,
    first_day: trial.first_day,
    today: trial.today(now),
  }
}

export query zones(_user: User) -> List<Text> { tzdata.names() }

export mutation add(user: User, edit db: State, edit tx: Tx, details: Details) -> Text {
  access.check_breeder(user)
  id = tx.new_id()
  db.trials.insert(id, Trial {
    name: details.name,
    limit: details.limit,
    first_day: details.starts_on.day_number(),
    zone: known_zone(details),
  })

  id
}

fn known_zone(details: Details) -> Text {
  if details.zone is some(zone) and tzdata.load(zone) is not none { return zone }
  fail calls.invalid("Choose the field's time zone from the list.", field: "details.zone")
}
