// Listing trials, and setting one up.
import calls { Edit, Seen }
import time
import tzdata
import server/backend { Now, Tx, User }
import ../share/days { date_of, Day }
import ../share/flowering { Status }
import ../share/trial_settings { Limit, TrialName, zone_is_fixed }
import ../share/walking { needs_look, Schedule }
import ./access
import ./plots
import ./state { PlotKey, State, Trial }

// What a trial's form holds. `zone` is none until one has been picked.
pub data Details { name: TrialName, limit: Limit = 3, starts_on: time.Date, zone: Text? }

pub data Overview {
  key id: Text,
  name: Text,
  limit: Limit,
  first_day: Day,
  today: Day,
  zone: Text,
  is_closed: Bool,
  has_history: Bool,       // a report, a flag or a write-off
  statuses: List<Status>,  // one for each plot
  plots_to_check: Int,
  open_flags: Int,
}

export query list(user: User, db: State, now: Now) -> List<Overview> {
  spec saved = access.trials(db, user)
  claim succeeds and result.size == saved.size and every i, (id, trial) in saved {
    is_card_of(result[i], db, user, id, trial, trial.today(now))
  }

  access.trials(db, user).map(((id, trial)) => overview_of(db, user, id, trial, trial.today(now)))
}

export query overview(user: User, db: State, now: Now, id: Text) -> Overview {
  claim succeeds == (db.trials.row(id) is not none)
  claim if succeeds and db.trials.row(id) is some(saved) {
    is_card_of(result, db, user, id, saved, saved.today(now))
  }

  trial = access.trial(db, user, id)
  overview_of(db, user, id, trial, trial.today(now))
}

fn overview_of(db: State, user: User, id: Str, trial: Trial, today: Day) -> Overview {
  claim is_card_of(result, db, user, id, trial, today)

  Trial { name, limit, first_day, zone, is_closed } = trial
  histories = access.plots(db, user, id)
  has_history = histories.any(((_, plot)) => not plot.is_empty())
  statuses = histories.map(((_, plot)) => plot.status(limit))
  plots_to_check = histories.count(((_, plot)) => {
    trial.is_walked_on(today)
      and not plot.is_lost()
      and needs_look(plot.visits(), Schedule { today, limit })
  })

  Overview {
    id,
    name,
    limit,
    first_day,
    today,
    zone,
    is_closed,
    has_history,
    statuses,
    plots_to_check,
    open_flags: histories.count(((_, plot)) => plot.has_open_flag()),
  }
}

// A trial's card counts the same plots as its walk does by default.
spec fn is_card_of(
  card: Overview,
  db: State,
  user: User,
  id: Str,
  trial: Trial,
  today: Day,
) -> Bool {
  to_check = if trial.is_closed or today < trial.first_day {
    0
  } else {
    access.plots(db, user, id).count(((_, plot)) => {
      not plot.is_lost() and needs_look(plot.visits(), Schedule { today, limit: trial.limit })
    })
  }

  card.id == id
    and card.today == today
    and card.plots_to_check == to_check
    and card.open_flags == access.plots(db, user, id).count(((_, plot)) => plot.has_open_flag())
    and card.zone == trial.zone
    and card.has_history == db.is_under_way(id)
}

export query zones(_user: User) -> List<Text> { tzdata.names() }

export query details(user: User, db: State, id: Text) -> Details {
  details_of(access.trial_to_manage(db, user, id))
}

export mutation add(user: User, edit db: State, edit tx: Tx, details: Details) -> Text {
  access.check_breeder(user)
  id = tx.new_id()
  db.trials.insert(id, trial_from(details))
  id
}

export mutation update(user: User, edit db: State, id: Text, details: Edit<Details>) -> Details {
  saved = access.trial_to_manage(db, user, id)
  wanted = details.over(details_of(saved))
  if wanted.zone != saved.zone and db.has_history(id) {
    kept = plots.name_of_contents(access.plots(db, user, id).map(((_, plot)) => plot))
    fail calls.invalid("The time zone can't be changed once a trial has {kept}.")
      .with_code(zone_is_fixed)
  }

  trial = Trial { ..trial_from(wanted), is_closed: saved.is_closed }
  db.trials.put(id, trial)
  details_of(trial)
}

export mutation set_closed(user: User, edit db: State, id: Text, is_closed: Bool) {
  saved = access.trial_to_manage(db, user, id)
  db.trials.put(id, Trial { ..saved, is_closed })
}

export mutation delete(user: User, edit db: State, id: Text, plot_count: Seen<Int>) {
  _ = access.trial_to_manage(db, user, id)
  keys = db.plots.all().under(id).keys()
  plot_count.check_unchanged(keys.size)
  for done, key in keys {
    invariant every i in 0..done { db.plots.row(keys[i]) is none }
    invariant every other: PlotKey {
      identical(db.plots.row(other), (old db).plots.row(other))
        or (db.plots.row(other) is none and (old db).plots.row(other)?.is_empty() == true)
    }

    plot = access.plot(db, user, key)
    if not plot.is_empty() {
      kept = plots.name_of_contents([plot])
      fail calls.invalid("This trial has {kept}, which are always kept. You can close it instead.")
    }

    db.plots.remove(key)
    db.varieties.remove(key)
  }

  db.trials.remove(id)
}

fn details_of(trial: Trial) -> Details {
  Details {
    name: trial.name,
    limit: trial.limit,
    starts_on: date_of(trial.first_day),
    zone: trial.zone,
  }
}

fn trial_from(details: Details) -> Trial {
  zone = details.zone else ""
  if tzdata.load(zone) is none {
    fail calls.invalid("Choose the field's time zone from the list.", field: "details.zone")
  }

  Trial {
    name: details.name,
    limit: details.limit,
    first_day: details.starts_on.day_number(),
    zone,
  }
}
