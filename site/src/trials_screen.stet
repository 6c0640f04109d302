// The first screen, which lists the trials.
import icons { Icon }
import locale
import router
import ../../src/account
import ../../src/sample
import ../../src/trials { Overview }
import ./field_map { Legend, StatusStrip }
import ./layout { Shell }
import ./wording { day_count, full_date }

view TrialsScreen() at "/" in Shell {
  live all_trials = await Server.trials.list()
  live is_breeder = await Server.account.is_breeder()

  <header>
    <h1>"Trials"</h1>
    if @is_breeder {
      <a class="button ghost" href="/people"><Icon name={icons.users}/>"People"</a>
      <a class="button primary" href="/new-trial"><Icon name={icons.plus}/>"New trial"</a>
    }
  </header>
  if @all_trials.is_empty() {
    <div class="empty">
      <Icon name={icons.sprout}/>
      if @is_breeder {
        <p>"There are no trials yet. Start one, lay out its plots, and invite your scouts."</p>
        <button on.click={await load_sample()}>"Load a sample trial"</button>
      } else {
        <p>"There are no trials yet. They'll be here when a breeder has set one up."</p>
      }
    </div>
  }
  <ul class="trial-cards">
    for trial in @all_trials.sorted_by(it => it.is_closed) { <TrialCard trial={trial}/> }
  </ul>
}

fn load_sample() {
  id = await Server.sample.load(locale.zone_name() else "UTC")
  router.push("/trials/{id}")
}

view TrialCard(trial: Overview) {
  <li class="card stack">
    <hgroup>
      <h2><a href="/trials/{trial.id}">{trial.name}</a></h2>
      <p>"Scouting from {full_date(trial.first_day)} · limit {day_count(trial.limit)}"</p>
    </hgroup>
    <p class="today">
      if trial.is_closed {
        <span class="badge">"Closed"</span>
      } else if trial.plots_to_check > 0 {
        <Icon name={icons.footprints}/>
        <b>"{trial.plots_to_check.with_noun("plot", "plots")} to check today"</b>
      } else {
        "Nothing to check today"
      }
    </p>
    <StatusStrip statuses={trial.statuses}/>
    <Legend statuses={trial.statuses}/>
  </li>
}
