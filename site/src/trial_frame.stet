// Goes around each of a trial's screens.
import icons { Icon }
import router
import ../../share/flowering { Status }
import ../../src/account
import ../../src/trials
import ./layout { Shell }
import ./wording { day_count, full_date, weekday_date }

pub view TrialFrame(trial_id: Text, children: view()) at "/trials/{trial_id}" in Shell {
  live trial = await Server.trials.overview(trial_id)
  live is_breeder = await Server.account.is_breeder()
  live dispute_count = @trial.statuses.count(status => status == :disputed)
  live when = if @trial.is_closed {
    "Closed · scouted from {full_date(@trial.first_day)}"
  } else {
    weekday_date(@trial.today)
  }

  <title>{@trial.name}</title>
  <header class="trial-header">
    <hgroup>
      <h1>{@trial.name}</h1>
      <p>"{@when} · limit {day_count(@trial.limit)}"</p>
    </hgroup>
    <nav class="trial-nav" aria-label="This trial">
      <SectionLink href="/trials/{trial_id}" section="">
        <Icon name={icons.footprints}/>"Walk"
      </SectionLink>
      <SectionLink href="/trials/{trial_id}/plots" section="plots">
        <Icon name={icons.layout_grid}/>"Plots"
      </SectionLink>
      if @is_breeder {
        <SectionLink href="/trials/{trial_id}/varieties" section="varieties">
          <Icon name={icons.chart_gantt}/>"Varieties"
        </SectionLink>
        <SectionLink href="/trials/{trial_id}/disputes" section="disputes">
          <Icon name={icons.scale}/>"Disputes"
          if @dispute_count > 0 { <span class="count">"{@dispute_count.with_commas()}"</span> }
        </SectionLink>
        <SectionLink href="/trials/{trial_id}/flags" section="flags">
          <Icon name={icons.flag}/>"Flags"
          if @trial.open_flags > 0 {
            <span class="count">"{@trial.open_flags.with_commas()}"</span>
          }
        </SectionLink>
        <SectionLink href="/trials/{trial_id}/settings" section="settings">
          <Icon name={icons.settings_2}/>"Settings"
        </SectionLink>
      }
    </nav>
  </header>
  children()
}

view SectionLink(section: Str, children: view(), ...a) {
  <a aria-current={if (router.segments().get(2) else "") == section { "page" }} ...>
    children()
  </a>
}

pub view StatusLabel(status: Status) {
  <span class="status-label"><span class="swatch is-{status.name}"></span>{status.label}</span>
}
