// A row for each variety, with a bar for each of its plots' spans.
import ../../share/comparing { Verdict }
import ../../share/days { Day }
import ../../src/varieties { Variety }
import ./field_map { Legend }
import ./timeline { Axis, Band, Bar, Dates, LossMark, Track }
import ./verdicts { compare }
import ./wording { loss_text, span_text }

pub view SpanChart(all: List<Variety>, chosen: Variety, on.choose: Text) {
  <div class="stack">
    <hgroup>
      <h2 class="headline">"When each variety flowered"</h2>
      <p>
        "Each bar is one plot's span. Pick a variety to shade its days, and see which others stay clear of them."
        if all.any(variety => variety.plots.any(plot => plot.status == :lost)) {
          " A square is a lost plot's last visit alive, and is hollow if it had none."
        }
      </p>
    </hgroup>
    if Axis.covering(span_ends(all)) is some(axis) {
      <Legend statuses={all.flat_map(variety => variety.plots.map(plot => plot.status))}/>
      <div class="chart">
        <div class="line axis"><span></span><Dates axis={axis}/></div>
        for variety in all {
          is_chosen = variety.name == chosen.name
          <div class="line" class.chosen={is_chosen}>
            <button
              class="plain"
              aria-label={variety.name}
              aria-pressed={is_chosen}
              on.click={on.choose(variety.name)}
            >
              <b>{variety.name}</b><small>{summary(variety)}</small>
            </button>
            <PlotBars axis={axis} variety={variety} chosen={chosen}/>
            if not is_chosen { <VerdictBadge verdict={compare(variety, chosen)}/> }
          </div>
        }
      </div>
    } else {
      <p class="empty">"There are no spans to draw yet."</p>
    }
  </div>
}

view PlotBars(axis: Axis, variety: Variety, chosen: Variety) {
  <Track axis={axis} class="bars">
    <Band
      axis={axis}
      spans={chosen.plots.filter_map(plot => plot.evidence.span())}
      alive={days_alive(chosen)}
    />
    for plot in variety.plots {
      if plot.evidence is :lost(loss) {
        <LossMark axis={axis} loss={loss} label="Plot {plot.number}: {loss_text(loss)}"/>
      }
      span = plot.evidence.span() else continue
      <Bar
        axis={axis}
        span={span}
        status={plot.status}
        label="Plot {plot.number}: {span_text(span)}"
      />
    }
  </Track>
}

view VerdictBadge(verdict: Verdict) {
  <span class="verdict">
    match verdict {
      :earlier => <span class="badge success">"Earlier"</span>
      :later => <span class="badge">"Later"</span>
      :unclear => "Can't tell"
      :not_compared => "Not compared"
    }
  </span>
}

fn summary(variety: Variety) -> Text {
  lead = if variety.earlier_than == 0 {
    "Earlier than none"
  } else {
    "Earlier than {variety.earlier_than.with_commas()}"
  }

  left_out = variety.plots.count(plot => plot.evidence.span() is none)
  if left_out == 0 { lead } else { "{lead} · {left_out.with_noun("plot", "plots")} left out" }
}

fn span_ends(all: [Variety]) -> List<Day> {
  spans = all.flat_map(variety => variety.plots.filter_map(plot => plot.evidence.span()))
  spans.filter_map(span => span.last_without)
    + spans.filter_map(span => span.first_with)
    + all.flat_map(days_alive)
}

fn days_alive(variety: Variety) -> List<Day> {
  variety.plots.filter_map(plot => plot.evidence.loss()?.last_alive)
}
