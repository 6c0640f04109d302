// Which varieties are definitely earlier than which, and the spans that show it.
import locale
import ../../share/comparing { Verdict }
import ../../share/field { PlotNumber }
import ../../src/varieties { Variety }
import ./span_chart { SpanChart }
import ./trial_frame { TrialFrame }
import ./verdicts { compare, holding_back }
import ./wording { plot_list, short_date }

view VarietiesScreen(
  trial_id: Text,
  edit variety: Text = "",
) at "/trials/{trial_id}/varieties" in TrialFrame {
  live all = await Server.varieties.list(trial_id)
  live found = @all.first_where(it => it.name == @variety) else @all.first()

  if @found is some(chosen) {
    <div class="comparison">
      <Findings chosen={chosen} all={@all}/>
      <SpanChart all={@all} chosen={chosen} on.choose={@variety = value}/>
    </div>
  } else {
    <p class="empty">"Varieties are compared here once their plots have been laid out."</p>
  }
}

table heading_for(verdict: Verdict) -> Str {
  :earlier      => "Definitely earlier than"
  :later        => "Definitely later than"
  :unclear      => "Can't be told apart from"
  :not_compared => "Not compared with"
}

view Findings(chosen: Variety, all: List<Variety>) {
  live others = all.filter(other => other.name != chosen.name)
  live decided = @others.filter(other => compare(chosen, other) is :earlier | :later)

  // A dispute on either side of a verdict could overturn it.
  live plots = chosen.plots + @decided.flat_map(other => other.plots)
  live disputed = @plots.filter(plot => plot.evidence is :disputed).map(plot => plot.number)
  live lost = all
    .flat_map(variety => variety.plots)
    .filter(plot => plot.evidence is :lost(_))
    .map(plot => plot.number)
    .sorted()

  <aside class="card stack">
    <h2 class="headline">{chosen.name}</h2>
    <dl class="findings">
      for verdict in Verdict.all {
        names = @others.filter(other => compare(chosen, other) == verdict).map(other => other.name)
        if not names.is_empty() {
          <dt>{heading_for(verdict)}</dt><dd>{locale.list(names)}</dd>
        }
      }
    </dl>
    for hold in holds_on(chosen, @others) { <p class="alert hold">{hold}</p> }
    if not @lost.is_empty() {
      <p class="alert">"This leaves out lost {plot_list(@lost)}."</p>
    }
    if not @disputed.is_empty() {
      <p class="alert warning">
        "This leaves out {plot_list(@disputed)}, in dispute. It may change when you choose."
      </p>
    }
    <small class="muted">
      "A variety is called earlier only when all its plots' spans end before any of the other's begin. Spans that share a day don't settle it. A lost plot only counts by its last visit alive, which has to come before them too."
    </small>
  </aside>
}

// Says which lost plots are all that stands between the chosen variety and a verdict, either way.
fn holds_on(chosen: Variety, others: [Variety]) -> List<Text> {
  var held_from = Map<List<PlotNumber>, List<Text>>(), theirs = List<Text>()
  for other in others {
    if holding_back(chosen, other) is some(plots) {
      held_from.get_or_insert(plots, []).push(other.name)
    }

    if holding_back(other, chosen) is some(plots) {
      theirs.push(hold_text(other, plots, [chosen.name]))
    }
  }

  held_from.map((plots, names) => hold_text(chosen, plots, names)) + theirs
}

fn hold_text(variety: Variety, plots: [PlotNumber], others: [Text]) -> Text {
  last = variety.plots.filter_map(plot => plot.evidence.loss()?.last_alive).max()
    else panic("only a plot that was seen alive holds a verdict back")
  (verb, it_was) = if plots.size == 1 { ("is", "It was") } else { ("are", "One was") }
  "Lost {plot_list(plots)} {verb} all that holds {variety.name} back from being earlier than {locale.list(others)}. {it_was} seen alive, without flowers, on {short_date(last)}."
}
