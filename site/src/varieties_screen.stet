// Which varieties are definitely earlier than which, and the spans that show it.
import locale
import ../../share/comparing { Verdict, verdict_on }
import ../../src/varieties { Variety }
import ./span_chart { SpanChart }
import ./trial_frame { TrialFrame }

view VarietiesScreen(
  trial_id: Text,
  edit variety: Text = "",
) at "/trials/{trial_id}/varieties" in TrialFrame {
  live all = await Server.varieties.list(trial_id)
  live found = @all.first_where(it => it.name == @variety) else @all.first()

  if @found is some(chosen) {
    <div class="comparison">
      <Findings chosen={chosen} all={@all}/>
      <SpanChart all={@all} chosen={chosen} on.choose={@variety = value}/>
    </div>
  } else {
    <p class="empty">"Varieties are compared here once their plots have been laid out."</p>
  }
}

pub fn compare(ours: Variety, theirs: Variety) -> Verdict {
  verdict_on(ours.plots.map(plot => plot.evidence), theirs.plots.map(plot => plot.evidence))
}

table heading_for(verdict: Verdict) -> Str {
  :earlier      => "Definitely earlier than"
  :later        => "Definitely later than"
  :unclear      => "Can't be told apart from"
  :not_compared => "Not compared with"
}

view Findings(chosen: Variety, all: List<Variety>) {
  live others = all.filter(other => other.name != chosen.name)
  live decided = @others.filter(other => compare(chosen, other) is :earlier | :later)

  // A dispute on either side of a verdict could overturn it.
  live plots = chosen.plots + @decided.flat_map(other => other.plots)
  live left_out: List<Text> =
    @plots.filter(plot => plot.evidence is :disputed).map(plot => "{plot.number}")

  <aside class="card stack">
    <h2 class="headline">{chosen.name}</h2>
    <dl class="findings">
      for verdict in Verdict.all {
        names = @others.filter(other => compare(chosen, other) == verdict).map(other => other.name)
        if not names.is_empty() {
          <dt>{heading_for(verdict)}</dt><dd>{locale.list(names)}</dd>
        }
      }
    </dl>
    if not @left_out.is_empty() {
      noun = if @left_out.size == 1 { "plot" } else { "plots" }
      <p class="alert warning">
        "This leaves out {noun} {locale.list(@left_out)}, in dispute. It may change when you choose."
      </p>
    }
    <small class="muted">
      "A variety is called earlier only when all its plots' spans end before any of the other's begin. Spans that share a day don't settle it."
    </small>
  </aside>
}
