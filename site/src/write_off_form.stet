// The forms with which a breeder writes off plots.
import calls { Seen }
import widgets/dialog
import widgets/toasts
import ../../share/days { date_of, Day }
import ../../src/losses { Version }
import ../../src/plots { ListedPlot }
import ../../src/reports { PlotRecord }
import ../../src/trials { Overview }
import ./day_of_loss { suggested_day }
import ./layout { Field }
import ./wording { loss_text, plot_list, plot_title, short_date, span_text }

// `flagged_on` has an entry for each plot, which is none unless it has an open flag.
view WriteOffFields(trial: Overview, flagged_on: List<Day?>) {
  <Field
    label="Lost on"
    hint="A visit before this day can still stop a variety from being called earlier."
    name="lost_on"
    type="date"
    value="{date_of(suggested_day(trial, flagged_on))}"
    required
  />
  <Field label="Reason" hint="Only breeders see this." name="reason" autocomplete="off" required/>
}

// For one plot, on its own screen.
pub view WriteOffCard(trial: Overview, plot: PlotRecord) {
  live versions: List<Version> = [plot.version]
  live decision = calls.deciding_on(@versions)

  if plot.loss is not none { return }
  if plot.reports.any(report => report.counts and report.visit.saw_flowers()) {
    <p class="muted">"A plot with a “Flowering” report that counts can't be written off."</p>
    return
  }

  <form
    class="card"
    key={plot.number}
    on.submit={
      await Server.losses.write_off(trial.id, @decision.seen, form)
      form.reset()
      toasts.show("Plot {plot.number} is written off.", kind: :success)
    }
  >
    <h3>"Write off"</h3>
    <WriteOffFields trial={trial} flagged_on={[plot.flag?.day]}/>
    <div class="row"><button>"Write off the plot"</button></div>
  </form>
}

// `ticked` has the plots as they were when the breeder ticked them in a table.
pub view WriteOffDialog(trial: Overview, ticked: List<Version>, on.done, on.close) {
  // `deciding_on` would stop a list that has changed without saying which plot did.
  var read = Map.of(ticked, version => (version.number, version))

  live listed = Server.plots.list(trial.id)
  picked = (@listed else return).filter(plot => @read.has(plot.number))
  changed = picked.filter(plot => @read.get(plot.number) != plot.version).map(plot => plot.number)
  count = picked.size.with_noun("plot", "plots")

  <dialog.Dialog aria-label="Write off {count}" on.close={on.close()}>
    <form
      on.submit={
        // allow(unchecked-edit): no refresh changes `read`, which only the breeder moves on.
        await Server.losses.write_off(trial.id, Seen.of(@read.values()), form)
        form.reset()
        toasts.show("You wrote off {count}.", kind: :success)
        await on.done()
      }
    >
      <h2>"Write off {count}"</h2>
      <ul class="list picked">
        for plot in picked {
          <PickedPlot plot={plot} is_changed={changed.has(plot.number)}/>
        }
      </ul>
      if not changed.is_empty() {
        <div class="alert warning row">
          <p>"There's news of {plot_list(changed)} since you looked."</p>
          <button
            type="button"
            class="small"
            on.click={@read = Map.of(picked, plot => (plot.number, plot.version))}
          >
            "I've read it"
          </button>
        </div>
      }
      <WriteOffFields trial={trial} flagged_on={picked.map(plot => plot.flagged_on)}/>
      <footer>
        <button type="button" on.click={on.close()}>"Cancel"</button>
        <button class="primary">"Write off {count}"</button>
      </footer>
    </form>
  </dialog.Dialog>
}

view PickedPlot(plot: ListedPlot, is_changed: Bool) {
  <li>
    <div class="report-text">
      <b>{plot_title(plot.number, plot.variety)}</b>
      <small>
        match plot.evidence {
          :compared(span) => "{span_text(span)}"
          :disputed => "In dispute"
          :lost(loss) => "{loss_text(loss)}"
        }
        if plot.flagged_on is some(day) { " · flagged on {short_date(day)}" }
      </small>
    </div>
    if is_changed { <span class="badge warning">"Changed"</span> }
  </li>
}
