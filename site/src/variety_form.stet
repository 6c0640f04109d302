// Lets a breeder mend a mistake in the field plan.
import calls
import editing { Draft }
import router
import widgets/dialog
import widgets/toasts
import ../../share/field { PlotNumber }
import ../../share/variety_names { VarietyName }
import ../../src/plots
import ./layout { Field }

pub view VarietyForm(trial_id: Text, number: PlotNumber, variety: VarietyName, may_remove: Bool) {
  var draft = Draft.of(variety)
  live decision = calls.deciding_on(variety)

  fn remove() {
    if await dialog.confirm("Remove plot {number}?", accept: "Remove it", is_destructive: true) {
      await Server.plots.remove(trial_id, number, @decision.seen)
      router.push("/trials/{trial_id}/plots")
    }
  }

  <form
    class="card"
    edits={edit @draft}
    key={number}
    on.submit={
      await Server.plots.correct_variety(trial_id, number, form)
      toasts.show("The variety is saved.", kind: :success)
    }
  >
    <Field label="Variety" hint="Scouts never see this." value={edit @draft} required/>
    <div class="row">
      <button>"Correct the variety"</button>
      if may_remove {
        <button type="button" class="ghost end" on.click={await remove()}>"Remove the plot"</button>
      }
    </div>
  </form>
}
