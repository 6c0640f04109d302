// Where anyone tells the breeders that a plot seems to be lost.
import widgets/dialog
import widgets/toasts
import ../../share/field { PlotNumber }
import ../../src/losses
import ./layout { Field }

pub view FlagDialog(trial_id: Text, number: PlotNumber, on.close) {
  <dialog.Dialog aria-label="Flag plot {number} as lost" on.close={on.close()}>
    <form
      key={number}
      on.submit={
        await Server.losses.flag(trial_id, number, form)
        toasts.show("Plot {number} is flagged.", kind: :success)
        await on.close()
      }
    >
      <hgroup>
        <h2>"Flag plot {number} as lost"</h2>
        <p>"It's walked as usual until a breeder writes it off."</p>
      </hgroup>
      <Field
        label="What happened?"
        hint="Everyone can read this."
        name="reason"
        placeholder="Eaten by deer"
        autocomplete="off"
        required
      />
      <footer>
        <button type="button" on.click={on.close()}>"Cancel"</button>
        <button class="primary">"Flag it"</button>
      </footer>
    </form>
  </dialog.Dialog>
}
