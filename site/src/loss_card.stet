// Whether a plot is flagged or lost, and what can be done about that.
import calls
import icons { Icon }
import widgets/toasts
import ../../src/losses { Version }
import ../../src/reports { PlotRecord }
import ../../src/trials { Overview }
import ./flag_dialog { FlagDialog }
import ./step_list { StepText }

pub view LossCard(trial: Overview, plot: PlotRecord, is_breeder: Bool) {
  var is_flagging = false

  if plot.loss is not none {
    <div class="alert row written-off">
      <p>"Plot {plot.number} has been written off. It isn't walked, and takes no reports."</p>
      if is_breeder {
        <RestoreButton trial_id={trial.id} version={plot.version}/>
      }
    </div>
  } else if plot.flag is some(flag) {
    <div class="alert warning row flag">
      <StepText step={flag}/>
      if is_breeder {
        <DismissButton trial_id={trial.id} version={plot.version}/>
      }
    </div>
  } else if not trial.is_closed {
    <div class="row">
      <button on.click={@is_flagging = true}><Icon name={icons.flag}/>"Flag as lost"</button>
    </div>
  }
  if @is_flagging {
    <FlagDialog trial_id={trial.id} number={plot.number} on.close={@is_flagging = false}/>
  }
}

pub view DismissButton(trial_id: Text, version: Version) {
  live decision = calls.deciding_on(version)

  <button
    class="small end"
    aria-label="Dismiss the flag on {version.number}"
    on.click={
      await Server.losses.dismiss(trial_id, @decision.seen)
      toasts.show("The flag on plot {version.number} is dismissed.", kind: :success)
    }
  >
    "Dismiss"
  </button>
}

pub view RestoreButton(trial_id: Text, version: Version) {
  live decision = calls.deciding_on(version)

  <button
    class="small end"
    aria-label="Restore {version.number}"
    on.click={
      await Server.losses.restore(trial_id, @decision.seen)
      toasts.show("Plot {version.number} is restored.", kind: :success)
    }
  >
    "Restore"
  </button>
}
