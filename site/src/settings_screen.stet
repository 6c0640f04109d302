// Where a breeder changes a trial's limit and other details, closes it, or deletes it.
import calls
import editing { Draft }
import router
import widgets/dialog
import widgets/toasts
import ../../share/trial_settings { zone_is_fixed }
import ../../src/trials { Overview }
import ./trial_form { TrialFields }
import ./trial_frame { TrialFrame }

view SettingsScreen(trial_id: Text) at "/trials/{trial_id}/settings" in TrialFrame {
  live trial = await Server.trials.overview(trial_id)
  live details = await Server.trials.details(trial_id)
  var draft = Draft.of(@details)

  <div class="with-aside">
    <form
      class="card"
      edits={edit @draft}
      key={trial_id}
      on.submit={
        _ = await Server.trials.update(trial_id, form) catch refusal {
          // The zone has no field now, so it's put back for them, and the rest can be saved.
          if refusal.code == zone_is_fixed { @draft.zone.set(@details.zone) }
          fail refusal
        }

        toasts.show("The settings are saved.", kind: :success)
      }
    >
      <h2>"Settings"</h2>
      <TrialFields
        details={edit @draft}
        fixed_zone={if @trial.has_history { @trial.zone } else { none }}
      />
      <footer><button class="primary">"Save"</button></footer>
    </form>
    <aside class="stack">
      <Closing trial={@trial}/>
      if not @trial.has_history { <Deleting trial={@trial}/> }
    </aside>
  </div>
}

view Closing(trial: Overview) {
  <div class="card stack">
    <h3>
      if trial.is_closed { "This trial is closed" } else { "When the season is over" }
    </h3>
    <p class="muted">
      "A closed trial has no walk and takes no reports. You can still settle its disputes and compare its varieties."
    </p>
    <div class="row">
      <button on.click={await Server.trials.set_closed(trial.id, not trial.is_closed)}>
        if trial.is_closed { "Reopen the trial" } else { "Close the trial" }
      </button>
    </div>
  </div>
}

view Deleting(trial: Overview) {
  live decision = calls.deciding_on(Int(trial.statuses.size))

  fn delete() {
    if await dialog.confirm(
      "Delete {trial.name} and its plots?",
      accept: "Delete it",
      is_destructive: true,
    ) {
      await Server.trials.delete(trial.id, @decision.seen)
      router.push("/")
    }
  }

  <div class="card stack">
    <h3>"Set up by mistake?"</h3>
    <p class="muted">"A trial can be deleted until it has its first report, flag or write-off."</p>
    <div class="row">
      <button class="danger" on.click={await delete()}>"Delete the trial"</button>
    </div>
  </div>
}
