// The screen for a new trial, and the fields that it shares with a trial's settings.
import editing { Draft }
import locale
import router
import text_search
import widgets/combobox
import ../../src/trials { Details }
import ./layout { Field, Shell }

view NewTrialScreen() at "/new-trial" in Shell {
  var own_zone = locale.zone_name()
  var draft = Draft<Details>.blank().preset((edit new) => new.zone.set(@own_zone))

  <title>"New trial"</title>
  <h1>"New trial"</h1>
  <form
    class="card short-form"
    edits={edit @draft}
    key={1}
    on.submit={
      id = await Server.trials.add(form)
      router.push("/trials/{id}/lay-out")
    }
  >
    <TrialFields details={edit @draft}/>
    <footer>
      <button type="button" on.click={router.push("/")}>"Cancel"</button>
      <button class="primary">"Create trial"</button>
    </footer>
  </form>
}

pub view TrialFields(edit details: Draft<Details>, fixed_zone: Text? = none) {
  <Field label="Name" value={edit @details.name} placeholder="Spring peas, east field" required/>
  <Field
    label="Limit, in days"
    hint="The widest span that you can use. With 3, a plot without flowers on Monday is due again on Thursday."
    inputmode="numeric"
    value={edit @details.limit}
    required
  />
  <Field
    label="Scouting starts"
    hint="Choose a day before anything can flower. Every plot is due for a first look then."
    type="date"
    value={edit @details.starts_on}
    required
  />
  if fixed_zone is some(zone) {
    <FixedZone zone={zone}/>
  } else {
    <ZoneField zone={edit @details.zone}/>
  }
}

view FixedZone(zone: Text) {
  <div>
    <span>"Time zone: " <b>{zone_option(zone).label}</b></span>
    <small class="hint">
      "It's fixed because this trial has reports, flags or write-offs, and days that were counted in different zones can't be compared."
    </small>
  </div>
}

view ZoneField(edit zone: Draft<Text?>) {
  var search = ""
  live names = Server.trials.zones()
  live options = @names.map(all => {
    all.map(zone_option).filter(option => text_search.contains(option.label, @search))
  })

  live saved = (@zone.value() else none).map(zone_option)

  <div>
    <label>
      "Time zone"
      <combobox.SelectField
        value={edit @zone}
        options={@options}
        saved={@saved}
        on.search={@search = value}
      />
    </label>
    <small class="hint">
      "The field's clock decides what “today” is. The zone will be fixed at the trial's first report, flag or write-off."
    </small>
  </div>
}

fn zone_option(name: Text) -> combobox.Option {
  combobox.Option { value: name, label: name.replace("_", " ") }
}
