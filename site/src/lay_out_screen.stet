// Where a breeder pastes a field plan, and checks it before its plots are added.
import router
import ../../share/field { position_of, Row, row_of }
import ../../share/field_plan { read_plan, Sowing }
import ../../share/variety_names { variety_key }
import ../../src/plots
import ./layout { Field }
import ./trial_frame { TrialFrame }

view LayOutScreen(trial_id: Text) at "/trials/{trial_id}/lay-out" in TrialFrame {
  live free_row = await Server.plots.next_free_row(trial_id)
  var plan = ""
  var first_row: Row? = @free_row

  // If the plan can't be read, sending it says why.
  live sowings: List<Sowing> = read_plan(@plan, @first_row else 1) catch _ { [] }

  <form
    class="card"
    on.submit={
      await Server.plots.lay_out(trial_id, form)
      router.push("/trials/{trial_id}/plots")
    }
  >
    <hgroup>
      <h2>"Lay out the plots"</h2>
      <p>
        "Paste the field plan from a spreadsheet, or type a line for each row with commas between its varieties. A blank leaves a gap. Plot 203 is the third in row 2."
      </p>
    </hgroup>
    <div>
      <label>
        "Field plan"
        <textarea
          name="plan"
          value={edit @plan}
          placeholder="Avola, Bingo, Kelvedon"
          required
        ></textarea>
      </label>
    </div>
    <Field
      label="First row"
      name="first_row"
      class="short-field"
      inputmode="numeric"
      value={edit @first_row}
      required
    />
    if not @sowings.is_empty() { <Preview sowings={@sowings}/> }
    <footer><button class="primary">"Add these plots"</button></footer>
  </form>
}

view Preview(sowings: List<Sowing>) {
  live variety_count = Set.of(sowings.map(sowing => variety_key(sowing.variety))).size
  live top_row = sowings.map(sowing => row_of(sowing.number)).min() else 1

  <p role="status">
    "{sowings.size.with_noun("plot", "plots")} of {@variety_count.with_noun("variety", "varieties")}"
  </p>
  <ul class="plan">
    for sowing in sowings {
      <li
        style.grid-row="{row_of(sowing.number) - @top_row + 1}"
        style.grid-column="{position_of(sowing.number)}"
      >
        <b>"{sowing.number} "</b>{sowing.variety}
      </li>
    }
  </ul>
}
