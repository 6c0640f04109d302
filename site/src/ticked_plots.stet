// Writing off the plots that are ticked in a table. The button goes in the table's toolbar, and the
// dialog outside the table.
import fields
import extra/data_table
import ../../src/losses { Version }
import ../../src/trials { Overview }
import ./write_off_form { WriteOffDialog }

pub helper ticked_plots<T: fields.Fields + Owned + Copy>(
  table: data_table.table<T>,
  version_of: fn(T) -> Version,
) {
  pub live is_empty = table.selected.is_empty()

  // While the dialog is open, this has the plots as they were when they were ticked.
  pub var writing_off: List<Version>? = none

  pub fn open() { @writing_off = table.rows_when_selected().map(version_of) }

  pub fn close() { @writing_off = none }

  pub fn finish() {
    table.clear_selection()
    close()
  }
}

pub view WriteOffTickedButton<T: fields.Fields + Owned + Copy>(ticked: ticked_plots<T>) {
  <button disabled={ticked.is_empty} on.click={ticked.open()}>"Write off ticked plots"</button>
}

pub view WriteOffTickedDialog<T: fields.Fields + Owned + Copy>(
  trial: Overview,
  ticked: ticked_plots<T>,
) {
  if ticked.writing_off is some(versions) {
    <WriteOffDialog
      trial={trial}
      ticked={versions}
      on.done={ticked.finish()}
      on.close={ticked.close()}
    />
  }
}
