// Reads the plan that a breeder pastes to lay plots out.
import calls
import csv
import unicode
import ./field { max_plots_in_row, max_rows, PlotNumber, Row }
import ./variety_names { variety_key, VarietyName }

pub data Sowing { key number: PlotNumber, variety: VarietyName }

// A plan has a line for each row, with its varieties in order. A blank cell or line is a gap.
pub fn read_plan(plan: Str, first_row: Row) -> List<Sowing> {
  // Cells that are copied from a spreadsheet come with tabs, and their names may have commas. One
  // that has a line break comes in quotes.
  separator: csv.Separator = if plan.has('\t') { '\t' } else { ',' }
  as_typed = csv.Leniency { quotes: :allow_stray, trim_around_quotes: true }
  sheet = csv.repair(plan.strip_prefix("\u{feff}") else plan, separator, as_typed)
  var reader = csv.reader_with_blank_lines(sheet, separator)
  var sowings = List<Sowing>(), row: Int = first_row
  while read_row(edit reader, row) {
    for index, cell in reader.row {
      if variety_key(cell).is_empty() { continue }
      sowings.push(read_cell(unicode.trim(cell).lines().join(" "), row, index + 1))
    }

    row += 1
  }

  if sowings.is_empty() { fail refusal("Enter at least one variety.") }
  sowings
}

// Returns false at the end of the plan.
fn read_row(edit reader: csv.Reader, row: Int) -> Bool {
  reader.next() catch error {
    fail refusal("Row {row} can't be read: {error.kind.message()}.")
  }
}

fn read_cell(name: Str, row: Int, position: Int) -> Sowing {
  require row >= 1 and position >= 1

  if row > max_rows { fail refusal("A field can have up to {max_rows} rows.") }

  if position > max_plots_in_row {
    fail refusal("Row {row} has more than {max_plots_in_row} plots.")
  }

  number = row * 100 + position
  variety = VarietyName.of(name)
    else fail refusal("The variety in plot {number} has more than 40 characters.")
  Sowing { number, variety }
}

fn refusal(message: Str) -> calls.CallError { calls.invalid(message, field: "plan") }
