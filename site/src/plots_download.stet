// Saves the table of plots as a spreadsheet.
import browser
import csv
import unicode
import extra/data_table { Column }

// Each row has a cell for each of the columns.
pub fn download_plots(columns: [Column], rows: [List<Text>]) {
  var sheet = csv.Writer.for_people(',')
  sheet.write_row(columns.map(column => column.label))
  for cells in rows {
    formats = List.filled_by(columns.size, i => format_of(columns[i], cells[i]))
    sheet.write_row_with_nulls(cells, [], formats)
  }

  Files.download(File(["\u{feff}{sheet.take_text()}"], "flowering-spans.csv"))
}

const months: List<Text> = [
  "january", "february", "march", "april", "may", "june", "july", "august", "september", "october",
  "november", "december",
]

// A spreadsheet would take a variety such as 3-4 or MAR-12 for a date, unless it's marked as text.
// :words only marks the first kind, and :codes would mark CF-41 too.
fn format_of(column: Column, cell: Str) -> csv.ColumnFormat {
  if column.field != "variety" { return :general }
  if spells_month(cell) { :codes } else { :words }
}

// Goes by the letters alone. An accent counts as one, even if it was typed apart from its letter.
fn spells_month(name: Str) -> Bool {
  var letters = ""
  for char in name.lower_ascii().chars {
    if unicode.is_letter(char) or unicode.mark_category(char) is not none {
      letters.push_char(char)
    }
  }

  letters == "sept" or months.any(month => letters == month or letters == month[..3])
}
