// Where plots are in the field, and the plan that a breeder pastes to lay them out.
import calls
import csv
import unicode

pub const max_rows = 50
pub const max_plots_in_row = 40

pub type Row = Int where 1 <= it <= max_rows, "Choose a row from 1 to 50."

// As on the stakes in a trial, plot 203 is the third in row 2.
pub type PlotNumber = Int where 1 <= it / 100 <= max_rows and 1 <= it % 100 <= max_plots_in_row

pub type VarietyName = Text
  where not it.is_blank() and it.char_count() <= 40, "Enter a variety of up to 40 characters."

// Names that read the same are one variety. Text that's pasted often has spaces and marks that
// nobody can see, and a plot that one of those set apart would be missing from its variety's
// verdicts.
pub fn variety_key(name: Str) -> Text {
  var visible = ""
  for char in name.chars {
    if not unicode.is_default_ignorable(char) { visible.push_char(char) }
  }

  with_plain_characters(unicode.name_key(unicode.words(visible).join(" ")))
}

const dot_above = '\u{307}'

// Which i, apostrophe or dash a name has depends on the keyboard. In lower case, İ is an i with a
// dot after it, so this takes the accents apart, and puts them back without that dot.
fn with_plain_characters(lower_case: Str) -> Text {
  var plain = "", is_on_i = false
  for char in unicode.nfd(lower_case).chars {
    if is_on_i and char == dot_above { continue }
    plain.push_char(plain_character(char))
    is_on_i = plain_character(char) == 'i' or (is_on_i and goes_before_dot(char))
  }

  unicode.nfc(plain)
}

table plain_character(char: Char) -> Char {
  'ı'                                   => 'i'
  '’' or '‘' or 'ʼ'                     => '\''
  '\u{2010}'..='\u{2015}' or '\u{2212}' => '-'
  else                                  => char
}

// Unicode puts an accent that's below a letter before any that's above it.
fn goes_before_dot(char: Char) -> Bool { unicode.nfd("{dot_above}{char}").starts_with("{char}") }

pub fn row_of(number: PlotNumber) -> Int { number / 100 }
pub fn position_of(number: PlotNumber) -> Int { number % 100 }

// Goes up one row and back down the next that has anything to see.
pub fn in_walking_order<T: Copy + Owned>(plots: [T], number_of: fn(T) -> PlotNumber) -> List<T> {
  claim is_permutation(result, plots)
  claim is_serpentine(result.map(number_of), plots.map(number_of))

  var walk = List<T>(), is_coming_back = false
  for row in 1..=max_rows {
    invariant is_permutation(walk, plots.filter(plot => row_of(number_of(plot)) < row))
    invariant is_coming_back == is_walked_back(row, plots.map(number_of))
    invariant is_serpentine(walk.map(number_of), plots.map(number_of))

    var stops = plots.filter(plot => row_of(number_of(plot)) == row).sorted_by(number_of)
    if stops.is_empty() { continue }
    if is_coming_back { stops.reverse() }
    walk.append(stops)
    is_coming_back = not is_coming_back
  }

  walk
}

spec fn is_serpentine(walk: [PlotNumber], stops: [PlotNumber]) -> Bool {
  every later in 0..walk.size {
    every earlier in 0..later {
      (from, to) = (walk[earlier], walk[later])
      if row_of(from) != row_of(to) {
        row_of(from) < row_of(to)
      } else if is_walked_back(row_of(from), stops) {
        from >= to
      } else {
        from <= to
      }
    }
  }
}

spec fn is_walked_back(row: Int, stops: [PlotNumber]) -> Bool {
  range_list(0, row).count(earlier => stops.any(stop => row_of(stop) == earlier)) % 2 == 1
}

pub data Sowing { key number: PlotNumber, variety: VarietyName }

// A plan has a line for each row, with its varieties in order. A blank cell or line is a gap.
pub fn read_plan(plan: Str, first_row: Row) -> List<Sowing> {
  // Cells that are copied from a spreadsheet come with tabs, and their names may have commas. One
  // that has a line break comes in quotes.
  separator: csv.Separator = if plan.has('\t') { '\t' } else { ',' }
  as_typed = csv.Leniency { quotes: :allow_stray, trim_around_quotes: true }
  sheet = csv.repair(plan.strip_prefix("\u{feff}") else plan, separator, as_typed)
  var reader = csv.reader_with_blank_lines(sheet, separator)
  var sowings = List<Sowing>(), row: Int = first_row
  while read_row(edit reader, row) {
    for index, cell in reader.row {
      if variety_key(cell).is_empty() { continue }
      sowings.push(read_cell(unicode.trim(cell).lines().join(" "), row, index + 1))
    }

    row += 1
  }

  if sowings.is_empty() { fail refusal("Enter at least one variety.") }
  sowings
}

// Returns false at the end of the plan.
fn read_row(edit reader: csv.Reader, row: Int) -> Bool {
  reader.next() catch error {
    fail refusal("Row {row} can't be read: {error.kind.message()}.")
  }
}

fn read_cell(name: Str, row: Int, position: Int) -> Sowing {
  require row >= 1 and position >= 1

  if row > max_rows { fail refusal("A field can have up to {max_rows} rows.") }
  if position > max_plots_in_row {
    fail refusal("Row {row} has more than {max_plots_in_row} plots.")
  }

  number = row * 100 + position
  variety = VarietyName.of(name)
    else fail refusal("The variety in plot {number} has more than 40 characters.")
  Sowing { number, variety }
}

fn refusal(message: Str) -> calls.CallError { calls.invalid(message, field: "plan") }
