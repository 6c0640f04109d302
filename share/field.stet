// Where plots are in the field, and the order that they're walked in.

pub const max_rows = 50
pub const max_plots_in_row = 40

pub type Row = Int where 1 <= it <= max_rows, "Choose a row from 1 to 50."

// As on the stakes in a trial, plot 203 is the third in row 2.
pub type PlotNumber = Int where 1 <= it / 100 <= max_rows and 1 <= it % 100 <= max_plots_in_row

pub fn row_of(number: PlotNumber) -> Int { number / 100 }
pub fn position_of(number: PlotNumber) -> Int { number % 100 }

// Goes up one row and back down the next that has anything to see.
pub fn in_walking_order<T: Copy + Owned>(plots: [T], number_of: fn(T) -> PlotNumber) -> List<T> {
  claim is_permutation(result, plots)
  claim is_serpentine(result.map(number_of), plots.map(number_of))

  var walk = List<T>(), is_coming_back = false
  for row in 1..=max_rows {
    invariant is_permutation(walk, plots.filter(plot => row_of(number_of(plot)) < row))
    invariant is_coming_back == is_walked_back(row, plots.map(number_of))
    invariant is_serpentine(walk.map(number_of), plots.map(number_of))

    var stops = plots.filter(plot => row_of(number_of(plot)) == row).sorted_by(number_of)
    if stops.is_empty() { continue }
    if is_coming_back { stops.reverse() }
    walk.append(stops)
    is_coming_back = not is_coming_back
  }

  walk
}

spec fn is_serpentine(walk: [PlotNumber], stops: [PlotNumber]) -> Bool {
  every later in 0..walk.size {
    every earlier in 0..later {
      (from, to) = (walk[earlier], walk[later])
      if row_of(from) != row_of(to) {
        row_of(from) < row_of(to)
      } else if is_walked_back(row_of(from), stops) {
        from >= to
      } else {
        from <= to
      }
    }
  }
}

spec fn is_walked_back(row: Int, stops: [PlotNumber]) -> Bool {
  range_list(0, row).count(earlier => stops.any(stop => row_of(stop) == earlier)) % 2 == 1
}
