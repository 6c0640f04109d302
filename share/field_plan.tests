fn laid_out(plan: Str, first_row: Row = 1) -> List<Text> {
  read_plan(plan, first_row).map(sowing => "{sowing.number} {sowing.variety}")
}

test "a plan numbers its plots by row and position, and keeps its gaps" {
  expect laid_out("Ada, Bix\r\n\n,Cleo,\n") == ["101 Ada", "102 Bix", "302 Cleo"]
  expect laid_out("Ada, tall\tBix", first_row: 12) == ["1201 Ada, tall", "1202 Bix"]
}

test "a cell that a spreadsheet put in quotes is one plot" {
  expect laid_out("\"Ada\n(check)\"\tBix\nCleo\tDido")
    == ["101 Ada (check)", "102 Bix", "201 Cleo", "202 Dido"]
  expect laid_out("\u{feff}\"Ada\",\"Bix\"") == ["101 Ada", "102 Bix"]
  expect laid_out("\n\t\t\"Ada\"\t\tBix") == ["203 Ada", "205 Bix"]
  expect laid_out("Cleo, \"Ada, tall\", Bix") == ["101 Cleo", "102 Ada, tall", "103 Bix"]
}

test "a quote may be part of a name, but one that's left open is refused" {
  expect laid_out("6\" pod, \"Ada\" tall, Bix") == ["101 6\" pod", "102 \"Ada\" tall", "103 Bix"]
  expect laid_out("Ada\n\"Bix, Cleo", first_row: 4) fails e
    and e.message == "Row 5 can't be read: a quote isn't closed."
}

test "a cell with nothing to see in it is a gap" {
  expect laid_out("Ada,{each("\u{200e}", "\u{200b}")},Bix") == ["101 Ada", "103 Bix"]
}

type Cell = gap | ada | bix

// A plot that was dropped would never be walked, and one that slipped would count for another
// variety.
test "any plan reads back as the plots that it was written from" (
  rows: List<List<Cell>>,
  has_tabs: Bool,
) {
  var lines = List<Text>(), planned = List<Text>()
  for row, cells in rows[..min(rows.size, 46)] {
    names = cells[..min(cells.size, 40)].map(cell => if cell == :gap { "" } else { cell.name })
    lines.push(names.join(if has_tabs { "\t" } else { " , " }))
    for at, name in names {
      if name != "" { planned.push("{row + 5}{(at + 1).zero_pad(2)} {name}") }
    }
  }

  plan = lines.join("\r\n")
  if planned.is_empty() {
    expect laid_out(plan, first_row: 5) fails _
  } else {
    expect laid_out(plan, first_row: 5) == planned
  }
}

table SheetCell | typed: Str          | variety: Str {
  empty         | ""                  | ""
  unseen        | " \u{200b}\u{200e}" | ""
  plain         | "Ada"               | "Ada"
  padded        | "\u{a0}Ada "        | "Ada"
  comma         | "Ada, tall"         | "Ada, tall"
  two_lines     | "Ada\n(check)"      | "Ada (check)"
  last_break    | "Ada\r\n"           | "Ada"
  inches        | "6\" pod"           | "6\" pod"
  in_quotes     | "\"Ada\""           | "\"Ada\""
}

test "any sheet's cells keep their places, whatever is in them" (
  rows: List<List<SheetCell>>,
  has_tabs: Bool,
) {
  var sheet = csv.Writer.for_programs(if has_tabs { '\t' } else { ',' })
  sheet.write_row(["Bix", "Cleo"])  // A sheet of one column has no separator to go by.
  var planned: List<Text> = ["101 Bix", "102 Cleo"]
  for row, all_cells in rows[..min(rows.size, 49)] {
    cells = all_cells[..min(all_cells.size, 39)] + [SheetCell.empty]
    sheet.write_row(cells.map(cell => Text(cell.typed)))
    for at, cell in cells {
      if cell.variety != "" {
        planned.push("{row + 2}{(at + 1).zero_pad(2)} {cell.variety}")
      }
    }
  }

  expect laid_out(sheet.take_text()) == planned
}

test "a plan that doesn't fit says why" {
  expect laid_out(" ,\n") fails e and e.message == "Enter at least one variety."
  expect laid_out("a,".repeat(40), first_row: 50).last() == "5040 a"
  expect laid_out("a\nb", first_row: 50) fails e and e.message == "A field can have up to 50 rows."
  expect laid_out("a,".repeat(41)) fails e and e.message == "Row 1 has more than 40 plots."
  expect laid_out("a," + "b".repeat(41)) fails e
    and e.message == "The variety in plot 102 has more than 40 characters."
}
