import csv
import random

fn laid_out(plan: Str, first_row: Row = 1) -> List<Text> {
  read_plan(plan, first_row).map(sowing => "{sowing.number} {sowing.variety}")
}

test "a plan numbers its plots by row and position, and keeps its gaps" {
  expect laid_out("Ada, Bix\r\n\n,Cleo,\n") == ["101 Ada", "102 Bix", "302 Cleo"]
  expect laid_out("Ada, tall\tBix", first_row: 12) == ["1201 Ada, tall", "1202 Bix"]
}

test "a cell that a spreadsheet put in quotes is one plot" {
  expect laid_out("\"Ada\n(check)\"\tBix\nCleo\tDido")
    == ["101 Ada (check)", "102 Bix", "201 Cleo", "202 Dido"]
  expect laid_out("\u{feff}\"Ada\",\"Bix\"") == ["101 Ada", "102 Bix"]
  expect laid_out("\n\t\t\"Ada\"\t\tBix") == ["203 Ada", "205 Bix"]
  expect laid_out("Cleo, \"Ada, tall\", Bix") == ["101 Cleo", "102 Ada, tall", "103 Bix"]
}

test "a quote may be part of a name, but one that's left open is refused" {
  expect laid_out("6\" pod, \"Ada\" tall, Bix") == ["101 6\" pod", "102 \"Ada\" tall", "103 Bix"]
  expect laid_out("Ada\n\"Bix, Cleo", first_row: 4) fails e
    and e.message == "Row 5 can't be read: a quote isn't closed."
}

test "a cell with nothing to see in it is a gap" {
  expect laid_out("Ada,{each("\u{200e}", "\u{200b}")},Bix") == ["101 Ada", "103 Bix"]
}

type Cell = gap | ada | bix

// A plot that was dropped would never be walked, and one that slipped would count for another
// variety.
test "any plan reads back as the plots that it was written from" (
  rows: List<List<Cell>>,
  has_tabs: Bool,
) {
  var lines = List<Text>(), planned = List<Text>()
  for row, cells in rows[..min(rows.size, 46)] {
    names = cells[..min(cells.size, 40)].map(cell => if cell == :gap { "" } else { cell.name })
    lines.push(names.join(if has_tabs { "\t" } else { " , " }))
    for at, name in names {
      if name != "" { planned.push("{row + 5}{(at + 1).zero_pad(2)} {name}") }
    }
  }

  plan = lines.join("\r\n")
  if planned.is_empty() {
    expect laid_out(plan, first_row: 5) fails _
  } else {
    expect laid_out(plan, first_row: 5) == planned
  }
}

table SheetCell | typed: Str          | variety: Str {
  empty         | ""                  | ""
  unseen        | " \u{200b}\u{200e}" | ""
  plain         | "Ada"               | "Ada"
  padded        | "\u{a0}Ada "        | "Ada"
  comma         | "Ada, tall"         | "Ada, tall"
  two_lines     | "Ada\n(check)"      | "Ada (check)"
  last_break    | "Ada\r\n"           | "Ada"
  inches        | "6\" pod"           | "6\" pod"
  in_quotes     | "\"Ada\""           | "\"Ada\""
}

test "any sheet's cells keep their places, whatever is in them" (
  rows: List<List<SheetCell>>,
  has_tabs: Bool,
) {
  var sheet = csv.Writer.for_programs(if has_tabs { '\t' } else { ',' })
  sheet.write_row(["Bix", "Cleo"])  // A sheet of one column has no separator to go by.
  var planned: List<Text> = ["101 Bix", "102 Cleo"]
  for row, all_cells in rows[..min(rows.size, 49)] {
    cells = all_cells[..min(all_cells.size, 39)] + [SheetCell.empty]
    sheet.write_row(cells.map(cell => Text(cell.typed)))
    for at, cell in cells {
      if cell.variety != "" {
        planned.push("{row + 2}{(at + 1).zero_pad(2)} {cell.variety}")
      }
    }
  }

  expect laid_out(sheet.take_text()) == planned
}

test "a plan that doesn't fit says why" {
  expect laid_out(" ,\n") fails e and e.message == "Enter at least one variety."
  expect laid_out("a,".repeat(40), first_row: 50).last() == "5040 a"
  expect laid_out("a\nb", first_row: 50) fails e and e.message == "A field can have up to 50 rows."
  expect laid_out("a,".repeat(41)) fails e and e.message == "Row 1 has more than 40 plots."
  expect laid_out("a," + "b".repeat(41)) fails e
    and e.message == "The variety in plot 102 has more than 40 characters."
}

// The spellings in a row are one character, and no two rows are. Accents are typed both ways.
table Character | spellings: Str {
  i             | "i I ı İ I\u{307} i\u{307}"
  i_acute       | "í Í i\u{301} ı\u{301} İ\u{301}"
  i_dot_below   | "ị Ị ı\u{323} İ\u{323} I\u{323}\u{307}"
  i_two_accents | "í\u{307} I\u{301}\u{307}"
  z             | "z Z"
  z_dot         | "ż Ż z\u{307}"
  apostrophe    | "' ’ ‘ ʼ"
  backtick      | "`"
  dash          | "- \u{2010} \u{2011} \u{2012} \u{2013} \u{2014} \u{2015} \u{2212}"
  underscore    | "_"
}

fn spelled(name: [Character], edit chance: random.Rng) -> Text {
  var text = ""
  for character in name {
    spellings = character.spellings.words().list()
    text.add(spellings[chance.below(spellings.size)])
  }

  text
}

test "two names are one variety just if they have the same characters, however each is typed" (
  start: List<Character>,
  ours: Character,
  end: List<Character>,
  seed: u32,
) {
  var chance = random.new(seed)
  key = variety_key(spelled(start + [ours] + end, edit chance))
  for theirs in Character.all {
    expect (variety_key(spelled(start + [theirs] + end, edit chance)) == key) == (theirs == ours)
  }
}

test "nothing else in Unicode passes for an i, an apostrophe or a dash" {
  set_time_limit(2m)
  for character in [Character.i, :apostrophe, :dash] {
    listed = character.spellings.words().list().filter(it => it.char_count() == 1)
    key = variety_key(listed[0])
    var found = List<Text>()
    for code in 0..0x20000 {
      text: Text = "{Char.of(code) else continue}"
      if variety_key(text) == key { found.push(text) }
    }

    expect found == listed.map(it => Text(it)).sorted()
  }
}

test "a walk turns at the end of each row that it goes into" {
  numbers: List<PlotNumber> = [401, 101, 305, 103, 302, 404]
  expect in_walking_order(numbers, number => number) == [101, 103, 305, 302, 401, 404]
}
