// Sheets with awkward cells, both as a spreadsheet copies them and as it saves them.
import csv
import ./helpers/samples { characters_with, date }

table Awkward | text: Str {
  ditto       | "\""
  unclosed    | "\"Stella"
  inches      | "Pipe 12\""
  named       | "MV \"Stella\""
  name_first  | "\"Stella\" ferry"
  with_comma  | "Smith, Jones"
}

// The first line has the headings.
type Sheet = List<List<Text>>

// The cells that may hold any text, by line and column. The import doesn't read the last column.
fn free_cells() -> List<(Int, Int)> {
  var places: List<(Int, Int)> = [(0, 6)]
  for line in 1..=3 {
    for column in [1, 2, 4, 6] { places.push((line, column)) }
  }

  places
}

// Each model has a number, a length and a date of its own.
fn plain_sheet() -> Sheet {
  var sheet: Sheet = [["Number", "Ship", "Owner", "Length", "Rack", "Last tested", "Remark"]]
  for i in 1..=3 {
    sheet.push(["M-{i}", "Ferry", "Maas", "{i}", "A", "{2000 + i}-03-01", "Wood"])
  }

  sheet
}

// Every way to put these two into a plain sheet. More than two would nearly always be refused.
fn sheets_with(first: Str, second: Str) -> List<Sheet> {
  var sheets = List<Sheet>()
  for (line, column) in free_cells() {
    for (other_line, other_column) in free_cells() {
      var sheet = plain_sheet()
      sheet[line][column] = first
      sheet[other_line][other_column] = second
      sheets.push(sheet)
    }
  }

  sheets
}

// The clipboard has each cell just as it is, with tabs between.
fn copied(sheet: Sheet) -> Text { sheet.map(cells => cells.join("\t")).join("\n") }

fn saved(sheet: Sheet, separator: csv.Separator) -> Text {
  var writer = csv.Writer.for_programs(separator)
  for cells in sheet { writer.write_row(cells) }
  writer.take_text()
}

fn expect_same(rows: [Row], sheet: Sheet) {
  expect rows.size == sheet.size - 1
  for i, row in rows {
    (cells, entered) = (sheet[i + 1], row.entered)
    expect entered.number == cells[0] and entered.ship == cells[1] and row.owner == cells[2]
    expect entered.length == Metres.read(cells[3]) and entered.rack == cells[4]
    expect entered.last_tested == date(cells[5])
  }
}

test "each copied line is read as a model of its own, or else the sheet is refused" {
  for sheet in sheets_with(each(Awkward.all).text, each(Awkward.all).text) {
    rows = read_rows(copied(sheet)) catch _ { continue }
    expect_same(rows, sheet)
  }
}

// So that the test above can't be passed by refusing every quotation mark or line break.
test "a saved CSV file is read as it was written" {
  separator: csv.Separator = each(',', ';', '\t')
  cell = each(Awkward.all.filter(it => it is not :ditto))
  for sheet in sheets_with(cell.text, "Wood, foam; wax\nNo rudder") {
    expect_same(read_rows(saved(sheet, separator)), sheet)
  }
}

test "a copied name may have quotation marks in it" {
  cell = each(Awkward.inches, Awkward.named, Awkward.name_first)
  for sheet in sheets_with(cell.text, Awkward.named.text) {
    expect_same(read_rows(copied(sheet)), sheet)
  }
}

test "a sheet that can't be read is refused for the real reason" {
  (line, column, cell, reason) = each(
    (2, 4, "\"", "Line 3: A quotation mark isn't closed in its cell."),
    (0, 6, "ship", "Line 1: Two columns have the same heading."),
    (2, 6, "Wood\tFoam", "Line 3: It doesn't fit the columns of the first line."),
  )
  var sheet = plain_sheet()
  sheet[line][column] = cell
  expect read_rows(copied(sheet)) fails e and e.message.starts_with(reason)
}

test "a heading is found despite a no-break space" {
  var sheet = plain_sheet()
  sheet[0][each(0..6)].add("\u{a0}")
  expect_same(read_rows(copied(sheet)), sheet)
}

// ## Ditto marks

// Number, Ship, Owner and Rack.
const text_columns: List<Int> = [0, 1, 2, 4]

// Each of Unicode's quotation marks, and other marks that pass for one, alone and in pairs.
fn ditto_marks() -> List<Text> {
  others = ", ， \u{2033} ′ \u{2036} \u{3003} ` ´ ʼ ʻ ʹ \u{02ba} \u{02ee} \u{02dd} ꞌ ՚ \u{275d} \u{275e} ❜ 🙷".words()
    .list()
    .map(it => Text(it))
  (characters_with("Quotation_Mark") + others).flat_map(
    mark => [copy mark, "{mark}{mark}", " {mark}\u{a0}'\u{200b} "].list()
  )
}

test "a saved sheet is refused at its first ditto mark, of any shape and in any column of text" {
  separator: csv.Separator = each(',', ';', '\t')
  (line, column) = (each(1..=3), each(text_columns))
  for mark in ditto_marks() {
    var sheet = plain_sheet()
    for later in line..=3 { sheet[later][column] = mark }
    expect read_rows(saved(sheet, separator)) fails e
      and e.message.starts_with("Line {line + 1}: There's a ditto mark under")
  }
}

// A bare " upsets the reading of the lines after it, so the reason may differ.
test "so is a copied sheet, whatever comes after the mark" {
  (line, column, next) = (each(1..=2), each(text_columns), each(Awkward.all))
  for mark in ["\"", " \"", "\"\"\"", "”", "„", "''", "\u{3003}", ",,"] {
    for next_column in text_columns {
      var sheet = plain_sheet()
      sheet[line][column] = mark
      sheet[3][next_column] = next.text
      expect read_rows(copied(sheet)) fails e and e.message.starts_with("Line {line + 1}: ")
    }
  }
}

test "a bare pair of quotation marks is CSV for a blank cell, which only a rack may be" {
  var sheet = plain_sheet()
  column = each(text_columns)
  sheet[1][column] = each("\"\"", "\" \"")
  if column == 4 {
    expect read_rows(copied(sheet))[0].entered.rack == ""
  } else {
    expect read_rows(copied(sheet)) fails e and e.message.starts_with("Line 2: “” won't do")
  }
}

test "a cell with anything else in it isn't a ditto mark, and nor is an empty rack or a remark" {
  separator: csv.Separator = each(',', ';', '\t')
  var sheet = plain_sheet()
  sheet[1][each(text_columns)] = each("-", "idem", "'t Zand", "12\u{2033}", "\"A\"")
  sheet[2][4] = ""
  sheet[3][6] = "\""
  expect_same(read_rows(saved(sheet, separator)), sheet)
}
