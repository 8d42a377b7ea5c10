// Reads a list of models that was pasted from a spreadsheet, whether Dutch or English.
import calls
import csv
import time { Date }
import unicode
import ../share/lengths { Metres, ModelLength }
import ../share/spelling
import ./client { Name, ShortText }
import ./model { ModelNumber }
import ./models { ModelForm }

// `entered` has no owner yet, since the sheet only has their name.
pub data Row { line: Int, owner: Name, entered: ModelForm }

const columns: [Str] = ["number", "ship", "owner", "length", "last tested"]

pub fn read_rows(text: Str) -> List<Row> {
  parse(text) catch csv.ParseError(error) { fail problem(error.line, reason_for(error.kind)) }
}

const open_quote =
  "A quotation mark isn't closed in its cell. If it means “the same as above”, write that out."

table reason_for(kind: csv.ErrorKind) -> Str {
  :wrong_cell_count                    => "It doesn't fit the columns of the first line."
  :duplicate_column                    => "Two columns have the same heading."
  :unclosed_quote or :text_after_quote => open_quote
  :bare_quote                          => "Remove the space before its quotation mark."
  else                                 => "It can't be read. Copy it from the spreadsheet again."
}

pub fn problem(line: Int, message: Str) -> calls.CallError {
  calls.invalid("Line {line}: {message} Nothing was imported.", field: "text")
}

fn parse(text: Str) -> List<Row> {
  separator = csv.guess_separator(text)

  // A spreadsheet doesn't quote a cell that it copies just because it has a quotation mark.
  repaired = csv.repair(text, separator, csv.Leniency { quotes: :allow_stray })
  var reader = csv.named_reader(repaired, separator), rows = List<Row>()
  check_is_one_row(reader.names, separator, 1)
  reader.rename_columns(name => unicode.name_key(name))
  for column in columns {
    if not reader.names.has(column) { fail problem(1, "There's no column called “{column}”.") }
  }

  while next_row(edit reader) {
    check_is_one_row(reader.row, separator, reader.line)
    if reader.row.any(cell => not cell.is_blank()) { rows.push(row_at(reader)) }
  }

  if rows.is_empty() { fail problem(1, "There are no rows under the headings.") }
  rows
}

// An open quotation mark may only be noticed some lines on, so this gives the line where its row
// began.
fn next_row(edit reader: csv.Reader) -> Bool {
  reader.next() catch error { fail problem(reader.line, reason_for(error.kind)) }
}

// A spreadsheet copies a ditto mark as a bare ", which CSV takes for the start of a cell that runs
// to the next one. A real cell may have several lines too, but they aren't each a whole row.
fn check_is_one_row(cells: [Text], separator: csv.Separator, line: Int) {
  lines = cells.join("{Char(separator)}").lines()
  whole_rows = lines.count(it => it.split(separator).list().size >= cells.size)
  if whole_rows > 1 { fail problem(line, open_quote) }
}

fn row_at(reader: csv.Reader) -> Row {
  Row {
    line: reader.line,
    owner: read_cell(reader, "owner", text => Name.of(text)),
    entered: ModelForm {
      number: read_cell(reader, "number", text => ModelNumber.of(text)),
      ship: read_cell(reader, "ship", text => Name.of(text)),
      owner_id: none,
      length: read_cell(reader, "length", read_length),
      rack: read_cell(reader, "rack", text => ShortText.of(text)),
      last_tested: read_cell(reader, "last tested", read_date),
    },
  }
}

fn read_cell<T: Owned>(reader: csv.Reader, column: Str, read_as: fn(Str) -> T?) -> T {
  text = unicode.trim(reader.get(column) else "")
  if is_ditto(text) {
    fail problem(
      reader.line,
      "There's a ditto mark under “{column}”. Write out what it stands for.",
    )
  }

  read_as(text)
    else fail problem(reader.line, "“{text.first_bytes(40)}” won't do under “{column}”.")
}

fn is_ditto(cell: Str) -> Bool {
  marks = spelling.plain(cell).replace(" ", "")
  not marks.is_empty() and marks.chars.all(is_ditto_mark)
}

table is_ditto_mark(char: Char) -> Bool {
  // Unicode's quotation marks, and then those that it files under ornaments.
  '"' or '\'' or '«' or '»' or '\u{2018}'..='\u{201f}' or '‹' or '›' or '\u{2e42}' => true
  '\u{300c}'..='\u{300f}' or '\u{301d}'..='\u{301f}' or '\u{fe41}'..='\u{fe44}' => true
  '\u{ff02}' or '\u{ff07}' or '\u{ff62}' or '\u{ff63}' => true
  '\u{275b}'..='\u{2760}' or '\u{276e}' or '\u{276f}' or '\u{1f676}'..='\u{1f678}' => true

  // Other scripts' apostrophes, and the accents and primes that are typed for one.
  '\u{2b9}'..='\u{2bd}' or '\u{2ee}' or '\u{55a}' or '\u{5f3}' or '\u{5f4}' => true
  '\u{7f4}' or '\u{7f5}' or '\u{a78b}' or '\u{a78c}' => true
  '`' or '´' or '\u{2dd}' or '\u{2032}'..='\u{2037}' => true

  // Commas, and the ditto mark itself.
  ',' or '\u{ff0c}' or '\u{3003}' => true
  _                               => false
}

fn read_length(text: Str) -> ModelLength? {
  ModelLength.of(try Metres.read(text.replace(",", ".")))
}

// Reads 2019-03-04, or 4-3-2019 as the Dutch write it. Slashes leave the order in doubt.
fn read_date(text: Str) -> Date? {
  [first, month, last] = text.split('-').list() else return none
  (year, day) = if first.size == 4 { (first, last) } else { (last, first) }
  Date.of(try year.to_int(), try month.to_int(), try day.to_int())
}
