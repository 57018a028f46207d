// Reads a sheet as rows of cells under headings. It knows nothing of plants.
import calls { CallError }
import csv
import unicode
import ./ditto_marks

pub type Row { line: Int, cells: Map<Text, Text> }

// A cell is trimmed, and is empty if the sheet has no such column.
pub fn Row.cell(self, column: Str) -> Text { @cells.get(column) else "" }

pub fn Row.refusal(self, reason: Str) -> CallError { refusal_at(@line, reason) }

fn refusal_at(line: Int, reason: Str) -> CallError {
  calls.invalid("On line {line}, {reason}. Nothing was imported.")
}

// Returns the rows that aren't blank, or refuses a sheet that can't be read as it was meant.
pub fn read_rows(sheet: Str, required_columns: [Text]) -> List<Row> {
  headings = Headings.find(sheet, required_columns)
  if ditto_marks.find(sheet, headings.separator, headings.names.size) is some(mark) {
    fail refusal_at(
      mark.line,
      "a lone \" opens a cell that runs onto the next line. Write ditto marks out in full",
    )
  }

  rows_under(headings, sheet) catch csv.ParseError(e) {
    fail calls.invalid("That can't be read as a table: {e}.")
  }
}

// The reader starts again from the top, since it's what refuses a repeated heading or a row of the
// wrong length.
fn rows_under(headings: Headings, sheet: Str) -> List<Row> {
  var reader = csv.named_reader(sheet, headings.separator)
  reader.rename_columns(column_name)
  if headings.missing is some(column) {
    fail calls.invalid("The first line needs a heading called “{column}”.")
  }

  var rows = List<Row>()
  while reader.next() {
    if reader.row.all(cell => cell.is_blank()) { continue }
    cells = Map.of(reader.names, name => (copy name, Text(unicode.trim(reader.get(name) else ""))))
    rows.push(Row { line: reader.line, cells })
  }

  rows
}

// ## Headings

// The first row, as one separator splits it. `missing` is the first required column that it lacks.
type Headings { separator: csv.Separator, names: List<Text>, missing: Text? }

// The tab comes last, since it may only be a space in a heading.
const separators: List<csv.Separator> = [',', ';', '|', '\t']

// The separator is the one that gives the required columns. Without those, a guess will do for the
// refusal.
fn Headings.find(sheet: Str, required_columns: [Text]) -> Headings {
  for separator in separators {
    headings = Headings(sheet, separator, required_columns)
    if headings.missing is none { return headings }
  }

  Headings(sheet, csv.guess_separator(sheet), required_columns)
}

// There are no names if the row can't be read with this separator.
fn Headings.new(sheet: Str, separator: csv.Separator, required_columns: [Text]) -> Headings {
  var reader = csv.reader(sheet, separator)
  is_read = reader.next() catch _ { false }
  names = if is_read { reader.row.map(heading => column_name(heading)) } else { [] }
  missing = copy required_columns.first_where(column => not names.has(column))
  Headings { separator, names, missing }
}

// Any run of spaces, line breaks or underscores counts as one space, even if they have no width.
fn column_name(heading: Str) -> Text {
  words = unicode.split_where(heading, c => c == '_' or "{c}".is_blank())
  words.filter(word => not word.is_empty()).join(" ").lower_ascii()
}
