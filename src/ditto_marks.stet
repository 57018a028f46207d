// A ditto mark (") reads as the start of a quoted cell, which swallows the rows up to the next one.
// That's valid CSV, so the reader doesn't notice.
import csv

pub data DittoMark { line: Int }

// Finds the first quoted cell that runs onto another line, and has only spaces between its opening
// quote and the next separator or the line's end.
pub fn find(sheet: Str, separator: csv.Separator, column_count: Int) -> DittoMark? {
  text = sheet.strip_prefix("\u{feff}") else sheet
  var at = text.bytes.skip(0, line_ends), is_heading = true
  loop {
    open = at + try text[at..].find('"')

    // The reader refuses a quote that doesn't begin its cell.
    if open > 0 and text[open - 1] != separator and text[open - 1] != '\n' { return none }
    if text[at..open].has('\n') { is_heading = false }
    cell = up_to_closing_quote(text[open + 1..])
    is_allowed = is_heading and is_only_wrapped(cell, separator, column_count)
    if begins_like_ditto(cell, separator) and not is_allowed {
      return DittoMark { line: text[..=open].lines().size }
    }

    at = min(open + cell.size + 2, text.size)
  }
}

const line_ends = ascii_set("\r\n")

// Two quotes in a row stand for one, and close nothing.
fn up_to_closing_quote(text: Str) -> Str {
  var at = 0
  while text[at..].find('"') is some(offset) {
    quote = at + offset
    if not text[quote + 1..].starts_with("\"") { return text[..quote] }
    at = quote + 2
  }

  text
}

fn begins_like_ditto(cell: Str, separator: csv.Separator) -> Bool {
  (rest_of_line, next_lines) = cell.cut('\n')
  next_lines is not none and rest_of_line.cut(separator).0.is_blank()
}

// A heading's spacing never changes an import, so one may begin with a line break. But one that
// holds a whole row's cells has swallowed that row.
fn is_only_wrapped(heading: Str, separator: csv.Separator, column_count: Int) -> Bool {
  heading.split(separator).list().size < column_count
}
