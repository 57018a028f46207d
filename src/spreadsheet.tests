// Reading a sheet's cells. importing.tests has what becomes of them in the studbook.
import sim
import server/scenarios
import ./account { signed_in }
import ./importing
import ./main { play }
import ./plants
import ./test_garden { four_founders, in_words }

fn rows_of(sheet: Str) -> List<Row> { read_rows(sheet, ["name", "seed parent", "pollen parent"]) }

// ## Headings

test "a no-break space after the heading “living” doesn't bring a dead plant to life"
    with scenarios {
  play(() => {
    geneticist = signed_in("admin")
    sheet = "name,seed parent,pollen parent,living\u{a0}\nEli,,,no"
    _ = geneticist.send(Server.importing.add_sheet(sheet))
    expect not geneticist.send(Server.plants.one(1)).is_living
  })
}

test "a cutting isn't taken for a founder because of the spaces in a heading" with scenarios {
  play(() => {
    garden = four_founders()
    headings = each(
      "seed parent,pollen parent,\"cutting\nof\"",
      "seed parent,pollen parent,cutting\u{a0}of",
      "seed parent,pollen parent,cutting  of",
      "\"seed\nparent\",pollen parent,cutting of",
    )
    expect garden.import_sheet("name,{headings},limit\nA1,,,A,2") == 1
    expect garden.plant("A1").parentage == "Cutting of A" and garden.chart().bars.size == 4
    expect in_words(garden.kin(garden.ann, "A", "A1")) == "Same clone through A, 50%"
  })
}

test "two headings that differ only in their spaces are refused, as two of one name are"
    with scenarios {
  play(() => {
    garden = four_founders()
    second = each("cutting of", "\"cutting\nof\"")
    sheet = "name,seed parent,pollen parent,cutting of,{second}\nA1,,,A,B"
    expect garden.import_sheet(sheet) fails e
      and e.message == "That can't be read as a table: two columns have the same name, on line 1."
  })
}

const written_separators: List<Text> = [",", ";", "\t", "|"]

// Unicode's spaces and line breaks, the spaces that have no width, and the underscore.
pub const spaces: List<Text> = [
  " ", "_", "\t", "\n", "\r\n", "\r", "\u{b}", "\u{c}", "\u{85}", "\u{a0}", "\u{1680}", "\u{2000}",
  "\u{2003}", "\u{2007}", "\u{2009}", "\u{200a}", "\u{200b}", "\u{2028}", "\u{2029}", "\u{202f}",
  "\u{205f}", "\u{2060}", "\u{3000}", "\u{feff}",
]

fn drawn_spaces(least: Int) -> Text {
  List.filled_by(least + Sim.below(3), _ => copy spaces[Sim.below(spaces.size)]).join("")
}

// A cell as a spreadsheet would write it.
fn written(cell: Str, separator: Str, is_always_quoted: Bool) -> Text {
  needs_quotes = ["\"", "\n", "\r", separator].any(special => cell.contains(special))
  if needs_quotes or is_always_quoted { "\"{cell.replace("\"", "\"\"")}\"" } else { cell }
}

// Every heading in the guide, and one that isn't, each with a cell to go under it.
const columns: List<(Text, Text)> = [
  ("name", "R"), ("seed parent", "A"), ("pollen parent", "B"), ("cutting of", "C"),
  ("curator", "ann"), ("living", "no"), ("limit", "3"), ("place", "Bed 1, north"),
  ("note", "Tall;\tlate"), ("bed number", "7"),
]

test "however the headings are spaced, every cell is read from its own column" (
  first: u8,
  is_always_quoted: Bool,
) {
  separator = written_separators[each(0..4)]
  start = Int(first) % columns.size
  ordered = columns[start..] + columns[..start]
  headings = ordered.map(((heading, _)) => {
    drawn_spaces(0) + heading.replace(" ", drawn_spaces(1)) + drawn_spaces(0)
  })

  sheet = [headings, ordered.map(((_, cell)) => copy cell)]
    .map(line => line.map(cell => written(cell, separator, is_always_quoted)).join(separator))
    .join("\n")
  rows = rows_of(sheet)
  expect rows.size == 1
  for (heading, cell) in columns { expect rows[0].cell(heading) == cell }
}

test "tabs in a heading aren't taken for the separator" {
  sheet = "name,seed\t\t\t\tparent,pollen parent,note\nR,A,B,Tall\tlate"
  expect rows_of(sheet).map(row => row.cell("seed parent")) == ["A"]
}

// ## Ditto marks

fn ditto_refusal(line: Int) -> Text {
  "On line {line}, a lone \" opens a cell that runs onto the next line. Write ditto marks out in full. Nothing was imported."
}

test "ditto marks don't swallow the plant between them" with scenarios {
  play(() => {
    garden = four_founders()
    for separator in [",", "\t"] {
      for heading in ["place", "note", "bed"] {
        for (last_heading, last_cell) in [("", ""), (",limit", ",1")] {
          rows = ["F1,,,Bed 1", "F2,,,\"", "F3,,,\"", "F4,,,Bed 2"].map(row => "{row}{last_cell}")
          sheet = "name,seed parent,pollen parent,{heading}{last_heading}\n{rows.join("\n")}"
          expect garden.import_sheet(sheet.replace(",", separator)) fails e
            and e.message == ditto_refusal(3)
        }
      }
    }

    expect garden.geneticist.send(Server.plants.list()).size == 4
  })
}

// What a person may have in a cell. A ditto mark is typed bare, and the rest are written properly.
table Typed    | text: Str {
  blank        | ""
  word         | "Bed 1"
  inches       | "5\" pot"
  only_a_quote | "\""
  punctuated   | ",;\t| "
  two_lines    | "Tall,\nlate"
  quoted_lines | "\"\n\"\n"
  ditto        | "\""
  padded_ditto | "\" \u{a0}"
}

fn Typed.is_ditto(self) -> Bool { self is :ditto | :padded_ditto }

test "a sheet is read just as it was meant, unless it has a ditto mark, and then it's refused" (
  typed: List<(Typed, Typed, Typed)>,
  is_always_quoted: Bool,
  has_crlf: Bool,
) {
  (separator, line_end) = (written_separators[each(0..4)], if has_crlf { "\r\n" } else { "\n" })
  var sheet = "place,name,seed parent,pollen parent,bed,note".replace(",", separator) + line_end
  var meant = List<List<Text>>(), first_ditto: Int? = none
  for i, (place, bed, note) in typed {
    for column, cell in [place, :blank, :blank, :blank, bed, note] {
      if cell.is_ditto() and first_ditto is none { first_ditto = sheet.size }
      text = if column == 1 { "F{i}" } else { cell.text }
      sheet += if cell.is_ditto() { text } else { written(text, separator, is_always_quoted) }
      sheet += if column == 5 { line_end } else { separator }
    }

    meant.push([place.text, "F{i}", bed.text, note.text].map(text => Text(text.trim())))
  }

  at = first_ditto else {
    shown = ["place", "name", "bed", "note"]
    expect rows_of(sheet).map(row => shown.map(column => row.cell(column))) == meant
    return
  }

  // Another quote may close it on its own line, which leaves a row that can't be read.
  if sheet[at + 1..].lines()[0].has('"') {
    expect rows_of(sheet) fails _
  } else {
    expect rows_of(sheet) fails e and e.message == ditto_refusal(sheet[..at + 1].lines().size)
  }
}

test "a ditto mark is named by its own line, even among the headings" {
  headings = "name,seed parent,pollen parent"
  sheets = [
    (1, "{headings},\"\nF1,,,\"\nF2,,,Bed 1"),
    (1, "\u{feff}\",{headings}\n\",F1,,\nx,F2,,"),
    (4, "\n\r\n\"\nname\",seed parent,pollen parent,\"\nF1,,,\""),
    (2, "{headings},note\nF1,,,\"\nA note that begins with a line break\""),
    (3, "{headings},note,place\nF1,,,\"Tall.\nLate.\",\"\nF2,,,,\"Bed 1\""),
  ]
  (line, sheet) = sheets[each(0..sheets.size)]
  expect rows_of(sheet) fails e and e.message == ditto_refusal(line)
}

test "an inch mark isn't taken for a ditto mark" {
  bare_quote = csv.ParseError { line: 2, kind: :bare_quote }
  expect rows_of("name,seed parent,pollen parent,note\nF1,,,5\"\nF2,,,6\"") fails e
    and e.message == "That can't be read as a table: {bare_quote}."
}
