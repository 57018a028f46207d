// Adds a spreadsheet of plants to the studbook. If any row is refused, none is saved.
import calls { CallError }
import csv
import unicode
import server/backend { Staff, Tx }
import ./access
import ./account
import ./ditto_marks
import ./genetics/ancestry { max_generation }
import ./genetics/pedigree { Flaw }
import ./records { Limit, Note, Origin, Place, Plant, PlantId, PlantName }
import ./state { State }

// Returns how many plants were added.
export mutation add_sheet(_: Staff, edit db: State, edit tx: Tx, sheet: Text) -> Int {
  rows = read_rows(sheet) catch csv.ParseError(e) {
    fail calls.invalid("That can't be read as a table: {e}.")
  }

  if rows.is_empty() {
    fail calls.invalid("There are no plants under the headings.")
  }

  // A row may come before those of its parents or its source, so they all get their ids first.
  var new_ids = NewIds()
  for row in rows {
    name = row.name()
    if find_plant(db, new_ids, name) is not none {
      fail row.refusal("another plant is already called {name}")
    }

    new_ids[unicode.name_key(name)] = db.new_plant_id()
  }

  for i, id in new_ids.values() {
    // The plants that were already recorded stay as they were.
    invariant every other: PlantId {
      if (old db).plants.row(other) is some(plant) { db.plants.row(other) == plant }
    }

    row = rows[i]
    db.plants.insert(id, row.plant(row.origin(db, new_ids), row.curator_id(db, tx)))
  }

  if pedigree.flaw_in(db.parentage()) is some(flaw) { fail refusal_for(flaw, rows, new_ids) }
  rows.size
}

// No earlier plant descends from a new one, so the plant that's at fault is in the sheet.
fn refusal_for(flaw: Flaw, rows: [Row], new_ids: NewIds) -> CallError {
  (id, problem) = match flaw {
    :own_ancestor(plant) => (plant, Text("would be its own ancestor"))
    :too_many_generations(plant) => (plant, "would be more than {max_generation} generations deep")
    :missing_parent | :missing_source => panic("each row's plants have been found")
  }

  row = rows[new_ids.values().find(id) else panic("the studbook had no flaw before")]
  row.refusal("{row.cell("name")} {problem}")
}

// The ids of the plants that are being added, by their names' keys, in the order of their rows.
type NewIds = Map<Text, PlantId>

fn find_plant(db: State, new_ids: NewIds, name: Str) -> PlantId? {
  new_ids.get(unicode.name_key(name)) else db.plant_named(name)
}

// Without the parents' columns, every plant would be taken for a founder.
const required_columns: List<Text> = ["name", "seed parent", "pollen parent"]

fn read_rows(sheet: Str) -> List<Row> {
  separator = separator_of(sheet)
  if ditto_marks.first_line(sheet, separator, column_names(sheet, separator).size) is some(line) {
    fail refusal_at(
      line,
      "a lone \" opens a cell that runs onto the next line. Write ditto marks out in full",
    )
  }

  var reader = csv.named_reader(sheet, separator)
  reader.rename_columns(column_name)
  if required_columns.first_where(column => not reader.names.has(column)) is some(missing) {
    fail calls.invalid("The first line needs a heading called “{missing}”.")
  }

  var rows = List<Row>()
  while reader.next() {
    if reader.row.all(cell => cell.is_blank()) { continue }
    cells = Map.of(reader.names, name => (copy name, Text(unicode.trim(reader.get(name) else ""))))
    rows.push(Row { line: reader.line, cells })
  }

  rows
}

// The tab comes last, since it may only be a space in a heading.
const separators: List<csv.Separator> = [',', ';', '|', '\t']

// It's the one that gives the required headings. Without those, a guess will do for the refusal.
fn separator_of(sheet: Str) -> csv.Separator {
  for separator in separators {
    names = column_names(sheet, separator)
    if required_columns.all(column => names.has(column)) { return separator }
  }

  csv.guess_separator(sheet)
}

// There are none if the headings can't be read with this separator.
fn column_names(sheet: Str, separator: csv.Separator) -> List<Text> {
  var reader = csv.reader(sheet, separator)
  _ = reader.next() catch _ { return [] }
  reader.row.map(heading => column_name(heading))
}

// Any run of spaces, line breaks or underscores counts as one space, even if they have no width.
fn column_name(heading: Str) -> Text {
  words = unicode.split_where(heading, c => c == '_' or "{c}".is_blank())
  words.filter(word => not word.is_empty()).join(" ").lower_ascii()
}

type Row { line: Int, cells: Map<Text, Text> }

fn Row.cell(self, column: Str) -> Text { @cells.get(column) else "" }

fn refusal_at(line: Int, reason: Str) -> CallError {
  calls.invalid("On line {line}, {reason}. Nothing was imported.")
}

fn Row.refusal(self, reason: Str) -> CallError { refusal_at(@line, reason) }

const line_breaks: List<Text> = ["\n", "\r", "\u{b}", "\u{c}", "\u{85}", "\u{2028}", "\u{2029}"]

// PlantName allows a line break, since a plant that's already saved may have one.
fn Row.name(self) -> PlantName {
  if line_breaks.any(it => @cell("name").contains(it)) {
    fail @refusal("the name has a line break in it")
  }

  PlantName.of(@cell("name")) else fail @refusal("the name needs 1 to 40 characters")
}

fn Row.plant(self, origin: Origin, curator_id: Str) -> Plant {
  Plant {
    name: @name(),
    origin,
    curator_id,
    place: Place.of(@cell("place")) else fail @refusal("the place is over 60 characters"),
    note: Note.of(@cell("note")) else fail @refusal("the note is over 500 characters"),
    is_living: @is_living(),
    limit: @limit() else fail @refusal("the limit has to be a number from 0 to 999"),
  }
}

fn Row.is_living(self) -> Bool {
  match @cell("living").lower_ascii() {
    "" | "yes" => true
    "no" => false
    else => fail @refusal("“living” has to be yes or no")
  }
}

fn Row.limit(self) -> Limit? {
  if @cell("limit").is_empty() { return 0 }
  Limit.of(try @cell("limit").to_int())
}

fn Row.curator_id(self, db: State, tx: Tx) -> Text {
  written = @cell("curator")
  if written.is_empty() { return tx.user_id }
  wanted = unicode.name_key(written)
  matches = tx.members.list().items.filter(member => {
    if not access.is_active(member) { return false }

    // People choose their own names, so an address is never looked for among those.
    known_as = if written.has('@') { copy member.name } else { account.name_of(db, member.id) }
    unicode.name_key(known_as) == wanted
  })

  match matches {
    [only] => only.id
    [] => fail @refusal("there's no curator called {written}")
    else => fail @refusal("several curators are called {written}, so give an email address")
  }
}

fn Row.origin(self, db: State, new_ids: NewIds) -> Origin {
  has_parents = not (@cell("seed parent").is_empty() and @cell("pollen parent").is_empty())
  source = @cell("cutting of")
  if not source.is_empty() {
    if has_parents { fail @refusal("a cutting's parents have to be blank") }
    return :cutting(find_plant(db, new_ids, source) else fail @no_such_plant(source))
  }

  if not has_parents { return :founder }
  :seedling(@parent(db, new_ids, "seed parent"), @parent(db, new_ids, "pollen parent"))
}

fn Row.parent(self, db: State, new_ids: NewIds, column: Str) -> PlantId? {
  name = @cell(column)
  if name.is_empty() {
    fail @refusal("the {column} is missing. If nobody knows it, write “unknown”")
  }

  found = find_plant(db, new_ids, name)
  if found is none and unicode.name_key(name) != "unknown" { fail @no_such_plant(name) }
  found
}

fn Row.no_such_plant(self, name: Str) -> CallError { @refusal("there's no plant called {name}") }
