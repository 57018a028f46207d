// Adds a spreadsheet of plants to the studbook. If any row is refused, none is saved.
import calls { CallError }
import unicode
import server/backend { Staff, Tx }
import ./access
import ./account
import ./genetics/ancestry { max_generation }
import ./genetics/pedigree { Flaw }
import ./records { Limit, Note, Origin, Place, Plant, PlantId, PlantName }
import ./spreadsheet { Row }
import ./state { State }

// Without the parents' columns, every plant would be taken for a founder.
const required_columns: List<Text> = ["name", "seed parent", "pollen parent"]

// Returns how many plants were added.
export mutation add_sheet(_: Staff, edit db: State, edit tx: Tx, sheet: Text) -> Int {
  rows = spreadsheet.read_rows(sheet, required_columns)
  if rows.is_empty() {
    fail calls.invalid("There are no plants under the headings.")
  }

  // A row may come before those of its parents or its source, so they all get their ids first.
  var new_ids = NewIds(), rows_by_id = Map<PlantId, Row>()
  for row in take rows {
    name = name_in(row)
    if find_plant(db, new_ids, name) is not none {
      fail row.refusal("another plant is already called {name}")
    }

    id = db.new_plant_id()
    new_ids[unicode.name_key(name)] = id
    rows_by_id[id] = row
  }

  for id, row in rows_by_id {
    // The plants that were already recorded stay as they were.
    invariant every other: PlantId {
      if (old db).plants.row(other) is some(plant) { db.plants.row(other) == plant }
    }

    db.plants.insert(id, plant_in(row, origin_in(row, db, new_ids), curator_in(row, db, tx)))
  }

  if pedigree.flaw_in(db.parentage()) is some(flaw) { fail refusal_for(flaw, rows_by_id) }
  rows_by_id.size
}

// No earlier plant descends from a new one, so the plant that's at fault is in the sheet.
fn refusal_for(flaw: Flaw, rows_by_id: Map<PlantId, Row>) -> CallError {
  (id, problem) = match flaw {
    :own_ancestor(plant) => (plant, Text("would be its own ancestor"))
    :too_many_generations(plant) => (plant, "would be more than {max_generation} generations deep")
    :missing_parent | :missing_source => panic("each row's plants have been found")
  }

  row = rows_by_id.get(id) else panic("the studbook had no flaw before")
  row.refusal("{row.cell("name")} {problem}")
}

// The ids of the plants that are being added, by their names' keys.
type NewIds = Map<Text, PlantId>

fn find_plant(db: State, new_ids: NewIds, name: Str) -> PlantId? {
  new_ids.get(unicode.name_key(name)) else db.plant_named(name)
}

// ## What one row says

const line_breaks: List<Text> = ["\n", "\r", "\u{b}", "\u{c}", "\u{85}", "\u{2028}", "\u{2029}"]

// PlantName allows a line break, since a plant that's already saved may have one.
fn name_in(row: Row) -> PlantName {
  if line_breaks.any(it => row.cell("name").contains(it)) {
    fail row.refusal("the name has a line break in it")
  }

  PlantName.of(row.cell("name")) else fail row.refusal("the name needs 1 to 40 characters")
}

fn plant_in(row: Row, origin: Origin, curator_id: Str) -> Plant {
  Plant {
    name: name_in(row),
    origin,
    curator_id,
    place: Place.of(row.cell("place")) else fail row.refusal("the place is over 60 characters"),
    note: Note.of(row.cell("note")) else fail row.refusal("the note is over 500 characters"),
    is_living: is_living_in(row),
    limit: limit_in(row) else fail row.refusal("the limit has to be a number from 0 to 999"),
  }
}

fn is_living_in(row: Row) -> Bool {
  match row.cell("living").lower_ascii() {
    "" | "yes" => true
    "no" => false
    else => fail row.refusal("“living” has to be yes or no")
  }
}

fn limit_in(row: Row) -> Limit? {
  if row.cell("limit").is_empty() { return 0 }
  Limit.of(try row.cell("limit").to_int())
}

fn curator_in(row: Row, db: State, tx: Tx) -> Text {
  written = row.cell("curator")
  if written.is_empty() { return tx.user_id }
  wanted = unicode.name_key(written)
  matches = tx.members.list().items.filter(member => {
    if not access.is_active(member) { return false }

    // People choose their own names, so an address is never looked for among those.
    known_as = if written.has('@') { copy member.name } else { account.name_of(db, member.id) }
    unicode.name_key(known_as) == wanted
  })

  match matches {
    [only] => only.id
    [] => fail row.refusal("there's no curator called {written}")
    else => fail row.refusal("several curators are called {written}, so give an email address")
  }
}

fn origin_in(row: Row, db: State, new_ids: NewIds) -> Origin {
  has_parents = not (row.cell("seed parent").is_empty() and row.cell("pollen parent").is_empty())
  source = row.cell("cutting of")
  if not source.is_empty() {
    if has_parents { fail row.refusal("a cutting's parents have to be blank") }
    return :cutting(find_plant(db, new_ids, source) else fail no_such_plant(row, source))
  }

  if not has_parents { return :founder }
  :seedling(
    parent_in(row, db, new_ids, "seed parent"),
    parent_in(row, db, new_ids, "pollen parent"),
  )
}

fn parent_in(row: Row, db: State, new_ids: NewIds, column: Str) -> PlantId? {
  name = row.cell(column)
  if name.is_empty() {
    fail row.refusal("the {column} is missing. If nobody knows it, write “unknown”")
  }

  found = find_plant(db, new_ids, name)
  if found is none and unicode.name_key(name) != "unknown" { fail no_such_plant(row, name) }
  found
}

fn no_such_plant(row: Row, name: Str) -> CallError { row.refusal("there's no plant called {name}") }
