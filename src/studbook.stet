// How a geneticist records plants and their parentage.
import calls { Edit, Seen }
import unicode
import server/backend { Staff, Tx }
import ../share/parent_choice { unknown_parent }
import ./access
import ./account
import ./agreements
import ./genetics/ancestry { max_generation }
import ./genetics/pedigree { Flaw }
import ./records { Note, Origin, Place, Plant, PlantId, PlantName }
import ./state { database, State }

// A plant as its form has it. A founder ignores the rest of its origin, and a cutting its parents.
pub data Entry {
  name: PlantName,
  is_founder: Bool = false,
  is_cutting: Bool = false,
  source: Text? = none,
  seed_parent: Text? = none,
  pollen_parent: Text? = none,
  curator_id: Text,
  place: Place = "",
  note: Note = "",
}

fn Entry.new(plant: Plant) -> Entry {
  rest = Entry {
    name: plant.name,
    curator_id: plant.curator_id,
    place: plant.place,
    note: plant.note,
  }

  match plant.origin {
    :founder => Entry { ..rest, is_founder: true }
    :seedling(seed, pollen) => Entry {
      ..rest,
      seed_parent: choice_for(seed),
      pollen_parent: choice_for(pollen),
    }
    :cutting(source) => Entry { ..rest, is_cutting: true, source: "{source}" }
  }
}

fn Entry.plant(self) -> Plant {
  name = PlantName.of(unicode.trim(@name)) else fail calls.invalid("Enter a name.", field: "name")
  Plant { name, origin: @origin(), curator_id: @curator_id, place: @place, note: @note }
}

fn Entry.origin(self) -> Origin {
  if @is_founder { return :founder }
  if @is_cutting {
    source = @source?.to_int() else fail calls.invalid("Choose the plant that it's a cutting of.")
    return :cutting(source)
  }

  :seedling(chosen_parent(@seed_parent), chosen_parent(@pollen_parent))
}

fn choice_for(parent: PlantId?) -> Text { parent.map(id => "{id}") else unknown_parent }

// A field that's left blank is more likely forgotten than unknown.
fn chosen_parent(choice: Text?) -> PlantId? {
  if choice == unknown_parent { return none }
  id = choice?.to_int()
    else fail calls.invalid("Choose both parents, or say that it was collected in the wild.")
  id
}

pub data Curator { key id: Text, name: Text, email: Text }

export query curators(_: Staff) -> List<Curator> {
  active = database.members().list().items.filter(member => access.is_active(member))
  active.map(member => Curator {
    id: member.id,
    name: account.name_of(database.state(), member.id),
    email: member.name,
  })
}

export query entry(_: Staff, db: State, id: PlantId) -> Entry { Entry(access.plant(db, id)) }

export mutation add(_: Staff, edit db: State, edit tx: Tx, typed: Entry) -> PlantId {
  plant = typed.plant()
  check_curator(tx, plant.curator_id)
  check_name_is_free(db, plant.name, none)
  id = db.new_plant_id()
  db.plants.insert(id, plant)
  check_pedigree(db)
  id
}

export mutation update(
  _: Staff,
  edit db: State,
  edit tx: Tx,
  id: PlantId,
  change: Edit<Entry>,
) -> Entry {
  saved = access.plant(db, id)
  typed = change.over(Entry(saved)).plant()
  check_name_is_free(db, typed.name, id)
  if typed.curator_id != saved.curator_id {
    check_curator(tx, typed.curator_id)
    agreements.end_for_plant(edit db, id)
  }

  agreements.end_if_flagged_by(edit db, may_change_flags: typed.origin != saved.origin, it => {
    it.plants.put(id, Plant { ..typed, is_living: saved.is_living, limit: saved.limit })
    check_pedigree(it)
  })

  Entry(typed)
}

// This is for a record that was made by mistake. A plant that has died stays in the studbook.
export mutation remove(_: Staff, edit db: State, id: PlantId, seen: Seen<Entry>) {
  plant = access.plant(db, id)
  seen.check_unchanged(Entry(plant))
  others = db.plants.all().values()
  if others.first_where(other => other.is_child_of(id)) is some(child) {
    fail calls.invalid("{plant.name} can't be deleted, since it's a parent of {child.name}.")
  }

  if others.first_where(other => other.is_cutting_of(id)) is some(cutting) {
    fail calls.invalid("{plant.name} can't be deleted, since {cutting.name} is a cutting of it.")
  }

  if db.was_ever_proposed(id) {
    fail calls.invalid("{plant.name} can't be deleted, since a cross has been proposed with it.")
  }

  db.plants.remove(id)
  db.wild_sites.remove(id)
}

fn check_curator(tx: Tx, id: Str) {
  if access.is_active(tx.members.get(id)) { return }
  fail calls.invalid("Choose a curator who has been let in.", field: "curator_id")
}

fn check_name_is_free(db: State, name: Str, own_id: PlantId?) {
  if db.plant_named(name) is some(holder) and own_id != holder {
    fail calls.invalid("Another plant is already called {name}.", field: "name")
  }
}

// This comes after an edit, which is undone if it fails.
fn check_pedigree(db: State) {
  if pedigree.flaw_in(db.parentage()) is some(flaw) { fail calls.invalid(explain(flaw)) }
}

table explain(flaw: Flaw) -> Text {
  :missing_parent          => "One of those parents isn't in the studbook."
  :missing_source          => "The plant that it's a cutting of isn't in the studbook."
  :own_ancestor(_)         => "That would make a plant its own ancestor."
  :too_many_generations(_) => "A pedigree can be at most {max_generation} generations deep."
}
