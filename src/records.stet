// The rows that the server saves. A form shows the message that follows each `where`.
import server/store

pub type UserName = Text
  where not it.is_blank() and it.char_count() <= 100, "Enter a name of up to 100 characters."

// ## Plants

pub type PlantId = Int

pub type PlantName = Text
  where not it.is_blank() and it.char_count() <= 40, "Enter a name of up to 40 characters."

pub type Place = Text where it.char_count() <= 60, "Keep the place to 60 characters."

pub type Note = Text where it.char_count() <= 500, "Keep the note to 500 characters."
pub type Limit = Int where 0 <= it <= 999, "Enter a number from 0 to 999."

// The seed parent bears the fruit, and the other gives the pollen.
pub data Parents { seed: PlantId, pollen: PlantId }

pub fn Parents.both(self) -> List<PlantId> { [@seed, @pollen] }
pub fn Parents.has(self, id: PlantId) -> Bool { @seed == id or @pollen == id }

// Where a plant came from. Divisions and grafts count as cuttings. A parent is none if it's
// unknown.
pub type Origin = founder | seedling(seed: PlantId?, pollen: PlantId?) | cutting(source: PlantId)

pub fn Origin.known_parents(self) -> List<PlantId> {
  :seedling(seed, pollen) = self else return []
  [seed, pollen].filter_map(id => id)
}

pub data Plant {
  name: PlantName,
  origin: Origin = :founder,
  curator_id: Text,
  place: Place = "",
  note: Note = "",
  is_living: Bool = true,
  limit: Limit = 0,  // The number of crosses that it can bear this season.
}

pub fn Plant.is_child_of(self, id: PlantId) -> Bool { @origin.known_parents().has(id) }
pub fn Plant.is_cutting_of(self, id: PlantId) -> Bool { @origin == :cutting(id) }

pub Plant is store.Row {
  version = 2

  fn upgrade(take old: PlantV1) -> Plant {
    Plant {
      name: old.name,
      origin: if old.parents is some(pair) { :seedling(pair.seed, pair.pollen) } else { :founder },
      curator_id: old.curator_id,
      place: old.place,
      note: old.note,
      is_living: old.is_living,
      limit: old.limit,
    }
  }
}

// A plant as it was saved when each was a founder or had two known parents.
data PlantV1 {
  name: PlantName,
  parents: Parents? = none,
  curator_id: Text,
  place: Place = "",
  note: Note = "",
  is_living: Bool = true,
  limit: Limit = 0,
}

pub PlantV1 is store.Row

pub data WildSite { description: Note }

// ## Crosses

pub data Ending { by: Text, reason: Note }
pub type Stage = proposed | planned | called_off(Ending)

pub data Cross {
  season: Int,
  parents: Parents,
  proposer_id: Text,
  proposed_at: Moment,
  note: Note = "",
  seed_agreed_by: Text? = none,
  pollen_agreed_by: Text? = none,
  stage: Stage = :proposed,
  is_pollinated: Bool = false,
} where parents.seed != parents.pollen and (stage is :planned or not is_pollinated)

pub fn Cross.is_planned(self) -> Bool { @stage is :planned }
pub fn Cross.is_called_off(self) -> Bool { @stage is :called_off(_) }

// Whose agreements put it in the plan, beginning with the seed parent's side.
pub fn Cross.planned_by(self) -> List<Text> {
  if not @is_planned() { return [] }
  [@seed_agreed_by, @pollen_agreed_by].filter_map(id => copy id)
}

// ## Seasons

pub type Species = Text where it.char_count() <= 80, "Keep the species to 80 characters."

pub type SeasonName = Text
  where not it.is_blank() and it.char_count() <= 40, "Enter a name of up to 40 characters."

// How many generations back an ancestor still counts as close.
pub type Depth = Closeness

// The depth is saved, and sent to the page, under this name.
pub type Closeness = Int where 1 <= it <= 4, "Choose from 1 to 4 generations."

// How inbred a pair has to be for a flag, when it has no close ancestor.
pub type InbreedingLevel = off | one_in_32 | one_in_16 | one_in_8 | one_in_4

pub data Settings {
  species: Species = "",
  season_name: SeasonName = "First season",
  closeness: Closeness = 2,
  inbreeding_level: InbreedingLevel = :off,
}
