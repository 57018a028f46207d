// The rows that the server saves. A form shows the message that follows each `where`.

pub type UserName = Text
  where not it.is_blank() and it.char_count() <= 100, "Enter a name of up to 100 characters."

// ## Plants

pub type PlantId = Int

pub type PlantName = Text
  where not it.is_blank() and it.char_count() <= 40, "Enter a name of up to 40 characters."

pub type Place = Text where it.char_count() <= 60, "Keep the place to 60 characters."

// The seed parent bears the fruit, and the other gives the pollen.
pub data Parents { seed: PlantId, pollen: PlantId }

pub data Plant { name: PlantName, place: Place = "" }
