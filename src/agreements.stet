// Ends the agreements that no longer stand. They're erased, so undoing the change that ended one
// can't bring it back.
import ./records { Cross, Parents, PlantId }
import ./state { State }

pub type Cause = handover(PlantId)

// Whether it ends an agreement that was given for this plant.
fn Cause.ends(self, plant: PlantId) -> Bool {
  match self {
    :handover(given) => plant == given
  }
}

// Only this season's proposals change, and they go on waiting for whoever has yet to agree.
pub fn end(edit db: State, cause: Cause) {
  for id, cross in db.crosses_in(db.season) {
    if cross.stage is not :proposed { continue }
    remaining = without_ended(cross, cause)
    if remaining != cross { db.crosses.put(id, remaining) }
  }
}

fn without_ended(take cross: Cross, cause: Cause) -> Cross {
  Parents { seed, pollen } = cross.parents
  if cause.ends(seed) { cross.seed_agreed_by = none }
  if cause.ends(pollen) { cross.pollen_agreed_by = none }
  cross
}
