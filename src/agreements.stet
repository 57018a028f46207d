// Ends the agreements that no longer stand. They're erased, so undoing the change that ended one
// can't bring it back.
import server/members { Members }
import ./records { Cross, Parents, Plant, PlantId }
import ./state { Flags, State }
import ./studbook

// Whether someone is neither disabled nor waiting.
pub fn may_count(accounts: Members, person_id: Str) -> Bool {
  accounts.get(person_id) is some(member) and studbook.can_keep_plants(member)
}

// Earlier versions erased nothing, so a saved agreement may have ended all the same.
pub fn stands(accounts: Members, plant: Plant, agreed_by: Text?) -> Bool {
  agreed_by == plant.curator_id and may_count(accounts, plant.curator_id)
}

pub type Cause =
  | shut_out(person_id: Text)
  | handover(PlantId)
  | new_flags(before: Flags, after: Flags)

// Whether it ends the agreement that was given for one plant of this pair.
fn Cause.ends(self, pair: Parents, plant: PlantId, agreed_by: Text?) -> Bool {
  match self {
    :shut_out(person_id) => agreed_by == person_id
    :handover(given) => plant == given
    :new_flags(before, after) => after.of(pair) is some(flag) and before.of(pair) != flag
  }
}

// Only this season's proposals change, and they go on waiting for whoever has yet to agree.
pub fn end(edit db: State, cause: Cause) {
  for id, cross in db.crosses_in(db.season) {
    if cross.stage is not :proposed { continue }
    remaining = without_ended(cross, cause)
    if remaining != cross { db.crosses.put(id, remaining) }
  }
}

fn without_ended(take cross: Cross, cause: Cause) -> Cross {
  pair = cross.parents
  if cause.ends(pair, pair.seed, cross.seed_agreed_by) { cross.seed_agreed_by = none }
  if cause.ends(pair, pair.pollen, cross.pollen_agreed_by) { cross.pollen_agreed_by = none }
  cross
}
