// Proposing a cross, agreeing to it, and calling it off.
import calls { Seen }
import server/backend { Tx, User }
import server/members { Members }
import ./access
import ./account
import ./agreements
import ./genetics/flags { Flag }
import ./records { Cross, Ending, Note, Parents, Plant, PlantId }
import ./state { State }

// What a curator's decision rests on. If it has changed since they saw it, they're asked again.
pub data Terms { id: Text, is_planned: Bool, flag: Flag? }

pub fn Terms.new(id: Str, cross: Cross, take flag: Flag?) -> Terms {
  Terms { id, is_planned: cross.is_planned(), flag }
}

// Proposing a cross is agreeing to it, so one between a curator's own plants is planned at once.
export mutation propose(
  user: User,
  edit db: State,
  edit tx: Tx,
  parents: Parents,
  seen_flag: Seen<Flag?>,
  note: Note,
) -> Terms {
  access.check_may_agree(db, user, parents)
  if parents.seed == parents.pollen { fail calls.invalid("Choose two different plants.") }
  if db.has_open_cross(parents) {
    fail calls.invalid("That cross has already been proposed this season.")
  }

  flag = db.flags().of(parents)
  seen_flag.check_unchanged(flag)

  id = tx.new_id()
  proposal = Cross { season: db.season, parents, proposer_id: user.id, proposed_at: tx.now, note }
  cross = with_agreement(db, tx.members, proposal, user.id)
  db.crosses.insert(id, cross)
  Terms(id, cross, flag)
}

export mutation agree(user: User, edit db: State, edit tx: Tx, seen: Seen<Terms>) {
  id = seen.value.id
  cross = cross_to_decide(db, user, seen)
  access.check_may_agree(db, user, cross.parents)
  if not cross.is_planned() {
    db.crosses.put(id, with_agreement(db, tx.members, cross, user.id))
  }
}

// Declines a proposal, withdraws one, or takes a cross out of the plan.
export mutation call_off(user: User, edit db: State, seen: Seen<Terms>, reason: Note) {
  cross = cross_to_decide(db, user, seen)
  if cross.is_pollinated {
    fail calls.invalid("That cross has been pollinated, so it stays in the plan.")
  }

  ending = Ending { by: user.id, reason }
  db.crosses.put(seen.value.id, Cross { ..cross, stage: :called_off(ending) })
}

export mutation set_pollinated(user: User, edit db: State, id: Text, is_pollinated: Bool) {
  cross = open_cross(db, user, id)
  if not cross.is_planned() { fail calls.invalid("That cross hasn't been agreed yet.") }
  if not is_pollinated {
    check_may_untick(access.plant(db, cross.parents.seed))
    check_may_untick(access.plant(db, cross.parents.pollen))
  }

  db.crosses.put(id, Cross { ..cross, is_pollinated })
}

// Without its tick, a dead plant's cross would count in the chart, though it could never be made.
fn check_may_untick(plant: Plant) {
  if plant.is_living { return }
  fail calls.invalid(
    "{plant.name} has died. To remove this tick, undo its death first, and then record it again."
  )
}

fn cross_to_decide(db: State, user: User, seen: Seen<Terms>) -> Cross {
  cross = open_cross(db, user, seen.value.id)
  seen.check_unchanged(Terms(seen.value.id, cross, db.flags().of(cross.parents)))
  cross
}

fn open_cross(db: State, user: User, id: Str) -> Cross {
  cross = access.cross_to_change(db, user, id)
  if cross.season != db.season {
    fail calls.invalid("That cross belongs to a season that has ended.")
  }

  if cross.stage is :called_off(ending) {
    fail calls.invalid("{account.name_of(db, ending.by)} has already called off that cross.")
  }

  cross
}

// Changes are made one at a time, so the places that this finds are still free when it's saved.
fn with_agreement(db: State, accounts: Members, take cross: Cross, curator_id: Str) -> Cross {
  seed = plant_with_room(db, cross.parents.seed)
  pollen = plant_with_room(db, cross.parents.pollen)
  cross.seed_agreed_by = agreement_for(accounts, seed, cross.seed_agreed_by, curator_id)
  cross.pollen_agreed_by = agreement_for(accounts, pollen, cross.pollen_agreed_by, curator_id)
  if cross.seed_agreed_by is not none and cross.pollen_agreed_by is not none {
    cross.stage = :planned
  }

  cross
}

fn agreement_for(accounts: Members, plant: Plant, earlier: Text?, agreeing: Str) -> Text? {
  latest: Text? = if plant.curator_id == agreeing { plant.curator_id } else { earlier }
  if agreements.stands(accounts, plant, latest) { latest } else { none }
}

fn plant_with_room(db: State, id: PlantId) -> Plant {
  plant = access.plant(db, id)
  if obstacle(plant, db.planned_count(id)) is some(reason) { fail calls.invalid(reason) }
  plant
}

// Why a plant that's in `planned` crosses can't take another, or none if it can.
pub fn obstacle(plant: Plant, planned: Int) -> Text? {
  // The rules would all hold if every cross were refused, so this says just when one is.
  claim (result is none) == (plant.is_living and planned + 1 <= plant.limit)

  if not plant.is_living { return "{plant.name} has died." }
  if planned < plant.limit { return none }
  if plant.limit == 0 { return "{plant.name} can't bear any crosses this season." }
  "{plant.name} is at its limit of {plant.limit} for this season."
}
