// Who may see and do what. Queries and mutations ask here, and don't test the user themselves.
import calls
import server/backend { User }
import server/members { Member }
import server/private_rows
import ./records { Cross, Note, Parents, Plant, PlantId }
import ./roles { Role }
import ./state { State }

// A caller who has been let in. Only this module can make one.
pub check Viewer { pub readonly id: Text, pub readonly is_geneticist: Bool }

pub fn viewer(user: User) -> Viewer {
  if user.role < Role.curator.rank {
    fail calls.forbidden("You've joined. Now ask the garden's geneticist to let you in.")
  }

  Viewer { id: user.id, is_geneticist: user.role >= Role.geneticist.rank }
}

// Whether they have an account that's neither disabled nor waiting. Only such a person can be given
// a plant, and only their agreements count.
pub fn is_active(account: Member?) -> Bool {
  account is some(member) and member.role >= Role.curator.rank and not member.disabled
}

// ## Plants

pub fn Viewer.looks_after(self, saved: Plant) -> Bool { saved.curator_id == @id }

// Whether they may set the plant's limit, or say that it has died.
pub fn Viewer.may_tend(self, saved: Plant) -> Bool { @is_geneticist or @looks_after(saved) }

pub fn no_such_plant() -> calls.CallError { calls.not_found("That plant isn't in the studbook.") }

pub fn plant(db: State, id: PlantId) -> Plant { db.plants.get(id) else fail no_such_plant() }

pub fn plant_to_tend(db: State, user: User, id: PlantId) -> Plant {
  caller = viewer(user)
  saved = plant(db, id)
  if not caller.may_tend(saved) { fail calls.forbidden("You don't look after that plant.") }
  saved
}

// ## Crosses

// Being a geneticist doesn't help here.
pub fn check_may_agree(db: State, user: User, parents: Parents) {
  caller = viewer(user)
  if not (caller.looks_after(plant(db, parents.seed))
      or caller.looks_after(plant(db, parents.pollen))) {
    fail calls.forbidden(neither_is_theirs)
  }
}

pub fn cross_to_change(db: State, user: User, id: Str) -> Cross {
  caller = viewer(user)
  cross = db.crosses.get(id) else fail calls.not_found("There's no such cross.")
  if not (caller.may_tend(plant(db, cross.parents.seed))
      or caller.may_tend(plant(db, cross.parents.pollen))) {
    fail calls.forbidden(neither_is_theirs)
  }

  cross
}

const neither_is_theirs = "You don't look after either of those plants."

// ## Wild sites

// The owner of every wild site's row.
pub const geneticists = "geneticists"

// No other function can look inside those rows, as main.stet claims.
pub fn wild_site(db: State, user: User, id: PlantId) -> Note {
  claim if succeeds { user.role >= Role.geneticist.rank }

  if not viewer(user).is_geneticist {
    fail calls.forbidden("Only a geneticist can see where a founder was collected.")
  }

  if not db.plants.has(id) { fail no_such_plant() }
  stored = db.wild_sites.get(id) else return ""
  stored.read(private_rows.read_as(geneticists))?.description else ""
}
