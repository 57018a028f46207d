// Who may see and do what. Queries and mutations ask here, and don't test the user themselves.
import calls
import server/backend { User }
import ./records { Plant, PlantId }
import ./roles { Role }
import ./state { State }

// A caller who has been let in. Only this module can make one.
pub check Viewer { pub readonly id: Text, pub readonly is_geneticist: Bool }

pub fn viewer(user: User) -> Viewer {
  if user.role < Role.curator.rank {
    fail calls.forbidden("You've joined. Now ask the garden's geneticist to let you in.")
  }

  Viewer { id: user.id, is_geneticist: user.role >= Role.geneticist.rank }
}

// ## Plants

pub fn plant(db: State, id: PlantId) -> Plant {
  db.plants.get(id) else fail calls.not_found("That plant isn't in the studbook.")
}
