// Where each founder was collected. A rare plant's wild sites attract thieves, so only geneticists
// may know them.
import calls { Edit }
import server/backend { User }
import server/private_rows { Private }
import ./access
import ./records { Note, PlantId, WildSite }
import ./state { State }

export query of_plant(user: User, db: State, id: PlantId) -> Note { access.wild_site(db, user, id) }

export mutation describe(user: User, edit db: State, id: PlantId, change: Edit<Note>) -> Note {
  description = change.over(access.wild_site(db, user, id))
  db.wild_sites.put(id, Private(access.geneticists, WildSite { description }))
  description
}
