// Reading the studbook, and what curators say about their own plants.
import calls { Edit }
import fields
import server/backend { User }
import ./access
import ./garden { Garden, Share }
import ./records { Limit, Plant, PlantId }
import ./state { State }

pub data PlantRow {
  key id: PlantId,
  name: Text,
  parentage: Text,
  generation: Int,
  shares: List<Share>,
  curator: Text,
  place: Text,
  is_living: Bool,
  limit: Limit,
  planned: Int,
  obstacle: Text?,  // Why it can't take another cross.
  is_mine: Bool,
  may_tend: Bool,
}

pub PlantRow is fields.Fields

pub fn PlantRow.new(garden: Garden, id: PlantId) -> PlantRow {
  plant = garden.plant(id)
  ancestry = garden.pedigree.ancestry(id)
  PlantRow {
    id,
    name: plant.name,
    parentage: match plant.parents {
      some(parents) => "{garden.plant(parents.seed).name} × {garden.plant(parents.pollen).name}"
      none => "Founder"
    },
    generation: ancestry.generation,
    shares: garden.shares(ancestry),
    curator: garden.person(plant.curator_id),
    place: plant.place,
    is_living: plant.is_living,
    limit: plant.limit,
    planned: garden.planned_count(id),
    obstacle: garden.obstacle(id),
    is_mine: garden.viewer.looks_after(plant),
    may_tend: garden.viewer.may_tend(plant),
  }
}

export query list(user: User, db: State) -> List<PlantRow> {
  garden = Garden(db, user)
  garden.plants.keys().map(id => PlantRow(garden, id))
}

export query one(user: User, db: State, id: PlantId) -> PlantRow { PlantRow(Garden(db, user), id) }

export mutation set_limit(user: User, edit db: State, id: PlantId, change: Edit<Limit>) -> Limit {
  plant = access.plant_to_tend(db, user, id)
  limit = change.over(plant.limit)
  planned = db.planned_count(id)
  if limit < planned {
    crosses = planned.with_noun("planned cross", "planned crosses")
    fail calls.invalid("{plant.name} is already in {crosses}. Call one off first.")
  }

  db.plants.put(id, Plant { ..plant, limit })
  limit
}
